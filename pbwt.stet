// The positional Burrows-Wheeler transform (Durbin, 2014).
//
// At each position, the rows are sorted by the symbols before it, read from right to left. Rows
// that share a stretch which ends at that position are then side by side.

part proofs/pbwt

// The orders take most of an index's memory, so they number the rows in 32 bits.
pub const max_rows = 1 << 32

// `orders[end]` lists the rows' numbers, sorted by their symbols before `end`.
pub type Index<Symbol: Ordered + Key + Copy + Owned> {
  pub readonly rows: List<List<Symbol>>,
  orders: List<List<u32>>,
}
  claim every row in @rows { row.size == @orders.size - 1 }
  claim every end, order in @orders { is_order(order, @rows, end) }

pub fn Index.new(take rows: List<List<Symbol>>, width: Size) -> Index<Symbol> {
  require rows.size <= max_rows
  require every row in rows { row.size == width }
  claim identical(result.rows, old rows)

  var orders: List<List<u32>> = [List.filled_by(rows.size, row => u32(row))]
  prove every row in 0..rows.size { orders[0][row] == row }
  for position in 0..width {
    invariant orders.size == position + 1
    invariant every end, order in orders { is_order(order, rows, end) }

    orders.push(next_order(rows, orders[position], position))
  }

  Index { rows, orders }
}

// The sort is stable, so rows that have the same symbol here stay sorted by their earlier ones.
fn next_order<Symbol: Ordered + Key + Copy + Owned>(
  rows: [List<Symbol>],
  order: [u32],
  position: Size,
) -> List<u32> {
  proved require every row in rows { position < row.size }
  proved require is_order(order, rows, position)
  claim is_order(result, rows, position + 1)

  // The sort reads each symbol several times, which is faster if they're together in memory.
  column = rows.map(row => row[position])
  var next = copy order
  next.sort_with((a, b) => column[a] < column[b])
  prove lists_each_row(next, rows.size) by { reordering_keeps_rows(next, order, rows.size) }
  prove every j in 0..next.size {
    every i in 0..j {
      not sorts_before(rows[next[j]], rows[next[i]], 0, position + 1)
    }
  } by {
    tied_items_kept_order(next, order, i, j, (a, b) => column[a] < column[b])
  }

  next
}

// An index with no rows has no width, so a query of any size fits it.
pub fn Index.fits(self, query: [Symbol]) -> Bool { @rows.is_empty() or @rows[0].size == query.size }

// Returns the rows that agree with the query over `start..end`, in ascending order.
pub fn Index.rows_sharing(self, query: [Symbol], start: Size, end: Size) -> List<Size> {
  require @fits(query), start <= end <= query.size

  order = @order(end)
  first = @rank(query, start, end)
  last = order.partition_point(row => not precedes(query, @rows[row], start, end))
  var sharing = order[first..last].map(row => Size(row))
  sharing.sort_by_int(row => row)
  sharing
}

// Returns the start of the longest stretch up to `end` that some row shares with the query. That's
// `end` itself if no row has the symbol before it.
pub fn Index.earliest_start(self, query: [Symbol], end: Size) -> Size {
  require @fits(query), end <= query.size

  // No row shares more with the query than the two that it would be sorted between.
  order = @order(end)
  rank = @rank(query, 0, end)
  above = if rank > 0 { shared_from(@rows[order[rank - 1]], query, 0, end) } else { end }
  below = if rank < order.size { shared_from(@rows[order[rank]], query, 0, end) } else { end }
  min(above, below)
}

// Returns the end of the longest stretch from `start` that some row shares with the query, given
// that one shares it as far as `known_end`.
pub fn Index.latest_end(self, query: [Symbol], start: Size, known_end: Size) -> Size {
  require @fits(query), start <= known_end <= query.size

  // Following one row at a time could take a search for each position. Doubling the step, and then
  // halving the gap to a probe that failed, keeps their number logarithmic in the stretch's size.
  var end = known_end, limit = query.size, step = 1
  while end < limit {
    step = min(step, (limit - end + 1) / 2)
    probe = end + step
    if @row_sharing(query, start, probe) is some(row) {
      end = probe + row[probe..].common_prefix(query[probe..]).size
      step *= 2
    } else {
      limit = probe - 1
    }
  }

  end
}

// Returns one of the rows that agree with the query over `start..end`.
fn Index.row_sharing(self, query: [Symbol], start: Size, end: Size) -> [Symbol]? {
  from self

  row = @rows[try @order(end).get(@rank(query, start, end))]
  if shared_from(row, query, start, end) == start { row } else { none }
}

fn Index.order(self, end: Size) -> [u32] {
  if @rows.is_empty() { [] } else { @orders[end] }
}

// Returns how many rows sort before the query, going by `start..end` alone.
fn Index.rank(self, query: [Symbol], start: Size, end: Size) -> Size {
  @order(end).partition_point(row => precedes(@rows[row], query, start, end))
}

// Whether `a` sorts before `b`, when `start..end` of each is read from right to left.
fn precedes<Symbol: Ordered + Key>(a: [Symbol], b: [Symbol], start: Size, end: Size) -> Bool {
  at = shared_from(a, b, start, end)
  at > start and a[at - 1] < b[at - 1]
}

// Returns the first position in `start..=end` from which `a` and `b` agree up to `end`.
fn shared_from<Symbol: Ordered + Key>(a: [Symbol], b: [Symbol], start: Size, end: Size) -> Size {
  end - a[start..end].common_suffix(b[start..end]).size
}
