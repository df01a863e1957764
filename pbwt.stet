// The positional Burrows-Wheeler transform (Durbin, 2014).
//
// At each position, the rows are sorted by the symbols before it, read from right to left. Rows
// that share a stretch which ends at that position are then side by side. A search can be
// told to leave some rows out, which it steps over. The searches are inlined, since a mosaic may
// make several for each symbol.

part proofs/pbwt

import ./fitting { fits }
import ./kept { Kept, all_rows, is_kept }
import ./sharing { is_equal_over, is_shared, names_sharers }

// The orders take most of an index's memory, so they number the rows in 32 bits.
pub const max_rows = 1 << 32

// `orders[end]` lists the rows' numbers, sorted by their symbols before `end`.
pub type Index<Symbol: Ordered + Key + Copy + Owned> {
  pub readonly rows: List<List<Symbol>>,
  orders: List<List<u32>>,
}
  claim every row in @rows { row.size == @orders.size - 1 }
  claim every end, order in @orders { is_order(order, @rows, end) }

pub fn Index.new(take rows: List<List<Symbol>>, width: Size) -> Index<Symbol> {
  require rows.size <= max_rows
  require every row in rows { row.size == width }
  claim identical(result.rows, old rows)

  var orders: List<List<u32>> = [List.filled_by(rows.size, row => u32(row))]
  orders.reserve_exact(width)
  for position in 0..width {
    // Each order is made from the one before it, starting from the rows as they were given.
    invariant orders.size == position + 1
      and every end, order in orders { is_order(order, rows, end) }

    // allow(slow-guard): The sort goes through the rows anyway, and takes far longer.
    orders.push(next_order(rows, orders[position], position))
  }

  Index { rows, orders }
}

// The sort is stable, so rows that have the same symbol here stay sorted by their earlier ones.
fn next_order<Symbol: Ordered + Key + Copy + Owned>(
  rows: [List<Symbol>],
  order: [u32],
  position: Size,
) -> List<u32> {
  require every row in rows { position < row.size }
  require every row in order { row < rows.size }
  claim if is_order(order, rows, position) { is_order(result, rows, position + 1) }

  // The sort reads each symbol several times, which is faster if they're together in memory.
  column = rows.map(row => row[position])

  // The prover needs to be told this if the symbols are lists.
  prove is_strict_weak_order(order, (a, b) => column[a] < column[b])

  var next = copy order
  next.sort_with((a, b) => column[a] < column[b])
  prove if is_order(order, rows, position) { lists_each_row(next, rows.size) }

  next
}

// Returns the kept rows that agree with the query over `start..end`, in ascending order.
pub inline fn Index.rows_sharing(
  self,
  query: [Symbol],
  start: Size,
  end: Size,
  kept: Kept,
) -> List<Size> {
  require fits(@rows, query), start <= end <= query.size
  claim names_sharers(result, @rows, query, start, end, none, kept)
  claim searches() <= 2

  order = @order(end)
  first = @rank_among_all(query, start, end)
  last = @rank_past(query, start, end, first)

  // The rows that share the stretch are one block of the order.
  prove every i, row in order {
    is_equal_over(@rows[row], query, start, end) == (first <= i < last)
  } by {
    ties_are_equal(@rows[row], query, start, end)
  }

  var numbers = order[first..last].map(row => Size(row))
  prove every number, row in @rows { numbers.has(number) == is_equal_over(row, query, start, end) }

  // The caller may keep this list, so it mustn't keep room for the rows that were left out.
  if kept.may_leave_out() {
    numbers.retain(row => kept.has(row))
    numbers.shrink_to_fit()
  }

  spec unsorted = numbers
  prove unsorted.all_distinct(row => row)

  // Short pieces are many and often name one row, so sparing them this call is worthwhile.
  if numbers.size > 1 { numbers.sort_by_int(row => row) }
  numbers
}

// Returns the start of the longest stretch up to `end` that a kept row shares with the query.
// That's `end` itself if none has the symbol before it.
pub inline fn Index.earliest_start(self, query: [Symbol], end: Size, kept: Kept) -> Size {
  require fits(@rows, query), end <= query.size
  claim result <= end
  claim result == end or is_shared(@rows, query, result, end, none, kept)
  claim not is_shared(@rows, query, result - 1, end, none, kept)
  claim searches() <= 1

  // No kept row shares more with the query than the two that it would be sorted between.
  order = @order(end)
  rank = @rank(query, 0, end, kept)
  next = next_kept(order, rank, kept)
  above = if rank > 0 { shared_from(@rows[order[rank - 1]], query, 0, end) } else { end }
  below = if next < order.size { shared_from(@rows[order[next]], query, 0, end) } else { end }
  spec start = min(above, below)
  prove every i in 0..rank { not is_equal_over(@rows[order[i]], query, start - 1, end) } by {
    ties_are_equal(@rows[order[rank - 1]], query, 0, end)
    equality_is_contiguous(@rows[order[i]], @rows[order[rank - 1]], query, start - 1, end)
  }

  prove every i in next..order.size {
    not is_equal_over(@rows[order[i]], query, start - 1, end)
  } by {
    equality_is_contiguous(query, @rows[order[next]], @rows[order[i]], start - 1, end)
  }

  min(above, below)
}

// Returns the end of the longest stretch from `start` that a kept row shares with the query, given
// that one shares it as far as `known_end`.
pub inline fn Index.latest_end(
  self,
  query: [Symbol],
  start: Size,
  known_end: Size,
  kept: Kept,
) -> Size {
  require fits(@rows, query), start <= known_end <= query.size
  claim known_end <= result <= query.size
  claim if is_shared(@rows, query, start, known_end, none, kept) {
    is_shared(@rows, query, start, result, none, kept)
  }

  claim not is_shared(@rows, query, start, result + 1, none, kept)
  claim searches() <= 2 * halvings(result - known_end + 1)

  // Following one row at a time could take a search for each position. Doubling the step, and then
  // halving the gap to a probe that failed, keeps their number logarithmic in the stretch's size.
  var end = known_end, limit = query.size, step = 1
  while end < limit {
    // No kept row shares the stretch past the limit.
    invariant not is_shared(@rows, query, start, limit + 1, none, kept)

    // The probes so far, and those that the gap may still take, are within the claim.
    invariant is_on_course(Progress {
      probes: searches(),
      gain: end - known_end,
      gap: limit - end,
      step,
    })

    decreases limit - end

    spec before = Progress { probes: searches(), gain: end - known_end, gap: limit - end, step }
    step = min(step, (limit - end + 1) / 2)
    probe = end + step
    if @find_sharer(query, start, probe, kept) is some(row) {
      end = probe + row[probe..].common_prefix(query[probe..]).size
      step *= 2
    } else {
      limit = probe - 1
    }

    spec after = Progress { probes: searches(), gain: end - known_end, gap: limit - end, step }
    proof stays_on_course(before, after)
  }

  proof halvings_grow(step, end - known_end + 1)
  end
}

// Returns one of the kept rows that agree with the query over `start..end`.
inline fn Index.find_sharer(
  self,
  query: [Symbol],
  start: Size,
  end: Size,
  kept: Kept,
) -> [Symbol]? {
  from self
  require fits(@rows, query), start <= end <= query.size
  claim (result is not none) == is_shared(@rows, query, start, end, none, kept)
  claim if result is some(row) {
    is_equal_over(row, query, start, end)
      and any number, stored in @rows { is_kept(number, kept) and stored == row }
  }

  claim searches() <= 1

  order = @order(end)
  rank = @rank(query, start, end, kept)
  next = next_kept(order, rank, kept)

  // If any kept row shares the stretch, the first that doesn't sort before the query does.
  prove every i in 0..rank {
    if is_kept(order[i], kept) { not is_equal_over(@rows[order[i]], query, start, end) }
  } by {
    ties_are_equal(@rows[order[i]], query, start, end)
  }

  prove every i in next..order.size {
    if is_equal_over(@rows[order[i]], query, start, end) {
      is_equal_over(@rows[order[next]], query, start, end)
    }
  } by {
    ties_are_equal(@rows[order[next]], query, start, end)
    window_keeps_order(@rows[order[next]], @rows[order[i]], query, start, end)
  }

  row = @rows[try order.get(next)]
  if shared_from(row, query, start, end) == start { row } else { none }
}

// Whether any stored row has the query's symbol at one position. A mosaic may ask this for most of
// its symbols, and each probe is likely to miss the cache, so it stops at the first row that does.
pub fn Index.any_row_agrees_at(self, query: [Symbol], at: Size) -> Bool {
  require fits(@rows, query), at < query.size
  claim result == is_shared(@rows, query, at, at + 1, none, all_rows)
  claim Index.symbol_at.calls.size <= halvings(@rows.size)

  // Just after a position, the rows are sorted by their symbols there.
  order = @order(at + 1)
  var low: Size = 0, high = order.size
  while low < high {
    invariant low <= high <= order.size
    invariant every i, row in order {
      if @rows[row][at] == query[at] { low <= i < high }
    }

    invariant Index.symbol_at.calls.size + halvings(high - low) <= halvings(order.size)
    decreases high - low

    spec width = high - low
    middle = (low + high) / 2
    stored = @symbol_at(order[middle], at)
    if stored == query[at] { return true }
    if stored < query[at] { low = middle + 1 } else { high = middle }
    proof halvings_grow(high - low, width / 2)
  }

  false
}

// A claim counts the calls of this, to limit a search's comparisons.
fn Index.symbol_at(self, number: Size, at: Size) -> read Symbol {
  require number < @rows.size, at < @rows[number].size

  @rows[number][at]
}

fn Index.order(self, end: Size) -> [u32] {
  require @rows.is_empty() or end < @orders.size
  claim is_order(result, @rows, end)

  if @rows.is_empty() { [] } else { @orders[end] }
}

// Returns the place in the order that's just after the last kept row to sort before the query,
// going by `start..end` alone. The two binary searches would give the same answer if every row is
// kept, but the first is then a little faster.
inline fn Index.rank(self, query: [Symbol], start: Size, end: Size, kept: Kept) -> Size {
  require fits(@rows, query), start <= end <= query.size
  claim is_rank(result, @order(end), @rows, query, start, end, kept)

  if not kept.may_leave_out() { return @rank_among_all(query, start, end) }
  @rank_among_kept(query, start, end, kept)
}

inline fn Index.rank_among_all(self, query: [Symbol], start: Size, end: Size) -> Size {
  require fits(@rows, query), start <= end <= query.size
  claim is_rank(result, @order(end), @rows, query, start, end, all_rows)
  claim precedes.calls.size <= halvings(@rows.size)

  order = @order(end)
  proof lower_rows_come_first(order, @rows, query, start, end)
  prove every row in order {
    precedes(@rows[row], query, start, end) == sorts_before(@rows[row], query, start, end)
  }

  prove order.is_partitioned(row => precedes(@rows[row], query, start, end))
  order.partition_point(row => precedes(@rows[row], query, start, end))
}

// This never compares the query with a row that's left out. The query is often a copy of one, and
// the comparison would then read back to the start of the row, for every piece.
inline fn Index.rank_among_kept(self, query: [Symbol], start: Size, end: Size, kept: Kept) -> Size {
  require fits(@rows, query), start <= end <= query.size
  claim is_rank(result, @order(end), @rows, query, start, end, kept)
  claim precedes.calls.size <= halvings(@rows.size)

  order = @order(end)
  proof lower_rows_come_first(order, @rows, query, start, end)

  // The rows that a pass steps over end up outside `low..high`, so none is stepped over twice.
  var low: Size = 0, high = order.size
  while low < high {
    invariant low <= high <= order.size
    invariant low == 0 or is_kept(order[low - 1], kept)
    invariant every i, row in order {
      if is_kept(row, kept) and not (low <= i < high) {
        sorts_before(@rows[row], query, start, end) == (i < low)
      }
    }

    invariant precedes.calls.size + halvings(high - low) <= halvings(order.size)
    decreases high - low

    spec width = high - low
    middle = (low + high) / 2
    probe = next_kept(order[..high], middle, kept)
    if probe < high and precedes(@rows[order[probe]], query, start, end) {
      low = probe + 1
    } else {
      high = middle
    }

    proof halvings_grow(high - low, width / 2)
  }

  low
}

// Returns the first place from `start` on that holds a kept row, or else the order's size.
fn next_kept(order: [u32], start: Size, kept: Kept) -> Size {
  require start <= order.size
  claim start <= result <= order.size
  claim result == order.size or is_kept(order[result], kept)
  claim every i in start..result { not is_kept(order[i], kept) }

  var place = start
  while place < order.size and not kept.has(order[place]) { place += 1 }
  place
}

// Returns the first place from `first` on whose row sorts after the query, going by `start..end`
// alone, or else the order's size.
fn Index.rank_past(self, query: [Symbol], start: Size, end: Size, first: Size) -> Size {
  require fits(@rows, query), start <= end <= query.size, first <= @rows.size
  claim first <= result <= @order(end).size
  claim every i, row in @order(end) {
    if i >= first { sorts_before(query, @rows[row], start, end) == (i >= result) }
  }

  claim if succeeds { precedes.calls.size <= halvings(@rows.size) }

  order = @order(end)
  prove every j in 0..order.size {
    every i in 0..j {
      if sorts_before(query, @rows[order[i]], start, end) {
        sorts_before(query, @rows[order[j]], start, end)
      }
    }
  } by {
    window_keeps_order(@rows[order[i]], @rows[order[j]], query, start, end)
  }

  prove every row in order {
    precedes(query, @rows[row], start, end) == sorts_before(query, @rows[row], start, end)
  }

  rest = order[first..]
  prove rest.is_partitioned(row => not precedes(query, @rows[row], start, end))
  ties = rest.partition_point(row => not precedes(query, @rows[row], start, end))
  prove precedes.calls.size <= halvings(rest.size)
  proof halvings_grow(rest.size, order.size)
  first + ties
}

// Whether `a` sorts before `b`, when `start..end` of each is read from right to left.
fn precedes<Symbol: Ordered + Key>(a: [Symbol], b: [Symbol], start: Size, end: Size) -> Bool {
  require start <= end, end <= a.size, end <= b.size
  claim result == sorts_before(a, b, start, end)
  claim never panics
  claim terminates

  at = shared_from(a, b, start, end)
  at > start and a[at - 1] < b[at - 1]
}

// Returns the first position in `start..=end` from which `a` and `b` agree up to `end`.
fn shared_from<Symbol: Ordered + Key>(a: [Symbol], b: [Symbol], start: Size, end: Size) -> Size {
  require start <= end, end <= a.size, end <= b.size
  claim start <= result <= end and is_equal_over(a, b, result, end)
  claim result == start or a[result - 1] != b[result - 1]

  end - a[start..end].common_suffix(b[start..end]).size
}

// The claims about cost use these definitions, which aren't compiled.

// How many searches of an index a call has made so far. A new kind has to be added here.
pub spec fn searches() -> Int {
  Index.rank_among_all.calls.size
    + Index.rank_among_kept.calls.size
    + Index.rank_past.calls.size
    + Index.any_row_agrees_at.calls.size
}

// How many halvings take a number to 0. That's its base-2 logarithm, rounded down, plus 1.
pub spec fn halvings(number: Int) -> Int {
  claim result >= 0

  if number <= 0 { 0 } else { 1 + halvings(number / 2) }
}
