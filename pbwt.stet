// The positional Burrows-Wheeler transform (Durbin, 2014).
//
// At each position, the rows are sorted by the symbols before it, read from right to left. Rows
// that share a stretch which ends at that position are then side by side.

// The orders take most of an index's memory, so they number the rows in 32 bits.
pub const max_rows = 1 << 32

// `orders[end]` lists the rows' numbers, sorted by their symbols before `end`.
pub type Index<Symbol: Ordered + Key + Copy + Owned> {
  pub readonly rows: List<List<Symbol>>,
  orders: List<List<u32>>,
}

pub fn Index.new(take rows: List<List<Symbol>>, width: Size) -> Index<Symbol> {
  require rows.size <= max_rows
  require every row in rows { row.size == width }

  var orders: List<List<u32>> = [List.filled_by(rows.size, row => u32(row))]
  for position in 0..width { orders.push(next_order(rows, orders[position], position)) }
  Index { rows, orders }
}

// The sort is stable, so rows that have the same symbol here stay sorted by their earlier ones.
fn next_order<Symbol: Ordered + Key + Copy + Owned>(
  rows: [List<Symbol>],
  order: [u32],
  position: Size,
) -> List<u32> {
  // The sort reads each symbol several times, which is faster if they're together in memory.
  column = rows.map(row => row[position])
  var next = copy order
  next.sort_with((a, b) => column[a] < column[b])
  next
}
