// Searches rows that may have unknown symbols.
//
// An unknown agrees with several symbols, so no sorted order puts the rows that share a stretch
// side by side. These searches read every row instead, one position at a time.

// The symbol that means "unknown". A gap is a whole unbroken run of it in one stored row, and only
// those that are no longer than `gap_limit` can stand in for known symbols.
pub data Unknown<Symbol> { symbol: Symbol, gap_limit: Size }

// `in_short_gap[row][at]` says whether that symbol is in a gap that's within the limit.
pub type Table<Symbol: Key + Copy + Owned> {
  pub readonly rows: List<List<Symbol>>,
  pub readonly unknown: Unknown<Symbol>,
  in_short_gap: List<List<Bool>>,
}

pub fn Table.new(take rows: List<List<Symbol>>, take unknown: Unknown<Symbol>) -> Table<Symbol> {
  in_short_gap = rows.map(row => mark_short_gaps(row, unknown))
  Table { rows, unknown, in_short_gap }
}

fn mark_short_gaps<Symbol: Key>(row: [Symbol], unknown: Unknown<Symbol>) -> List<Bool> {
  var marks = List.filled(row.size, false), start = 0
  for end in 0..row.size + 1 {
    if end < row.size and row[end] == unknown.symbol { continue }
    if end - start <= unknown.gap_limit { marks[start..end].fill(true) }
    start = end + 1
  }

  marks
}

// Returns, for each row, whether it agrees with the query at one position. None does past its end.
pub fn Table.agreement(self, query: [Symbol], at: Size) -> List<Bool> {
  symbol = query.get(at) else return List.filled(@rows.size, false)
  if symbol == @unknown.symbol { return List.filled(@rows.size, true) }

  // A gap can't stand in for a new symbol.
  is_seen = @rows.any(row => row[at] == symbol)
  List.filled_by(@rows.size, row => {
    stored = @rows[row][at]
    if stored == @unknown.symbol { is_seen and @in_short_gap[row][at] } else { stored == symbol }
  })
}

// Given where each row's stretch of agreement up to `end` starts, returns the same for `end + 1`.
pub fn Table.advance(self, starts: [Size], query: [Symbol], end: Size) -> List<Size> {
  agrees = @agreement(query, end)
  List.filled_by(starts.size, row => if agrees[row] { starts[row] } else { end + 1 })
}

// Returns the start of the longest stretch up to `end` that some row shares with the query, and
// the rows that share it. The start is `end` itself if no row agrees just before it.
pub fn Table.longest_up_to(self, query: [Symbol], end: Size) -> (Size, List<Size>) {
  var start = end, sharers = List.filled_by(@rows.size, row => Size(row))
  while start > 0 {
    agrees = @agreement(query, start - 1)
    remaining = sharers.filter(row => agrees[row])
    if remaining.is_empty() { break }
    sharers = remaining
    start -= 1
  }

  (start, sharers)
}
