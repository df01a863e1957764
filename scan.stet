// Searches rows that may have unknown symbols.
//
// An unknown agrees with several symbols, so no sorted order puts the rows that share a stretch
// side by side. These searches read every row instead, one position at a time.

part proofs/scan

import ./marks { keeps, kept_numbers }
import ./sharing {
  agrees_at, is_in_short_gap, is_kept, is_shared, names_sharers, run_before, run_from, shares,
}

// The symbol that means "unknown". A gap is a whole unbroken run of it in one stored row, and only
// those that are no longer than `gap_limit` can stand in for known symbols.
pub data Unknown<Symbol> { symbol: Symbol, gap_limit: Size }

// `in_short_gap[row][at]` says whether that symbol is in a gap that's within the limit.
pub type Table<Symbol: Key + Copy + Owned> {
  pub readonly rows: List<List<Symbol>>,
  pub readonly unknown: Unknown<Symbol>,
  in_short_gap: List<List<Bool>>,
}
  claim every row in @rows { row.size == @rows[0].size }
  claim @in_short_gap.size == @rows.size
    and every number, row in @rows { marks_short_gaps(@in_short_gap[number], row, @unknown) }

pub fn Table.new(take rows: List<List<Symbol>>, take unknown: Unknown<Symbol>) -> Table<Symbol> {
  require every row in rows { row.size == rows[0].size }
  claim identical(result.rows, old rows) and identical(result.unknown, old unknown)

  in_short_gap = rows.map(row => mark_short_gaps(row, unknown))
  Table { rows, unknown, in_short_gap }
}

fn mark_short_gaps<Symbol: Key>(row: [Symbol], unknown: Unknown<Symbol>) -> List<Bool> {
  claim marks_short_gaps(result, row, unknown)

  var marks = List.filled(row.size, false), start = 0
  for end in 0..row.size + 1 {
    // `start..end` is the part of a gap that's been read, and the gaps before it are marked.
    invariant start == end - run_before(row, end, unknown.symbol)
    invariant marks.size == row.size
      and every at, mark in marks { mark == (at < start and is_in_short_gap(row, at, unknown)) }

    if end < row.size and row[end] == unknown.symbol { continue }
    prove every at in start..end {
      is_in_short_gap(row, at, unknown) == (end - start <= unknown.gap_limit)
    } by {
      runs_span_gap(row, start, at, end, unknown.symbol)
    }

    if end - start <= unknown.gap_limit { marks[start..end].fill(true) }
    start = end + 1
  }

  marks
}

// A table with no rows has no width, so a query of any size fits it.
pub fn Table.fits(self, query: [Symbol]) -> Bool {
  claim result == every row in @rows { row.size == query.size }

  @rows.is_empty() or @rows[0].size == query.size
}

// Returns, for each row, whether it agrees with the query at one position. None does past its end,
// and nor does a row that's left out.
pub fn Table.agreement(self, query: [Symbol], at: Size, left_out: [Bool]) -> List<Bool> {
  require @fits(query)
  claim result.size == @rows.size
  claim every number, row in @rows {
    result[number]
      == (is_kept(number, left_out) and agrees_at(row, @rows, query, at, @unknown, left_out))
  }

  symbol = query.get(at) else return List.filled(@rows.size, false)
  agrees = if symbol == @unknown.symbol {
    List.filled(@rows.size, true)
  } else {
    // A gap only stands in for a symbol that a kept row has.
    is_seen = @has_symbol(symbol, at, left_out)
    List.filled_by(@rows.size, row => {
      stored = @rows[row][at]
      if stored == @unknown.symbol { is_seen and @in_short_gap[row][at] } else { stored == symbol }
    })
  }

  // This is a second pass so that it costs nothing for each row if none is left out.
  if left_out.is_empty() { return agrees }
  List.filled_by(agrees.size, row => agrees[row] and keeps(left_out, row))
}

// Whether a kept row has the symbol at this position.
fn Table.has_symbol(self, symbol: Symbol, at: Size, left_out: [Bool]) -> Bool {
  require @rows.is_empty() or at < @rows[0].size
  claim result == any number, row in @rows { is_kept(number, left_out) and row[at] == symbol }

  for number, row in @rows {
    if row[at] == symbol and keeps(left_out, number) { return true }
  }

  false
}

// Given where each row's stretch of agreement up to `end` starts, returns the same for `end + 1`.
pub fn Table.advance(
  self,
  starts: [Size],
  query: [Symbol],
  end: Size,
  left_out: [Bool],
) -> List<Size> {
  require @fits(query), starts.size == @rows.size, end <= query.size
  claim result.size == @rows.size
  claim if @are_starts(starts, query, end, left_out) {
    @are_starts(result, query, end + 1, left_out)
  }

  agrees = @agreement(query, end, left_out)
  List.filled_by(starts.size, row => if agrees[row] { starts[row] } else { end + 1 })
}

// Returns the start of the longest stretch up to `end` that a kept row shares with the query, and
// the kept rows that share it. The start is `end` itself if none agrees just before it.
pub fn Table.longest_up_to(
  self,
  query: [Symbol],
  end: Size,
  left_out: [Bool],
) -> (Size, List<Size>) {
  require @fits(query), end <= query.size
  claim result.0 <= end and names_sharers(result.1, @rows, query, result.0, end, @unknown, left_out)
  claim result.0 == end or result.1.size > 0
  claim not is_shared(@rows, query, result.0 - 1, end, @unknown, left_out)

  var start = end, sharers = kept_numbers(left_out, @rows.size)
  while start > 0 {
    // These are just the rows that share the stretch so far.
    invariant start <= end and names_sharers(sharers, @rows, query, start, end, @unknown, left_out)
    decreases start

    agrees = @agreement(query, start - 1, left_out)
    remaining = sharers.filter(row => agrees[row])

    // The prover can do without this, but only after a long search for each type of symbol.
    proof filter_keeps_order(sharers, agrees)

    // The same goes for this, which matters to importers, since they repeat the search.
    proof sharers_narrow(sharers, remaining, agrees, @rows, query, start, end, @unknown, left_out)
    if remaining.is_empty() { break }
    sharers = remaining
    start -= 1
  }

  sharers.shrink_to_fit()
  (start, sharers)
}
