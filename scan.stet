// Searches rows that may have unknown symbols.
//
// An unknown agrees with several symbols, so no sorted order puts the rows that share a stretch
// side by side. These searches read every kept row instead, one position at a time.

part proofs/scan

import ./fitting { fits }
import ./grid { Grid }
import ./kept { Kept, all_rows, is_ascending, lists_kept }
import ./sharing {
  UnknownRule, agrees_at, is_in_short_gap, is_shared, names_sharers, run_before, run_from,
  agrees_over,
}

// The symbol that means "unknown". A gap is a whole unbroken run of it in one stored row, and only
// those that are no longer than `gap_limit` can stand in for known symbols.
//
// This has to stay in this file. A program that saves one has recorded where it's declared, and
// moving it would stop that program's next release.
pub data Unknown<Symbol> { symbol: Symbol, gap_limit: Size }

internal spec fn Unknown.rule(self) -> UnknownRule<Symbol> {
  UnknownRule { symbol: @symbol, gap_limit: @gap_limit }
}

// `in_short_gap` marks each symbol that's in a gap that's within the limit.
pub type Table<Symbol: Key + Copy + Owned> {
  pub readonly rows: List<List<Symbol>>,
  pub readonly unknown: Unknown<Symbol>,
  in_short_gap: Grid,
}
  claim @in_short_gap.row_count == @rows.size
    and every row in @rows { row.size == @in_short_gap.width }
  claim marks_rows_before(@in_short_gap, @rows, @rows.size, @unknown.rule())

pub fn Table.new(
  take rows: List<List<Symbol>>,
  width: Size,
  take unknown: Unknown<Symbol>,
) -> Table<Symbol> {
  require every row in rows { row.size == width }
  claim identical(result.rows, old rows) and identical(result.unknown, old unknown)

  var in_short_gap = Grid.new(rows.size, width)
  for number, row in rows { mark_short_gaps(edit in_short_gap, number, row, unknown) }

  Table { rows, unknown, in_short_gap }
}

// Adds the marks of the row that has this number.
fn mark_short_gaps<Symbol: Key>(
  edit marks: Grid,
  number: Size,
  row: [Symbol],
  unknown: Unknown<Symbol>,
) {
  require number < marks.row_count, row.size == marks.width
  claim adds_marks(marks, old marks, number, row, row.size, unknown.rule())

  var start = 0
  for end in 0..row.size + 1 {
    // `start..end` is the part of a gap that's been read.
    invariant start == end - run_before(row, end, unknown.symbol)

    // The gaps before it are marked, and the other rows' marks are as they were.
    invariant adds_marks(marks, old marks, number, row, start, unknown.rule())

    if end < row.size and row[end] == unknown.symbol { continue }
    prove every at in start..end {
      is_in_short_gap(row, at, unknown.rule()) == (end - start <= unknown.gap_limit)
    } by {
      runs_span_gap(row, start, at, end, unknown.symbol)
    }

    if 0 < end - start <= unknown.gap_limit {
      for at in start..end {
        invariant adds_marks(marks, old marks, number, row, at, unknown.rule())

        marks.mark(number, at)
      }
    }

    start = end + 1
  }
}

// Whether any stored row agrees with the query at one position. It stops at the first that does.
pub fn Table.any_row_agrees_at(self, query: [Symbol], at: Size) -> Bool {
  require fits(@rows, query), at < query.size
  claim result == is_shared(@rows, query, at, at + 1, @unknown.rule(), all_rows)

  @rows.any(row => query[at] == @unknown.symbol or row[at] == query[at])
}

// Whether a kept row has the symbol at this position.
inline fn Table.has_symbol(self, symbol: Symbol, at: Size, numbers: [Size]) -> Bool {
  numbers.any(number => @rows[number][at] == symbol)
}

// Whether a row can be the source of the query's symbol at one position. This is how a scan works
// out `agrees_at`, so `is_seen` has to say whether a kept row has the symbol there.
inline fn Table.row_accepts(self, number: Size, symbol: Symbol, at: Size, is_seen: Bool) -> Bool {
  if symbol == @unknown.symbol { return true }
  stored = @rows[number][at]
  if stored == @unknown.symbol {
    is_seen and @in_short_gap.is_marked(number, at)
  } else {
    stored == symbol
  }
}

// A search of a table's kept rows. It lists them once, since it reads them at every position.
pub type Scan<Symbol: Key + Copy + Owned> {
  pub readonly table: read Table<Symbol>,
  pub readonly kept: ProofOnly<Kept>,
  pub readonly numbers: List<Size>,
}
  claim lists_kept(@numbers, @kept, @table.rows.size)

internal fn Scan.new(table: Table<Symbol>, kept: Kept) -> Scan<Symbol> {
  proved require kept.is_for(table.rows.size)

  Scan { table, kept: proof_only(kept), numbers: kept.list(table.rows.size) }
}

// Given where each kept row's stretch of agreement up to `end` starts, returns the same for
// `end + 1`. No row agrees past the query's end.
pub fn Scan.advance(self, starts: [Size], query: [Symbol], end: Size) -> List<Size> {
  require fits(@table.rows, query), starts.size == @numbers.size, end <= query.size
  claim result.size == @numbers.size
  claim if @are_starts(starts, query, end) { @are_starts(result, query, end + 1) }

  table = @table
  numbers = @numbers[..]
  symbol = query.get(end) else return List.filled(numbers.size, Size(end + 1))
  is_seen = table.has_symbol(symbol, end, numbers)

  // In one pass this would branch on whether each row agrees, which is hard to predict.
  agrees = numbers.map(number => table.row_accepts(number, symbol, end, is_seen))
  List.filled_by(starts.size, i => if agrees[i] { starts[i] } else { end + 1 })
}

// Returns the start of the longest stretch up to `end` that a kept row shares with the query, and
// the kept rows that share it. The start is `end` itself if none agrees just before it.
pub fn Scan.longest_up_to(self, query: [Symbol], end: Size) -> (Size, List<Size>) {
  spec rows = @table.rows
  spec unknown = @table.unknown.rule()
  require fits(@table.rows, query), end <= query.size
  claim result.0 <= end and names_sharers(result.1, rows, query, result.0, end, unknown, @kept)
  claim result.0 == end or result.1.size > 0
  claim not is_shared(rows, query, result.0 - 1, end, unknown, @kept)

  // With these in locals, the inner loop doesn't read them again for each row.
  table = @table
  numbers = @numbers[..]
  var start = end, sharers = copy numbers
  while start > 0 {
    // These are just the rows that share the stretch so far.
    invariant start <= end and names_sharers(sharers, rows, query, start, end, unknown, @kept)
    decreases start

    symbol = query[start - 1]
    is_seen = table.has_symbol(symbol, start - 1, numbers)
    remaining = sharers.filter(number => table.row_accepts(number, symbol, start - 1, is_seen))

    // The prover can do without these, but only after a long search for each type of symbol.
    prove is_ascending(remaining)
    prove every number in remaining {
      sharers.has(number) and table.row_accepts(number, symbol, start - 1, is_seen)
    }

    prove every number in sharers {
      table.row_accepts(number, symbol, start - 1, is_seen)
        == agrees_at(rows[number], rows, query, start - 1, unknown, @kept)
    }

    proof sharers_narrow(sharers, remaining, rows, query, start, end, unknown, @kept)
    if remaining.is_empty() { break }
    sharers = remaining
    start -= 1
  }

  sharers.shrink_to_fit()
  (start, sharers)
}
