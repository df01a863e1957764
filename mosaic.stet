// Explains a sequence as a patchwork of stored ones, comparing them position by position.
//
// This file has the public types and a panel's calls, and selection.stet has a selection's. They
// choose a search in search.stet, and use it in matching.stet, covering.stet and filling.stet. The
// terms of their claims are in definitions.stet.

pub module

part covering, definitions, filling, matching, search, selection, proofs/filling, proofs/mosaic

import ./direct { Direct }
import ./fitting { fits }
import ./kept { Kept, all_rows, is_ascending, is_kept }
import ./pbwt
import ./scan { Scan }
import ./sharing {
  UnknownRule, agrees_over, is_longest, is_shared, longest_is_outermost, names_sharers,
  parts_are_shared,
}

// Stored rows of one length, ready for searching. Rows and positions are numbered from 0.
pub type Panel<Symbol: Ordered + Key + Copy + Owned> { store: Store<Symbol> }

// The index only finds equal symbols, so a panel that has an unknown symbol is scanned.
type Store<Symbol: Ordered + Key + Copy + Owned> =
  | indexed(pbwt.Index<Symbol>)
  | scanned(scan.Table<Symbol>)

// The symbol that means "unknown", and the longest run of it in a row that can stand in for known
// symbols, as in `Unknown { symbol: '?', gap_limit: 3 }`.
pub type Unknown<Symbol> = scan.Unknown<Symbol>

// The positions `start..end` of a query, and every row that agrees with it there, in ascending
// order.
pub data Match { start: Size, end: Size, rows: List<Size> }

Match is Shown {
  fn text(self) -> Text { "{@start}..{@end} shared with {@rows}" }
}

// The positions `start..end` of a query, and where their symbols came from.
pub data Piece { start: Size, end: Size, source: Source }

// A copied piece names every row that agrees with it, in ascending order. A new piece is a single
// known symbol that no row has at that position, or any symbol if there are no rows. Rows that were
// left out aren't named, so the list is empty for a symbol that only they have.
pub type Source = copied(List<Size>) | new

Piece is Shown {
  fn text(self) -> Text {
    match @source {
      :copied(rows) => "{@start}..{@end} copied from {rows}"
      :new => "{@start}..{@end} new"
    }
  }
}

// Why some rows can't be made into a panel. `expected` is the size of the first row.
pub type RowsError = uneven(row: Size, size: Size, expected: Size) | too_many

RowsError is Shown {
  fn text(self) -> Text {
    match self {
      :uneven(row, size, expected) =>
        "row {row} has {size.with_noun("symbol", "symbols")}, but row 0 has {expected}"
      :too_many => "a panel can't hold more than {pbwt.max_rows} rows"
    }
  }
}

// The query isn't as long as the panel's rows.
pub data WrongSize { size: Size, expected: Size }

WrongSize is Shown {
  fn text(self) -> Text {
    "the query has {@size.with_noun("symbol", "symbols")}, but each row has {@expected}"
  }
}

// A row can't be left out, because the panel has none with that number.
pub data NoSuchRow { row: Int, row_count: Size }

NoSuchRow is Shown {
  fn text(self) -> Text {
    "there's no row {@row}, and the panel has {@row_count.with_noun("row", "rows")}"
  }
}

// With no `unknown`, a row only agrees with a query where they have the same symbol. With one, it
// also agrees where the query is unknown, and where it's in a gap that's within the limit and
// another row has the query's symbol.
pub fn Panel.new(
  take rows: List<List<Symbol>>,
  take unknown: Unknown<Symbol>? = none,
) -> Panel<Symbol> fails RowsError {
  spec given = old rows
  claim never panics
  claim terminates
  claim fails == (given.size > 1 << 32 or any row in given { row.size != given[0].size })
  claim if succeeds { identical(result.rows(), given) }
  claim if succeeds { identical(result.unknown(), (old unknown)?.rule()) }

  // A refusal gives a true reason, and names the first uneven row with the real sizes.
  claim (fails :too_many) == (given.size > 1 << 32)
  claim if fails :uneven(row, size, expected) {
    row < given.size
      and size == given[row].size
      and expected == given[0].size
      and size != expected
      and every earlier in given[..row] { earlier.size == expected }
  }

  if rows.size > pbwt.max_rows { fail :too_many }
  width = if rows.is_empty() { 0 } else { rows[0].size }
  if rows.find_where(row => row.size != width) is some(row) {
    fail :uneven(row, rows[row].size, width)
  }

  match take unknown {
    none => Panel { store: :indexed(pbwt.Index<Symbol>.new(rows, width)) }
    some(given_unknown) => Panel {
      store: :scanned(scan.Table<Symbol>.new(rows, width, given_unknown)),
    }
  }
}

// The stored rows, in the order that they were given.
pub fn Panel.rows(self) -> [List<Symbol>] {
  match @store {
    :indexed(index) => index.rows
    :scanned(table) => table.rows
  }
}

// Lists, from left to right, each stretch that the query shares with some row and that no row
// extends in either direction. They may overlap. Those shorter than `min_size` are left out.
pub fn Panel.longest_matches(self, query: [Symbol], min_size: Size = 1) -> List<Match>
    fails WrongSize {
  spec rows = @rows()
  spec unknown = @unknown()
  claim never panics
  claim terminates
  claim fails == any row in rows { row.size != query.size }
  claim if fails WrongSize(refusal) { has_true_sizes(refusal, rows, query) }
  claim if succeeds {
    every found in result {
      is_right_match(found, rows, query, min_size, unknown, all_rows)
    }
  }

  claim if succeeds {
    lists_longest_up_to(result, rows, query, min_size, query.size, unknown, all_rows)
  }

  claim if succeeds { is_left_to_right(result) }
  claim if succeeds {
    searches() <= search_limit(rows, query, query.size, all_rows)
  }

  @whole().longest_matches(query, min_size)
}

// Covers the query from left to right with the fewest pieces possible. Where that leaves a choice,
// each cut is as far to the left as it can be.
pub fn Panel.explain(self, query: [Symbol]) -> List<Piece> fails WrongSize {
  spec rows = @rows()
  spec unknown = @unknown()
  claim never panics
  claim terminates
  claim fails == any row in rows { row.size != query.size }
  claim if fails WrongSize(refusal) { has_true_sizes(refusal, rows, query) }
  claim if succeeds { covers(result, query.size) }
  claim if succeeds {
    every piece in result { has_true_source(piece, rows, query, unknown, all_rows) }
  }

  // A rival may have any pieces that are shared or are one symbol long, whatever their sources say.
  claim if succeeds {
    every rival: List<Piece> {
      if covers(rival, query.size) and are_allowed(rival, rows, query, unknown, all_rows) {
        result.size <= rival.size
      }
    }
  }

  // No rival that's as small has any of its cuts further to the left.
  claim if succeeds {
    every rival: List<Piece> {
      if covers(rival, query.size)
          and are_allowed(rival, rows, query, unknown, all_rows)
          and rival.size == result.size {
        cuts_no_later(result, rival)
      }
    }
  }

  // No position is lost or doubled, and no symbol is wrongly called new or wrongly called copied.
  claim if succeeds {
    every at in 0..query.size { result.count(piece => piece.start <= at < piece.end) == 1 }
  }

  claim if succeeds {
    every piece in result {
      every at in piece.start..piece.end {
        (piece.source is :new) == is_new(rows, query, at, unknown)
      }
    }
  }

  claim if succeeds { searches() <= 3 * result.size }

  @whole().explain(query)
}

// Returns the query with each unknown replaced by the symbol that the rows of its covering matches
// have there. Rows that are unknown there don't count, and nor do matches shorter than `min_size`.
// The position stays unknown if no row is left, or if those that are left differ.
pub fn Panel.fill(self, query: [Symbol], min_size: Size = 1) -> List<Symbol> fails WrongSize {
  spec rows = @rows()
  claim never panics
  claim terminates
  claim fails == any row in rows { row.size != query.size }
  claim if fails WrongSize(refusal) { has_true_sizes(refusal, rows, query) }
  claim if succeeds { result.size == query.size }

  // No known symbol changes, and every symbol is known unless the panel has an unknown one.
  claim if succeeds {
    every at, symbol in query {
      result[at] == symbol or (@unknown() is some(unknown) and symbol == unknown.symbol)
    }
  }

  claim if succeeds and @unknown() is some(unknown) {
    every at, symbol in query {
      if symbol == unknown.symbol {
        is_filled_rightly(result[at], rows, query, min_size, at, unknown, all_rows)
      }
    }
  }

  @whole().fill(query, min_size)
}

// Returns the panel's other rows, to be queried as the panel is, by the calls in selection.stet.
// The numbers may come in any order, and may repeat.
pub fn Panel.without(self, numbers: [Int]) -> Selection<Symbol> fails NoSuchRow {
  from self
  spec count = @rows().size
  claim never panics
  claim terminates
  claim fails == any number in numbers { not (0 <= number < count) }
  claim if succeeds { identical(result.panel, self) }
  claim if succeeds {
    every number in 0..count { is_kept(number, result.kept) == not numbers.has(number) }
  }

  // A refusal names the first number in the list that has no row.
  claim if fails NoSuchRow(refusal) {
    refusal.row_count == count
      and numbers.first_where(number => not (0 <= number < count)) == refusal.row
  }

  row_count = @rows().size
  kept = Kept.all_but(numbers, row_count) catch e { fail NoSuchRow { row: e.number, row_count } }
  Selection { panel: self, kept }
}
