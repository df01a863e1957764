// Explains a sequence as a patchwork of stored ones, comparing them position by position.

pub module

part definitions, filling, search, selection, proofs/filling, proofs/mosaic

import ./direct { Direct }
import ./fitting { fits }
import ./kept { Kept, all_rows, is_ascending, is_kept }
import ./pbwt
import ./scan { Scan }
import ./sharing {
  UnknownRule, is_longest, is_shared, longest_is_outermost, names_sharers, parts_are_shared,
  agrees_over,
}

// Stored rows of one length, ready for searching. Rows and positions are numbered from 0.
pub type Panel<Symbol: Ordered + Key + Copy + Owned> { store: Store<Symbol> }

// The index only finds equal symbols, so a panel that has an unknown symbol is scanned.
type Store<Symbol: Ordered + Key + Copy + Owned> =
  | indexed(pbwt.Index<Symbol>)
  | scanned(scan.Table<Symbol>)

// The symbol that means "unknown", and the longest run of it in a row that can stand in for known
// symbols, as in `Unknown { symbol: '?', gap_limit: 3 }`.
pub type Unknown<Symbol> = scan.Unknown<Symbol>

// The positions `start..end` of a query, and every row that agrees with it there, in ascending
// order.
pub data Match { start: Size, end: Size, rows: List<Size> }

Match is Shown {
  fn text(self) -> Text { "{@start}..{@end} shared with {@rows}" }
}

// The positions `start..end` of a query, and where their symbols came from.
pub data Piece { start: Size, end: Size, source: Source }

// A copied piece names every row that agrees with it, in ascending order. A new piece is a single
// known symbol that no row has at that position, or any symbol if there are no rows. Rows that were
// left out aren't named, so the list is empty for a symbol that only they have.
pub type Source = copied(List<Size>) | new

Piece is Shown {
  fn text(self) -> Text {
    match @source {
      :copied(rows) => "{@start}..{@end} copied from {rows}"
      :new => "{@start}..{@end} new"
    }
  }
}

// Why some rows can't be made into a panel. `expected` is the size of the first row.
pub type RowsError = uneven(row: Size, size: Size, expected: Size) | too_many

RowsError is Shown {
  fn text(self) -> Text {
    match self {
      :uneven(row, size, expected) =>
        "row {row} has {size.with_noun("symbol", "symbols")}, but row 0 has {expected}"
      :too_many => "a panel can't hold more than {pbwt.max_rows} rows"
    }
  }
}

// The query isn't as long as the panel's rows.
pub data WrongSize { size: Size, expected: Size }

WrongSize is Shown {
  fn text(self) -> Text {
    "the query has {@size.with_noun("symbol", "symbols")}, but each row has {@expected}"
  }
}

// With no `unknown`, a row only agrees with a query where they have the same symbol. With one, it
// also agrees where the query is unknown, and where it's in a gap that's within the limit and
// another row has the query's symbol.
pub fn Panel.new(
  take rows: List<List<Symbol>>,
  take unknown: Unknown<Symbol>? = none,
) -> Panel<Symbol> fails RowsError {
  spec given = old rows
  claim never panics
  claim terminates
  claim fails == (given.size > 1 << 32 or any row in given { row.size != given[0].size })
  claim if succeeds { identical(result.rows(), given) }
  claim if succeeds { identical(result.unknown(), (old unknown)?.rule()) }

  // A refusal gives a true reason, and names the first uneven row with the real sizes.
  claim (fails :too_many) == (given.size > 1 << 32)
  claim if fails :uneven(row, size, expected) {
    row < given.size
      and size == given[row].size
      and expected == given[0].size
      and size != expected
      and every earlier in given[..row] { earlier.size == expected }
  }

  if rows.size > pbwt.max_rows { fail :too_many }
  width = if rows.is_empty() { 0 } else { rows[0].size }
  if rows.find_where(row => row.size != width) is some(row) {
    fail :uneven(row, rows[row].size, width)
  }

  match take unknown {
    none => Panel { store: :indexed(pbwt.Index<Symbol>.new(rows, width)) }
    some(given_unknown) => Panel {
      store: :scanned(scan.Table<Symbol>.new(rows, width, given_unknown)),
    }
  }
}

// The stored rows, in the order that they were given.
pub fn Panel.rows(self) -> [List<Symbol>] {
  match @store {
    :indexed(index) => index.rows
    :scanned(table) => table.rows
  }
}

// Lists, from left to right, each stretch that the query shares with some row and that no row
// extends in either direction. They may overlap. Those shorter than `min_size` are left out.
pub fn Panel.longest_matches(self, query: [Symbol], min_size: Size = 1) -> List<Match>
    fails WrongSize {
  spec rows = @rows()
  spec unknown = @unknown()
  claim never panics
  claim terminates
  claim fails == any row in rows { row.size != query.size }
  claim if fails WrongSize(refusal) { has_true_sizes(refusal, rows, query) }
  claim if succeeds {
    every found in result {
      is_right_match(found, rows, query, min_size, unknown, all_rows)
    }
  }

  claim if succeeds {
    lists_longest_up_to(result, rows, query, min_size, query.size, unknown, all_rows)
  }

  claim if succeeds { is_left_to_right(result) }
  claim if succeeds {
    searches() <= search_limit(rows, query, query.size, all_rows)
  }

  @whole().longest_matches(query, min_size)
}

// Lists the matches with the rows that weren't left out. Only those rows can extend a stretch.
pub inline fn Selection.longest_matches(self, query: [Symbol], min_size: Size = 1) -> List<Match>
    fails WrongSize {
  spec rows = @panel.rows()
  spec unknown = @panel.unknown()
  spec kept = @kept
  claim never panics
  claim terminates
  claim fails == any row in rows { row.size != query.size }
  claim if fails WrongSize(refusal) { has_true_sizes(refusal, rows, query) }
  claim if succeeds {
    every found in result { is_right_match(found, rows, query, min_size, unknown, kept) }
  }

  claim if succeeds {
    lists_longest_up_to(result, rows, query, min_size, query.size, unknown, kept)
  }

  claim if succeeds {
    every found in result {
      every number in found.rows { is_kept(number, kept) }
    }
  }

  claim if succeeds { is_left_to_right(result) }
  claim if succeeds { searches() <= search_limit(rows, query, query.size, kept) }

  @panel.check_size(query)
  match @search() {
    :exact(search) => search_for_matches(search, query, min_size)
    :scanning(search) => scan_for_matches(search, query, min_size)
  }
}

inline fn search_for_matches<Symbol: Ordered + Key + Copy + Owned>(
  search: ExactSearch<Symbol>,
  query: [Symbol],
  min_size: Size,
) -> List<Match> {
  spec rows = search.rows()
  spec kept = search.kept()
  require fits(search.rows(), query)
  claim are_the_matches(result, rows, query, min_size, none, kept)
  claim if succeeds { searches() <= search_limit(rows, query, query.size, kept) }

  // No match contains another, so the next one starts as early as any that reaches past the last.
  var matches = List<Match>(), end: Size = 0
  while end < query.size {
    invariant every found in matches {
      found.end <= end and is_right_match(found, rows, query, min_size, none, kept)
    }

    // No match that ends by here has been missed.
    invariant lists_longest_up_to(matches, rows, query, min_size, end, none, kept)

    // Each pass gets past a new symbol or a whole match, which pays for its searches.
    invariant searches() <= search_limit(rows, query, end, kept)
    decreases query.size - end

    spec done = end
    end += 1
    start = search.earliest_start(query, end)
    if start == end { continue }
    end = search.latest_end(query, start, end)

    proof limit_covers_match(rows, query, done, start, end, kept)
    proof pbwt.halvings_grow(end - done, end - start)

    // An earlier match that started here or later would lie inside this one.
    prove every found in matches { found.start < start } by {
      longest_is_outermost(rows, query, found.start, found.end, start, end, none, kept)
    }

    if end - start >= min_size {
      matches.push(Match { start, end, rows: search.rows_sharing(query, start, end) })
    }
  }

  matches
}

// This reads each symbol of the kept rows at most twice, however many matches overlap there.
fn scan_for_matches<Symbol: Key + Copy + Owned>(
  search: Scan<Symbol>,
  query: [Symbol],
  min_size: Size,
) -> List<Match> {
  spec rows = search.table.rows
  spec unknown = search.table.unknown.rule()
  spec kept = search.kept
  require fits(search.table.rows, query)
  claim are_the_matches(result, rows, query, min_size, unknown, kept)

  // For each kept row, `starts` says how far back from `end` it agrees with the query.
  var matches = List<Match>(), starts = List.filled(search.numbers.size, Size(0))
  for end in 0..query.size + 1 {
    invariant search.are_starts(starts, query, end)
    invariant every found in matches {
      found.end < end and is_right_match(found, rows, query, min_size, unknown, kept)
    }

    invariant lists_longest_up_to(matches, rows, query, min_size, end - 1, unknown, kept)
    invariant is_left_to_right(matches)

    next_starts = search.advance(starts, query, end)
    start = starts.min() else end
    if start < end and end - start >= min_size and not next_starts.has(start) {
      // The prover can do without these, but only after a long search for each type of symbol.
      prove is_longest(rows, query, start, end, unknown, kept)
      prove every i, number in search.numbers {
        (starts[i] == start) == agrees_over(rows[number], rows, query, start, end, unknown, kept)
      }

      // An earlier match that started here or later would lie inside this one.
      prove every found in matches { found.start < start } by {
        longest_is_outermost(rows, query, found.start, found.end, start, end, unknown, kept)
      }

      matches.push(Match { start, end, rows: starting_at(start, starts, search.numbers) })
    }

    starts = next_starts
  }

  matches
}

// Returns the kept rows that have this start, in a list that has no room to spare.
fn starting_at(start: Size, starts: [Size], listed: [Size]) -> List<Size> {
  require starts.size == listed.size
  claim are_starting_at(result, start, starts, listed, listed.size)

  var numbers = List<Size>()
  for i, number in listed {
    // The rows so far are right, and still in ascending order.
    invariant are_starting_at(numbers, start, starts, listed, i)

    if starts[i] == start { numbers.push(number) }
  }

  numbers.shrink_to_fit()
  numbers
}

// Covers the query from left to right with the fewest pieces possible. Where that leaves a choice,
// each cut is as far to the left as it can be.
pub fn Panel.explain(self, query: [Symbol]) -> List<Piece> fails WrongSize {
  spec rows = @rows()
  spec unknown = @unknown()
  claim never panics
  claim terminates
  claim fails == any row in rows { row.size != query.size }
  claim if fails WrongSize(refusal) { has_true_sizes(refusal, rows, query) }
  claim if succeeds { covers(result, query.size) }
  claim if succeeds {
    every piece in result { has_true_source(piece, rows, query, unknown, all_rows) }
  }

  // A rival may have any pieces that are shared or are one symbol long, whatever their sources say.
  claim if succeeds {
    every rival: List<Piece> {
      if covers(rival, query.size) and are_allowed(rival, rows, query, unknown, all_rows) {
        result.size <= rival.size
      }
    }
  }

  // No rival that's as small has any of its cuts further to the left.
  claim if succeeds {
    every rival: List<Piece> {
      if covers(rival, query.size)
          and are_allowed(rival, rows, query, unknown, all_rows)
          and rival.size == result.size {
        cuts_no_later(result, rival)
      }
    }
  }

  // No position is lost or doubled, and no symbol is wrongly called new or wrongly called copied.
  claim if succeeds {
    every at in 0..query.size { result.count(piece => piece.start <= at < piece.end) == 1 }
  }

  claim if succeeds {
    every piece in result {
      every at in piece.start..piece.end {
        (piece.source is :new) == is_new(rows, query, at, unknown)
      }
    }
  }

  claim if succeeds { searches() <= 3 * result.size }

  @whole().explain(query)
}

// Explains the query by the rows that weren't left out. A symbol that only the others have isn't
// new, since the panel has it. It's a copied piece of its own, which names no row.
pub inline fn Selection.explain(self, query: [Symbol]) -> List<Piece> fails WrongSize {
  spec rows = @panel.rows()
  spec unknown = @panel.unknown()
  spec kept = @kept
  claim never panics
  claim terminates
  claim fails == any row in rows { row.size != query.size }
  claim if fails WrongSize(refusal) { has_true_sizes(refusal, rows, query) }
  claim if succeeds { covers(result, query.size) }
  claim if succeeds {
    every piece in result { has_true_source(piece, rows, query, unknown, kept) }
  }

  claim if succeeds {
    every piece in result {
      if piece.source is :copied(named) {
        every number in named { is_kept(number, kept) }
      }
    }
  }

  // No rival that's made from the same rows is smaller.
  claim if succeeds {
    every rival: List<Piece> {
      if covers(rival, query.size) and are_allowed(rival, rows, query, unknown, kept) {
        result.size <= rival.size
      }
    }
  }

  // No rival that's as small has any of its cuts further to the left.
  claim if succeeds {
    every rival: List<Piece> {
      if covers(rival, query.size)
          and are_allowed(rival, rows, query, unknown, kept)
          and rival.size == result.size {
        cuts_no_later(result, rival)
      }
    }
  }

  // No position is lost or doubled, and no symbol is wrongly called new or wrongly called copied.
  claim if succeeds {
    every at in 0..query.size { result.count(piece => piece.start <= at < piece.end) == 1 }
  }

  claim if succeeds {
    every piece in result {
      every at in piece.start..piece.end {
        (piece.source is :new) == is_new(rows, query, at, unknown)
      }
    }
  }

  claim if succeeds { searches() <= 3 * result.size }

  @panel.check_size(query)
  search = @search()

  // The index is sorted for looking backward, so this starts from the right.
  var pieces = List<Piece>(), end = query.size
  while end > 0 {
    invariant end <= query.size
      and end == if pieces.is_empty() { query.size } else { pieces[pieces.size - 1].start }
    invariant pieces.is_empty() or pieces[0].end == query.size
    invariant every i in 1..pieces.size { pieces[i].end == pieces[i - 1].start }
    invariant every piece in pieces {
      piece.start < piece.end <= query.size and has_true_source(piece, rows, query, unknown, kept)
    }

    // This is what makes the mosaic the smallest, and puts its cuts furthest to the left.
    invariant start_early(pieces, rows, query, unknown, kept)
    invariant searches() <= 3 * pieces.size
    decreases end

    piece = search.longest_piece_up_to(query, end) else @unshared_piece(query, end - 1)
    end = piece.start
    pieces.push(piece)
  }

  pieces.reverse()
  prove every rival: List<Piece> {
    if covers(rival, query.size) and are_allowed(rival, rows, query, unknown, kept) {
      pieces.size <= rival.size
    }
  } by {
    greed_is_best(pieces, query.size, rival, query.size, rows, query, unknown, kept)
  }

  prove every rival: List<Piece> {
    if covers(rival, query.size)
        and are_allowed(rival, rows, query, unknown, kept)
        and rival.size == pieces.size {
      cuts_no_later(pieces, rival)
    }
  } by {
    greed_is_best(pieces, query.size, rival, query.size, rows, query, unknown, kept)
  }

  prove every at in 0..query.size { pieces.count(piece => piece.start <= at < piece.end) == 1 } by {
    covered_once(pieces, query.size, at)
  }

  prove every piece in pieces {
    every at in piece.start..piece.end {
      (piece.source is :new) == is_new(rows, query, at, unknown)
    }
  } by {
    new_means_unseen(piece, rows, query, at, unknown, kept)
  }

  pieces
}

// Returns the longest piece up to `end` that's copied from kept rows, or none if no kept row agrees
// with the symbol before it.
inline fn Search.longest_piece_up_to(self, query: [Symbol], end: Size) -> Piece? {
  spec rows = @rows()
  spec unknown = @unknown()
  require fits(@rows(), query), 0 < end <= query.size
  claim if result is some(piece) {
    piece.start < piece.end == end
      and has_true_source(piece, rows, query, unknown, @kept())
      and not is_shared(rows, query, piece.start - 1, end, unknown, @kept())
  } else {
    not is_shared(rows, query, end - 1, end, unknown, @kept())
  }

  match self {
    :exact(search) => {
      start = search.earliest_start(query, end)
      if start == end { return none }
      Piece { start, end, source: :copied(search.rows_sharing(query, start, end)) }
    }
    :scanning(search) => {
      (start, sharers) = search.longest_up_to(query, end)
      if start == end { return none }
      Piece { start, end, source: :copied(sharers) }
    }
  }
}

// Returns the piece for a symbol that no kept row agrees with.
inline fn Selection.unshared_piece(self, query: [Symbol], at: Size) -> Piece {
  only_left_out_rows_agree = @kept.may_leave_out() and @panel.any_row_agrees_at(query, at)
  Piece {
    start: at,
    end: at + 1,
    source: if only_left_out_rows_agree { :copied([]) } else { :new },
  }
}

fn Panel.any_row_agrees_at(self, query: [Symbol], at: Size) -> Bool {
  require fits(@rows(), query), at < query.size
  claim result == is_shared(@rows(), query, at, at + 1, @unknown(), all_rows)

  match @store {
    :indexed(index) => index.any_row_agrees_at(query, at)
    :scanned(table) => table.any_row_agrees_at(query, at)
  }
}

fn Panel.check_size(self, query: [Symbol]) fails WrongSize {
  if not fits(@rows(), query) {
    fail WrongSize { size: query.size, expected: @rows()[0].size }
  }
}
