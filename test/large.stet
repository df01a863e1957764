// Searches panels of 20 million symbols, checks the answers against a scan of every row, and prints
// how long each job took.
import mosaic { Match, Panel, Piece, Unknown }
import random
import ./shared_inputs { Rows, all_but_first, hole, punch_holes, related, unrelated }

// Each row but the last has one run of 0s, a step to the right of the one before. The last is all
// 0s, so as a query it has thousands of long matches that overlap.
fn staircase(count: Size) -> Rows {
  List.filled_by(count, row => List.filled_by(2 * count, position => {
    u8(Int(row < count - 1 and not (row <= position < row + count)))
  }))
}

// For each end, scans for the longest shared stretch up to it. That's empty after a new symbol.
fn longest_by_end(rows: [List<u8>], query: [u8]) -> List<Match> {
  var longest = List.filled_by(query.size + 1, end => Match { start: end, end, rows: [] })
  for number, row in rows {
    var start: Size = 0
    for position, symbol in row {
      if symbol != query[position] {
        start = position + 1
        continue
      }

      edit best = longest[position + 1]
      if start < best.start { best = Match { start, end: best.end, rows: [] } }
      if start == best.start { best.rows.push(number) }
    }
  }

  longest
}

fn check_by_scan(rows: [List<u8>], query: [u8], matches: [Match], pieces: [Piece]) {
  longest = longest_by_end(rows, query)
  expected = longest.filter(found => {
    found.start < found.end
      and (found.end == query.size or longest[found.end + 1].start > found.start)
  })

  if matches != expected { panic("the matches differ from the scan's") }

  var end = query.size
  for piece in reverse pieces {
    found = longest[end]
    expected_piece = if found.rows.is_empty() {
      Piece { start: end - 1, end, source: :new }
    } else {
      Piece { start: found.start, end, source: :copied(found.rows) }
    }

    if piece != expected_piece { panic("a piece differs from the scan's") }
    end = piece.start
  }

  if end != 0 { panic("the mosaic leaves out the query's start") }
}

// Checks the answers for a stored row, which was left out with some others. Blanking those rows
// makes a scan skip them, and leaves the numbers of the rest as they are.
fn check_without(
  rows: [List<u8>],
  left_out: [Int],
  query: [u8],
  matches: [Match],
  pieces: [Piece],
) {
  others: Rows =
    List.filled_by(rows.size, number => if left_out.has(number) { [] } else { rows[number] })

  // The panel has each of the query's symbols, so what's new to the others just names no row.
  if pieces.any(piece => piece.source is :new) { panic("a stored row has a new symbol") }
  as_new = pieces.map(piece => if piece.source == :copied([]) {
    Piece { ..piece, source: :new }
  } else {
    piece
  })

  check_by_scan(others, query, matches, as_new)
}

const unknown = Unknown<u8> { symbol: hole, gap_limit: 2 }

// Gives each row the query's symbol wherever the two agree, so that a scan for equal symbols works.
fn resolved(rows: [List<u8>], query: [u8]) -> Rows {
  is_seen = List.filled_by(query.size, at => rows.any(row => row[at] == query[at]))
  rows.map(row => {
    var symbols = List<u8>()
    for run in row.chunks_by(symbol => symbol) {
      is_short_gap = run[0] == unknown.symbol and run.size <= unknown.gap_limit
      for symbol in run {
        at = symbols.size
        agrees = query[at] == unknown.symbol or (is_short_gap and is_seen[at])
        symbols.push(if agrees { query[at] } else { symbol })
      }
    }

    symbols
  })
}

fn check_filling(rows: [List<u8>], query: [u8], matches: [Match], filled: [u8]) {
  var expected = copy query
  for at, symbol in query {
    if symbol != unknown.symbol { continue }
    named = matches.filter(found => found.start <= at < found.end).flat_map(found => found.rows)
    offered = Set.of(named.map(row => rows[row][at]).filter(other => other != symbol)).keys()
    if offered.size == 1 { expected[at] = offered[0] }
  }

  if filled != expected { panic("the filled query differs from the matches' symbols") }
}

type Stopwatch { began: MonotonicTime }

fn Stopwatch.new() -> Stopwatch { Stopwatch { began: Clock.monotonic() } }

// Prints how long the last job took, fails if that's over the limit, and starts timing the next.
fn Stopwatch.lap(edit self, what: Str, limit: Duration? = none) {
  taken = Clock.monotonic() - @began
  Console.print("  {what} in {taken}")
  if limit is some(most) and taken > most { panic("that's over its limit") }
  @began = Clock.monotonic()
}

// Makes each call once, with the last row as the query. If that row is stored too, it's left out.
fn measure(
  name: Str,
  take rows: Rows,
  unknown_symbol: Unknown<u8>? = none,
  call_limit: Duration? = none,
  is_query_stored: Bool = false,
) {
  last = rows.size - 1
  query = copy rows[last]
  if not is_query_stored { rows.truncate(last) }
  kind = if unknown_symbol is none { "" } else { " with unknowns" }
  Console.print("{name}{kind}, {rows.size} rows of {query.size}")

  var watch = Stopwatch()
  panel = Panel<u8>.new(rows, unknown_symbol)
  others = if is_query_stored { panel.without([last]) } else { none }
  watch.lap("built")
  matches = others?.longest_matches(query) else panel.longest_matches(query)
  watch.lap("{matches.size} matches", call_limit)
  pieces = others?.explain(query) else panel.explain(query)
  watch.lap("{pieces.size} pieces", call_limit)
  filled = others?.fill(query) else panel.fill(query)
  watch.lap("filled", call_limit)

  kept = panel.rows()[..last]
  comparable = if unknown_symbol is none { copy kept } else { resolved(kept, query) }
  if unknown_symbol is not none { check_filling(kept, query, matches, filled) }
  if is_query_stored {
    check_without(comparable, [], query, matches, pieces)
    if filled != Panel<u8>.new(kept, unknown_symbol).fill(query) {
      panic("a second panel fills it differently")
    }
  } else {
    check_by_scan(comparable, query, matches, pieces)
  }
}

// Explains each row by the others, within the limit, and then the last row by just the first ten.
fn measure_each_row(name: Str, take rows: Rows, limit: Duration? = none) {
  count = rows.size
  Console.print("{name}, {count} rows of {rows[0].size}")

  var watch = Stopwatch()
  panel = Panel<u8>.new(rows)
  mosaics = List.filled_by(count, number => panel.without([number]).explain(panel.rows()[number]))
  total = mosaics.sum(pieces => pieces.size)
  watch.lap("built, and each row explained by the others as {total} pieces,", limit)

  for number in [0, count / 2, count - 1] {
    query = panel.rows()[number]
    matches = panel.without([number]).longest_matches(query)
    check_without(panel.rows(), [number], query, matches, mosaics[number])
  }

  most = all_but_first(10, count)
  query = panel.rows()[count - 1]
  watch = Stopwatch()
  matches = panel.without(most).longest_matches(query)
  watch.lap("from ten rows, {matches.size} matches")
  pieces = panel.without(most).explain(query)
  watch.lap("from ten rows, {pieces.size} pieces")
  check_without(panel.rows(), most, query, matches, pieces)
}

// Asks rows 0 and 1 about every row in turn, and drops each answer at once.
fn measure_two_parents(take rows: Rows, unknown_symbol: Unknown<u8>?) {
  panel = Panel<u8>.new(rows, unknown_symbol)
  rest = all_but_first(2, rows.size)
  name = if unknown_symbol is none { "related" } else { "related with unknowns" }
  Console.print("{name}, each of {rows.size} rows by two parents")
  time_each_row("matches", rows, query => panel.without(rest).longest_matches(query).size)
  time_each_row("pieces", rows, query => panel.without(rest).explain(query).size)
  time_each_row("holes left", rows, query => {
    panel.without(rest).fill(query).count(symbol => symbol == hole)
  })

  // The parents come first, so a second panel gives them the same numbers.
  parents = Panel<u8>.new(copy rows[..2], unknown_symbol)
  others = panel.without(rest)
  for query in rows.last_items(20) {
    pieces = parents.explain(query).map(piece => {
      if piece.source is :new { Piece { ..piece, source: :copied([]) } } else { piece }
    })

    if others.longest_matches(query) != parents.longest_matches(query)
        or others.explain(query) != pieces
        or others.fill(query) != parents.fill(query) {
      panic("a second panel answers differently")
    }
  }
}

fn time_each_row<E>(what: Str, rows: [List<u8>], count: fn([u8]) -> Int fails E) {
  began = Clock.monotonic()
  total = rows.sum(query => {
    if Clock.monotonic() - began > 10s { panic("a job took over 10 s") }
    count(query)
  })

  Console.print("  {total} {what} in {Clock.monotonic() - began}")
}

fn holed(take rows: Rows, edit rng: random.Rng) -> Rows {
  punch_holes(edit rows, edit rng)
  rows
}

fn main() {
  var rng = random.new(1)
  measure("related", related(2001, 10_000, edit rng))
  measure("tall", related(100_001, 200, edit rng))
  measure("wide", related(41, 500_000, edit rng))
  measure("random bits", unrelated(2001, 10_000, 2, edit rng))
  measure("random bytes", unrelated(201, 100_000, 256, edit rng))
  measure("identical", unrelated(2001, 10_000, 1, edit rng))
  measure("staircase", staircase(3163))

  // README.md's limits on time are for 2,000 rows of 10,000.
  measure("related", holed(related(2001, 10_000, edit rng), edit rng), unknown, 1s)
  measure("tall", holed(related(100_001, 200, edit rng), edit rng), unknown)
  measure("wide", holed(related(41, 500_000, edit rng), edit rng), unknown)
  measure("random bits", holed(unrelated(2001, 10_000, 2, edit rng), edit rng), unknown, 1s)
  measure("random bytes", holed(unrelated(2001, 10_000, 256, edit rng), edit rng), unknown, 1s)
  measure("identical", holed(unrelated(2001, 10_000, 1, edit rng), edit rng), unknown, 1s)
  measure("staircase", holed(staircase(3163), edit rng), unknown)
  measure_each_row("related", related(2000, 10_000, edit rng), 1m)
  measure_each_row("tall", related(20_000, 200, edit rng))
  measure_each_row("wide", related(40, 500_000, edit rng))

  stored = holed(related(2000, 10_000, edit rng), edit rng)
  measure("related, one left out,", stored, unknown, 1s, is_query_stored: true)

  varieties = related(2000, 10_000, edit rng)
  measure_two_parents(varieties, none)
  measure_two_parents(holed(varieties, edit rng), Unknown<u8> { symbol: hole, gap_limit: 3 })
}
