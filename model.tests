// Slow, plain answers, written from SPEC.md and README.md, for the tests to compare the package
// with.
import ./mosaic { Match, Piece, Unknown }

fn gap_size(row: [Int], at: Int) -> Int {
  var start = at, end = at
  while start > 0 and row[start - 1] == row[at] { start -= 1 }
  while end < row.size and row[end] == row[at] { end += 1 }
  end - start
}

fn agrees(rows: [List<Int>], number: Int, query: [Int], at: Int, unknown: Unknown<Int>?) -> Bool {
  row = rows[number]
  Unknown { symbol, gap_limit } = unknown else return row[at] == query[at]
  if query[at] == symbol { return true }
  if row[at] != symbol { return row[at] == query[at] }
  gap_size(row, at) <= gap_limit and rows.any(other => other[at] == query[at])
}

fn rows_with(
  rows: [List<Int>],
  query: [Int],
  start: Int,
  end: Int,
  unknown: Unknown<Int>?,
) -> List<Size> {
  var found = List<Size>()
  for number in 0..rows.size {
    var at = start
    while at < end and agrees(rows, number, query, at, unknown) { at += 1 }
    if at == end { found.push(number) }
  }

  found
}

// Lists every shared stretch, and keeps those that no other contains.
pub fn longest_matches(
  rows: [List<Int>],
  query: [Int],
  unknown: Unknown<Int>? = none,
) -> List<Match> {
  var shared = List<Match>()
  for start in 0..query.size {
    for end in start + 1..=query.size {
      found = rows_with(rows, query, start, end, unknown)
      if not found.is_empty() { shared.push(Match { start, end, rows: found }) }
    }
  }

  shared.filter(inner => not shared.any(outer => is_strictly_inside(inner, outer)))
}

fn is_strictly_inside(inner: Match, outer: Match) -> Bool {
  outer.start <= inner.start and inner.end <= outer.end and outer != inner
}

// Tries every last piece for every prefix of the query, so it doesn't assume that greed is best.
pub fn mosaic(rows: [List<Int>], query: [Int], unknown: Unknown<Int>? = none) -> List<Piece> {
  var best: List<List<Piece>> = [[]]
  for end in 1..=query.size {
    var last_pieces = List<Piece>()
    for start in 0..end {
      found = rows_with(rows, query, start, end, unknown)
      if not found.is_empty() {
        last_pieces.push(Piece { start, end, source: :copied(found) })
      } else if start == end - 1 {
        last_pieces.push(Piece { start, end, source: :new })
      }
    }

    last = last_pieces.min_by(piece => (best[piece.start].size, piece.start))
      else panic("one symbol is always a piece")
    best.push(best[last.start] + [last])
  }

  best[query.size]
}

// Goes through every match for each unknown, and collects the known symbols of the rows it names.
pub fn fill(
  rows: [List<Int>],
  query: [Int],
  unknown: Unknown<Int>?,
  min_size: Size = 1,
) -> List<Int> {
  Unknown { symbol, .. } = unknown else return copy query
  matches =
    longest_matches(rows, query, unknown).filter(found => found.end - found.start >= min_size)
  List.filled_by(query.size, at => {
    named = matches.filter(found => found.start <= at < found.end).flat_map(found => found.rows)
    offered = Set.of(named.map(number => rows[number][at]).filter(other => other != symbol)).keys()
    if query[at] == symbol and offered.size == 1 { offered[0] } else { query[at] }
  })
}

// The numbers of the rows that aren't left out.
fn kept(rows: [List<Int>], left_out: [Int]) -> List<Size> {
  List.filled_by(rows.size, number => Size(number)).filter(number => not left_out.has(number))
}

// Asks a second panel of the other rows, and gives them their own numbers back.
pub fn matches_without(
  rows: [List<Int>],
  left_out: [Int],
  query: [Int],
  unknown: Unknown<Int>?,
) -> List<Match> {
  numbers = kept(rows, left_out)
  longest_matches(numbers.map(number => rows[number]), query, unknown).map(found => {
    Match { ..found, rows: found.rows.map(shifted => numbers[shifted]) }
  })
}

// The same for a mosaic, except that a symbol is only new if it's new to the whole panel.
pub fn mosaic_without(
  rows: [List<Int>],
  left_out: [Int],
  query: [Int],
  unknown: Unknown<Int>?,
) -> List<Piece> {
  numbers = kept(rows, left_out)
  mosaic(numbers.map(number => rows[number]), query, unknown).map(piece => match piece.source {
    :copied(named) => Piece { ..piece, source: :copied(named.map(shifted => numbers[shifted])) }
    :new if rows_with(rows, query, piece.start, piece.end, unknown).is_empty() => piece
    :new => Piece { ..piece, source: :copied([]) }
  })
}

pub fn fill_without(
  rows: [List<Int>],
  left_out: [Int],
  query: [Int],
  unknown: Unknown<Int>?,
  min_size: Size = 1,
) -> List<Int> {
  fill(kept(rows, left_out).map(number => rows[number]), query, unknown, min_size)
}
