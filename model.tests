// Slow, plain answers, written from SPEC.md, for the tests to compare the package with.
import ./mosaic { Match, Piece }

fn rows_with(rows: [List<Int>], query: [Int], start: Int, end: Int) -> List<Size> {
  var found = List<Size>()
  for number, row in rows {
    if row[start..end] == query[start..end] { found.push(number) }
  }

  found
}

// Lists every shared stretch, and keeps those that no other contains.
pub fn longest_matches(rows: [List<Int>], query: [Int]) -> List<Match> {
  var shared = List<Match>()
  for start in 0..query.size {
    for end in start + 1..=query.size {
      found = rows_with(rows, query, start, end)
      if not found.is_empty() { shared.push(Match { start, end, rows: found }) }
    }
  }

  shared.filter(inner => not shared.any(outer => is_strictly_inside(inner, outer)))
}

fn is_strictly_inside(inner: Match, outer: Match) -> Bool {
  outer.start <= inner.start and inner.end <= outer.end and outer != inner
}

// Tries every last piece for every prefix of the query, so it doesn't assume that greed is best.
pub fn mosaic(rows: [List<Int>], query: [Int]) -> List<Piece> {
  var best: List<List<Piece>> = [[]]
  for end in 1..=query.size {
    var last_pieces = List<Piece>()
    for start in 0..end {
      found = rows_with(rows, query, start, end)
      if not found.is_empty() {
        last_pieces.push(Piece { start, end, source: :copied(found) })
      } else if start == end - 1 {
        last_pieces.push(Piece { start, end, source: :new })
      }
    }

    last = last_pieces.min_by(piece => (best[piece.start].size, piece.start))
      else panic("one symbol is always a piece")
    best.push(best[last.start] + [last])
  }

  best[query.size]
}
