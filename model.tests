// Slow, plain answers, written from SPEC.md, for the tests to compare the package with.
import ./mosaic { Piece }

fn rows_with(rows: [List<Int>], query: [Int], start: Int, end: Int) -> List<Size> {
  var found = List<Size>()
  for number, row in rows {
    if row[start..end] == query[start..end] { found.push(number) }
  }

  found
}

// Tries every last piece for every prefix of the query, so it doesn't assume that greed is best.
pub fn mosaic(rows: [List<Int>], query: [Int]) -> List<Piece> {
  var best: List<List<Piece>> = [[]]
  for end in 1..=query.size {
    var last_pieces = List<Piece>()
    for start in 0..end {
      found = rows_with(rows, query, start, end)
      if not found.is_empty() {
        last_pieces.push(Piece { start, end, source: :copied(found) })
      } else if start == end - 1 {
        last_pieces.push(Piece { start, end, source: :new })
      }
    }

    last = last_pieces.min_by(piece => (best[piece.start].size, piece.start))
      else panic("one symbol is always a piece")
    best.push(best[last.start] + [last])
  }

  best[query.size]
}
