// Why taking the longest piece each time gives the best mosaic, and why listing the matches keeps
// to its limit of searches.

part of mosaic

// Whether no piece could have started a position earlier.
spec fn start_early<Symbol: Exact + Equal>(
  pieces: [Piece],
  rows: [List<Symbol>],
  query: [Symbol],
) -> Bool {
  every piece in pieces { not is_shared(rows, query, piece.start - 1, piece.end) }
}

// Counting from the right, each greedy piece starts no later than the rival's does, so the greedy
// pieces reach position 0 no later.
proof fn greed_is_best<Symbol: Exact + Equal>(
  greedy: [Piece],
  size: Int,
  rival: [Piece],
  rival_size: Int,
  rows: [List<Symbol>],
  query: [Symbol],
) {
  require covers(greedy, size), start_early(greedy, rows, query)
  require covers(rival, rival_size), are_allowed(rival, rows, query), size <= rival_size
  claim greedy.size <= rival.size
  claim if greedy.size == rival.size { cuts_no_later(greedy, rival) }
  decreases greedy.size

  if greedy.size > 0 {
    last = greedy[greedy.size - 1]
    rival_last = rival[rival.size - 1]

    // If the rival's piece started earlier, the greedy one could have too.
    parts_are_shared(rows, query, rival_last.start, rival_last.end, last.start - 1, last.end)
    greed_is_best(
      greedy[..greedy.size - 1],
      last.start,
      rival[..rival.size - 1],
      rival_last.start,
      rows,
      query,
    )
  }
}

proof fn covered_once(pieces: [Piece], size: Int, at: Int) {
  require covers(pieces, size)
  claim pieces.count(piece => piece.start <= at < piece.end) == Int(0 <= at < size)
  decreases pieces.size

  if pieces.size > 0 {
    covered_once(pieces[..pieces.size - 1], pieces[pieces.size - 1].start, at)
  }
}

proof fn new_means_unseen<Symbol: Exact + Equal>(
  piece: Piece,
  rows: [List<Symbol>],
  query: [Symbol],
  at: Int,
) {
  require every row in rows { row.size == query.size }
  require has_true_source(piece, rows, query), piece.start <= at < piece.end <= query.size
  claim (piece.source is :new) == every row in rows { row[at] != query[at] }
}

proof fn limit_grows<Symbol: Exact + Equal>(
  rows: [List<Symbol>],
  query: [Symbol],
  low: Int,
  high: Int,
) {
  require 0 <= low <= high
  claim search_limit(rows, query, low) <= search_limit(rows, query, high)
  decreases high

  if low < high { limit_grows(rows, query, low, high - 1) }
}

proof fn limit_covers_match<Symbol: Exact + Equal>(
  rows: [List<Symbol>],
  query: [Symbol],
  done: Int,
  start: Int,
  end: Int,
) {
  require 0 <= done < end, is_longest(rows, query, start, end)
  claim search_limit(rows, query, end)
    >= search_limit(rows, query, done) + 3 + 2 * pbwt.halvings(end - start)

  limit_grows(rows, query, done, end - 1)
}
