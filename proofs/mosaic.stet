// Why taking the longest piece each time gives the best mosaic, and why listing the matches keeps
// to its limit of searches.

part of mosaic

// What `longest_matches` claims of its list, which a search and a scan each have to give it.
spec fn are_the_matches<Symbol: Equal>(
  matches: [Match],
  rows: [List<Symbol>],
  query: [Symbol],
  min_size: Int,
  unknown: UnknownRule<Symbol>?,
  kept: Kept,
) -> Bool {
  (every found in matches { is_right_match(found, rows, query, min_size, unknown, kept) })
    and lists_longest_up_to(matches, rows, query, min_size, query.size, unknown, kept)
    and is_left_to_right(matches)
}

// Whether no piece could have started a position earlier.
spec fn start_early<Symbol: Equal>(
  pieces: [Piece],
  rows: [List<Symbol>],
  query: [Symbol],
  unknown: UnknownRule<Symbol>?,
  kept: Kept,
) -> Bool {
  every piece in pieces {
    not is_shared(rows, query, piece.start - 1, piece.end, unknown, kept)
  }
}

// What `explain` claims follows from its pieces being true, and starting as early as they can.
proof fn greedy_mosaic_is_right<Symbol: Equal>(
  pieces: [Piece],
  rows: [List<Symbol>],
  query: [Symbol],
  unknown: UnknownRule<Symbol>?,
  kept: Kept,
) {
  require every row in rows { row.size == query.size }
  require covers(pieces, query.size), start_early(pieces, rows, query, unknown, kept)
  require every piece in pieces { has_true_source(piece, rows, query, unknown, kept) }

  claim every rival: List<Piece> {
    if covers(rival, query.size) and are_allowed(rival, rows, query, unknown, kept) {
      pieces.size <= rival.size
    }
  } by {
    greed_is_best(pieces, query.size, rival, query.size, rows, query, unknown, kept)
  }

  claim every rival: List<Piece> {
    if covers(rival, query.size)
        and are_allowed(rival, rows, query, unknown, kept)
        and rival.size == pieces.size {
      cuts_no_later(pieces, rival)
    }
  } by {
    // The prover can do without this, but it's the reason for the cuts as well as for the count.
    greed_is_best(pieces, query.size, rival, query.size, rows, query, unknown, kept)
  }

  claim every at in 0..query.size { pieces.count(piece => piece.start <= at < piece.end) == 1 } by {
    covered_once(pieces, query.size, at)
  }

  claim every piece in pieces {
    every at in piece.start..piece.end {
      (piece.source is :new) == is_new(rows, query, at, unknown)
    }
  } by {
    new_means_unseen(piece, rows, query, at, unknown, kept)
  }
}

// Counting from the right, each greedy piece starts no later than the rival's does, so the greedy
// pieces reach position 0 no later.
proof fn greed_is_best<Symbol: Equal>(
  greedy: [Piece],
  size: Int,
  rival: [Piece],
  rival_size: Int,
  rows: [List<Symbol>],
  query: [Symbol],
  unknown: UnknownRule<Symbol>?,
  kept: Kept,
) {
  require covers(greedy, size), start_early(greedy, rows, query, unknown, kept)
  require covers(rival, rival_size),
    are_allowed(rival, rows, query, unknown, kept),
    size <= rival_size
  claim greedy.size <= rival.size
  claim if greedy.size == rival.size { cuts_no_later(greedy, rival) }
  decreases greedy.size

  if greedy.size > 0 {
    last = greedy[greedy.size - 1]
    rival_last = rival[rival.size - 1]

    // If the rival's piece started earlier, the greedy one could have too.
    parts_are_shared(
      rows,
      query,
      rival_last.start,
      rival_last.end,
      last.start - 1,
      last.end,
      unknown,
      kept,
    )
    greed_is_best(
      greedy[..greedy.size - 1],
      last.start,
      rival[..rival.size - 1],
      rival_last.start,
      rows,
      query,
      unknown,
      kept,
    )
  }
}

proof fn covered_once(pieces: [Piece], size: Int, at: Int) {
  require covers(pieces, size)
  claim pieces.count(piece => piece.start <= at < piece.end) == Int(0 <= at < size)
  decreases pieces.size

  if pieces.size > 0 {
    covered_once(pieces[..pieces.size - 1], pieces[pieces.size - 1].start, at)
  }
}

proof fn new_means_unseen<Symbol: Equal>(
  piece: Piece,
  rows: [List<Symbol>],
  query: [Symbol],
  at: Int,
  unknown: UnknownRule<Symbol>?,
  kept: Kept,
) {
  require every row in rows { row.size == query.size }
  require has_true_source(piece, rows, query, unknown, kept),
    piece.start <= at < piece.end <= query.size
  claim (piece.source is :new) == is_new(rows, query, at, unknown)
}

proof fn limit_grows<Symbol: Equal>(
  rows: [List<Symbol>],
  query: [Symbol],
  low: Int,
  high: Int,
  kept: Kept,
) {
  require 0 <= low <= high
  claim search_limit(rows, query, low, kept) <= search_limit(rows, query, high, kept)
  decreases high

  if low < high { limit_grows(rows, query, low, high - 1, kept) }
}

proof fn limit_covers_match<Symbol: Equal>(
  rows: [List<Symbol>],
  query: [Symbol],
  done: Int,
  start: Int,
  end: Int,
  kept: Kept,
) {
  require 0 <= done < end, is_longest(rows, query, start, end, none, kept)
  claim search_limit(rows, query, end, kept)
    >= search_limit(rows, query, done, kept) + 3 + 2 * pbwt.halvings(end - start)

  limit_grows(rows, query, done, end - 1, kept)
}

// Whether `numbers` has those of the first `count` kept rows that have this start, in their order.
spec fn are_starting_at(
  numbers: [Size],
  start: Int,
  starts: [Size],
  listed: [Size],
  count: Int,
) -> Bool {
  0 <= count <= min(starts.size, listed.size)
    and (every number in numbers {
      any i in 0..count { listed[i] == number and starts[i] == start }
    })
    and (every i in 0..count {
      if starts[i] == start { numbers.has(listed[i]) }
    })
    and (not is_ascending(listed) or is_ascending(numbers))
}
