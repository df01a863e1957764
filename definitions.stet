// What a right match, mosaic or filling is. The public calls' claims are written in these terms,
// and those of sharing.stet. None of them is compiled.

part of mosaic

spec fn Panel.unknown(self) -> UnknownRule<Symbol>? {
  if @store is :scanned(table) { table.unknown.rule() } else { none }
}

// A known symbol is new if no row has it at its position. An unknown is only new if there are no
// rows.
spec fn is_new<Symbol: Equal>(
  rows: [List<Symbol>],
  query: [Symbol],
  at: Int,
  unknown: UnknownRule<Symbol>?,
) -> Bool {
  require 0 <= at < query.size, every row in rows { row.size == query.size }

  if unknown is some(given) and query[at] == given.symbol { return rows.size == 0 }
  every row in rows { row[at] != query[at] }
}

spec fn has_true_sizes<Symbol: Exact>(
  refusal: WrongSize,
  rows: [List<Symbol>],
  query: [Symbol],
) -> Bool {
  refusal.size == query.size and every row in rows { row.size == refusal.expected }
}

// Whether the match can't be extended, has at least the least size, and names the right rows.
spec fn is_right_match<Symbol: Equal>(
  found: Match,
  rows: [List<Symbol>],
  query: [Symbol],
  min_size: Int,
  unknown: UnknownRule<Symbol>?,
  kept: Kept,
) -> Bool {
  is_longest(rows, query, found.start, found.end, unknown, kept)
    and found.end - found.start >= min_size
    and names_sharers(found.rows, rows, query, found.start, found.end, unknown, kept)
}

spec fn lists_longest_up_to<Symbol: Equal>(
  matches: [Match],
  rows: [List<Symbol>],
  query: [Symbol],
  min_size: Int,
  last_end: Int,
  unknown: UnknownRule<Symbol>?,
  kept: Kept,
) -> Bool {
  every end in 0..=last_end {
    every start in 0..end {
      if is_longest(rows, query, start, end, unknown, kept) and end - start >= min_size {
        any found in matches { found.start == start and found.end == end }
      }
    }
  }
}

spec fn is_left_to_right(matches: [Match]) -> Bool {
  every i in 1..matches.size {
    matches[i - 1].start < matches[i].start and matches[i - 1].end < matches[i].end
  }
}

// How many searches it may take to find the matches that end by `end`. Each new symbol gets one.
// Each longest stretch gets three, and two for each halving of its size, even if it isn't listed.
spec fn search_limit<Symbol: Equal>(
  rows: [List<Symbol>],
  query: [Symbol],
  end: Int,
  kept: Kept,
) -> Int {
  claim result >= 0

  if end <= 0 { return 0 }
  for_new = Int(not is_shared(rows, query, end - 1, end, none, kept))
  for_match = range_list(0, end).sum(start => {
    if is_longest(rows, query, start, end, none, kept) {
      3 + 2 * pbwt.halvings(end - start)
    } else {
      0
    }
  })

  search_limit(rows, query, end - 1, kept) + for_new + for_match
}

// Whether the pieces run from 0 to `size`, each starting where the one before it ends.
spec fn covers(pieces: [Piece], size: Int) -> Bool {
  if pieces.size == 0 { return size == 0 }
  pieces[0].start == 0
    and pieces[pieces.size - 1].end == size
    and (every piece in pieces { piece.start < piece.end })
    and every i in 1..pieces.size { pieces[i - 1].end == pieces[i].start }
}

spec fn has_true_source<Symbol: Equal>(
  piece: Piece,
  rows: [List<Symbol>],
  query: [Symbol],
  unknown: UnknownRule<Symbol>?,
  kept: Kept,
) -> Bool {
  is_one_symbol = piece.end == piece.start + 1
  is_in_panel = is_shared(rows, query, piece.start, piece.end, unknown, all_rows)
  match piece.source {
    :copied(named) => names_sharers(named, rows, query, piece.start, piece.end, unknown, kept)
      and (named.size > 0 or (is_one_symbol and is_in_panel))
    :new => is_one_symbol and not is_in_panel
  }
}

spec fn are_allowed<Symbol: Equal>(
  pieces: [Piece],
  rows: [List<Symbol>],
  query: [Symbol],
  unknown: UnknownRule<Symbol>?,
  kept: Kept,
) -> Bool {
  every piece in pieces {
    piece.end == piece.start + 1 or is_shared(rows, query, piece.start, piece.end, unknown, kept)
  }
}

// Whether the two have as many pieces, and each of ours starts no later than the rival's does.
spec fn cuts_no_later(ours: [Piece], rival: [Piece]) -> Bool {
  ours.size == rival.size and every i, piece in ours { piece.start <= rival[i].start }
}

// Whether the row has a known symbol at this position, and is named by a match that covers it and
// has at least the least size.
spec fn is_donor<Symbol: Equal>(
  number: Int,
  rows: [List<Symbol>],
  query: [Symbol],
  min_size: Int,
  at: Int,
  unknown: UnknownRule<Symbol>,
  kept: Kept,
) -> Bool {
  if not (0 <= number < rows.size and is_kept(number, kept)) { return false }
  row = rows[number]
  0 <= at < row.size and row[at] != unknown.symbol and any end in at + 1..=query.size {
    any start in 0..=at {
      is_longest(rows, query, start, end, unknown, kept)
        and end - start >= min_size
        and agrees_over(row, rows, query, start, end, unknown, kept)
    }
  }
}

// A symbol is written only if a donor has it and no donor has another. The position stays unknown
// only if each donor, if there are any, has another that differs from it.
spec fn is_filled_rightly<Symbol: Equal>(
  written: Symbol,
  rows: [List<Symbol>],
  query: [Symbol],
  min_size: Int,
  at: Int,
  unknown: UnknownRule<Symbol>,
  kept: Kept,
) -> Bool {
  if written == unknown.symbol {
    return every number in 0..rows.size {
      if is_donor(number, rows, query, min_size, at, unknown, kept) {
        any other in 0..rows.size {
          is_donor(other, rows, query, min_size, at, unknown, kept)
            and rows[other][at] != rows[number][at]
        }
      }
    }
  }

  (any number in 0..rows.size { is_donor(number, rows, query, min_size, at, unknown, kept) })
    and every number in 0..rows.size {
      if is_donor(number, rows, query, min_size, at, unknown, kept) { rows[number][at] == written }
    }
}
