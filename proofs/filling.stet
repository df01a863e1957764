// Why the rows that the covering matches name are the ones that should decide a position.

part of mosaic

// Whether the query's unknowns before `end` are filled rightly, and the rest of it is unchanged.
spec fn is_filled_up_to<Symbol: Equal>(
  filled: [Symbol],
  rows: [List<Symbol>],
  query: [Symbol],
  min_size: Int,
  end: Int,
  unknown: UnknownRule<Symbol>,
  kept: Kept,
) -> Bool {
  filled.size == query.size and every at, given in query {
    if at < end and given == unknown.symbol {
      is_filled_rightly(filled[at], rows, query, min_size, at, unknown, kept)
    } else {
      filled[at] == given
    }
  }
}

// Whether `around` has those of the matches that cover the position, and nothing else.
spec fn are_covering(around: [Match], matches: [Match], at: Int) -> Bool {
  (every found in around { matches.has(found) and found.start <= at < found.end })
    and every found in matches {
      if found.start <= at < found.end { around.has(found) }
    }
}

spec fn is_named(number: Int, matches: [Match]) -> Bool {
  any found in matches {
    any named in found.rows { named == number }
  }
}

// Whether `agreed` is the one known symbol that the named rows have here, or else `unknown`.
spec fn is_consensus<Symbol: Equal>(
  agreed: Symbol,
  rows: [List<Symbol>],
  matches: [Match],
  at: Int,
  unknown: Symbol,
) -> Bool {
  if agreed == unknown {
    return every number in 0..rows.size {
      if has_vote(number, rows, matches, at, unknown) {
        any other in 0..rows.size {
          has_vote(other, rows, matches, at, unknown) and rows[other][at] != rows[number][at]
        }
      }
    }
  }

  (any number in 0..rows.size { has_vote(number, rows, matches, at, unknown) })
    and every number in 0..rows.size {
      if has_vote(number, rows, matches, at, unknown) { rows[number][at] == agreed }
    }
}

spec fn has_vote<Symbol: Equal>(
  number: Int,
  rows: [List<Symbol>],
  matches: [Match],
  at: Int,
  unknown: Symbol,
) -> Bool {
  0 <= number < rows.size
    and 0 <= at < rows[number].size
    and rows[number][at] != unknown
    and is_named(number, matches)
}

proof fn donors_have_votes<Symbol: Equal>(
  number: Int,
  around: [Match],
  matches: [Match],
  rows: [List<Symbol>],
  query: [Symbol],
  min_size: Int,
  at: Int,
  unknown: UnknownRule<Symbol>,
  kept: Kept,
) {
  require are_the_matches(matches, rows, query, min_size, unknown, kept),
    are_covering(around, matches, at)
  require 0 <= number < rows.size
  claim is_donor(number, rows, query, min_size, at, unknown, kept)
    == has_vote(number, rows, around, at, unknown.symbol)
}

proof fn consensus_fills_rightly<Symbol: Equal>(
  written: Symbol,
  around: [Match],
  matches: [Match],
  rows: [List<Symbol>],
  query: [Symbol],
  min_size: Int,
  at: Int,
  unknown: UnknownRule<Symbol>,
  kept: Kept,
) {
  require are_the_matches(matches, rows, query, min_size, unknown, kept),
    are_covering(around, matches, at)
  require is_consensus(written, rows, around, at, unknown.symbol)
  claim is_filled_rightly(written, rows, query, min_size, at, unknown, kept)

  prove every number in 0..rows.size {
    is_donor(number, rows, query, min_size, at, unknown, kept)
      == has_vote(number, rows, around, at, unknown.symbol)
  } by {
    donors_have_votes(number, around, matches, rows, query, min_size, at, unknown, kept)
  }
}
