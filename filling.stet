// Fills in a query's unknown symbols from the rows that match it.

part of mosaic

// Fills in each unknown from the rows of the matches that cover it.
fn fill_by_scan<Symbol: Key + Copy + Owned>(
  search: Scan<Symbol>,
  query: [Symbol],
  min_size: Size,
) -> List<Symbol> {
  spec rows = search.table.rows
  spec unknown = search.table.unknown.rule()
  spec kept = search.kept
  require fits(search.table.rows, query)
  claim is_filled_up_to(result, rows, query, min_size, query.size, unknown, kept)

  matches = scan_for_matches(search, query, min_size)

  var filled = copy query
  for at, symbol in query {
    invariant is_filled_up_to(filled, rows, query, min_size, at, unknown, kept)

    if symbol == search.table.unknown.symbol {
      around = covering(matches, at)
      filled[at] = consensus(search.table.rows, around, at, symbol)
      proof consensus_fills_rightly(
        filled[at],
        around,
        matches,
        rows,
        query,
        min_size,
        at,
        unknown,
        kept,
      )
    }
  }

  filled
}

// No match contains another, so those that cover a position are side by side.
fn covering(matches: [Match], at: Size) -> [Match] {
  claim if is_left_to_right(matches) { are_covering(result, matches, at) }

  started = matches[..matches.partition_point(found => found.start <= at)]
  started[started.partition_point(found => found.end <= at)..]
}

// Returns the known symbol that the matches' rows have at a position, or `unknown` if they have
// none or several.
fn consensus<Symbol: Key + Copy + Owned>(
  rows: [List<Symbol>],
  matches: [Match],
  at: Size,
  unknown: Symbol,
) -> Symbol {
  proved require every found in matches {
    every number in found.rows { number < rows.size and at < rows[number].size }
  }

  claim is_consensus(result, rows, matches, at, unknown)

  // For the proof, `source` is the row that `agreed` came from.
  var agreed = unknown
  spec var source = 0
  for i, found in matches {
    invariant agreed == unknown
      or (has_vote(source, rows, matches, at, unknown) and rows[source][at] == agreed)
    invariant every earlier in matches[..i] {
      every number in earlier.rows { rows[number][at] == unknown or rows[number][at] == agreed }
    }

    for j, number in found.rows {
      invariant agreed == unknown
        or (has_vote(source, rows, matches, at, unknown) and rows[source][at] == agreed)
      invariant every earlier in matches[..i] {
        every other in earlier.rows { rows[other][at] == unknown or rows[other][at] == agreed }
      }

      invariant every other in found.rows[..j] {
        rows[other][at] == unknown or rows[other][at] == agreed
      }

      symbol = rows[number][at]
      if symbol == unknown or symbol == agreed { continue }
      if agreed != unknown { return unknown }
      agreed = symbol
      spec source = number
    }
  }

  agreed
}
