// Fills in a query's unknown symbols from the rows that match it.

part of mosaic

// Returns the query with each unknown replaced by the symbol that the rows of its covering matches
// have there. Rows that are unknown there don't count, and nor do matches shorter than `min_size`.
// The position stays unknown if no row is left, or if those that are left differ.
pub fn Panel.fill(self, query: [Symbol], min_size: Size = 1) -> List<Symbol> fails WrongSize {
  spec rows = @rows()
  claim never panics
  claim terminates
  claim fails == any row in rows { row.size != query.size }
  claim if fails WrongSize(refusal) { has_true_sizes(refusal, rows, query) }
  claim if succeeds { result.size == query.size }

  // No known symbol changes, and every symbol is known unless the panel has an unknown one.
  claim if succeeds {
    every at, symbol in query {
      result[at] == symbol or (@unknown() is some(unknown) and symbol == unknown.symbol)
    }
  }

  claim if succeeds and @unknown() is some(unknown) {
    every at, symbol in query {
      if symbol == unknown.symbol {
        is_filled_rightly(result[at], rows, query, min_size, at, unknown, all_rows)
      }
    }
  }

  @whole().fill(query, min_size)
}

// Fills in the query from its matches with the rows that weren't left out.
pub fn Selection.fill(self, query: [Symbol], min_size: Size = 1) -> List<Symbol> fails WrongSize {
  spec rows = @panel.rows()
  spec kept = @kept
  claim never panics
  claim terminates
  claim fails == any row in rows { row.size != query.size }
  claim if fails WrongSize(refusal) { has_true_sizes(refusal, rows, query) }
  claim if succeeds { result.size == query.size }

  // No known symbol changes, and every symbol is known unless the panel has an unknown one.
  claim if succeeds {
    every at, symbol in query {
      result[at] == symbol or (@panel.unknown() is some(unknown) and symbol == unknown.symbol)
    }
  }

  claim if succeeds and @panel.unknown() is some(unknown) {
    every at, symbol in query {
      if symbol == unknown.symbol {
        is_filled_rightly(result[at], rows, query, min_size, at, unknown, kept)
      }
    }
  }

  // Whatever is written comes from a row that wasn't left out.
  claim if succeeds {
    every at, symbol in query {
      result[at] == symbol
        or any number, row in rows { is_kept(number, kept) and row[at] == result[at] }
    }
  }

  @panel.check_size(query)
  :scanning(search) = @search() else return copy query
  table = search.table
  matches = scan_for_matches(search, query, min_size)

  var filled = copy query
  for at, symbol in query {
    invariant filled.size == query.size
    invariant every i, given in query {
      if i < at and given == table.unknown.symbol {
        is_filled_rightly(filled[i], rows, query, min_size, i, table.unknown.rule(), kept)
      } else {
        filled[i] == given
      }
    }

    if symbol == table.unknown.symbol {
      around = covering(matches, at)
      filled[at] = consensus(table.rows, around, at, symbol)
      proof consensus_fills_rightly(
        filled[at],
        around,
        matches,
        rows,
        query,
        min_size,
        at,
        table.unknown.rule(),
        kept,
      )
    }
  }

  filled
}

// No match contains another, so those that cover a position are side by side.
fn covering(matches: [Match], at: Size) -> [Match] {
  claim if is_left_to_right(matches) { are_covering(result, matches, at) }

  started = matches[..matches.partition_point(found => found.start <= at)]
  started[started.partition_point(found => found.end <= at)..]
}

// Returns the known symbol that the matches' rows have at a position, or `unknown` if they have
// none or several.
fn consensus<Symbol: Key + Copy + Owned>(
  rows: [List<Symbol>],
  matches: [Match],
  at: Size,
  unknown: Symbol,
) -> Symbol {
  proved require every found in matches {
    every number in found.rows { number < rows.size and at < rows[number].size }
  }

  claim is_consensus(result, rows, matches, at, unknown)

  // For the proof, `source` is the row that `agreed` came from.
  var agreed = unknown
  spec var source = 0
  for i, found in matches {
    invariant agreed == unknown
      or (has_vote(source, rows, matches, at, unknown) and rows[source][at] == agreed)
    invariant every earlier in matches[..i] {
      every number in earlier.rows { rows[number][at] == unknown or rows[number][at] == agreed }
    }

    for j, number in found.rows {
      invariant agreed == unknown
        or (has_vote(source, rows, matches, at, unknown) and rows[source][at] == agreed)
      invariant every earlier in matches[..i] {
        every other in earlier.rows { rows[other][at] == unknown or rows[other][at] == agreed }
      }

      invariant every other in found.rows[..j] {
        rows[other][at] == unknown or rows[other][at] == agreed
      }

      symbol = rows[number][at]
      if symbol == unknown or symbol == agreed { continue }
      if agreed != unknown { return unknown }
      agreed = symbol
      spec source = number
    }
  }

  agreed
}
