// Fills in a query's unknown symbols from the rows that match it.

part of mosaic

// Returns the query with each unknown replaced by the symbol that the rows of its covering matches
// have there. Rows that are unknown there don't count, and nor do matches shorter than `min_size`.
// The position stays unknown if no row is left, or if those that are left differ.
pub fn Panel.fill(self, query: [Symbol], min_size: Size = 1) -> List<Symbol> fails WrongSize {
  @check_size(query)
  :scanned(table) = @store else return copy query
  matches = scan_for_matches(table, query, min_size)

  var filled = copy query
  for at, symbol in query {
    if symbol == table.unknown.symbol {
      filled[at] = consensus(table.rows, covering(matches, at), at, symbol)
    }
  }

  filled
}

// No match contains another, so those that cover a position are side by side.
fn covering(matches: [Match], at: Size) -> [Match] {
  started = matches[..matches.partition_point(found => found.start <= at)]
  started[started.partition_point(found => found.end <= at)..]
}

// Returns the known symbol that the matches' rows have at a position, or `unknown` if they have
// none or several.
fn consensus<Symbol: Key + Copy + Owned>(
  rows: [List<Symbol>],
  matches: [Match],
  at: Size,
  unknown: Symbol,
) -> Symbol {
  var agreed = unknown
  for found in matches {
    for number in found.rows {
      symbol = rows[number][at]
      if symbol == unknown or symbol == agreed { continue }
      if agreed != unknown { return unknown }
      agreed = symbol
    }
  }

  agreed
}
