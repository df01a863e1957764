// The two ways to list a query's longest matches.

part of mosaic

// This jumps from one match to the next, with a few searches for each.
inline fn search_for_matches<Symbol: Ordered + Key + Copy + Owned>(
  search: ExactSearch<Symbol>,
  query: [Symbol],
  min_size: Size,
) -> List<Match> {
  spec rows = search.rows()
  spec kept = search.kept()
  require fits(search.rows(), query)
  claim are_the_matches(result, rows, query, min_size, none, kept)
  claim if succeeds { searches() <= search_limit(rows, query, query.size, kept) }

  // No match contains another, so the next one starts as early as any that reaches past the last.
  var matches = List<Match>(), end: Size = 0
  while end < query.size {
    invariant every found in matches {
      found.end <= end and is_right_match(found, rows, query, min_size, none, kept)
    }

    // No match that ends by here has been missed.
    invariant lists_longest_up_to(matches, rows, query, min_size, end, none, kept)

    // Each pass gets past a new symbol or a whole match, which pays for its searches.
    invariant searches() <= search_limit(rows, query, end, kept)
    decreases query.size - end

    spec done = end
    end += 1
    start = search.earliest_start(query, end)
    if start == end { continue }
    end = search.latest_end(query, start, end)

    proof limit_covers_match(rows, query, done, start, end, kept)
    proof pbwt.halvings_grow(end - done, end - start)

    // An earlier match that started here or later would lie inside this one.
    prove every found in matches { found.start < start } by {
      longest_is_outermost(rows, query, found.start, found.end, start, end, none, kept)
    }

    if end - start >= min_size {
      matches.push(Match { start, end, rows: search.rows_sharing(query, start, end) })
    }
  }

  matches
}

// This reads each symbol of the kept rows at most twice, however many matches overlap there.
fn scan_for_matches<Symbol: Key + Copy + Owned>(
  search: Scan<Symbol>,
  query: [Symbol],
  min_size: Size,
) -> List<Match> {
  spec rows = search.table.rows
  spec unknown = search.table.unknown.rule()
  spec kept = search.kept
  require fits(search.table.rows, query)
  claim are_the_matches(result, rows, query, min_size, unknown, kept)

  // For each kept row, `starts` says how far back from `end` it agrees with the query.
  var matches = List<Match>(), starts = List.filled(search.numbers.size, Size(0))
  for end in 0..query.size + 1 {
    invariant search.are_starts(starts, query, end)
    invariant every found in matches {
      found.end < end and is_right_match(found, rows, query, min_size, unknown, kept)
    }

    invariant lists_longest_up_to(matches, rows, query, min_size, end - 1, unknown, kept)
    invariant is_left_to_right(matches)

    next_starts = search.advance(starts, query, end)
    start = starts.min() else end
    if start < end and end - start >= min_size and not next_starts.has(start) {
      // The prover can do without these, but only after a long search for each type of symbol.
      prove is_longest(rows, query, start, end, unknown, kept)
      prove every i, number in search.numbers {
        (starts[i] == start) == agrees_over(rows[number], rows, query, start, end, unknown, kept)
      }

      // An earlier match that started here or later would lie inside this one.
      prove every found in matches { found.start < start } by {
        longest_is_outermost(rows, query, found.start, found.end, start, end, unknown, kept)
      }

      matches.push(Match { start, end, rows: starting_at(start, starts, search.numbers) })
    }

    starts = next_starts
  }

  matches
}

// Returns the kept rows that have this start, in a list that has no room to spare.
fn starting_at(start: Size, starts: [Size], listed: [Size]) -> List<Size> {
  require starts.size == listed.size
  claim are_starting_at(result, start, starts, listed, listed.size)

  var numbers = List<Size>()
  for i, number in listed {
    // The rows so far are right, and still in ascending order.
    invariant are_starting_at(numbers, start, starts, listed, i)

    if starts[i] == start { numbers.push(number) }
  }

  numbers.shrink_to_fit()
  numbers
}
