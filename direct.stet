// Searches a few rows by comparing the query with each of them.
//
// The index would step over all the rows that are left out to find these few.

import ./marks { is_ascending }
import ./sharing { is_equal_over }

// Whether each of the numbers is that of a row that's as long as the query.
spec fn can_compare<Symbol: Exact>(rows: [List<Symbol>], numbers: [Size], query: [Symbol]) -> Bool {
  every number in numbers { number < rows.size and rows[number].size == query.size }
}

// Returns those of the numbered rows that agree with the query over `start..end`.
internal fn rows_sharing<Symbol: Key>(
  rows: [List<Symbol>],
  numbers: [Size],
  query: [Symbol],
  start: Size,
  end: Size,
) -> List<Size> {
  proved require can_compare(rows, numbers, query)
  require start <= end <= query.size
  claim every number in result {
    numbers.has(number) and is_equal_over(rows[number], query, start, end)
  }

  claim every number in numbers {
    if is_equal_over(rows[number], query, start, end) { result.has(number) }
  }

  claim if is_ascending(numbers) { is_ascending(result) }

  var sharers = numbers.filter(number => rows[number][start..end] == query[start..end])
  sharers.shrink_to_fit()
  sharers
}

// Returns the start of the longest stretch up to `end` that one of the numbered rows shares with
// the query.
internal fn earliest_start<Symbol: Key>(
  rows: [List<Symbol>],
  numbers: [Size],
  query: [Symbol],
  end: Size,
) -> Size {
  proved require can_compare(rows, numbers, query)
  require end <= query.size
  claim result <= end
  claim result == end or any number in numbers { is_equal_over(rows[number], query, result, end) }
  claim every number in numbers { not is_equal_over(rows[number], query, result - 1, end) }

  var start = end
  for number in numbers {
    // One symbol rules out most rows that can't do better, however much they share.
    row = rows[number]
    if start > 0 and row[start - 1] == query[start - 1] {
      start = min(start, end - row[..end].common_suffix(query[..end]).size)
    }
  }

  start
}

// Returns the end of the longest stretch from `start` that one of the numbered rows shares with the
// query, or `known_end` if that's later.
internal fn latest_end<Symbol: Key>(
  rows: [List<Symbol>],
  numbers: [Size],
  query: [Symbol],
  start: Size,
  known_end: Size,
) -> Size {
  proved require can_compare(rows, numbers, query)
  require start <= known_end <= query.size
  claim known_end <= result <= query.size
  claim result == known_end
    or any number in numbers { is_equal_over(rows[number], query, start, result) }
  claim every number in numbers { not is_equal_over(rows[number], query, start, result + 1) }

  var end = known_end
  for number in numbers {
    row = rows[number]
    if end < query.size and row[end] == query[end] {
      end = max(end, start + row[start..].common_prefix(query[start..]).size)
    }
  }

  end
}
