// Searches a few kept rows by comparing the query with each of them.
//
// The index would step over all the rows that are left out to find these few.

import ./fitting { fits }
import ./kept { Kept, lists_kept }
import ./sharing { is_equal_over, is_shared, names_sharers }

pub type Direct<Symbol: Key + Owned> {
  pub readonly rows: [List<Symbol>],
  pub readonly kept: ProofOnly<Kept>,
  pub readonly numbers: [Size],
}
  claim every row in @rows { row.size == @rows[0].size }
  claim lists_kept(@numbers, @kept, @rows.size)

internal fn Direct.new(rows: [List<Symbol>], kept: Kept, numbers: [Size]) -> Direct<Symbol> {
  proved require every row in rows { row.size == rows[0].size }
  proved require lists_kept(numbers, kept, rows.size)

  Direct { rows, kept: proof_only(kept), numbers }
}

// Returns the kept rows that agree with the query over `start..end`, in ascending order.
pub fn Direct.rows_sharing(self, query: [Symbol], start: Size, end: Size) -> List<Size> {
  require fits(@rows, query), start <= end <= query.size
  claim names_sharers(result, @rows, query, start, end, none, @kept)

  var sharers = @numbers.filter(number => @rows[number][start..end] == query[start..end])
  sharers.shrink_to_fit()
  sharers
}

// Returns the start of the longest stretch up to `end` that a kept row shares with the query.
pub fn Direct.earliest_start(self, query: [Symbol], end: Size) -> Size {
  require fits(@rows, query), end <= query.size
  claim result <= end
  claim result == end or is_shared(@rows, query, result, end, none, @kept)
  claim not is_shared(@rows, query, result - 1, end, none, @kept)

  var start = end
  for i, number in @numbers {
    // Some row shares the stretch, and none of those so far shares a longer one.
    invariant start == end or is_shared(@rows, query, start, end, none, @kept)
    invariant every j in 0..i { not is_equal_over(@rows[@numbers[j]], query, start - 1, end) }

    // One symbol rules out most rows that can't do better, however much they share.
    row = @rows[number]
    if start > 0 and row[start - 1] == query[start - 1] {
      start = min(start, end - row[..end].common_suffix(query[..end]).size)
    }
  }

  start
}

// Returns the end of the longest stretch from `start` that a kept row shares with the query, or
// `known_end` if that's later.
pub fn Direct.latest_end(self, query: [Symbol], start: Size, known_end: Size) -> Size {
  require fits(@rows, query), start <= known_end <= query.size
  claim known_end <= result <= query.size
  claim result == known_end or is_shared(@rows, query, start, result, none, @kept)
  claim not is_shared(@rows, query, start, result + 1, none, @kept)

  var end = known_end
  for i, number in @numbers {
    // Some row shares the stretch, and none of those so far shares a longer one.
    invariant end == known_end or is_shared(@rows, query, start, end, none, @kept)
    invariant every j in 0..i { not is_equal_over(@rows[@numbers[j]], query, start, end + 1) }

    row = @rows[number]
    if end < query.size and row[end] == query[end] {
      end = max(end, start + row[start..].common_prefix(query[start..]).size)
    }
  }

  end
}

// How many direct searches a call has made so far. A new kind has to be added here.
pub spec fn searches() -> Int {
  Direct.rows_sharing.calls.size + Direct.earliest_start.calls.size + Direct.latest_end.calls.size
}
