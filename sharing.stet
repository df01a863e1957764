// What it means for rows to share a stretch with a query. The package's claims are written in these
// terms, which know nothing of the searches and are never compiled.

import ./kept { Kept, is_kept }

// Which symbol means "unknown", and the longest gap of it that can stand in for known symbols.
pub spec data UnknownRule<Symbol: Exact> { symbol: Symbol, gap_limit: Int }

// Whether `a` and `b` both have the positions `start..end`, with the same symbol at each. That's
// all that agreeing means if there's no unknown symbol.
pub spec fn is_equal_over<Symbol: Exact + Equal>(
  a: [Symbol],
  b: [Symbol],
  start: Int,
  end: Int,
) -> Bool {
  0 <= start <= end <= min(a.size, b.size) and every at in start..end { a[at] == b[at] }
}

// How many of `symbol` come in an unbroken run just before `end`.
pub spec fn run_before<Symbol: Equal>(row: [Symbol], end: Int, symbol: Symbol) -> Int {
  claim result >= 0
  decreases end

  if 0 < end <= row.size and row[end - 1] == symbol {
    1 + run_before(row, end - 1, symbol)
  } else {
    0
  }
}

// How many of `symbol` come in an unbroken run from `start` on.
pub spec fn run_from<Symbol: Equal>(row: [Symbol], start: Int, symbol: Symbol) -> Int {
  claim result >= 0
  decreases row.size - start

  if 0 <= start < row.size and row[start] == symbol {
    1 + run_from(row, start + 1, symbol)
  } else {
    0
  }
}

// Whether the row is unknown at this position, in a gap that's no longer than the limit.
pub spec fn is_in_short_gap<Symbol: Equal>(
  row: [Symbol],
  at: Int,
  unknown: UnknownRule<Symbol>,
) -> Bool {
  0 <= at < row.size
    and row[at] == unknown.symbol
    and run_before(row, at, unknown.symbol) + run_from(row, at, unknown.symbol) <= unknown.gap_limit
}

// Whether `row` agrees with the query at one position, given an unknown symbol. A gap only stands
// in for a symbol that a kept one of `rows` has.
pub spec fn agrees_at<Symbol: Equal>(
  row: [Symbol],
  rows: [List<Symbol>],
  query: [Symbol],
  at: Int,
  unknown: UnknownRule<Symbol>,
  kept: Kept,
) -> Bool {
  if not (0 <= at < min(row.size, query.size)) { return false }
  query[at] == unknown.symbol
    or row[at] == query[at]
    or (is_in_short_gap(row, at, unknown) and any number, other in rows {
      is_kept(number, kept) and at < other.size and other[at] == query[at]
    })
}

// Whether `row` agrees with the query at each of the positions `start..end`, with or without an
// unknown symbol. It's then said to share that stretch.
pub spec fn agrees_over<Symbol: Equal>(
  row: [Symbol],
  rows: [List<Symbol>],
  query: [Symbol],
  start: Int,
  end: Int,
  unknown: UnknownRule<Symbol>?,
  kept: Kept,
) -> Bool {
  given = unknown else return is_equal_over(row, query, start, end)
  0 <= start <= end <= min(row.size, query.size)
    and every at in start..end { agrees_at(row, rows, query, at, given, kept) }
}

// Whether a kept row agrees with the query over `start..end`. None does if that sticks out of it.
pub spec fn is_shared<Symbol: Equal>(
  rows: [List<Symbol>],
  query: [Symbol],
  start: Int,
  end: Int,
  unknown: UnknownRule<Symbol>?,
  kept: Kept,
) -> Bool {
  any number, row in rows {
    is_kept(number, kept) and agrees_over(row, rows, query, start, end, unknown, kept)
  }
}

// Whether `named` lists just the kept rows that agree with the query over `start..end`, in
// ascending order.
pub spec fn names_sharers<Symbol: Equal>(
  named: [Size],
  rows: [List<Symbol>],
  query: [Symbol],
  start: Int,
  end: Int,
  unknown: UnknownRule<Symbol>?,
  kept: Kept,
) -> Bool {
  (every number in named {
    number < rows.size
      and is_kept(number, kept)
      and agrees_over(rows[number], rows, query, start, end, unknown, kept)
  })
    and (every number, row in rows {
      if is_kept(number, kept) and agrees_over(row, rows, query, start, end, unknown, kept) {
        named.has(number)
      }
    })
    and every i in 1..named.size { named[i - 1] < named[i] }
}

// Whether `start..end` is shared, and no kept row extends it in either direction.
pub spec fn is_longest<Symbol: Equal>(
  rows: [List<Symbol>],
  query: [Symbol],
  start: Int,
  end: Int,
  unknown: UnknownRule<Symbol>?,
  kept: Kept,
) -> Bool {
  start < end
    and is_shared(rows, query, start, end, unknown, kept)
    and not is_shared(rows, query, start - 1, end, unknown, kept)
    and not is_shared(rows, query, start, end + 1, unknown, kept)
}

pub proof fn parts_are_shared<Symbol: Equal>(
  rows: [List<Symbol>],
  query: [Symbol],
  start: Int,
  end: Int,
  part_start: Int,
  part_end: Int,
  unknown: UnknownRule<Symbol>?,
  kept: Kept,
) {
  claim if is_shared(rows, query, start, end, unknown, kept)
      and start <= part_start <= part_end <= end {
    is_shared(rows, query, part_start, part_end, unknown, kept)
  }
}

// A longest stretch lies inside no other shared one.
pub proof fn longest_is_outermost<Symbol: Equal>(
  rows: [List<Symbol>],
  query: [Symbol],
  start: Int,
  end: Int,
  outer_start: Int,
  outer_end: Int,
  unknown: UnknownRule<Symbol>?,
  kept: Kept,
) {
  claim if is_longest(rows, query, start, end, unknown, kept)
      and is_shared(rows, query, outer_start, outer_end, unknown, kept)
      and outer_start <= start
      and end <= outer_end {
    start == outer_start and end == outer_end
  }
}
