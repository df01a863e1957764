// What it means for rows to share a stretch with a query. The package's claims are written in these
// terms, which know nothing of the index and are never compiled.

// Whether `a` and `b` both have the positions `start..end`, with the same symbol at each.
pub spec fn agree<Symbol: Exact + Equal>(a: [Symbol], b: [Symbol], start: Int, end: Int) -> Bool {
  0 <= start <= end <= min(a.size, b.size) and every at in start..end { a[at] == b[at] }
}

// Whether some row agrees with the query over `start..end`. None does if that sticks out of it.
pub spec fn is_shared<Symbol: Exact + Equal>(
  rows: [List<Symbol>],
  query: [Symbol],
  start: Int,
  end: Int,
) -> Bool {
  any row in rows { agree(row, query, start, end) }
}

// Whether `named` lists just the rows that agree with the query over `start..end`, in ascending
// order.
pub spec fn names_sharers<Symbol: Exact + Equal>(
  named: [Size],
  rows: [List<Symbol>],
  query: [Symbol],
  start: Int,
  end: Int,
) -> Bool {
  (every number in named {
    number < rows.size and agree(rows[number], query, start, end)
  })
    and (every number, row in rows {
      if agree(row, query, start, end) { named.has(number) }
    })
    and every i in 1..named.size { named[i - 1] < named[i] }
}

// Whether `start..end` is shared, and no row extends it in either direction.
pub spec fn is_longest<Symbol: Exact + Equal>(
  rows: [List<Symbol>],
  query: [Symbol],
  start: Int,
  end: Int,
) -> Bool {
  start < end
    and is_shared(rows, query, start, end)
    and not is_shared(rows, query, start - 1, end)
    and not is_shared(rows, query, start, end + 1)
}

pub proof fn parts_are_shared<Symbol: Exact + Equal>(
  rows: [List<Symbol>],
  query: [Symbol],
  start: Int,
  end: Int,
  part_start: Int,
  part_end: Int,
) {
  claim if is_shared(rows, query, start, end) and start <= part_start <= part_end <= end {
    is_shared(rows, query, part_start, part_end)
  }
}

// A longest stretch lies inside no other shared one.
pub proof fn longest_is_outermost<Symbol: Exact + Equal>(
  rows: [List<Symbol>],
  query: [Symbol],
  start: Int,
  end: Int,
  outer_start: Int,
  outer_end: Int,
) {
  claim if is_longest(rows, query, start, end)
      and is_shared(rows, query, outer_start, outer_end)
      and outer_start <= start
      and end <= outer_end {
    start == outer_start and end == outer_end
  }
}
