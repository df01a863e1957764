// The one test of a query's size, which the panel makes and each search relies on.

// Whether the query is as long as the rows, which have to be even. With no rows, any query fits.
pub fn fits<Symbol>(rows: [List<Symbol>], query: [Symbol]) -> Bool {
  claim if every row in rows { row.size == rows[0].size } {
    result == every row in rows { row.size == query.size }
  }

  rows.is_empty() or rows[0].size == query.size
}
