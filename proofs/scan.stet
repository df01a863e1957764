// What a scan keeps track of, and why it measures each gap whole.

part of scan

// Whether the short gaps of the first `count` rows are marked, and nothing else is.
spec fn marks_rows_before<Symbol: Equal>(
  marks: Grid,
  rows: [List<Symbol>],
  count: Int,
  unknown: UnknownRule<Symbol>,
) -> Bool {
  marks.row_count == rows.size and every number in 0..marks.row_count {
    every at in 0..marks.width {
      marks.is_marked(number, at) == (number < count and is_in_short_gap(rows[number], at, unknown))
    }
  }
}

// Whether `marks` is `before`, with one row's short gaps marked too, as far as `end`.
spec fn adds_marks<Symbol: Equal>(
  marks: Grid,
  before: Grid,
  number: Int,
  row: [Symbol],
  end: Int,
  unknown: UnknownRule<Symbol>,
) -> Bool {
  marks.row_count == before.row_count
    and marks.width == before.width
    and every other in 0..marks.row_count {
      every at in 0..marks.width {
        marks.is_marked(other, at)
          == (before.is_marked(other, at)
            or (other == number and at < end and is_in_short_gap(row, at, unknown)))
      }
    }
}

// Whether each kept row agrees with the query from its start up to `end`, and not just before its
// start.
pub spec fn Scan.are_starts(self, starts: [Size], query: [Symbol], end: Int) -> Bool {
  rows = @table.rows
  unknown = @table.unknown.rule()
  starts.size == @numbers.size and every i, number in @numbers {
    number < rows.size
      and starts[i] <= end
      and not agrees_at(rows[number], rows, query, starts[i] - 1, unknown, @kept)
      and every at in starts[i]..end { agrees_at(rows[number], rows, query, at, unknown, @kept) }
  }
}

// From anywhere in a run, counting both ways adds what lies between the run's ends.
proof fn runs_span_gap<Symbol: Equal>(
  row: [Symbol],
  start: Int,
  at: Int,
  end: Int,
  symbol: Symbol,
) {
  require 0 <= start <= at <= end <= row.size,
    every between in start..end { row[between] == symbol }
  claim run_before(row, at, symbol) + run_from(row, at, symbol)
    == run_before(row, end, symbol) + run_from(row, end, symbol)
  decreases end - at

  if at < end { runs_span_gap(row, start, at + 1, end, symbol) }
}

// The rows that share a stretch and agree just before it are those that share the longer stretch.
proof fn sharers_narrow<Symbol: Equal>(
  sharers: [Size],
  remaining: [Size],
  rows: [List<Symbol>],
  query: [Symbol],
  start: Int,
  end: Int,
  unknown: UnknownRule<Symbol>,
  kept: Kept,
) {
  require 0 < start <= end, names_sharers(sharers, rows, query, start, end, unknown, kept)
  require every number in remaining {
    sharers.has(number) and agrees_at(rows[number], rows, query, start - 1, unknown, kept)
  }

  require every number in sharers {
    if agrees_at(rows[number], rows, query, start - 1, unknown, kept) { remaining.has(number) }
  }

  require is_ascending(remaining)

  claim names_sharers(remaining, rows, query, start - 1, end, unknown, kept)
}
