// What it means for the index to be sorted, and why that puts long matches side by side.

part of pbwt

// Whether `a` sorts before `b`, when `start..end` of each is read from right to left.
spec fn sorts_before<Symbol: Exact + Ordered>(
  a: [Symbol],
  b: [Symbol],
  start: Int,
  end: Int,
) -> Bool {
  decreases end

  if not (0 <= start < end <= min(a.size, b.size)) { return false }
  if a[end - 1] == b[end - 1] {
    sorts_before(a, b, start, end - 1)
  } else {
    a[end - 1] < b[end - 1]
  }
}

// Whether `order` has each number below `count` once, and no others.
spec fn lists_each_row(order: [u32], count: Int) -> Bool {
  order.size == count
    and (every row in order { row < count })
    and (every row in 0..count {
      any listed in order { listed == row }
    })
    and order.all_distinct(row => row)
}

spec fn is_order<Symbol: Exact + Ordered>(order: [u32], rows: [List<Symbol>], end: Int) -> Bool {
  lists_each_row(order, rows.size) and every j in 0..order.size {
    every i in 0..j { not sorts_before(rows[order[j]], rows[order[i]], 0, end) }
  }
}

// Whether `rank` is the place just after the last kept row that sorts before the query.
spec fn is_rank<Symbol: Exact + Ordered>(
  rank: Int,
  order: [u32],
  rows: [List<Symbol>],
  query: [Symbol],
  start: Int,
  end: Int,
  kept: Kept,
) -> Bool {
  0 <= rank <= order.size
    and (rank == 0 or is_kept(order[rank - 1], kept))
    and every i, row in order {
      if is_kept(row, kept) {
        row < rows.size and sorts_before(rows[row], query, start, end) == (i < rank)
      }
    }
}

// Of any two sequences, one sorts first, or else they're equal.
proof fn ties_are_equal<Symbol: Exact + Ordered>(a: [Symbol], b: [Symbol], start: Int, end: Int) {
  require 0 <= start <= end <= min(a.size, b.size)
  claim is_equal_over(a, b, start, end)
    == not (sorts_before(a, b, start, end) or sorts_before(b, a, start, end))
  claim not (sorts_before(a, b, start, end) and sorts_before(b, a, start, end))
  decreases end

  if start < end { ties_are_equal(a, b, start, end - 1) }
}

// Rows that are sorted by all their symbols before `end` are also sorted by the last few, so a
// binary search can look for any stretch that ends there.
proof fn window_keeps_order<Symbol: Exact + Ordered>(
  low: [Symbol],
  high: [Symbol],
  query: [Symbol],
  start: Int,
  end: Int,
) {
  require 0 <= start <= end <= min(low.size, min(high.size, query.size))
  require not sorts_before(high, low, 0, end)
  claim if sorts_before(high, query, start, end) { sorts_before(low, query, start, end) }
  claim if sorts_before(query, low, start, end) { sorts_before(query, high, start, end) }
  decreases end

  if start < end and low[end - 1] == high[end - 1] {
    window_keeps_order(low, high, query, start, end - 1)
  }
}

// So the rows that sort before the query are at the start of the order.
proof fn lower_rows_come_first<Symbol: Exact + Ordered>(
  order: [u32],
  rows: [List<Symbol>],
  query: [Symbol],
  start: Int,
  end: Int,
) {
  require is_order(order, rows, end), 0 <= start <= end <= query.size
  require every row in rows { row.size == query.size }
  claim every j in 0..order.size {
    every i in 0..j {
      if sorts_before(rows[order[j]], query, start, end) {
        sorts_before(rows[order[i]], query, start, end)
      }
    }
  } by {
    window_keeps_order(rows[order[i]], rows[order[j]], query, start, end)
  }
}

// Whatever is sorted between two sequences shares every stretch up to `end` that they do.
proof fn equality_is_contiguous<Symbol: Exact + Ordered>(
  low: [Symbol],
  middle: [Symbol],
  high: [Symbol],
  start: Int,
  end: Int,
) {
  require 0 <= end <= min(low.size, min(middle.size, high.size))
  require not sorts_before(middle, low, 0, end), not sorts_before(high, middle, 0, end)
  claim if is_equal_over(low, high, start, end) {
    is_equal_over(low, middle, start, end) and is_equal_over(middle, high, start, end)
  }

  decreases end

  if 0 <= start < end and is_equal_over(low, high, start, end) {
    equality_is_contiguous(low, middle, high, start, end - 1)
  }
}

// The rest is why `latest_end` takes a logarithmic number of probes.

// How many probes it has made, how many positions they've gained, and how many are still in doubt.
spec data Progress { probes: Int, gain: Int, gap: Int, step: Int }

// At first each probe doubles the step. Once two steps span the gap, each probe halves the gap.
spec fn is_on_course(now: Progress) -> Bool {
  (now.probes < halvings(now.step) and now.step <= now.gain + 1)
    or (now.gap <= 2 * now.step and now.probes + halvings(now.gap) <= 2 * halvings(now.gain + 1))
}

// A probe keeps the search on course, whether it misses or hits.
proof fn stays_on_course(before: Progress, after: Progress) {
  spec stride = min(before.step, (before.gap + 1) / 2)
  spec missed = after.gain == before.gain and after.gap < stride and after.step == stride
  spec hit = after.gain >= before.gain + stride
    and after.gap <= before.gap - stride
    and after.step == 2 * stride

  require is_on_course(before), before.gap > 0, before.step > 0, before.gain >= 0
  require after.probes <= before.probes + 1, missed or hit

  claim is_on_course(after)

  halvings_grow(before.gain + 1, after.gain + 1)
  halvings_grow(before.step, before.gain + 1)
  halvings_grow(after.gap, before.gap / 2)
  halvings_grow(after.gap, before.step)
}

pub proof fn halvings_grow(low: Int, high: Int) {
  claim if low <= high { halvings(low) <= halvings(high) }
  decreases low

  if 0 < low <= high { halvings_grow(low / 2, high / 2) }
}

pub proof fn halvings_are_bits(number: Size) {
  claim halvings(number) == number.bit_width()
  decreases number

  if number > 0 { halvings_are_bits(number / 2) }
}
