// What it means for the index to be sorted, and why that puts long matches side by side.

part of pbwt

// Whether `a` sorts before `b`, when `start..end` of each is read from right to left.
spec fn sorts_before<Symbol: Exact + Ordered>(
  a: [Symbol],
  b: [Symbol],
  start: Int,
  end: Int,
) -> Bool {
  decreases end

  if not (0 <= start < end <= min(a.size, b.size)) { return false }
  if a[end - 1] == b[end - 1] {
    sorts_before(a, b, start, end - 1)
  } else {
    a[end - 1] < b[end - 1]
  }
}

// Whether `order` has each number below `count` once, and no others.
spec fn lists_each_row(order: [u32], count: Int) -> Bool {
  (every row in order { row < count })
    and (every row in 0..count {
      any listed in order { listed == row }
    })
    and order.all_distinct(row => row)
}

spec fn is_order<Symbol: Exact + Ordered>(order: [u32], rows: [List<Symbol>], end: Int) -> Bool {
  lists_each_row(order, rows.size) and every j in 0..order.size {
    every i in 0..j { not sorts_before(rows[order[j]], rows[order[i]], 0, end) }
  }
}

proof fn reordering_keeps_rows(after: [u32], before: [u32], count: Int) {
  require is_permutation(after, before), lists_each_row(before, count)
  claim lists_each_row(after, count)

  permutation_has_same_items(after, before)
  permutation_distinct(after, before, row => row)
}
