// Leaves some of a panel's rows out of a query.

part of mosaic

// A panel with some of its rows left out. It borrows the panel, and the rows keep their numbers.
// `few` lists the kept rows, if there are no more of them than a binary search would compare.
pub type Selection<Symbol: Ordered + Key + Copy + Owned> {
  panel: read Panel<Symbol>,
  left_out: List<Bool>,
  few: List<Size>?,
}
  claim if @few is some(kept) { lists_kept(kept, @left_out, @panel.rows().size) }
  claim if @few is some(kept) { kept.size <= pbwt.halvings(@panel.rows().size) }

// A row can't be left out, because the panel has none with that number.
pub data NoSuchRow { row: Int, row_count: Size }

NoSuchRow is Shown {
  fn text(self) -> Text {
    "there's no row {@row}, and the panel has {@row_count.with_noun("row", "rows")}"
  }
}

// Returns the panel's other rows, to be queried as the panel is. The numbers may come in any order,
// and may repeat.
pub fn Panel.without(self, numbers: [Int]) -> Selection<Symbol> fails NoSuchRow {
  from self
  spec count = @rows().size
  claim never panics
  claim terminates
  claim fails == any number in numbers { not (0 <= number < count) }
  claim if succeeds { identical(result.panel, self) }
  claim if succeeds {
    every number in 0..count { is_kept(number, result.left_out) == not numbers.has(number) }
  }

  // A refusal names the first number in the list that has no row.
  claim if fails NoSuchRow(refusal) {
    refusal.row_count == count
      and numbers.first_where(number => not (0 <= number < count)) == refusal.row
  }

  row_count = @rows().size
  var left_out = List.filled(row_count, false)
  for row in numbers {
    if not (0 <= row < row_count) { fail NoSuchRow { row, row_count } }
    left_out[row] = true
  }

  Selection { panel: self, left_out, few: few_kept(left_out, numbers.size) }
}

// Lists the kept rows, if they're few. They aren't even looked for if too few numbers were given
// for that, so a caller who leaves out one row at a time doesn't pay for it.
fn few_kept(left_out: [Bool], given: Size) -> List<Size>? {
  claim if result is some(kept) { lists_kept(kept, left_out, left_out.size) }
  claim if result is some(kept) { kept.size <= pbwt.halvings(left_out.size) }

  limit = left_out.size.bit_width()
  if left_out.size - given > limit { return none }
  kept = kept_numbers(left_out, left_out.size)
  proof pbwt.halvings_are_bits(left_out.size)
  if kept.size <= limit { kept } else { none }
}

// The numbers of the rows that aren't left out, for a scan.
fn Selection.kept(self) -> List<Size> {
  claim lists_kept(result, @left_out, @panel.rows().size)

  @few else kept_numbers(@left_out, @panel.rows().size)
}

// A panel's own calls are those of a selection that leaves nothing out. Its searches of the index
// are inlined, which drops their tests for rows that are left out.
fn Panel.whole(self) -> Selection<Symbol> { Selection { panel: self, left_out: [], few: none } }
