// Leaves some of a panel's rows out of a query.

part of mosaic

// A panel with some of its rows left out. It borrows the panel, and the rows keep their numbers.
pub type Selection<Symbol: Ordered + Key + Copy + Owned> { panel: read Panel<Symbol>, kept: Kept }
  claim @kept.is_for(@panel.rows().size)

// A row can't be left out, because the panel has none with that number.
pub data NoSuchRow { row: Int, row_count: Size }

NoSuchRow is Shown {
  fn text(self) -> Text {
    "there's no row {@row}, and the panel has {@row_count.with_noun("row", "rows")}"
  }
}

// Returns the panel's other rows, to be queried as the panel is. The numbers may come in any order,
// and may repeat.
pub fn Panel.without(self, numbers: [Int]) -> Selection<Symbol> fails NoSuchRow {
  from self
  spec count = @rows().size
  claim never panics
  claim terminates
  claim fails == any number in numbers { not (0 <= number < count) }
  claim if succeeds { identical(result.panel, self) }
  claim if succeeds {
    every number in 0..count { is_kept(number, result.kept) == not numbers.has(number) }
  }

  // A refusal names the first number in the list that has no row.
  claim if fails NoSuchRow(refusal) {
    refusal.row_count == count
      and numbers.first_where(number => not (0 <= number < count)) == refusal.row
  }

  row_count = @rows().size
  kept = Kept.all_but(numbers, row_count) catch e { fail NoSuchRow { row: e.number, row_count } }
  Selection { panel: self, kept }
}

// A panel's own calls are those of a selection that leaves nothing out. Its searches of the index
// are inlined, which drops their tests for rows that are left out.
fn Panel.whole(self) -> Selection<Symbol> { Selection { panel: self, kept: all_rows } }
