// Explains a sequence as a patchwork of stored ones, comparing them position by position.

pub module

import ./pbwt

// Stored rows of one length, indexed for searching. Rows and positions are numbered from 0.
pub type Panel<Symbol: Ordered + Key + Copy + Owned> { index: pbwt.Index<Symbol> }

// Why some rows can't be made into a panel. `expected` is the size of the first row.
pub type RowsError = uneven(row: Size, size: Size, expected: Size) | too_many

RowsError is Shown {
  fn text(self) -> Text {
    match self {
      :uneven(row, size, expected) =>
        "row {row} has {size.with_noun("symbol", "symbols")}, but row 0 has {expected}"
      :too_many => "a panel can't hold more than {pbwt.max_rows} rows"
    }
  }
}

pub fn Panel.new(take rows: List<List<Symbol>>) -> Panel<Symbol> fails RowsError {
  if rows.size > pbwt.max_rows { fail :too_many }
  width = if rows.is_empty() { 0 } else { rows[0].size }
  if rows.find_where(row => row.size != width) is some(row) {
    fail :uneven(row, rows[row].size, width)
  }

  Panel { index: pbwt.Index<Symbol>.new(rows, width) }
}

// The stored rows, in the order that they were given.
pub fn Panel.rows(self) -> [List<Symbol>] { @index.rows }
