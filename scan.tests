fn table_of(rows: [Str], gap_limit: Size) -> Table<u8> {
  Table<u8>.new(rows.map(row => copy row.bytes), rows[0].size, Unknown { symbol: '?', gap_limit })
}

// Draws each symbol of the row that's in a short gap as an x.
fn marked(row: Str, gap_limit: Size) -> Text {
  marks = table_of([row], gap_limit).in_short_gap
  List.filled_by(row.size, at => if marks.is_marked(0, at) { "x" } else { "." }).join("")
}

test "a gap is marked whole or not at all, wherever it is in the row" {
  expect marked("?a??b???c?", 0) == ".........."
  expect marked("?a??b???c?", 1) == "x........x"
  expect marked("?a??b???c?", 2) == "x.xx.....x"
  expect marked("?a??b???c?", 3) == "x.xx.xxx.x"
  expect marked("???", 2) == "..."
  expect marked("???", 1 << 56) == "xxx"
  expect marked("", 1) == ""
}

// Advances a scan of the kept rows over one position, from stretches that all start there. A row's
// stretch still starts at `at` if it agrees, and otherwise starts again at `at + 1`.
fn starts_after(table: Table<u8>, query: Str, at: Size, left_out: [Int] = []) -> List<Size> {
  kept = Kept.all_but(left_out, table.rows.size)
  scan = Scan<u8>.new(table, kept)
  scan.advance(List.filled(scan.numbers.size, at), query, at)
}

test "a row agrees if the query is unknown, the two are the same, or a short gap stands in" {
  table = table_of(["abc", "a?c", "??c", "axc"], 1)
  expect starts_after(table, "a?c", 1) == [1, 1, 1, 1]
  expect starts_after(table, "abc", 1) == [1, 1, 2, 2]
  expect starts_after(table, "aqc", 1) == [2, 2, 2, 2]
  expect starts_after(table, "abc", 3) == [4, 4, 4, 4]
}

test "a row that's left out isn't scanned, and no gap stands in for a symbol that only it has" {
  table = table_of(["abc", "a?c", "axc"], 1)
  expect starts_after(table, "a?c", 1, left_out: [0]) == [1, 1]
  expect starts_after(table, "abc", 1, left_out: [0]) == [2, 2]
  expect starts_after(table, "abc", 1, left_out: [1]) == [1, 2]

  others = Kept.all_but([0], 3)
  expect Scan<u8>.new(table, others).numbers == [1, 2]
  expect Scan<u8>.new(table, others).longest_up_to("abc", 3) == (2, [1, 2])
}
