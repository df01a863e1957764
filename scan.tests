fn table_of(rows: [Str], gap_limit: Size) -> Table<u8> {
  Table<u8>.new(rows.map(row => copy row.bytes), rows[0].size, Unknown { symbol: '?', gap_limit })
}

// Draws each symbol of the row that's in a short gap as an x.
fn marked(row: Str, gap_limit: Size) -> Text {
  marks = table_of([row], gap_limit).in_short_gap
  List.filled_by(row.size, at => if marks.is_marked(0, at) { "x" } else { "." }).join("")
}

test "a gap is marked whole or not at all, wherever it is in the row" {
  expect marked("?a??b???c?", 0) == ".........."
  expect marked("?a??b???c?", 1) == "x........x"
  expect marked("?a??b???c?", 2) == "x.xx.....x"
  expect marked("?a??b???c?", 3) == "x.xx.xxx.x"
  expect marked("???", 2) == "..."
  expect marked("???", 1 << 56) == "xxx"
  expect marked("", 1) == ""
}

// For each row, whether a scan takes it to agree with the query at one position.
fn Table.agreement(self, query: [Symbol], at: Size, left_out: [Int]) -> List<Bool> {
  kept = Kept.all_but(left_out, @rows.size)
  listed = kept.list(@rows.size)
  starts = @advance(List.filled(listed.size, at), query, at, listed, kept)
  List.filled_by(@rows.size, number => listed.find(number) is some(i) and starts[i] == at)
}

test "a row agrees if the query is unknown, the two are the same, or a short gap stands in" {
  panel = table_of(["abc", "a?c", "??c", "axc"], 1)
  expect panel.agreement("a?c", 1, []) == [true, true, true, true]
  expect panel.agreement("abc", 1, []) == [true, true, false, false]
  expect panel.agreement("aqc", 1, []) == [false, false, false, false]
  expect panel.agreement("abc", 3, []) == [false, false, false, false]
}

test "a row that's left out agrees nowhere, and no gap stands in for a symbol that only it has" {
  panel = table_of(["abc", "a?c", "axc"], 1)
  expect panel.agreement("a?c", 1, [0]) == [false, true, true]
  expect panel.agreement("abc", 1, [0]) == [false, false, false]
  expect panel.agreement("abc", 1, [1]) == [true, false, false]
  expect panel.longest_up_to("abc", 3, [1, 2], Kept.all_but([0], 3)) == (2, [1, 2])
}
