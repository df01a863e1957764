fn panel_of(rows: [Str]) -> Panel<u8> { Panel<u8>.new(rows.map(row => copy row.bytes)) }

test "a panel keeps its rows in order, with any repeats" {
  expect panel_of(["ba", "ab", "ba"]).rows() == [['b', 'a'], ['a', 'b'], ['b', 'a']]
}

test "the first row of another length is refused" {
  expect panel_of(["abc", "abc", "ab", "a"]) fails :uneven(2, 2, 3)
  expect panel_of(["", "a"]) fails :uneven(1, 1, 0)
  expect "{RowsError.uneven(1, 1, 0)}" == "row 1 has 1 symbol, but row 0 has 0"
}
