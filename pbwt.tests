import ./kept { Kept, all_rows }

fn index_of(rows: [Str]) -> Index<u8> {
  Index<u8>.new(rows.map(row => copy row.bytes), rows[0].size)
}

test "rows are sorted at each position by the symbols before it, nearest first" {
  index = index_of(["cab", "abb", "bac", "aab"])
  expect index.orders == [[0, 1, 2, 3], [1, 3, 2, 0], [3, 2, 0, 1], [3, 0, 1, 2]]
}

type Letter = u8 where it < 3

test "each order is that of the reversed prefixes, with ties by row number" (cells: [[Letter; 5]]) {
  rows = cells.map(row => row.map(letter => u8(letter)))
  index = Index<u8>.new(rows, 5)
  numbers = List.filled_by(rows.size, row => u32(row))
  for end in 0..=5 {
    expect index.orders[end] == numbers.sorted_by(row => rows[row][..end].reversed())
  }
}

test "the rows that share a stretch are found, whatever lies on either side of it" {
  index = index_of(["zabz", "aaba", "zbbz", "mabm"])
  expect index.rows_sharing("qabq", 1, 3, all_rows) == [0, 1, 3]
  expect index.rows_sharing("qabq", 2, 3, all_rows) == [0, 1, 2, 3]
  expect index.rows_sharing("qabq", 1, 4, all_rows) == []
}

test "a search steps over the rows that are left out, on either side of the query" {
  index = index_of(["aab", "abb", "bbb", "cbb", "acb"])
  expect index.earliest_start("bbb", 3, Kept.all_but([2], 5)) == 1
  expect index.earliest_start("bbb", 3, Kept.all_but([1, 2, 3], 5)) == 2
  expect index.earliest_start("bbb", 3, Kept.all_but([0, 1, 2, 3, 4], 5)) == 3
  expect index.latest_end("abb", 0, 1, Kept.all_but([1], 5)) == 1
  expect index.rows_sharing("bbb", 1, 3, Kept.all_but([2], 5)) == [1, 3]
}

test "a symbol is found if any row has it there" (cells: [[Letter; 5]], letters: [Letter; 5]) {
  index = Index<u8>.new(cells.map(row => row.map(letter => u8(letter))), 5)
  for at in 0..5 {
    expect index.any_row_agrees_at(letters.map(letter => u8(letter)), at)
      == cells.any(row => row[at] == letters[at])
  }
}
