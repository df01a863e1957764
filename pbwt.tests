fn index_of(rows: [Str]) -> Index<u8> {
  Index<u8>.new(rows.map(row => copy row.bytes), rows[0].size)
}

test "rows are sorted at each position by the symbols before it, nearest first" {
  index = index_of(["cab", "abb", "bac", "aab"])
  expect index.orders == [[0, 1, 2, 3], [1, 3, 2, 0], [3, 2, 0, 1], [3, 0, 1, 2]]
}

type Letter = u8 where it < 3

test "each order is that of the reversed prefixes, with ties by row number" (cells: [[Letter; 5]]) {
  rows = cells.map(row => row.map(letter => u8(letter)))
  index = Index<u8>.new(rows, 5)
  numbers = List.filled_by(rows.size, row => u32(row))
  for end in 0..=5 {
    expect index.orders[end] == numbers.sorted_by(row => rows[row][..end].reversed())
  }
}

test "the rows that share a stretch are found, whatever lies on either side of it" {
  index = index_of(["zabz", "aaba", "zbbz", "mabm"])
  expect index.rows_sharing("qabq", 1, 3, []) == [0, 1, 3]
  expect index.rows_sharing("qabq", 2, 3, []) == [0, 1, 2, 3]
  expect index.rows_sharing("qabq", 1, 4, []) == []
}

test "a search steps over the rows that are left out, on either side of the query" {
  index = index_of(["aab", "abb", "bbb", "cbb", "acb"])
  expect index.earliest_start("bbb", 3, [false, false, true]) == 1
  expect index.earliest_start("bbb", 3, [false, true, true, true]) == 2
  expect index.earliest_start("bbb", 3, [true; 5]) == 3
  expect index.latest_end("abb", 0, 1, [false, true]) == 1
  expect index.rows_sharing("bbb", 1, 3, [false, false, true]) == [1, 3]
}

fn expect_same_as_scan(cells: [[Letter; 5]], letters: [Letter; 5], left_out: [Bool]) {
  rows = cells.map(row => row.map(letter => u8(letter)))
  query = letters.map(letter => u8(letter))
  index = Index<u8>.new(rows, 5)
  numbers = List.filled_by(rows.size, row => Size(row)).filter(row => left_out.get(row) != true)
  few: List<Size>? = if each(false, true) { numbers } else { none }
  for end in 0..=5 {
    var earliest = end
    for start in 0..=end {
      sharing = numbers.filter(row => rows[row][start..end] == query[start..end])
      expect index.rows_sharing(query, start, end, left_out, few) == sharing
      if not sharing.is_empty() {
        earliest = min(earliest, start)
        reach = sharing.map(row => rows[row][start..].common_prefix(query[start..]).size)
        expect index.latest_end(query, start, end, left_out, few) - start == reach.max()
      }
    }

    expect index.earliest_start(query, end, left_out, few) == earliest
  }
}

test "a symbol is found if any row has it there" (cells: [[Letter; 5]], letters: [Letter; 5]) {
  index = Index<u8>.new(cells.map(row => row.map(letter => u8(letter))), 5)
  for at in 0..5 {
    expect index.any_row_agrees_at(letters.map(letter => u8(letter)), at)
      == cells.any(row => row[at] == letters[at])
  }
}

test "searches agree with a scan of every row" (cells: [[Letter; 5]], letters: [Letter; 5]) {
  expect_same_as_scan(cells, letters, [])
}

test "searches agree with a scan of the kept rows" (
  marked: [([Letter; 5], Bool)],
  letters: [Letter; 5],
) {
  expect_same_as_scan(marked.map(row => row.0), letters, marked.map(row => row.1))
}
