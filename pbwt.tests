fn index_of(rows: [Str]) -> Index<u8> {
  Index<u8>.new(rows.map(row => copy row.bytes), rows[0].size)
}

test "rows are sorted at each position by the symbols before it, nearest first" {
  index = index_of(["cab", "abb", "bac", "aab"])
  expect index.orders == [[0, 1, 2, 3], [1, 3, 2, 0], [3, 2, 0, 1], [3, 0, 1, 2]]
}

type Letter = u8 where it < 3

test "each order is that of the reversed prefixes, with ties by row number" (cells: [[Letter; 5]]) {
  rows = cells.map(row => row.map(letter => u8(letter)))
  index = Index<u8>.new(rows, 5)
  numbers = List.filled_by(rows.size, row => u32(row))
  for end in 0..=5 {
    expect index.orders[end] == numbers.sorted_by(row => rows[row][..end].reversed())
  }
}

test "the rows that share a stretch are found, whatever lies on either side of it" {
  index = index_of(["zabz", "aaba", "zbbz", "mabm"])
  expect index.rows_sharing("qabq", 1, 3) == [0, 1, 3]
  expect index.rows_sharing("qabq", 2, 3) == [0, 1, 2, 3]
  expect index.rows_sharing("qabq", 1, 4) == []
}

test "searches agree with a scan of every row" (cells: [[Letter; 5]], letters: [Letter; 5]) {
  rows = cells.map(row => row.map(letter => u8(letter)))
  query = letters.map(letter => u8(letter))
  index = Index<u8>.new(rows, 5)
  numbers = List.filled_by(rows.size, row => Size(row))
  for end in 0..=5 {
    var earliest = end
    for start in 0..=end {
      sharing = numbers.filter(row => rows[row][start..end] == query[start..end])
      expect index.rows_sharing(query, start, end) == sharing
      if not sharing.is_empty() {
        earliest = min(earliest, start)
        reach = sharing.map(row => rows[row][start..].common_prefix(query[start..]).size)
        expect index.latest_end(query, start, end) - start == reach.max()
      }
    }

    expect index.earliest_start(query, end) == earliest
  }
}
