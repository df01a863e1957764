type Letter = u8 where it < 3

// Tries both kinds of exact search, whichever would be chosen for these rows.
fn expect_same_as_scan(cells: [[Letter; 5]], letters: [Letter; 5], kept: Kept, numbers: [Size]) {
  rows = cells.map(row => row.map(letter => u8(letter)))
  query = letters.map(letter => u8(letter))
  index = pbwt.Index<u8>.new(rows, 5)
  search: ExactSearch<u8> = if each(false, true) {
    :direct(Direct<u8>.new(index.rows, kept, numbers))
  } else {
    :indexed(index, kept)
  }

  for end in 0..=5 {
    var earliest = end
    for start in 0..=end {
      sharing = numbers.filter(row => rows[row][start..end] == query[start..end])
      expect search.rows_sharing(query, start, end) == sharing
      if not sharing.is_empty() {
        earliest = min(earliest, start)
        reach = sharing.map(row => rows[row][start..].common_prefix(query[start..]).size)
        expect search.latest_end(query, start, end) - start == reach.max()
      }
    }

    expect search.earliest_start(query, end) == earliest
  }
}

test "searches agree with a scan of every row" (cells: [[Letter; 5]], letters: [Letter; 5]) {
  expect_same_as_scan(cells, letters, all_rows, List.filled_by(cells.size, row => Size(row)))
}

test "searches agree with a scan of the kept rows" (
  flagged: [([Letter; 5], Bool)],
  letters: [Letter; 5],
) {
  numbers = List.filled_by(flagged.size, row => Size(row))
  kept = Kept.all_but(numbers.filter(row => flagged[row].1), flagged.size)
  cells = flagged.map(row => row.0)
  expect_same_as_scan(cells, letters, kept, numbers.filter(row => not flagged[row].1))
}
