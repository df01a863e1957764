// Examples of calls with some rows left out.
import ./shorthand { copied, new_at, panel_of, stretch, with_gaps }

const eight_rows: [Str] = [
  "abcdef", "abcxxx", "xxcdex", "xxxxef", "abxxxx", "xbcdxx", "qqqqqq", "abcdef",
]

fn matches_without(panel: Panel<u8>, numbers: [Int], query: Str) -> List<Match> {
  panel.without(numbers).longest_matches(query)
}

// Choosing rows.

test "rows are left out by number, in any order and with repeats, so an identical row still counts" {
  panel = panel_of(["abcd", "abcd", "wxyz", "abcd"])
  expect panel.without([1]).explain("abcd") == [copied(0, 4, [0, 3])]
  expect panel.without([3, 0, 3]).explain("abcd") == [copied(0, 4, [1])]
}

test "a number that's given more times than there are rows leaves out just its row" {
  expect panel_of(eight_rows).without([0; 9]).explain("abcdef") == [copied(0, 6, [7])]
}

test "two selections of a panel don't affect each other" {
  panel = panel_of(["ab", "ab", "ab"])
  first = panel.without([0])
  second = panel.without([1])
  expect first.explain("ab") == [copied(0, 2, [1, 2])]
  expect second.explain("ab") == [copied(0, 2, [0, 2])]
  expect first.explain("ab") == [copied(0, 2, [1, 2])]
}

// Refusals.

test "the first number that has no row is refused, even if the query is wrong too" {
  panel = if each(false, true) { with_gaps(["ab", "cd"]) } else { panel_of(["ab", "cd"]) }
  expect matches_without(panel, [0, 2, 5], each("ab", "abc")) fails NoSuchRow {
    row: 2,
    row_count: 2,
  }

  expect panel.without([5, 2]) fails NoSuchRow { row: 5, row_count: 2 }
  expect panel.without([1, -1]) fails NoSuchRow { row: -1, row_count: 2 }
  expect panel_of([]).without([0]) fails NoSuchRow { row: 0, row_count: 0 }
}

test "a refusal of a row's number is printed with each number in its place" {
  expect "{NoSuchRow { row: 2, row_count: 2 }}" == "there's no row 2, and the panel has 2 rows"
  expect "{NoSuchRow { row: 7, row_count: 1 }}" == "there's no row 7, and the panel has 1 row"
}

test "a query of another length is refused, even if every row is left out" {
  panel = if each(false, true) { with_gaps(["ab", "cd"]) } else { panel_of(["ab", "cd"]) }
  others = panel.without([0, 1][..each(1, 2)])
  expect others.longest_matches("abc") fails WrongSize { size: 3, expected: 2 }
  expect others.explain("abc") fails WrongSize { size: 3, expected: 2 }
  expect others.fill("abc") fails WrongSize { size: 3, expected: 2 }
}

test "empty rows with one left out answer the empty query, and refuse any other" {
  panel = with_gaps(["", ""])
  others = panel.without([1])
  expect others.longest_matches("") == []
  expect others.explain("") == []
  expect others.fill("") == []
  expect others.longest_matches("a") fails WrongSize { size: 1, expected: 0 }
  expect others.explain("a") fails WrongSize { size: 1, expected: 0 }
  expect others.fill("a") fails WrongSize { size: 1, expected: 0 }
}

// Matches.

test "matches come from the other rows, which keep their numbers" {
  expect panel_of(["abcd", "abxy", "wxcd"]).without([0]).longest_matches("abcd")
    == [stretch(0, 2, [1]), stretch(2, 4, [2])]
  expect with_gaps(["a?cd", "abcx", "wbcd"]).without([0]).longest_matches("a?cd")
    == [stretch(0, 3, [1]), stretch(1, 4, [2])]
}

test "matches with the other rows may overlap, and have the same least size" {
  panel = panel_of(["abcde", "abcdx", "xbcde"])
  expect panel.without([0]).longest_matches("abcde") == [stretch(0, 4, [1]), stretch(1, 5, [2])]
  expect panel.without([0]).longest_matches("abcde", min_size: 5) == []
}

test "the rows that a match names can be left out, to find the next best" {
  panel = panel_of(["abc", "abx", "abc"])
  best = panel.longest_matches("abc")[0]
  expect panel.without(best.rows).longest_matches("abc") == [stretch(0, 2, [1])]
}

// Of eight rows, five are searched in the index, and four are compared with the query directly.
test "leaving out a row that no piece uses only drops its match" {
  panel = panel_of(eight_rows)
  five = panel.without([0, 6, 7])
  expect five.longest_matches("abcdef")
    == [stretch(0, 3, [1]), stretch(1, 4, [5]), stretch(2, 5, [2]), stretch(4, 6, [3])]
  expect five.explain("abcdef") == [copied(0, 1, [1, 4]), copied(1, 4, [5]), copied(4, 6, [3])]

  four = panel.without([0, 6, 7, 2])
  expect four.longest_matches("abcdef")
    == [stretch(0, 3, [1]), stretch(1, 4, [5]), stretch(4, 6, [3])]
  expect four.explain("abcdef") == five.explain("abcdef")
}

// Mosaics.

test "a stored row is explained by the others, and then by itself again" {
  panel = panel_of(["abcd", "abxy", "wxcd"])
  expect panel.without([0]).explain("abcd") == [copied(0, 2, [1]), copied(2, 4, [2])]
  expect panel.without([]).explain("abcd") == [copied(0, 4, [0])]
  expect panel.explain("abcd") == [copied(0, 4, [0])]
}

test "a cut between the other rows goes in the leftmost place" {
  expect panel_of(["abcde", "abcdx", "xbcde"]).without([0]).explain("abcde")
    == [copied(0, 1, [1]), copied(1, 5, [2])]
}

test "a symbol that no stored row has is still new" {
  expect panel_of(["abcd", "abyz"]).without([1]).explain("abqd")
    == [copied(0, 2, [0]), new_at(2), copied(3, 4, [0])]
}

test "a symbol that only rows that are left out have isn't new, and names no row" {
  rows: List<Str> = ["abcd", "abyz"]
  panel = if each(false, true) { with_gaps(rows) } else { panel_of(rows) }
  expect "{panel.without([1]).explain("abyd")}"
    == "[0..2 copied from [0], 2..3 copied from [], 3..4 copied from [0]]"
  expect panel.without([1]).explain("qbyz")
    == [new_at(0), copied(1, 2, [0]), copied(2, 3, []), copied(3, 4, [])]
}

test "two parents keep their numbers, and what's new still goes by every row" {
  panel = panel_of(["wwww", "abxy", "abcd", "wxcd", "qqqq"])
  expect panel.without([0, 2, 4]).explain("abcd") == [copied(0, 2, [1]), copied(2, 4, [3])]
  expect panel.without([0, 2, 4]).explain("abqz")
    == [copied(0, 2, [1]), copied(2, 3, []), new_at(3)]
}

test "one mosaic can have copied pieces, a left-out row's symbol and a new one" {
  expect panel_of(eight_rows).without([0, 6, 7]).explain("abqdez")
    == [copied(0, 2, [1, 4]), copied(2, 3, []), copied(3, 5, [2]), new_at(5)]
}

test "with every row left out, nothing matches, and the same symbols are new" {
  expect panel_of(["ab", "cd"]).without([0, 1]).longest_matches("ab") == []
  expect panel_of(["ab", "cd"]).without([0, 1]).explain("aq") == [copied(0, 1, []), new_at(1)]
  expect with_gaps(["ab", "cd"]).without([0, 1]).explain("?q") == [copied(0, 1, []), new_at(1)]
  expect with_gaps([]).without([]).explain("?") == [new_at(0)]
}

// Gaps.

test "a gap doesn't stand in for a symbol that only a row that's left out has" {
  expect with_gaps(["abc", "a?c"]).without([0]).longest_matches("abc")
    == [stretch(0, 1, [1]), stretch(2, 3, [1])]
  expect with_gaps(["abc", "a?c", "xbx"]).without([0]).longest_matches("abc")
    == [stretch(0, 3, [1])]
}

test "a gap stands in for neither a left-out row's symbol nor a new one" {
  panel = with_gaps(["ab?d", "abyz"])
  expect panel.without([1]).explain("abyd")
    == [copied(0, 2, [0]), copied(2, 3, []), copied(3, 4, [0])]
  expect panel.without([1]).explain("abqd") == [copied(0, 2, [0]), new_at(2), copied(3, 4, [0])]
}

test "a gap stands in at each position by itself, for the kept row that has the symbol" {
  rows: List<Str> = ["??cd", "wbyz", "axyz"]
  lenient = with_gaps(rows, gap_limit: 2)
  expect lenient.explain("abcd") == [copied(0, 4, [0])]
  expect lenient.without([2]).explain("abcd") == [copied(0, 1, []), copied(1, 4, [0])]
  expect with_gaps(rows, gap_limit: 1).explain("abcd")
    == [copied(0, 1, [2]), copied(1, 2, [1]), copied(2, 4, [0])]
}

test "a mostly blank row with short gaps is the source of everything, until it's left out" {
  panel = with_gaps(["abcdwxyz", "wxyzefgh", "???d???h"], gap_limit: 3)
  expect panel.explain("abcdefgh") == [copied(0, 8, [2])]
  expect panel.without([2]).explain("abcdefgh") == [copied(0, 4, [0]), copied(4, 8, [1])]
}

// Filling.

test "a stored row's holes are filled from the others" {
  panel = with_gaps(["a?cd", "abcx", "wbcd"])
  expect panel.without([]).fill("a?cd").utf8_lossy() == "a?cd"
  expect panel.without([0]).fill("a?cd").utf8_lossy() == "abcd"
  expect panel.without([0]).fill("a?cd", min_size: 4).utf8_lossy() == "a?cd"
}

test "a row that's left out has no say in filling" {
  panel = with_gaps(["abc", "axc"])
  expect panel.without([]).fill("a?c").utf8_lossy() == "a?c"
  expect panel.without([0]).fill("a?c").utf8_lossy() == "axc"
  expect panel.without([0, 1]).fill("a?c").utf8_lossy() == "a?c"
  expect panel_of(["abc", "axc"]).without([0]).fill("a?c").utf8_lossy() == "a?c"
}
