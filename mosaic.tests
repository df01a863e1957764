import ./shorthand { copied, filled, new_at, panel_of, stretch, with_gaps }

test "a panel keeps its rows in order, with any repeats" {
  expect panel_of(["ba", "ab", "ba"]).rows() == [['b', 'a'], ['a', 'b'], ['b', 'a']]
}

test "the first row of another length is refused" {
  expect panel_of(["abc", "abc", "ab", "a"]) fails :uneven(2, 2, 3)
  expect panel_of(["", "a"]) fails :uneven(1, 1, 0)
}

test "a refusal of rows is printed with each number in its place" {
  expect "{RowsError.uneven(1, 1, 0)}" == "row 1 has 1 symbol, but row 0 has 0"
  expect "{RowsError.uneven(7, 2, 3)}" == "row 7 has 2 symbols, but row 0 has 3"
  expect "{RowsError.too_many}" == "a panel can't hold more than 4294967296 rows"
}

test "a stored row is one piece, which names its duplicates too" {
  expect panel_of(["abc", "abd", "abc"]).explain("abc") == [copied(0, 3, [0, 2])]
}

test "a cut that could go in several places goes in the leftmost" {
  expect panel_of(["abcd..", "..cdef"]).explain("abcdef") == [copied(0, 2, [0]), copied(2, 6, [1])]
}

test "each of several free cuts goes in its leftmost place" {
  expect panel_of(["abcd.....", "..cdefg..", ".....fghi"]).explain("abcdefghi")
    == [copied(0, 2, [0]), copied(2, 5, [1]), copied(5, 9, [2])]
}

test "a piece that was cut short names the rows that only fit what's left of it" {
  panel = panel_of(["abcd..", "..cdef", "ab...."])
  expect panel.explain("abcdef") == [copied(0, 2, [0, 2]), copied(2, 6, [1])]
}

test "a symbol is new if rows only have it at other positions" {
  expect panel_of(["abc"]).explain("bbb") == [new_at(0), copied(1, 2, [0]), new_at(2)]
}

test "each new symbol is a piece of its own" {
  expect panel_of(["abcd"]).explain("axyd")
    == [copied(0, 1, [0]), new_at(1), new_at(2), copied(3, 4, [0])]
}

test "with no rows, a query of any length is all new" {
  expect panel_of([]).explain("ab") == [new_at(0), new_at(1)]
  expect panel_of([]).explain("") == []
}

test "empty rows explain an empty query with no pieces" {
  expect panel_of(["", ""]).explain("") == []
}

test "a query of another length is refused" {
  panel = panel_of(["abc"])
  expect panel.explain("ab") fails WrongSize { size: 2, expected: 3 }
  expect panel.explain("abcd") fails WrongSize { size: 4, expected: 3 }
  expect panel.longest_matches("") fails WrongSize { size: 0, expected: 3 }
  expect panel.longest_matches("abcd") fails WrongSize { size: 4, expected: 3 }
  expect "{WrongSize { size: 1, expected: 3 }}" == "the query has 1 symbol, but each row has 3"
}

test "matches and pieces can be printed" {
  panel = panel_of(["abc", "abd"])
  expect "{panel.longest_matches("abx")}" == "[0..2 shared with [0, 1]]"
  expect "{panel.explain("abx")}" == "[0..2 copied from [0, 1], 2..3 new]"
}

test "README's example prints what it shows" {
  panel = Panel<Text>.new([
    ["debug", "ipv4", "utc", "gzip"],
    ["quiet", "ipv6", "local", "gzip"],
    ["debug", "ipv6", "utc", "none"],
  ])

  query: List<Text> = ["debug", "ipv6", "local", "zstd"]
  expect "{panel.longest_matches(query)}" == "[0..2 shared with [2], 1..3 shared with [1]]"
  expect "{panel.explain(query)}" == "[0..1 copied from [0, 2], 1..3 copied from [1], 3..4 new]"
}

test "matches overlap, and one that lies inside another isn't listed" {
  panel = panel_of(["abcd..", "..cdef", "ab....", "..cdef"])
  expect panel.longest_matches("abcdef") == [stretch(0, 4, [0]), stretch(2, 6, [1, 3])]
}

test "a match is listed even if the mosaic has no use for it" {
  panel = panel_of(["abc...", "..cd..", "...def"])
  expect panel.longest_matches("abcdef").has(stretch(2, 4, [1]))
  expect panel.explain("abcdef") == [copied(0, 3, [0]), copied(3, 6, [2])]
}

test "a match of just the least size is kept" {
  panel = panel_of(["a.cd.fgh"])
  expect panel.longest_matches("abcdefgh", min_size: 2) == [stretch(2, 4, [0]), stretch(5, 8, [0])]
  expect panel.longest_matches("abcdefgh", min_size: 9) == []
  expect panel.longest_matches("abcdefgh", min_size: 0) == panel.longest_matches("abcdefgh")
}

test "nothing matches if there are no rows, no positions or no shared symbols" {
  expect panel_of([]).longest_matches("ab") == []
  expect panel_of([""]).longest_matches("") == []
  expect panel_of(["ba"]).longest_matches("ab") == []
}

test "the longest match is found when rows drop out one at a time" {
  rows = List.filled_by(100, row => List.filled_by(120, position => Int(position == row + 1)))
  matches = Panel<Int>.new(rows).longest_matches(List.filled(120, 0))
  expect matches == [stretch(0, 100, [99]), stretch(2, 120, [0])]
}

test "a panel with an unknown symbol gives its rows back as they were given" {
  expect with_gaps(["a?", "??", "ab"]).rows() == [['a', '?'], ['?', '?'], ['a', 'b']]
}

test "a panel with an unknown symbol refuses the same rows and queries" {
  expect with_gaps(["a?c", "??"]) fails :uneven(1, 2, 3)
  expect with_gaps(["abcd"]).explain("a?c") fails WrongSize { size: 3, expected: 4 }
  expect with_gaps(["abcd"]).longest_matches("a?cd?") fails WrongSize { size: 5, expected: 4 }
}

test "an unknown in the query agrees with any row, and counts toward a match's size" {
  panel = with_gaps(["abcd", "wxyz"])
  expect panel.longest_matches("a?cd") == [stretch(0, 4, [0])]
  expect panel.longest_matches("a?cd", min_size: 4) == [stretch(0, 4, [0])]
  expect panel.explain("a?cd") == [copied(0, 4, [0])]
}

test "no symbol is unknown unless the panel was told so" {
  expect panel_of(["abcd", "wxyz"]).explain("a?cd")
    == [copied(0, 1, [0]), new_at(1), copied(2, 4, [0])]
}

test "a gap within the limit stands in for another row's symbol" {
  expect with_gaps(["a?cd", "wbyz"]).explain("abcd") == [copied(0, 4, [0])]
  expect with_gaps(["a?cd", "wbyz"], gap_limit: 0).explain("abcd")
    == [copied(0, 1, [0]), copied(1, 2, [1]), copied(2, 4, [0])]
}

test "a gap doesn't stand in for a new symbol" {
  panel = with_gaps(["a?cd", "wbyz"])
  expect panel.longest_matches("aqcd") == [stretch(0, 1, [0]), stretch(2, 4, [0])]
  expect panel.explain("aqcd") == [copied(0, 1, [0]), new_at(1), copied(2, 4, [0])]
}

test "no part of a gap that's over the limit agrees" {
  strict = with_gaps(["aaabbb", "bbbaaa", "a????a"], gap_limit: 3)
  expect strict.longest_matches("aaaaaa") == [stretch(0, 3, [0]), stretch(3, 6, [1])]
  expect strict.explain("aaaaaa") == [copied(0, 3, [0]), copied(3, 6, [1])]

  lenient = with_gaps(["aaabbb", "bbbaaa", "a????a"], gap_limit: 4)
  expect lenient.longest_matches("aaaaaa") == [stretch(0, 6, [2])]
  expect lenient.explain("aaaaaa") == [copied(0, 6, [2])]
}

test "matches overlap on the query's unknowns, and the cut goes in the leftmost place" {
  panel = with_gaps(["aaca", "bbcb"])
  expect panel.longest_matches("a??b") == [stretch(0, 3, [0]), stretch(1, 4, [1])]
  expect panel.explain("a??b") == [copied(0, 1, [0]), copied(1, 4, [1])]
}

test "an unknown in the query agrees with a gap of any length" {
  expect with_gaps(["a?cd", "abcd", "axyz"]).longest_matches("a?cd") == [stretch(0, 4, [0, 1])]
  expect with_gaps(["a?cd", "axyz"]).longest_matches("a?cd") == [stretch(0, 4, [0])]
  expect with_gaps(["a??d"], gap_limit: 0).longest_matches("a??d") == [stretch(0, 4, [0])]
}

test "an unknown is only new if there are no rows" {
  expect with_gaps(["abcde"]).explain("a?cq?") == [copied(0, 3, [0]), new_at(3), copied(4, 5, [0])]
  expect with_gaps(["ab", "ac"]).explain("??") == [copied(0, 2, [0, 1])]
  expect with_gaps([]).explain("a?") == [new_at(0), new_at(1)]
  expect with_gaps([]).longest_matches("a?") == []
}

test "an unknown is filled from the row that matches around it" {
  expect filled(with_gaps(["abcd", "wxyz"]), "a?cd") == "abcd"
}

test "an unknown stays if the rows of its covering matches differ" {
  expect filled(with_gaps(["aaca", "bbcb"]), "a??b") == "a?cb"
  expect filled(with_gaps(["ab", "ac"]), "??") == "a?"
  expect filled(with_gaps(["ab", "ac", "ab"]), "??") == "a?"
}

test "filling ignores rows that are unknown there, and those that no match names" {
  expect filled(with_gaps(["a?cd", "abcd", "axyz"]), "a?cd") == "abcd"
  expect filled(with_gaps(["a?cd", "axyz"]), "a?cd") == "a?cd"
}

test "filling keeps a new symbol, and only uses matches of the least size" {
  panel = with_gaps(["abcde"])
  expect panel.fill("a?cq?").utf8_lossy() == "abcqe"
  expect filled(panel, "a?cq?", min_size: 0) == "abcqe"
  expect filled(panel, "a?cq?", min_size: 2) == "abcq?"
  expect filled(panel, "a?cq?", min_size: 3) == "abcq?"
  expect filled(panel, "a?cq?", min_size: 4) == "a?cq?"
}

test "a symbol that's filled in doesn't help to decide another" {
  // With b and c filled in, the query would no longer match the second row, and get an x as well.
  panel = with_gaps(["abcx", "a??y"], gap_limit: 1)
  expect filled(panel, "a???") == "abc?"
  expect filled(panel, "abc?") == "abcx"
}

test "with no rows or no unknown symbol, filling changes nothing" {
  expect filled(with_gaps([]), "a?") == "a?"
  expect filled(with_gaps([""]), "") == ""
  expect filled(panel_of([]), "a?") == "a?"
  expect filled(panel_of(["abcd", "wxyz"]), "a?cd") == "a?cd"
}

test "filling refuses a query of another length" {
  expect with_gaps(["abcd", "wxyz"]).fill("a?c") fails WrongSize { size: 3, expected: 4 }
  expect panel_of(["abcd", "wxyz"]).fill("a?c") fails WrongSize { size: 3, expected: 4 }
}

test "README's example of filling prints what it shows" {
  rows = ["ACGTTA", "AC?TGC", "TGATGC"].map(row => copy row.bytes)
  panel = Panel<u8>.new(rows, Unknown { symbol: '?', gap_limit: 2 })

  expect "{panel.explain("A?GTG?")}" == "[0..6 copied from [1]]"
  expect panel.fill("A?GTG?").utf8_lossy() == "ACGTGC"
  expect panel.fill("AC?TG?").utf8_lossy() == "AC?TGC"
}

test "matches come from the other rows, which keep their numbers" {
  expect panel_of(["abcd", "abxy", "wxcd"]).without([0]).longest_matches("abcd")
    == [stretch(0, 2, [1]), stretch(2, 4, [2])]
  expect with_gaps(["a?cd", "abcx", "wbcd"]).without([0]).longest_matches("a?cd")
    == [stretch(0, 3, [1]), stretch(1, 4, [2])]
}

test "matches with the other rows may overlap, and have the same least size" {
  panel = panel_of(["abcde", "abcdx", "xbcde"])
  expect panel.without([0]).longest_matches("abcde") == [stretch(0, 4, [1]), stretch(1, 5, [2])]
  expect panel.without([0]).longest_matches("abcde", min_size: 5) == []
}

test "a gap doesn't stand in for a symbol that only a row that's left out has" {
  expect with_gaps(["abc", "a?c"]).without([0]).longest_matches("abc")
    == [stretch(0, 1, [1]), stretch(2, 3, [1])]
  expect with_gaps(["abc", "a?c", "xbx"]).without([0]).longest_matches("abc")
    == [stretch(0, 3, [1])]
}

test "the rows that a match names can be left out, to find the next best" {
  panel = panel_of(["abc", "abx", "abc"])
  best = panel.longest_matches("abc")[0]
  expect panel.without(best.rows).longest_matches("abc") == [stretch(0, 2, [1])]
}

test "a stored row is explained by the others, and then by itself again" {
  panel = panel_of(["abcd", "abxy", "wxcd"])
  expect panel.without([0]).explain("abcd") == [copied(0, 2, [1]), copied(2, 4, [2])]
  expect panel.without([]).explain("abcd") == [copied(0, 4, [0])]
  expect panel.explain("abcd") == [copied(0, 4, [0])]
}

test "rows are left out by number, in any order and with repeats, so an identical row still counts" {
  panel = panel_of(["abcd", "abcd", "wxyz", "abcd"])
  expect panel.without([1]).explain("abcd") == [copied(0, 4, [0, 3])]
  expect panel.without([3, 0, 3]).explain("abcd") == [copied(0, 4, [1])]
}

test "a cut between the other rows goes in the leftmost place" {
  expect panel_of(["abcde", "abcdx", "xbcde"]).without([0]).explain("abcde")
    == [copied(0, 1, [1]), copied(1, 5, [2])]
}

test "a symbol that no stored row has is still new" {
  expect panel_of(["abcd", "abyz"]).without([1]).explain("abqd")
    == [copied(0, 2, [0]), new_at(2), copied(3, 4, [0])]
}

test "a symbol that only rows that are left out have isn't new, and names no row" {
  rows: List<Str> = ["abcd", "abyz"]
  panel = if each(false, true) { with_gaps(rows) } else { panel_of(rows) }
  expect "{panel.without([1]).explain("abyd")}"
    == "[0..2 copied from [0], 2..3 copied from [], 3..4 copied from [0]]"
  expect panel.without([1]).explain("qbyz")
    == [new_at(0), copied(1, 2, [0]), copied(2, 3, []), copied(3, 4, [])]
}

test "two parents keep their numbers, and what's new still goes by every row" {
  panel = panel_of(["wwww", "abxy", "abcd", "wxcd", "qqqq"])
  expect panel.without([0, 2, 4]).explain("abcd") == [copied(0, 2, [1]), copied(2, 4, [3])]
  expect panel.without([0, 2, 4]).explain("abqz")
    == [copied(0, 2, [1]), copied(2, 3, []), new_at(3)]
}

test "a gap stands in for neither a left-out row's symbol nor a new one" {
  panel = with_gaps(["ab?d", "abyz"])
  expect panel.without([1]).explain("abyd")
    == [copied(0, 2, [0]), copied(2, 3, []), copied(3, 4, [0])]
  expect panel.without([1]).explain("abqd") == [copied(0, 2, [0]), new_at(2), copied(3, 4, [0])]
}

test "with every row left out, nothing matches, and the same symbols are new" {
  expect panel_of(["ab", "cd"]).without([0, 1]).longest_matches("ab") == []
  expect panel_of(["ab", "cd"]).without([0, 1]).explain("aq") == [copied(0, 1, []), new_at(1)]
  expect with_gaps(["ab", "cd"]).without([0, 1]).explain("?q") == [copied(0, 1, []), new_at(1)]
  expect with_gaps([]).without([]).explain("?") == [new_at(0)]
}

test "a stored row's holes are filled from the others" {
  panel = with_gaps(["a?cd", "abcx", "wbcd"])
  expect panel.without([]).fill("a?cd").utf8_lossy() == "a?cd"
  expect panel.without([0]).fill("a?cd").utf8_lossy() == "abcd"
  expect panel.without([0]).fill("a?cd", min_size: 4).utf8_lossy() == "a?cd"
}

test "a row that's left out has no say in filling" {
  panel = with_gaps(["abc", "axc"])
  expect panel.without([]).fill("a?c").utf8_lossy() == "a?c"
  expect panel.without([0]).fill("a?c").utf8_lossy() == "axc"
  expect panel.without([0, 1]).fill("a?c").utf8_lossy() == "a?c"
  expect panel_of(["abc", "axc"]).without([0]).fill("a?c").utf8_lossy() == "a?c"
}

test "README's example of leaving a row out prints what it shows" {
  rows = ["A?GTCA", "ACGTTC", "TCGTCC"].map(row => copy row.bytes)
  panel = Panel<u8>.new(rows, Unknown { symbol: '?', gap_limit: 1 })

  variety = panel.rows()[0]
  others = panel.without([0])
  expect "{others.longest_matches(variety)}" == "[0..4 shared with [1], 1..5 shared with [2]]"
  expect "{others.explain(variety)}"
    == "[0..1 copied from [1], 1..5 copied from [2], 5..6 copied from []]"
  expect others.explain(variety)[2].source == :copied([])
  expect others.fill(variety).utf8_lossy() == "ACGTCA"
}

test "two selections of a panel don't affect each other" {
  panel = panel_of(["ab", "ab", "ab"])
  first = panel.without([0])
  second = panel.without([1])
  expect first.explain("ab") == [copied(0, 2, [1, 2])]
  expect second.explain("ab") == [copied(0, 2, [0, 2])]
  expect first.explain("ab") == [copied(0, 2, [1, 2])]
}

fn matches_without(panel: Panel<u8>, numbers: [Int], query: Str) -> List<Match> {
  panel.without(numbers).longest_matches(query)
}

test "the first number that has no row is refused, even if the query is wrong too" {
  panel = if each(false, true) { with_gaps(["ab", "cd"]) } else { panel_of(["ab", "cd"]) }
  expect matches_without(panel, [0, 2, 5], each("ab", "abc")) fails NoSuchRow {
    row: 2,
    row_count: 2,
  }

  expect panel.without([5, 2]) fails NoSuchRow { row: 5, row_count: 2 }
  expect panel.without([1, -1]) fails NoSuchRow { row: -1, row_count: 2 }
  expect panel_of([]).without([0]) fails NoSuchRow { row: 0, row_count: 0 }
}

test "a refusal of a row's number is printed with each number in its place" {
  expect "{NoSuchRow { row: 2, row_count: 2 }}" == "there's no row 2, and the panel has 2 rows"
  expect "{NoSuchRow { row: 7, row_count: 1 }}" == "there's no row 7, and the panel has 1 row"
}

test "a query of another length is refused, even if every row is left out" {
  panel = if each(false, true) { with_gaps(["ab", "cd"]) } else { panel_of(["ab", "cd"]) }
  others = panel.without([0, 1][..each(1, 2)])
  expect others.longest_matches("abc") fails WrongSize { size: 3, expected: 2 }
  expect others.explain("abc") fails WrongSize { size: 3, expected: 2 }
  expect others.fill("abc") fails WrongSize { size: 3, expected: 2 }
}

const relatives: [Str] = [
  "abcdef", "abcxxx", "xxcdex", "xxxxef", "abxxxx", "xbcdxx", "qqqqqq", "abcdef",
]

// Of eight rows, five are searched in the index, and four are compared with the query directly.
test "leaving out a row that no piece uses only drops its match" {
  panel = panel_of(relatives)
  five = panel.without([0, 6, 7])
  expect five.longest_matches("abcdef")
    == [stretch(0, 3, [1]), stretch(1, 4, [5]), stretch(2, 5, [2]), stretch(4, 6, [3])]
  expect five.explain("abcdef") == [copied(0, 1, [1, 4]), copied(1, 4, [5]), copied(4, 6, [3])]

  four = panel.without([0, 6, 7, 2])
  expect four.longest_matches("abcdef")
    == [stretch(0, 3, [1]), stretch(1, 4, [5]), stretch(4, 6, [3])]
  expect four.explain("abcdef") == five.explain("abcdef")
}

test "one mosaic can have copied pieces, a left-out row's symbol and a new one" {
  expect panel_of(relatives).without([0, 6, 7]).explain("abqdez")
    == [copied(0, 2, [1, 4]), copied(2, 3, []), copied(3, 5, [2]), new_at(5)]
}

test "a number that's given more times than there are rows leaves out just its row" {
  expect panel_of(relatives).without([0; 9]).explain("abcdef") == [copied(0, 6, [7])]
}

test "a gap stands in at each position by itself, for the kept row that has the symbol" {
  rows: List<Str> = ["??cd", "wbyz", "axyz"]
  lenient = with_gaps(rows, gap_limit: 2)
  expect lenient.explain("abcd") == [copied(0, 4, [0])]
  expect lenient.without([2]).explain("abcd") == [copied(0, 1, []), copied(1, 4, [0])]
  expect with_gaps(rows, gap_limit: 1).explain("abcd")
    == [copied(0, 1, [2]), copied(1, 2, [1]), copied(2, 4, [0])]
}

test "a mostly blank row with short gaps is the source of everything, until it's left out" {
  panel = with_gaps(["abcdwxyz", "wxyzefgh", "???d???h"], gap_limit: 3)
  expect panel.explain("abcdefgh") == [copied(0, 8, [2])]
  expect panel.without([2]).explain("abcdefgh") == [copied(0, 4, [0]), copied(4, 8, [1])]
}

test "an unknown between two new symbols is a match, and is filled unless that's too short" {
  panel = with_gaps(["abc", "dbe"])
  expect panel.longest_matches("x?z") == [stretch(1, 2, [0, 1])]
  expect filled(panel, "x?z") == "xbz"
  expect panel.longest_matches("x?z", min_size: 2) == []
  expect filled(panel, "x?z", min_size: 2) == "x?z"
}

test "where every row is unknown, a known symbol is new and an unknown isn't filled" {
  panel = with_gaps(["a?c", "a?d"])
  expect panel.explain("abc") == [copied(0, 1, [0, 1]), new_at(1), copied(2, 3, [0])]
  expect panel.explain("a?c") == [copied(0, 3, [0])]
  expect filled(panel, "a?c") == "a?c"
}

test "empty rows with one left out answer the empty query, and refuse any other" {
  panel = with_gaps(["", ""])
  others = panel.without([1])
  expect others.longest_matches("") == []
  expect others.explain("") == []
  expect others.fill("") == []
  expect others.longest_matches("a") fails WrongSize { size: 1, expected: 0 }
  expect others.explain("a") fails WrongSize { size: 1, expected: 0 }
  expect others.fill("a") fails WrongSize { size: 1, expected: 0 }
}
