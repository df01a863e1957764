// Examples of a panel's own calls. selection.tests has those with rows left out.
import ./shorthand { copied, filled, new_at, panel_of, stretch, with_gaps }

// Storing rows.

test "a panel keeps its rows in order, with any repeats" {
  expect panel_of(["ba", "ab", "ba"]).rows() == [['b', 'a'], ['a', 'b'], ['b', 'a']]
}

test "a panel with an unknown symbol gives its rows back as they were given" {
  expect with_gaps(["a?", "??", "ab"]).rows() == [['a', '?'], ['?', '?'], ['a', 'b']]
}

// Refusals.

test "the first row of another length is refused" {
  expect panel_of(["abc", "abc", "ab", "a"]) fails :uneven(2, 2, 3)
  expect panel_of(["", "a"]) fails :uneven(1, 1, 0)
}

test "a query of another length is refused" {
  panel = panel_of(["abc"])
  expect panel.explain("ab") fails WrongSize { size: 2, expected: 3 }
  expect panel.explain("abcd") fails WrongSize { size: 4, expected: 3 }
  expect panel.longest_matches("") fails WrongSize { size: 0, expected: 3 }
  expect panel.longest_matches("abcd") fails WrongSize { size: 4, expected: 3 }
  expect "{WrongSize { size: 1, expected: 3 }}" == "the query has 1 symbol, but each row has 3"
}

test "a panel with an unknown symbol refuses the same rows and queries" {
  expect with_gaps(["a?c", "??"]) fails :uneven(1, 2, 3)
  expect with_gaps(["abcd"]).explain("a?c") fails WrongSize { size: 3, expected: 4 }
  expect with_gaps(["abcd"]).longest_matches("a?cd?") fails WrongSize { size: 5, expected: 4 }
}

test "filling refuses a query of another length" {
  expect with_gaps(["abcd", "wxyz"]).fill("a?c") fails WrongSize { size: 3, expected: 4 }
  expect panel_of(["abcd", "wxyz"]).fill("a?c") fails WrongSize { size: 3, expected: 4 }
}

// Printing.

test "a refusal of rows is printed with each number in its place" {
  expect "{RowsError.uneven(1, 1, 0)}" == "row 1 has 1 symbol, but row 0 has 0"
  expect "{RowsError.uneven(7, 2, 3)}" == "row 7 has 2 symbols, but row 0 has 3"
  expect "{RowsError.too_many}" == "a panel can't hold more than 4294967296 rows"
}

test "matches and pieces can be printed" {
  panel = panel_of(["abc", "abd"])
  expect "{panel.longest_matches("abx")}" == "[0..2 shared with [0, 1]]"
  expect "{panel.explain("abx")}" == "[0..2 copied from [0, 1], 2..3 new]"
}

// Matches.

test "matches overlap, and one that lies inside another isn't listed" {
  panel = panel_of(["abcd..", "..cdef", "ab....", "..cdef"])
  expect panel.longest_matches("abcdef") == [stretch(0, 4, [0]), stretch(2, 6, [1, 3])]
}

test "a match is listed even if the mosaic has no use for it" {
  panel = panel_of(["abc...", "..cd..", "...def"])
  expect panel.longest_matches("abcdef").has(stretch(2, 4, [1]))
  expect panel.explain("abcdef") == [copied(0, 3, [0]), copied(3, 6, [2])]
}

test "a match of just the least size is kept" {
  panel = panel_of(["a.cd.fgh"])
  expect panel.longest_matches("abcdefgh", min_size: 2) == [stretch(2, 4, [0]), stretch(5, 8, [0])]
  expect panel.longest_matches("abcdefgh", min_size: 9) == []
  expect panel.longest_matches("abcdefgh", min_size: 0) == panel.longest_matches("abcdefgh")
}

test "nothing matches if there are no rows, no positions or no shared symbols" {
  expect panel_of([]).longest_matches("ab") == []
  expect panel_of([""]).longest_matches("") == []
  expect panel_of(["ba"]).longest_matches("ab") == []
}

test "the longest match is found when rows drop out one at a time" {
  rows = List.filled_by(100, row => List.filled_by(120, position => Int(position == row + 1)))
  matches = Panel<Int>.new(rows).longest_matches(List.filled(120, 0))
  expect matches == [stretch(0, 100, [99]), stretch(2, 120, [0])]
}

// Mosaics.

test "a stored row is one piece, which names its duplicates too" {
  expect panel_of(["abc", "abd", "abc"]).explain("abc") == [copied(0, 3, [0, 2])]
}

test "a cut that could go in several places goes in the leftmost" {
  expect panel_of(["abcd..", "..cdef"]).explain("abcdef") == [copied(0, 2, [0]), copied(2, 6, [1])]
}

test "each of several free cuts goes in its leftmost place" {
  expect panel_of(["abcd.....", "..cdefg..", ".....fghi"]).explain("abcdefghi")
    == [copied(0, 2, [0]), copied(2, 5, [1]), copied(5, 9, [2])]
}

test "a piece that was cut short names the rows that only fit what's left of it" {
  panel = panel_of(["abcd..", "..cdef", "ab...."])
  expect panel.explain("abcdef") == [copied(0, 2, [0, 2]), copied(2, 6, [1])]
}

test "a symbol is new if rows only have it at other positions" {
  expect panel_of(["abc"]).explain("bbb") == [new_at(0), copied(1, 2, [0]), new_at(2)]
}

test "each new symbol is a piece of its own" {
  expect panel_of(["abcd"]).explain("axyd")
    == [copied(0, 1, [0]), new_at(1), new_at(2), copied(3, 4, [0])]
}

test "with no rows, a query of any length is all new" {
  expect panel_of([]).explain("ab") == [new_at(0), new_at(1)]
  expect panel_of([]).explain("") == []
}

test "empty rows explain an empty query with no pieces" {
  expect panel_of(["", ""]).explain("") == []
}

// Matches and mosaics with an unknown symbol.

test "an unknown in the query agrees with any row, and counts toward a match's size" {
  panel = with_gaps(["abcd", "wxyz"])
  expect panel.longest_matches("a?cd") == [stretch(0, 4, [0])]
  expect panel.longest_matches("a?cd", min_size: 4) == [stretch(0, 4, [0])]
  expect panel.explain("a?cd") == [copied(0, 4, [0])]
}

test "no symbol is unknown unless the panel was told so" {
  expect panel_of(["abcd", "wxyz"]).explain("a?cd")
    == [copied(0, 1, [0]), new_at(1), copied(2, 4, [0])]
}

test "a gap within the limit stands in for another row's symbol" {
  expect with_gaps(["a?cd", "wbyz"]).explain("abcd") == [copied(0, 4, [0])]
  expect with_gaps(["a?cd", "wbyz"], gap_limit: 0).explain("abcd")
    == [copied(0, 1, [0]), copied(1, 2, [1]), copied(2, 4, [0])]
}

test "a gap doesn't stand in for a new symbol" {
  panel = with_gaps(["a?cd", "wbyz"])
  expect panel.longest_matches("aqcd") == [stretch(0, 1, [0]), stretch(2, 4, [0])]
  expect panel.explain("aqcd") == [copied(0, 1, [0]), new_at(1), copied(2, 4, [0])]
}

test "no part of a gap that's over the limit agrees" {
  strict = with_gaps(["aaabbb", "bbbaaa", "a????a"], gap_limit: 3)
  expect strict.longest_matches("aaaaaa") == [stretch(0, 3, [0]), stretch(3, 6, [1])]
  expect strict.explain("aaaaaa") == [copied(0, 3, [0]), copied(3, 6, [1])]

  lenient = with_gaps(["aaabbb", "bbbaaa", "a????a"], gap_limit: 4)
  expect lenient.longest_matches("aaaaaa") == [stretch(0, 6, [2])]
  expect lenient.explain("aaaaaa") == [copied(0, 6, [2])]
}

test "matches overlap on the query's unknowns, and the cut goes in the leftmost place" {
  panel = with_gaps(["aaca", "bbcb"])
  expect panel.longest_matches("a??b") == [stretch(0, 3, [0]), stretch(1, 4, [1])]
  expect panel.explain("a??b") == [copied(0, 1, [0]), copied(1, 4, [1])]
}

test "an unknown in the query agrees with a gap of any length" {
  expect with_gaps(["a?cd", "abcd", "axyz"]).longest_matches("a?cd") == [stretch(0, 4, [0, 1])]
  expect with_gaps(["a?cd", "axyz"]).longest_matches("a?cd") == [stretch(0, 4, [0])]
  expect with_gaps(["a??d"], gap_limit: 0).longest_matches("a??d") == [stretch(0, 4, [0])]
}

test "an unknown is only new if there are no rows" {
  expect with_gaps(["abcde"]).explain("a?cq?") == [copied(0, 3, [0]), new_at(3), copied(4, 5, [0])]
  expect with_gaps(["ab", "ac"]).explain("??") == [copied(0, 2, [0, 1])]
  expect with_gaps([]).explain("a?") == [new_at(0), new_at(1)]
  expect with_gaps([]).longest_matches("a?") == []
}

test "where every row is unknown, a known symbol is new and an unknown isn't filled" {
  panel = with_gaps(["a?c", "a?d"])
  expect panel.explain("abc") == [copied(0, 1, [0, 1]), new_at(1), copied(2, 3, [0])]
  expect panel.explain("a?c") == [copied(0, 3, [0])]
  expect filled(panel, "a?c") == "a?c"
}

// Filling.

test "an unknown is filled from the row that matches around it" {
  expect filled(with_gaps(["abcd", "wxyz"]), "a?cd") == "abcd"
}

test "an unknown stays if the rows of its covering matches differ" {
  expect filled(with_gaps(["aaca", "bbcb"]), "a??b") == "a?cb"
  expect filled(with_gaps(["ab", "ac"]), "??") == "a?"
  expect filled(with_gaps(["ab", "ac", "ab"]), "??") == "a?"
}

test "filling ignores rows that are unknown there, and those that no match names" {
  expect filled(with_gaps(["a?cd", "abcd", "axyz"]), "a?cd") == "abcd"
  expect filled(with_gaps(["a?cd", "axyz"]), "a?cd") == "a?cd"
}

test "filling keeps a new symbol, and only uses matches of the least size" {
  panel = with_gaps(["abcde"])
  expect panel.fill("a?cq?").utf8_lossy() == "abcqe"
  expect filled(panel, "a?cq?", min_size: 0) == "abcqe"
  expect filled(panel, "a?cq?", min_size: 2) == "abcq?"
  expect filled(panel, "a?cq?", min_size: 3) == "abcq?"
  expect filled(panel, "a?cq?", min_size: 4) == "a?cq?"
}

test "a symbol that's filled in doesn't help to decide another" {
  // With b and c filled in, the query would no longer match the second row, and get an x as well.
  panel = with_gaps(["abcx", "a??y"], gap_limit: 1)
  expect filled(panel, "a???") == "abc?"
  expect filled(panel, "abc?") == "abcx"
}

test "with no rows or no unknown symbol, filling changes nothing" {
  expect filled(with_gaps([]), "a?") == "a?"
  expect filled(with_gaps([""]), "") == ""
  expect filled(panel_of([]), "a?") == "a?"
  expect filled(panel_of(["abcd", "wxyz"]), "a?cd") == "a?cd"
}

test "an unknown between two new symbols is a match, and is filled unless that's too short" {
  panel = with_gaps(["abc", "dbe"])
  expect panel.longest_matches("x?z") == [stretch(1, 2, [0, 1])]
  expect filled(panel, "x?z") == "xbz"
  expect panel.longest_matches("x?z", min_size: 2) == []
  expect filled(panel, "x?z", min_size: 2) == "x?z"
}
