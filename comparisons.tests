// Compares the package with the slow model, on every small case and on drawn ones.
import random
import ./cases { Case, descendant, expect_same_as_model, relatives, some_numbers, with_holes }
import ./mosaic { Unknown }

fn bits(number: Int, count: Size) -> List<Int> { List.filled_by(count, at => (number >> at) & 1) }

// The digits of a number in base 3.
fn trits(number: Int) -> List<Int> { [number % 3, number / 3 % 3, number / 9] }

test "every set of three-bit rows agrees with the model on every query" {
  for set in 0..256 {
    var rows = List<List<Int>>()
    for number, is_chosen in bits(set, 8) {
      if is_chosen == 1 { rows.push(bits(number, 3)) }
    }

    for number in 0..8 { expect_same_as_model(Case { rows, query: bits(number, 3) }) }
  }
}

test "every two rows of three bits or unknowns agree with the model on every query" {
  unknown = Unknown { symbol: 2, gap_limit: each(0..4) }
  for first in 0..27 {
    for second in first..27 {
      for query in 0..27 {
        expect_same_as_model(Case {
          rows: [trits(first), trits(second)],
          query: trits(query),
          unknown,
        })
      }
    }
  }
}

test "every choice among three short rows agrees with the model" {
  unknown: Unknown<Int>? = if each(false, true) {
    Unknown { symbol: 2, gap_limit: 1 }
  } else {
    none
  }

  left_out = [0, 1, 2].filter(row => each(false, true))
  for cells in 0..27 * 27 {
    first = trits(cells % 27)
    second = trits(cells / 27)
    rows = List.filled_by(3, row => [first[row], second[row]].list())
    for query in 0..9 {
      expect_same_as_model(Case { rows, query: trits(query)[..2], unknown, left_out })
    }
  }
}

test "any symbols agree with the model" (rows: [[Int; 4]], query: [Int; 4]) {
  expect_same_as_model(Case { rows: rows.map(row => row.list()), query: query.list() })
}

test "related rows agree with the model" (seed: u32) {
  var rng = random.new(seed)
  var rows = relatives(1 + rng.below(50), rng.below(50), 2 + rng.below(4), edit rng)
  query = rows.pop() else panic("there's at least one")
  expect_same_as_model(Case { rows, query })
}

test "related rows with gaps agree with the model" (seed: u32) {
  var rng = random.new(seed)
  whole = relatives(1 + rng.below(20), rng.below(40), 3 + rng.below(4), edit rng)
  var rows = whole.map(row => with_holes(row, edit rng))
  query = rows.pop() else panic("there's at least one")
  unknown = Unknown { symbol: 0, gap_limit: rng.below(6) }
  expect_same_as_model(Case { rows, query, unknown })
}

test "related rows agree with the model when some are left out" (seed: u32, has_gaps: Bool) {
  var rng = random.new(seed)
  width = rng.below(30)
  symbols = 2 + rng.below(4)
  var rows = relatives(1 + rng.below(30), width, symbols, edit rng)
  if has_gaps { rows = rows.map(row => with_holes(row, edit rng)) }
  unknown: Unknown<Int>? = if has_gaps {
    Unknown { symbol: 0, gap_limit: rng.below(6) }
  } else {
    none
  }

  left_out = some_numbers(rows.size, edit rng)
  query = descendant(rows, width, symbols, edit rng)
  expect_same_as_model(Case { rows, query, unknown, left_out })

  own = rng.below(rows.size)
  expect_same_as_model(Case { rows, query: rows[own], unknown, left_out: left_out + [own] })
}
