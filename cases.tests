// Draws cases, and compares every call's answer with the slow model's.
import random
import ./model
import ./mosaic { Match, Panel, Piece, Selection, Unknown }

pub data Case {
  rows: List<List<Int>>,
  query: List<Int>,
  unknown: Unknown<Int>? = none,
  left_out: List<Int> = [],
}

pub fn expect_same_as_model(case: Case) { expect_spelled_same_as_model(case, number => number) }

// The package is given each number as a symbol, and the model only sees the numbers, so it doesn't
// depend on how symbols are compared or sorted.
pub fn expect_spelled_same_as_model<Symbol: Ordered + Key + Copy + Owned>(
  case: Case,
  spell: fn(Int) -> Symbol,
) {
  rows = case.rows.map(row => row.map(spell))
  query = case.query.map(spell)
  panel = Panel<Symbol>.new(rows, case.unknown.map(unknown => Unknown {
    symbol: spell(unknown.symbol),
    gap_limit: unknown.gap_limit,
  }))

  if not case.left_out.is_empty() {
    expect answers_of_selection(panel.without(case.left_out), query)
      == answers_of_model(case, spell)
  }

  // That hasn't changed the panel, and leaving out no rows gives the panel's own answers.
  expected = answers_of_model(Case { ..case, left_out: [] }, spell)
  expect panel.rows() == rows
  expect answers_of_panel(panel, query) == expected
  expect answers_of_selection(panel.without([]), query) == expected
}

// The calls that take a least size are made with their default, and with this one.
const long = 3

data Answers<Symbol> {
  matches: List<Match>,
  long_matches: List<Match>,
  pieces: List<Piece>,
  filled: List<Symbol>,
  filled_from_long: List<Symbol>,
}

fn answers_of_panel<Symbol: Ordered + Key + Copy + Owned>(
  panel: Panel<Symbol>,
  query: [Symbol],
) -> Answers<Symbol> {
  Answers {
    matches: panel.longest_matches(query),
    long_matches: panel.longest_matches(query, long),
    pieces: panel.explain(query),
    filled: panel.fill(query),
    filled_from_long: panel.fill(query, long),
  }
}

fn answers_of_selection<Symbol: Ordered + Key + Copy + Owned>(
  others: Selection<Symbol>,
  query: [Symbol],
) -> Answers<Symbol> {
  Answers {
    matches: others.longest_matches(query),
    long_matches: others.longest_matches(query, long),
    pieces: others.explain(query),
    filled: others.fill(query),
    filled_from_long: others.fill(query, long),
  }
}

fn answers_of_model<Symbol: Owned>(case: Case, spell: fn(Int) -> Symbol) -> Answers<Symbol> {
  Case { rows, query, unknown, left_out } = case
  matches = model.matches_without(rows, left_out, query, unknown)
  Answers {
    long_matches: matches.filter(found => found.end - found.start >= long),
    matches,
    pieces: model.mosaic_without(rows, left_out, query, unknown),
    filled: model.fill_without(rows, left_out, query, unknown).map(spell),
    filled_from_long: model.fill_without(rows, left_out, query, unknown, long).map(spell),
  }
}

// Unrelated rows would only share short stretches, so each is made from those before it.
pub fn descendant(rows: [List<Int>], width: Size, symbols: Int, edit rng: random.Rng) -> List<Int> {
  if rows.is_empty() { return List.filled_by(width, _ => rng.below(symbols)) }
  var parent = rng.below(rows.size)
  List.filled_by(width, position => {
    if rng.below(8) == 0 { parent = rng.below(rows.size) }
    if rng.below(12) == 0 { rng.below(symbols) } else { rows[parent][position] }
  })
}

pub fn relatives(count: Size, width: Size, symbols: Int, edit rng: random.Rng) -> List<List<Int>> {
  var rows = List<List<Int>>()
  for _ in 0..count { rows.push(descendant(rows, width, symbols, edit rng)) }
  rows
}

// Replaces some runs of symbols, of any length, with 0.
pub fn with_holes(row: [Int], edit rng: random.Rng) -> List<Int> {
  var is_hole = false
  row.map(symbol => {
    is_hole = rng.below(10) < if is_hole { 6 } else { 1 }
    if is_hole { 0 } else { symbol }
  })
}

// There may be none, a few or nearly all, in any order and with repeats.
pub fn some_numbers(count: Size, edit rng: random.Rng) -> List<Int> {
  List.filled_by(rng.below(1 + rng.below(3 * count + 1)), _ => rng.below(count))
}
