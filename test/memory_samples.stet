// Panels and answers of many shapes, for memory.py to weigh.
import mosaic { Match, Panel, Piece, Unknown }
import random
import ./shared_inputs { hole, punch_holes, unrelated }

// `stet eval --cost` only gives the peak of the heap. This outweighs all scratch space, so the peak
// comes when it's made, and is its size plus what the caller holds then.
fn ballast() -> List<u8> { List.filled(1 << 22, u8(0)) }

data Answers { matches: List<Match>, pieces: List<Piece> }

// From none to all of the rows are left out. Few symbols and many rows make for many sharers.
fn drawn_answers(seed: u32) -> Answers {
  var rng = random.new(seed)
  count = 1 << rng.below(11)
  var rows = unrelated(count + 1, 1 + rng.below(40), 1 + rng.below(3), edit rng)
  has_unknown = rng.below(2) == 0
  if has_unknown { punch_holes(edit rows, edit rng) }
  query = rows.pop() else panic("there's at least one")
  panel =
    Panel<u8>.new(rows, if has_unknown { Unknown<u8> { symbol: hole, gap_limit: 2 } } else { none })

  var numbers = List.filled_by(count, number => number)
  rng.shuffle(edit numbers)
  kept = count >> rng.below(count.bit_width() + 1)
  others = panel.without(numbers[kept..])
  Answers { matches: others.longest_matches(query), pieces: others.explain(query) }
}

// Holds a drawn query's answers at the peak, and returns the bytes that README.md allows them.
pub fn hold_answers(seed: u32) -> Int {
  answers = drawn_answers(seed)
  weight = ballast()
  named = answers.matches.sum(found => found.rows.size)
    + answers.pieces.sum(piece => if piece.source is :copied(rows) { rows.size } else { 0 })

  weight.size + 48 * (room(answers.matches.size) + room(answers.pieces.size)) + 8 * named
}

// Builds a panel of a drawn shape, from a single row to single symbols, and returns the bytes that
// README.md allows for that, with the rows themselves.
pub fn build_panel(seed: u32) -> Int {
  var rng = random.new(seed)
  count = 1 << rng.below(15)
  width = 1 + rng.below((1 << 15) / count)
  var rows = unrelated(count, width, 3, edit rng)
  own = count * (24 + width)
  if rng.below(2) == 0 {
    punch_holes(edit rows, edit rng)
    _ = Panel<u8>.new(rows, Unknown { symbol: hole, gap_limit: 2 })
    return own + count * width + slack
  }

  // Sorting a position takes a copy of its symbols, and up to 6 bytes for each row.
  _ = Panel<u8>.new(rows)
  own + 4 * count * width + 4 * count + 32 * width + (1 + 6) * count + slack
}

// This is for lists that are too short to be allocated at just their size.
const slack = 100

// A list that's pushed to has room for four items at first, and doubles it when that's full.
fn room(count: Size) -> Int {
  if count == 0 { 0 } else { max(4, 1 << (count - 1).bit_width()) }
}
