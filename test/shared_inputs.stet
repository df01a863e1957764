// Rows of any size, and choices of them, for all the scripts that time and measure the package.
import random

pub type Rows = List<List<u8>>

pub const hole: u8 = '?'

// Each row copies long stretches of earlier ones, with a few changes, as relatives do.
pub fn related(count: Size, width: Size, edit rng: random.Rng) -> Rows {
  var rows = unrelated(20, width, 2, edit rng)
  while rows.size < count {
    var parent = rng.below(rows.size)
    row = List.filled_by(width, position => {
      if rng.below(1000) == 0 { parent = rng.below(rows.size) }
      rows[parent][position] ^ u8(Int(rng.below(2000) == 0))
    })

    rows.push(row)
  }

  rows
}

pub fn unrelated(count: Size, width: Size, symbols: Int, edit rng: random.Rng) -> Rows {
  List.filled_by(count, _ => List.filled_by(width, _ => u8(rng.below(symbols))))
}

// Makes about 2% of the symbols unknown.
pub fn punch_holes(edit rows: Rows, edit rng: random.Rng) {
  for edit row in rows {
    for edit symbol in row {
      if rng.below(50) == 0 { symbol = hole }
    }
  }
}

// The numbers to leave out, so that just the first few of `count` rows are kept.
pub fn all_but_first(kept: Size, count: Size) -> List<Int> {
  List.filled_by(count - kept, i => kept + i)
}
