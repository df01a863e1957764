// Panels of any size whose answers are known, for work.py to measure.
import mosaic { Panel, Unknown }
import random
import ./shared_inputs { all_but_first }

pub data Sample { panel: Panel<u8>, query: List<u8>, min_size: Size = 1, left_out: List<Int> = [] }

const block = 16

// Each donor shares two blocks with the query, starting a block after the one before it, and the
// query ends with a new symbol. The other rows are donors with a change in every block. So they're
// sorted in among the donors, but adding more of them changes no answer.
pub fn relatives(count: Size, blocks: Size) -> Sample {
  var rng = random.new(1)
  stem = List.filled_by(blocks * block, _ => u8(rng.below(4)))

  // Four donors take turns, so that a longer query needs no more rows.
  rows = List.filled_by(count, number => {
    var row = List.filled_by(stem.size, at => {
      if (at / block - number).floor_mod(4) < 2 { stem[at] } else { stem[at] ^ 1 }
    })

    if number >= 4 {
      for i in 0..blocks { row[i * block + rng.below(block)] = u8(4 + rng.below(4)) }
    }

    row + [0]
  })

  Sample { panel: Panel<u8>.new(rows), query: stem + [255] }
}

// Every row starts as the query does, and each stays with it one position longer than the last.
pub fn dropouts(count: Size) -> Sample {
  rows = List.filled_by(count, number => List.filled_by(count, at => u8(Int(at > number))))
  Sample { panel: Panel<u8>.new(rows), query: List.filled(count, u8(0)) }
}

// Every row shares one block with the query. The symbol before it shuffles them in the index.
pub fn crowd(count: Size, min_size: Size) -> Sample {
  var rng = random.new(1)
  stem = List.filled(block, u8(0))
  rows = List.filled_by(count, _ => [u8(rng.below(255))] + stem)
  Sample { panel: Panel<u8>.new(rows), query: [u8(255)] + stem, min_size }
}

// Every other symbol of the query is new, so it has as many pieces as a query can.
pub fn speckled(size: Size) -> Sample {
  panel = Panel<u8>.new([List.filled(size, u8(0))])
  Sample { panel, query: List.filled_by(size, at => u8(at % 2)) }
}

// The query is stored too, some number of times, and those rows are left out.
pub fn Sample.with_copies(self, copies: Size) -> Sample {
  count = @panel.rows().size
  Sample {
    panel: Panel<u8>.new(copy @panel.rows() + List.filled(copies, @query)),
    query: @query,
    left_out: all_but_first(count, count + copies),
  }
}

const unknown = Unknown<u8> { symbol: '?', gap_limit: 1 << 32 }

// The first few rows are kept, and have every other symbol of the query, or else a gap or another
// symbol. The rest are left out, and have any of the query's symbols, so they crowd the index.
pub fn parents(kept: Size, count: Size, has_unknown: Bool) -> Sample {
  var rng = random.new(1)
  query = List.filled(4 * block, u8(0))
  rows = List.filled_by(count, number => List.filled_by(query.size, at => {
    if number >= kept {
      u8(rng.below(2))
    } else if at % 2 == 0 {
      0
    } else {
      [2, unknown.symbol][rng.below(2)]
    }
  }))

  Sample {
    panel: Panel<u8>.new(rows, if has_unknown { unknown } else { none }),
    query,
    left_out: all_but_first(kept, count),
  }
}

// Each row agrees with half of the query, starting a step to the right of the one before, so the
// matches are long and overlap. Every other symbol of the query is unknown.
pub fn holed_staircase(count: Size) -> Sample {
  rows = List.filled_by(count, number => List.filled_by(2 * count, at => {
    u8(Int(at % 2 == 0 and not (number <= at < number + count)))
  }))

  query = List.filled_by(2 * count, at => if at % 2 == 0 { u8(0) } else { unknown.symbol })
  Sample { panel: Panel<u8>.new(rows, unknown), query }
}

// The query has many short matches, each with an unknown to fill. One row is a single long gap.
pub fn holed_speckles(count: Size) -> Sample {
  rows = [List.filled(3 * count, u8(0)), List.filled(3 * count, unknown.symbol)]
  Sample { panel: Panel<u8>.new(rows, unknown), query: [u8(0), unknown.symbol, 1].repeat(count) }
}

// The first only builds the sample, as all of them do. The second only leaves its rows out, as the
// three queries do.
pub type Job = build | without | matches | explain | fill

// Returns how many matches or pieces the job finds, or how many unknowns it leaves.
pub fn Sample.do(self, job: Job) -> Size {
  others = if job is :build or @left_out.is_empty() { none } else { @panel.without(@left_out) }
  match job {
    :build | :without => 0
    :matches => {
      matches =
        others?.longest_matches(@query, @min_size) else @panel.longest_matches(@query, @min_size)
      matches.size
    }
    :explain => (others?.explain(@query) else @panel.explain(@query)).size
    :fill => {
      filled = others?.fill(@query, @min_size) else @panel.fill(@query, @min_size)
      filled.count(symbol => symbol == unknown.symbol)
    }
  }
}
