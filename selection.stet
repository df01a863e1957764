// The calls of a panel that has some rows left out. The panel's own calls come here too.

part of mosaic

// A panel with some of its rows left out. It borrows the panel, and the rows keep their numbers.
pub type Selection<Symbol: Ordered + Key + Copy + Owned> { panel: read Panel<Symbol>, kept: Kept }
  claim @kept.is_for(@panel.rows().size)

// Lists the matches with the rows that weren't left out. Only those rows can extend a stretch.
pub inline fn Selection.longest_matches(self, query: [Symbol], min_size: Size = 1) -> List<Match>
    fails WrongSize {
  spec rows = @panel.rows()
  spec unknown = @panel.unknown()
  spec kept = @kept
  claim never panics
  claim terminates
  claim fails == any row in rows { row.size != query.size }
  claim if fails WrongSize(refusal) { has_true_sizes(refusal, rows, query) }
  claim if succeeds {
    every found in result { is_right_match(found, rows, query, min_size, unknown, kept) }
  }

  claim if succeeds {
    lists_longest_up_to(result, rows, query, min_size, query.size, unknown, kept)
  }

  claim if succeeds {
    every found in result {
      every number in found.rows { is_kept(number, kept) }
    }
  }

  claim if succeeds { is_left_to_right(result) }
  claim if succeeds { searches() <= search_limit(rows, query, query.size, kept) }

  @panel.check_size(query)
  match @search() {
    :exact(search) => search_for_matches(search, query, min_size)
    :scanning(search) => scan_for_matches(search, query, min_size)
  }
}

// Explains the query by the rows that weren't left out. A symbol that only the others have isn't
// new, since the panel has it. It's a copied piece of its own, which names no row.
pub inline fn Selection.explain(self, query: [Symbol]) -> List<Piece> fails WrongSize {
  spec rows = @panel.rows()
  spec unknown = @panel.unknown()
  spec kept = @kept
  claim never panics
  claim terminates
  claim fails == any row in rows { row.size != query.size }
  claim if fails WrongSize(refusal) { has_true_sizes(refusal, rows, query) }
  claim if succeeds { covers(result, query.size) }
  claim if succeeds {
    every piece in result { has_true_source(piece, rows, query, unknown, kept) }
  }

  claim if succeeds {
    every piece in result {
      if piece.source is :copied(named) {
        every number in named { is_kept(number, kept) }
      }
    }
  }

  // No rival that's made from the same rows is smaller.
  claim if succeeds {
    every rival: List<Piece> {
      if covers(rival, query.size) and are_allowed(rival, rows, query, unknown, kept) {
        result.size <= rival.size
      }
    }
  }

  // No rival that's as small has any of its cuts further to the left.
  claim if succeeds {
    every rival: List<Piece> {
      if covers(rival, query.size)
          and are_allowed(rival, rows, query, unknown, kept)
          and rival.size == result.size {
        cuts_no_later(result, rival)
      }
    }
  }

  // No position is lost or doubled, and no symbol is wrongly called new or wrongly called copied.
  claim if succeeds {
    every at in 0..query.size { result.count(piece => piece.start <= at < piece.end) == 1 }
  }

  claim if succeeds {
    every piece in result {
      every at in piece.start..piece.end {
        (piece.source is :new) == is_new(rows, query, at, unknown)
      }
    }
  }

  claim if succeeds { searches() <= 3 * result.size }

  @panel.check_size(query)
  pieces = @greedy_mosaic(query)
  proof greedy_mosaic_is_right(pieces, rows, query, unknown, kept)
  pieces
}

// Fills in the query from its matches with the rows that weren't left out.
pub fn Selection.fill(self, query: [Symbol], min_size: Size = 1) -> List<Symbol> fails WrongSize {
  spec rows = @panel.rows()
  spec kept = @kept
  claim never panics
  claim terminates
  claim fails == any row in rows { row.size != query.size }
  claim if fails WrongSize(refusal) { has_true_sizes(refusal, rows, query) }
  claim if succeeds { result.size == query.size }

  // No known symbol changes, and every symbol is known unless the panel has an unknown one.
  claim if succeeds {
    every at, symbol in query {
      result[at] == symbol or (@panel.unknown() is some(unknown) and symbol == unknown.symbol)
    }
  }

  claim if succeeds and @panel.unknown() is some(unknown) {
    every at, symbol in query {
      if symbol == unknown.symbol {
        is_filled_rightly(result[at], rows, query, min_size, at, unknown, kept)
      }
    }
  }

  // Whatever is written comes from a row that wasn't left out.
  claim if succeeds {
    every at, symbol in query {
      result[at] == symbol
        or any number, row in rows { is_kept(number, kept) and row[at] == result[at] }
    }
  }

  @panel.check_size(query)
  :scanning(search) = @search() else return copy query
  fill_by_scan(search, query, min_size)
}

// A panel's own calls are those of a selection that leaves nothing out.
fn Panel.whole(self) -> Selection<Symbol> {
  // Their claims are about `all_rows` too, so they wouldn't notice if it left a row out.
  claim every number: Int { is_kept(number, result.kept) }

  Selection { panel: self, kept: all_rows }
}

fn Panel.check_size(self, query: [Symbol]) fails WrongSize {
  if not fits(@rows(), query) {
    fail WrongSize { size: query.size, expected: @rows()[0].size }
  }
}
