// Covers a query with the fewest pieces, by taking the longest one each time. proofs/mosaic.stet
// says why that's best.

part of mosaic

inline fn Selection.greedy_mosaic(self, query: [Symbol]) -> List<Piece> {
  spec rows = @panel.rows()
  spec unknown = @panel.unknown()
  spec kept = @kept
  require fits(@panel.rows(), query)
  claim covers(result, query.size) and start_early(result, rows, query, unknown, kept)
  claim every piece in result { has_true_source(piece, rows, query, unknown, kept) }
  claim if succeeds { searches() <= 3 * result.size }

  search = @search()

  // The index is sorted for looking backward, so this starts from the right.
  var pieces = List<Piece>(), end = query.size
  while end > 0 {
    invariant end <= query.size
      and end == if pieces.is_empty() { query.size } else { pieces[pieces.size - 1].start }
    invariant pieces.is_empty() or pieces[0].end == query.size
    invariant every i in 1..pieces.size { pieces[i].end == pieces[i - 1].start }
    invariant every piece in pieces {
      piece.start < piece.end <= query.size and has_true_source(piece, rows, query, unknown, kept)
    }

    // This is what makes the mosaic the smallest, and puts its cuts furthest to the left.
    invariant start_early(pieces, rows, query, unknown, kept)
    invariant searches() <= 3 * pieces.size
    decreases end

    (start, sharers) = search.longest_up_to(query, end)
    piece = if start < end {
      Piece { start, end, source: :copied(sharers) }
    } else {
      @unshared_piece(query, end - 1)
    }

    end = piece.start
    pieces.push(piece)
  }

  pieces.reverse()
  pieces
}

// Returns the piece for a symbol that no kept row agrees with.
inline fn Selection.unshared_piece(self, query: [Symbol], at: Size) -> Piece {
  only_left_out_rows_agree = @kept.may_leave_out() and @panel.any_row_agrees_at(query, at)
  Piece {
    start: at,
    end: at + 1,
    source: if only_left_out_rows_agree { :copied([]) } else { :new },
  }
}

fn Panel.any_row_agrees_at(self, query: [Symbol], at: Size) -> Bool {
  require fits(@rows(), query), at < query.size
  claim result == is_shared(@rows(), query, at, at + 1, @unknown(), all_rows)

  match @store {
    :indexed(index) => index.any_row_agrees_at(query, at)
    :scanned(table) => table.any_row_agrees_at(query, at)
  }
}
