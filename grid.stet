// A mark for each symbol of each row, in one byte.
//
// They're in one list, since a list for each row would outweigh a short row's marks, and a list for
// each position would do so with few rows. A position's marks are side by side, as a scan reads
// them.

pub type Grid { pub readonly row_count: Size, pub readonly width: Size, cells: List<Bool> }
  claim @cells.size == @width * @row_count

// Nothing is marked at first.
pub fn Grid.new(row_count: Size, width: Size) -> Grid {
  claim result.row_count == row_count and result.width == width
  claim every row in 0..row_count {
    every at in 0..width { not result.is_marked(row, at) }
  }

  // A product that doesn't fit is more than any memory, so this runs out of it either way.
  size = width.saturating_mul(row_count)

  // `List.filled` would leave the memory unclaimed until it's marked, so what a panel takes would
  // depend on where its gaps are, and couldn't be worked out from its shape.
  var cells = List<Bool>()
  cells.reserve_exact(size)
  cells.grow_by(size, false)
  Grid { row_count, width, cells }
}

pub fn Grid.is_marked(self, row: Size, at: Size) -> Bool {
  require row < @row_count, at < @width

  @cells[at * @row_count + row]
}

pub fn Grid.mark(edit self, row: Size, at: Size) {
  require row < @row_count, at < @width
  claim @row_count == old @row_count and @width == old @width
  claim every other in 0..@row_count {
    every place in 0..@width {
      @is_marked(other, place)
        == ((old self).is_marked(other, place) or (other == row and place == at))
    }
  }

  @cells[at * @row_count + row] = true
}
