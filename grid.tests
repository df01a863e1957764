test "marking one symbol marks no other" {
  var grid = Grid.new(3, 4)
  row = Size(each(0..3))
  at = Size(each(0..4))
  grid.mark(row, at)
  for other in 0..3 {
    for place in 0..4 {
      expect grid.is_marked(other, place) == (other == row and place == at)
    }
  }
}
