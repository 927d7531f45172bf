const corner = Position { row: 0, column: 0 }

test "totals include hidden cells, and follow an edit" {
  var grid = Grid.new([[1, 2, 3], [40, 50, 60]])
  grid.set_mark(corner, :hidden)
  expect (grid.row_total(0), grid.column_total(0), grid.total()) == (6, 41, 156)

  grid.set_count(corner, 5)
  expect (grid.row_total(0), grid.column_total(0), grid.total()) == (10, 45, 160)
  expect grid.cells().filter(cell => grid.is_hidden(cell)) == [corner]
}

test "counts that can't be added up are refused" {
  expect Grid.new([[Int.max_value()], [1]]) fails TotalTooLarge {}

  var grid = Grid.new([[1, Int.max_value() - 1]])
  expect grid.set_count(corner, 2) fails TotalTooLarge {}
  expect grid.count(corner) == 1
}
