import ./outline { Range }

const corner = Position { row: 0, column: 0 }

test "totals include hidden cells, and follow an edit" {
  var grid = Grid.new([[1, 2, 3], [40, 50, 60]])
  grid.set_mark(corner, :hidden)
  expect (grid.row_total(0), grid.column_total(0), grid.total()) == (6, 41, 156)

  grid.set_count(corner, 5)
  expect (grid.row_total(0), grid.column_total(0), grid.total()) == (10, 45, 160)
  expect grid.cells().filter(cell => grid.is_hidden(cell)) == [corner]
}

test "counts that can't be added up are refused" {
  expect Grid.new([[Int.max_value()], [1]]) fails TotalTooLarge {}

  var grid = Grid.new([[1, Int.max_value() - 1]])
  expect grid.set_count(corner, 2) fails TotalTooLarge {}
  expect grid.count(corner) == 1
}

// The second row is a subtotal of the first alone, and the fourth is one of all three above it.
fn nested() -> Outline {
  Outline.new([none, Range { first: 0, last: 0 }, none, Range { first: 0, last: 2 }, none])
}

test "subtotals and totals count each ordinary row once, and follow an edit" {
  var grid = Grid.new([[1, 2], [0, 0], [10, 20], [0, 0], [100, 200]], nested())
  expect grid.counts == [[1, 2], [1, 2], [10, 20], [11, 22], [100, 200]]
  expect (grid.row_total(3), grid.column_total(0), grid.total()) == (33, 111, 333)

  grid.set_mark(Position { row: 3, column: 0 }, :flagged)
  grid.set_count(corner, 5)
  expect grid.counts == [[5, 2], [5, 2], [10, 20], [15, 22], [100, 200]]
  expect (grid.row_total(3), grid.column_total(0), grid.total()) == (37, 115, 337)
  expect grid.mark(Position { row: 3, column: 0 }) == :flagged
}

test "subtotals don't count toward the largest total" {
  most = Int.max_value()
  var grid = Grid.new([[most - 1], [most], [0], [most], [0]], nested())
  grid.set_count(corner, most)
  expect grid.counts == [[most], [most], [0], [most], [0]] and grid.total() == most
  expect grid.set_count(Position { row: 2, column: 0 }, 1) fails TotalTooLarge {}
}
