import ./outline { Outline, Range }
import ./reader
import ./samples { NestedGrid, SmallGrid, grid_of }

const corner = Position { row: 0, column: 0 }

test "four hidden corners leave a range, and one alone is given away" {
  expect Bounds.of(grid_of("2* 10* 5 / 7* 1* 5"), corner) == Bounds { low: 1, high: 9 }
  expect Bounds.of(grid_of("2* 10 5 / 7 1 5"), corner) == Bounds { low: 2, high: 2 }
}

test "two hidden cells in every row and column can still give one away" {
  bridged = grid_of("5* 5* 9 9 / 5* 5* 3* 9 / 9 9 5* 5* / 9 9 5* 5*")
  expect Bounds.of(bridged, Position { row: 1, column: 2 }) == Bounds { low: 3, high: 3 }
  expect Bounds.of(bridged, corner) == Bounds { low: 0, high: 10 }
}

test "hidden zeros that fill a row protect nothing" {
  expect Bounds.of(grid_of("2* 8* / 0* 0*"), corner) == Bounds { low: 2, high: 2 }
}

test "a subtotal on show gives away its only hidden cell, and a hidden one doesn't" {
  shown = grid_of("2* 30* / 40 50 / 42 80 = 0 1 / 7* 8* / 60 70")
  expect Bounds.of(shown, corner) == Bounds { low: 2, high: 2 }
  hidden = grid_of("2* 30* / 40 50 / 42* 80* = 0 1 / 7* 8* / 60 70")
  expect Bounds.of(hidden, corner) == Bounds { low: 0, high: 9 }
  expect Bounds.of(hidden, Position { row: 2, column: 1 }) == Bounds { low: 73, high: 82 }
}

test "the largest counts and widths don't overflow" {
  quarter = Int.max_value() / 4
  huge = grid_of("{quarter + 1}* {quarter}* / {quarter}* {quarter}*")
  expect Bounds.of(huge, corner) == Bounds { low: 1, high: 2 * quarter + 1 }

  var guess = Guess.new(huge)
  expect not is_as_wide_as(huge, edit guess, corner, Int.max_value())
}

test "the bounds are those of a reader who tries every table" (
  sample: SmallGrid,
  nested: NestedGrid,
) {
  small = each(sample.grid(), nested.grid())
  var guess = Guess.new(small)
  for cell, (low, high) in reader.extremes(small) {
    expect Bounds.of(small, cell) == Bounds { low, high }
    expect is_as_wide_as(small, edit guess, cell, high - low)
    expect not is_as_wide_as(small, edit guess, cell, high - low + 1)
  }
}

type Gap = Int where 1 <= it <= 50

test "the bounds are the same however far apart the hidden cells are" (
  nested: NestedGrid,
  down: Gap,
  across: Gap,
) {
  small = nested.grid()
  var counts = List.filled(small.rows * down, List<Count>.filled(small.columns * across, 0))
  var ranges = List<Range?>.filled(counts.size, none)
  for cell in small.cells() {
    counts[cell.row * down][cell.column * across] = small.count(cell)
  }

  for row in small.outline.subtotals() {
    Range { first, last } = small.outline.range(row)
    ranges[row * down] = if row < first {
      Range { first: row * down + 1, last: last * down }
    } else {
      Range { first: first * down, last: row * down - 1 }
    }
  }

  var spread = Grid.new(counts, Outline.new(ranges))
  places = small.cells()
    .map(cell => (cell, Position { row: cell.row * down, column: cell.column * across }))
  for (cell, place) in places { spread.set_mark(place, small.mark(cell)) }
  for (cell, place) in places { expect Bounds.of(spread, place) == Bounds.of(small, cell) }
}
