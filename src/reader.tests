// A patient reader, who tries every way to fill in the hidden cells. It knows nothing about flows.
import ./grid { Grid, Position }

type Reader {
  // What's left of each total, once the ordinary cells that have been filled in are taken off.
  row_left: List<Int>,
  column_left: List<Int>,
  filled: List<List<Int>>,
  seen: Map<Position, (Int, Int)> = Map(),
}

// Returns the lowest and highest value that each cell has in any table that adds up.
pub fn extremes(grid: Grid) -> Map<Position, (Int, Int)> {
  cells = grid.cells().filter(cell => not grid.is_subtotal(cell))
  var reader = Reader {
    row_left: grid.counts.map(line => line.sum()),
    column_left: List.filled(grid.columns, 0),
    filled: List.filled(grid.rows, List.filled(grid.columns, 0)),
  }

  for cell in cells { reader.column_left[cell.column] += grid.count(cell) }
  reader.fill(grid, cells)
  reader.seen
}

fn Reader.fill(edit self, grid: Grid, cells: [Position]) {
  Position { row, column } = cells.first() else {
    if @column_left.all(left => left == 0) { @note_table(grid) }
    return
  }

  for value in 0..=min(@row_left[row], @column_left[column]) {
    if grid.marks[row][column] == :shown and value != grid.counts[row][column] { continue }
    if column == grid.columns - 1 and value != @row_left[row] { continue }
    @row_left[row] -= value
    @column_left[column] -= value
    @filled[row][column] = value
    @fill(grid, cells[1..])
    @row_left[row] += value
    @column_left[column] += value
  }
}

// A subtotal's row is left as zeros, so adding up a range counts just its ordinary rows.
fn Reader.value(self, grid: Grid, cell: Position) -> Int {
  range = grid.outline.ranges[cell.row] else return @filled[cell.row][cell.column]
  @filled[range.first..range.last + 1].sum(line => line[cell.column])
}

fn Reader.note_table(edit self, grid: Grid) {
  cells = grid.cells()
  if cells.any(cell => not grid.is_hidden(cell) and @value(grid, cell) != grid.count(cell)) {
    return
  }

  for cell in cells {
    value = @value(grid, cell)
    edit range = @seen.get_or_insert(cell, (value, value))
    range = (min(range.0, value), max(range.1, value))
  }
}
