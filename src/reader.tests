// A patient reader, who tries every way to fill in the hidden cells. It knows nothing about flows.
import ./grid { Grid, Position }

type Reader {
  row_left: List<Int>,
  column_left: List<Int>,
  filled: List<(Position, Int)> = [],
  seen: Map<Position, (Int, Int)> = Map(),
}

// Returns the lowest and highest value that each cell has in any table that adds up.
pub fn extremes(grid: Grid) -> Map<Position, (Int, Int)> {
  var reader = Reader {
    row_left: grid.counts.map(line => line.sum()),
    column_left: List.filled_by(grid.columns, column => grid.counts.sum(line => line[column])),
  }

  reader.fill_rest(grid)
  reader.seen
}

fn Reader.fill_rest(edit self, grid: Grid) {
  (row, column) = (@filled.size / grid.columns, @filled.size % grid.columns)
  if column == 0 and row > 0 and @row_left[row - 1] != 0 { return }
  if row == grid.rows {
    if @column_left.all(left => left == 0) { @note_table() }
    return
  }

  for value in 0..=min(@row_left[row], @column_left[column]) {
    if grid.marks[row][column] == :shown and value != grid.counts[row][column] { continue }
    @row_left[row] -= value
    @column_left[column] -= value
    @filled.push((Position { row, column }, value))
    @fill_rest(grid)
    _ = @filled.pop()
    @row_left[row] += value
    @column_left[column] += value
  }
}

fn Reader.note_table(edit self) {
  for (cell, value) in @filled {
    edit range = @seen.get_or_insert(cell, (value, value))
    range = (min(range.0, value), max(range.1, value))
  }
}
