// The table's counts, which of them are hidden, and what that leaves a reader to go on.

pub type Count = Int where it >= 0

// A count for each cell, row by row.
pub type Counts = List<List<Count>>

pub data Position { row: Size, column: Size }

// A flagged cell is hidden, and is sensitive whatever its count.
pub type Mark = shown | hidden | flagged

// The counts add up to more than an Int can hold.
pub data TotalTooLarge {}

pub type Grid {
  pub readonly rows: Size,
  pub readonly columns: Size,
  pub readonly counts: Counts,
  pub readonly marks: List<List<Mark>>,
}
  claim @rows > 0 and @columns > 0
  claim @counts.size == @rows and every line in @counts { line.size == @columns }
  claim @marks.size == @rows and every line in @marks { line.size == @columns }

// Every cell starts out shown.
pub fn Grid.new(take counts: Counts) -> Grid {
  require counts.size > 0 and counts[0].size > 0
  require counts.all(line => line.size == counts[0].size)
  claim if succeeds { result.counts == counts }

  var total = 0
  for line in counts {
    for count in line { total = total.checked_add(count) else fail TotalTooLarge {} }
  }

  (rows, columns) = (counts.size, counts[0].size)
  Grid { rows, columns, counts, marks: List.filled(rows, List.filled(columns, Mark.shown)) }
}

pub fn Grid.has(self, cell: Position) -> Bool { cell.row < @rows and cell.column < @columns }

pub fn Grid.count(self, cell: Position) -> Count { @counts[cell.row][cell.column] }

pub fn Grid.mark(self, cell: Position) -> Mark { @marks[cell.row][cell.column] }

pub fn Grid.is_hidden(self, cell: Position) -> Bool { @mark(cell) != :shown }

pub fn Grid.counts_by_column(self) -> Counts {
  List.filled_by(@columns, column => @counts.map(line => line[column]))
}

// Lists every cell, in reading order.
pub fn Grid.cells(self) -> List<Position> {
  claim every cell: Position { result.has(cell) == @has(cell) }

  var cells = List<Position>()
  for row in 0..@rows {
    for column in 0..@columns { cells.push(Position { row, column }) }
  }

  cells
}

pub fn Grid.set_mark(edit self, cell: Position, mark: Mark) {
  require @has(cell)
  claim has_new_marks(old self, self, [cell], mark)

  @marks[cell.row][cell.column] = mark
}

pub fn Grid.set_marks(edit self, cells: [Position], mark: Mark) {
  claim has_new_marks(old self, self, cells, mark)

  for cell in cells { @set_mark(cell, mark) }
}

pub fn Grid.set_count(edit self, cell: Position, count: Count) {
  require @has(cell)
  claim if succeeds { has_new_count(old self, self, cell, count) } else { self == old self }

  others = @total() - @count(cell)
  if others.checked_add(count) is none { fail TotalTooLarge {} }
  @counts[cell.row][cell.column] = count
}

pub spec fn have_same_shape(first: Grid, second: Grid) -> Bool {
  first.rows == second.rows and first.columns == second.columns
}

// These cells now have this mark, and nothing else has changed.
pub spec fn has_new_marks(before: Grid, after: Grid, cells: [Position], mark: Mark) -> Bool {
  have_same_shape(before, after) and after.counts == before.counts and every row in 0..before.rows {
    every column in 0..before.columns {
      after.marks[row][column]
        == if cells.has(Position { row, column }) { mark } else { before.marks[row][column] }
    }
  }
}

// The cell now has this count, and nothing else has changed.
pub spec fn has_new_count(before: Grid, after: Grid, cell: Position, count: Int) -> Bool {
  have_same_shape(before, after) and after.marks == before.marks and every row in 0..before.rows {
    every column in 0..before.columns {
      after.counts[row][column]
        == if row == cell.row and column == cell.column {
          count
        } else {
          before.counts[row][column]
        }
    }
  }
}

// The only difference, if any, is that some cells which were shown are now hidden.
pub spec fn only_hides(before: Grid, after: Grid) -> Bool {
  have_same_shape(before, after) and after.counts == before.counts and every row in 0..before.rows {
    every column in 0..before.columns {
      after.marks[row][column] == before.marks[row][column]
        or (before.marks[row][column] == :shown and after.marks[row][column] == :hidden)
    }
  }
}

pub spec fn is_on_show(grid: Grid, cell: Position) -> Bool {
  grid.has(cell) and grid.marks[cell.row][cell.column] == :shown
}

pub spec fn row_sum(counts: Counts, row: Int) -> Int { counts[row].sum() }

pub spec fn column_sum(counts: Counts, column: Int) -> Int {
  counts.sum(line => line.get(column) else 0)
}

pub fn Grid.row_total(self, row: Size) -> Int {
  claim result == row_sum(@counts, row)

  @counts[row].sum()
}

pub fn Grid.column_total(self, column: Size) -> Int {
  require column < @columns
  claim result == column_sum(@counts, column)

  @counts.sum(line => line[column])
}

pub fn Grid.total(self) -> Int { @counts.sum(line => line.sum()) }

// Whether a reader of the published table could believe that these are its counts.
pub spec fn fits(grid: Grid, guess: Counts) -> Bool {
  keeps_visible_cells(grid, guess)
    and every row in 0..grid.rows { row_sum(guess, row) == row_sum(grid.counts, row) }
    and every column in 0..grid.columns {
      column_sum(guess, column) == column_sum(grid.counts, column)
    }
}

pub spec fn keeps_visible_cells(grid: Grid, guess: Counts) -> Bool {
  guess.size == grid.rows
    and every line in guess { line.size == grid.columns }
    and every row in 0..grid.rows {
      every column in 0..grid.columns {
        if grid.marks[row][column] == :shown { guess[row][column] == grid.counts[row][column] }
      }
    }
}
