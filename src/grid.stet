// The table's counts, which of them are hidden, and what that leaves a reader to go on.
import ./outline { Outline, holds }

part proofs/grid

pub type Count = Int where it >= 0

// A count for each cell, row by row. Subtotals have rows here, but the totals don't.
pub type Counts = List<List<Count>>

pub data Position { row: Size, column: Size }

// A flagged cell is hidden, and is sensitive whatever its count.
pub type Mark = shown | hidden | flagged

// The counts add up to more than an Int can hold.
pub data TotalTooLarge {}

pub type Grid {
  pub readonly rows: Size,
  pub readonly columns: Size,
  pub readonly outline: Outline,
  pub readonly counts: Counts,
  pub readonly marks: List<List<Mark>>,
}
  claim @rows > 0 and @columns > 0 and @outline.rows == @rows
  claim @counts.size == @rows and every line in @counts { line.size == @columns }
  claim @marks.size == @rows and every line in @marks { line.size == @columns }
  claim adds_up(@outline, @counts, @columns)

// Every cell starts out shown. A subtotal's counts are worked out, whatever was given for them.
pub fn Grid.new(take counts: Counts, take subtotals: Outline? = none) -> Grid {
  require counts.size > 0 and counts[0].size > 0
  require counts.all(line => line.size == counts[0].size)
  require subtotals is none or subtotals?.rows == counts.size
  claim if succeeds {
    (subtotals is none or result.outline == subtotals)
      and result.columns == counts[0].size
      and have_same_ordinary_rows(result.outline, counts, result.counts)
  }

  outline = subtotals else Outline.flat(counts.size)
  var total = 0
  for row, line in counts {
    if not outline.is_ordinary(row) { continue }
    for count in line { total = total.checked_add(count) else fail TotalTooLarge {} }
  }

  (rows, columns) = (counts.size, counts[0].size)
  marks = List.filled(rows, List.filled(columns, Mark.shown))
  Grid { rows, columns, counts: with_subtotals(outline, counts, columns), outline, marks }
}

fn with_subtotals(outline: Outline, counts: Counts, columns: Size) -> Counts {
  proved require counts.size == outline.rows and every line in counts { line.size == columns }
  claim every line in result { line.size == columns }
  claim have_same_ordinary_rows(outline, counts, result) and adds_up(outline, result, columns)

  List.filled_by(counts.size, row => if outline.is_ordinary(row) {
    counts[row]
  } else {
    List<Count>.filled_by(columns, column => add_up(outline, counts, row, column))
  })
}

fn add_up(outline: Outline, counts: Counts, sum: Size, column: Size) -> Count {
  claim result == sum_of(outline, counts, sum, column)

  range = outline.range(sum)
  var total = 0
  for row in range.first..range.last + 1 {
    if outline.is_ordinary(row) { total += counts[row][column] }
  }

  total
}

pub fn Grid.has(self, cell: Position) -> Bool { cell.row < @rows and cell.column < @columns }

pub fn Grid.count(self, cell: Position) -> Count { @counts[cell.row][cell.column] }

pub fn Grid.mark(self, cell: Position) -> Mark { @marks[cell.row][cell.column] }

pub fn Grid.is_hidden(self, cell: Position) -> Bool { @mark(cell) != :shown }

pub fn Grid.is_subtotal(self, cell: Position) -> Bool { not @outline.is_ordinary(cell.row) }

// Lists every cell, in reading order.
pub fn Grid.cells(self) -> List<Position> {
  claim every cell: Position { result.has(cell) == @has(cell) }

  var cells = List<Position>()
  for row in 0..@rows {
    for column in 0..@columns { cells.push(Position { row, column }) }
  }

  cells
}

pub fn Grid.set_mark(edit self, cell: Position, mark: Mark) {
  require @has(cell)
  claim has_new_marks(old self, self, [cell], mark)

  @marks[cell.row][cell.column] = mark
}

pub fn Grid.set_marks(edit self, cells: [Position], mark: Mark) {
  claim has_new_marks(old self, self, cells, mark)

  for cell in cells { @set_mark(cell, mark) }
}

pub fn Grid.set_count(edit self, cell: Position, count: Count) {
  require @has(cell) and not @is_subtotal(cell)
  claim if succeeds { has_new_count(old self, self, cell, count) } else { self == old self }

  others = @total() - @count(cell)
  if others.checked_add(count) is none { fail TotalTooLarge {} }
  @counts[cell.row][cell.column] = count
  @counts = with_subtotals(@outline, @counts, @columns)
}

pub spec fn have_same_shape(first: Grid, second: Grid) -> Bool {
  first.rows == second.rows and first.columns == second.columns and first.outline == second.outline
}

pub spec fn have_same_ordinary_rows(outline: Outline, first: Counts, second: Counts) -> Bool {
  first.size == outline.rows and second.size == outline.rows and every row in 0..outline.rows {
    if outline.ranges[row] is none { first[row] == second[row] }
  }
}

// These cells now have this mark, and nothing else has changed.
pub spec fn has_new_marks(before: Grid, after: Grid, cells: [Position], mark: Mark) -> Bool {
  have_same_shape(before, after) and after.counts == before.counts and every row in 0..before.rows {
    every column in 0..before.columns {
      after.marks[row][column]
        == if cells.has(Position { row, column }) { mark } else { before.marks[row][column] }
    }
  }
}

// The cell now has this count, and nothing else has changed but subtotals, which always add up.
pub spec fn has_new_count(before: Grid, after: Grid, cell: Position, count: Int) -> Bool {
  have_same_shape(before, after) and after.marks == before.marks and every row in 0..before.rows {
    every column in 0..before.columns {
      before.outline.ranges[row] is not none
        or after.counts[row][column]
          == if row == cell.row and column == cell.column {
            count
          } else {
            before.counts[row][column]
          }
    }
  }
}

// The only difference, if any, is that some cells which were shown are now hidden.
pub spec fn only_hides(before: Grid, after: Grid) -> Bool {
  have_same_shape(before, after) and after.counts == before.counts and every row in 0..before.rows {
    every column in 0..before.columns {
      after.marks[row][column] == before.marks[row][column]
        or (before.marks[row][column] == :shown and after.marks[row][column] == :hidden)
    }
  }
}

pub spec fn is_on_show(grid: Grid, cell: Position) -> Bool {
  grid.has(cell) and grid.marks[cell.row][cell.column] == :shown
}

pub spec fn row_sum(counts: Counts, row: Int) -> Int { counts[row].sum() }

pub spec fn count_at(counts: Counts, row: Int, column: Int) -> Int {
  if 0 <= row < counts.size { counts[row].get(column) else 0 } else { 0 }
}

// A subtotal or the Total row counts each ordinary row in its range, and any other row counts
// itself.
pub spec fn counts_toward(outline: Outline, sum: Int, row: Int) -> Bool {
  0 <= row < outline.rows
    and outline.ranges[row] is none
    and (row == sum or holds(outline.ranges, sum, row))
}

pub spec fn share(outline: Outline, counts: Counts, sum: Int, row: Int, column: Int) -> Int {
  if counts_toward(outline, sum, row) { count_at(counts, row, column) } else { 0 }
}

pub spec fn sum_of(outline: Outline, counts: Counts, sum: Int, column: Int) -> Int {
  range_list(0, outline.rows).sum(row => share(outline, counts, sum, row, column))
}

pub spec fn column_sum(outline: Outline, counts: Counts, column: Int) -> Int {
  sum_of(outline, counts, outline.rows, column)
}

pub spec fn row_share(outline: Outline, counts: Counts, sum: Int, row: Int) -> Int {
  if counts_toward(outline, sum, row) and row < counts.size { row_sum(counts, row) } else { 0 }
}

// What all the counts in a sum's ordinary rows come to.
pub spec fn block_sum(outline: Outline, counts: Counts, sum: Int) -> Int {
  range_list(0, outline.rows).sum(row => row_share(outline, counts, sum, row))
}

pub spec fn grand_total(grid: Grid) -> Int { block_sum(grid.outline, grid.counts, grid.rows) }

// Each subtotal is the sum of its rows, in every column.
pub spec fn adds_up(outline: Outline, counts: Counts, columns: Int) -> Bool {
  opaque
  every row in 0..outline.rows {
    every column in 0..columns {
      if outline.ranges[row] is not none {
        count_at(counts, row, column) == sum_of(outline, counts, row, column)
      }
    }
  }
}

pub fn Grid.row_total(self, row: Size) -> Int {
  claim result == row_sum(@counts, row)

  @counts[row].sum()
}

pub fn Grid.column_total(self, column: Size) -> Int {
  require column < @columns
  claim result == column_sum(@outline, @counts, column)

  add_up(@outline, @counts, @rows, column)
}

pub fn Grid.total(self) -> Int {
  claim result == grand_total(self)

  var total = 0
  for row in 0..@rows {
    if @outline.is_ordinary(row) { total += @row_total(row) }
  }

  total
}

// Whether a reader of the published table could believe that these are its counts.
pub spec fn fits(grid: Grid, counts: Counts) -> Bool {
  keeps_visible_cells(grid, counts)
    and every row in 0..grid.rows { row_sum(counts, row) == row_sum(grid.counts, row) }
    and every column in 0..grid.columns {
      column_sum(grid.outline, counts, column) == column_sum(grid.outline, grid.counts, column)
    }
    and adds_up(grid.outline, counts, grid.columns)
}

pub spec fn keeps_visible_cells(grid: Grid, counts: Counts) -> Bool {
  counts.size == grid.rows
    and every line in counts { line.size == grid.columns }
    and every row in 0..grid.rows {
      every column in 0..grid.columns {
        if grid.marks[row][column] == :shown { counts[row][column] == grid.counts[row][column] }
      }
    }
}
