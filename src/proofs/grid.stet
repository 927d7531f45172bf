// What follows when every subtotal adds up.
part of grid

pub spec fn has_shape(grid: Grid, counts: Counts) -> Bool {
  counts.size == grid.rows and every line in counts { line.size == grid.columns }
}

// This holds for an ordinary row too, which counts just itself.
pub proof fn cell_is_sum(grid: Grid, counts: Counts, row: Int, column: Int) {
  require adds_up(grid.outline, counts, grid.columns)
  require 0 <= row < grid.rows, 0 <= column < grid.columns
  claim count_at(counts, row, column) == sum_of(grid.outline, counts, row, column)

  if grid.outline.ranges[row] is none {
    sum_differs_at(
      range_list(0, grid.rows),
      row,
      other => share(grid.outline, counts, row, other, column),
      _ => 0,
    )
  }
}

pub proof fn row_is_sum_of_cells(grid: Grid, counts: Counts, row: Int) {
  require has_shape(grid, counts), 0 <= row < grid.rows
  claim row_sum(counts, row)
    == range_list(0, grid.columns).sum(column => count_at(counts, row, column))
}

pub proof fn row_is_sum(grid: Grid, counts: Counts, sum: Int) {
  require has_shape(grid, counts), adds_up(grid.outline, counts, grid.columns), 0 <= sum < grid.rows
  claim row_sum(counts, sum) == block_sum(grid.outline, counts, sum)

  (rows, columns) = (range_list(0, grid.rows), range_list(0, grid.columns))

  // The same cells are added up twice: first by rows, and then by columns.
  prove every row in rows {
    row_share(grid.outline, counts, sum, row)
      == columns.sum(column => share(grid.outline, counts, sum, row, column))
  }

  prove every column in columns {
    count_at(counts, sum, column) == rows.sum(row => share(grid.outline, counts, sum, row, column))
  } by {
    cell_is_sum(grid, counts, sum, column)
  }

  sum_by_rows_or_columns(
    rows,
    columns,
    (row, column) => share(grid.outline, counts, sum, row, column),
    row => row_share(grid.outline, counts, sum, row),
    column => count_at(counts, sum, column),
  )
}
