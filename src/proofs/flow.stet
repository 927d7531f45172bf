// Why a cycle keeps the totals, and why a cell can go no further once there's no cycle.
part of flow

// One node is a row, and the other is a column.
spec fn crosses(grid: Grid, from: Int, to: Int) -> Bool {
  0 <= min(from, to) < grid.rows <= max(from, to) < grid.rows + grid.columns
}

spec fn is_edge(grid: Grid, from: Int, to: Int) -> Bool {
  crosses(grid, from, to) and grid.marks[min(from, to)][max(from, to) - grid.rows] != :shown
}

spec fn may_step(grid: Grid, guess: Counts, first: Step, from: Int, to: Int) -> Bool {
  is_edge(grid, from, to)
    and (from < grid.rows or guess[to][from - grid.rows] > 0)
    and not (from == first.to and to == first.from)
}

spec fn follows_hidden_cells(grid: Grid, first: Step, came_from: [Node?]) -> Bool {
  came_from.size == grid.rows + grid.columns and every to in 0..came_from.size {
    if came_from[to] is some(from) and to != first.to { is_edge(grid, from, to) }
  }
}

// Every step from this node leads to one that has been reached.
spec fn is_explored(grid: Grid, guess: Counts, first: Step, came_from: [Node?], from: Int) -> Bool {
  every to in 0..came_from.size {
    if may_step(grid, guess, first, from, to) { came_from[to] is not none }
  }
}

spec fn is_searching(
  grid: Grid,
  guess: Counts,
  first: Step,
  came_from: [Node?],
  queue: [Node],
  done: Int,
) -> Bool {
  follows_hidden_cells(grid, first, came_from)
    and came_from[first.to] is not none
    and 0 <= done <= queue.size
    and every node in queue { node < came_from.size }
    and every node in 0..came_from.size {
      if came_from[node] is not none { queue.has(node) }
    }
    and every at in 0..done { is_explored(grid, guess, first, came_from, queue[at]) }
}

// No step leads out of the nodes that were reached.
spec fn is_cut(grid: Grid, guess: Counts, first: Step, came_from: [Node?]) -> Bool {
  every from in 0..came_from.size {
    if came_from[from] is not none { is_explored(grid, guess, first, came_from, from) }
  }
}

spec fn outflow(node: Int, from: Int, to: Int, amount: Int) -> Int {
  (if node == from { amount } else { 0 }) - (if node == to { amount } else { 0 })
}

// The totals have changed just as they do when `amount` flows from one node to the other.
spec fn has_sent(
  grid: Grid,
  before: Counts,
  after: Counts,
  from: Int,
  to: Int,
  amount: Int,
) -> Bool {
  every row in 0..grid.rows {
    row_sum(after, row) == row_sum(before, row) + outflow(row, from, to, amount)
  }
    and every column in 0..grid.columns {
      column_sum(after, column)
        == column_sum(before, column) - outflow(grid.rows + column, from, to, amount)
    }
}

spec fn if_reached(came_from: [Node?], node: Int, amount: Int) -> Int {
  if 0 <= node < came_from.size and came_from[node] is not none { amount } else { 0 }
}

spec fn count_at(counts: Counts, row: Int, column: Int) -> Int {
  if 0 <= row < counts.size { counts[row].get(column) else 0 } else { 0 }
}

spec fn change(guess: Counts, other: Counts, row: Int, column: Int) -> Int {
  count_at(other, row, column) - count_at(guess, row, column)
}

// What flows into the reached nodes through one cell, as `guess` turns into `other`.
spec fn crossing_change(
  grid: Grid,
  guess: Counts,
  other: Counts,
  came_from: [Node?],
  row: Int,
  column: Int,
) -> Int {
  amount = change(guess, other, row, column)
  if_reached(came_from, grid.rows + column, amount) - if_reached(came_from, row, amount)
}

proof fn row_changes_cancel(grid: Grid, guess: Counts, other: Counts, row: Int) {
  require fits(grid, guess), fits(grid, other), 0 <= row < grid.rows
  claim range_list(0, grid.columns).sum(column => change(guess, other, row, column)) == 0

  prove range_list(0, grid.columns).sum(column => count_at(guess, row, column))
    == row_sum(guess, row)
  prove range_list(0, grid.columns).sum(column => count_at(other, row, column))
    == row_sum(other, row)
}

proof fn column_changes_cancel(grid: Grid, guess: Counts, other: Counts, column: Int) {
  require fits(grid, guess), fits(grid, other), 0 <= column < grid.columns
  claim range_list(0, grid.rows).sum(row => change(guess, other, row, column)) == 0

  prove range_list(0, grid.rows).sum(row => count_at(guess, row, column))
    == column_sum(guess, column)
  prove range_list(0, grid.rows).sum(row => count_at(other, row, column))
    == column_sum(other, column)
}

spec fn row_crossing(
  grid: Grid,
  guess: Counts,
  other: Counts,
  came_from: [Node?],
  row: Int,
) -> Int {
  range_list(0, grid.columns)
    .sum(column => crossing_change(grid, guess, other, came_from, row, column))
}

// Both tables have the same totals, so as much flows into the reached nodes as out of them.
proof fn crossings_cancel(grid: Grid, guess: Counts, other: Counts, came_from: [Node?]) {
  require fits(grid, guess), fits(grid, other)
  claim range_list(0, grid.rows).sum(row => row_crossing(grid, guess, other, came_from, row)) == 0

  rows = range_list(0, grid.rows)
  columns = range_list(0, grid.columns)
  prove every row in rows {
    row_crossing(grid, guess, other, came_from, row) == columns.sum(
      column => if_reached(came_from, grid.rows + column, change(guess, other, row, column))
    )
  } by {
    row_changes_cancel(grid, guess, other, row)
    sum_of_differences(
      columns,
      column => if_reached(came_from, grid.rows + column, change(guess, other, row, column)),
      column => if_reached(came_from, row, change(guess, other, row, column)),
      column => crossing_change(grid, guess, other, came_from, row, column),
    )
    prove columns.sum(column => if_reached(came_from, row, change(guess, other, row, column))) == 0
  }

  prove every column in columns {
    rows.sum(row => if_reached(came_from, grid.rows + column, change(guess, other, row, column)))
      == 0
  } by {
    column_changes_cancel(grid, guess, other, column)
  }

  sum_by_rows_or_columns(
    rows,
    columns,
    (row, column) => if_reached(came_from, grid.rows + column, change(guess, other, row, column)),
    row => row_crossing(grid, guess, other, came_from, row),
    _ => 0,
  )
}

// Nothing can flow out of a cut by any other cell, so nothing can flow into it by this one.
proof fn cut_limits_cell(
  grid: Grid,
  guess: Counts,
  other: Counts,
  came_from: [Node?],
  first: Step,
  cell: Position,
) {
  require fits(grid, guess), fits(grid, other), grid.has(cell)
  require min(first.from, first.to) == cell.row,
    max(first.from, first.to) == grid.rows + cell.column
  require came_from.size == grid.rows + grid.columns, is_cut(grid, guess, first, came_from)
  claim crossing_change(grid, guess, other, came_from, cell.row, cell.column) <= 0

  prove every row in 0..grid.rows {
    every column in 0..grid.columns {
      if row != cell.row or column != cell.column {
        crossing_change(grid, guess, other, came_from, row, column) >= 0
      }
    }
  }

  term_at_most_sum(
    grid.columns,
    cell.column,
    column => crossing_change(grid, guess, other, came_from, cell.row, column),
  )
  term_at_most_sum(grid.rows, cell.row, row => row_crossing(grid, guess, other, came_from, row))
  crossings_cancel(grid, guess, other, came_from)
}

proof fn term_at_most_sum(size: Int, at: Int, term: fn(Int) -> Int) {
  require 0 <= at < size, every other in 0..size { other == at or term(other) >= 0 }
  claim term(at) <= range_list(0, size).sum(term)
}

proof fn sum_of_differences(
  items: [Int],
  left: fn(Int) -> Int,
  right: fn(Int) -> Int,
  difference: fn(Int) -> Int,
) {
  require every item in items { difference(item) == left(item) - right(item) }
  claim items.sum(difference) == items.sum(left) - items.sum(right)
}
