// Why no hiding can protect a hopeless cell.
part of suggest

spec fn grand_total(counts: Counts) -> Int { counts.sum(line => line.sum()) }

// The totals alone give these limits.
spec fn highest_value(grid: Grid, cell: Position) -> Int {
  min(row_sum(grid.counts, cell.row), column_sum(grid.counts, cell.column))
}

spec fn lowest_value(grid: Grid, cell: Position) -> Int {
  max(
    row_sum(grid.counts, cell.row)
      + column_sum(grid.counts, cell.column)
      - grand_total(grid.counts),
    0,
  )
}

spec fn widest_range(grid: Grid, cell: Position) -> Int {
  highest_value(grid, cell) - lowest_value(grid, cell)
}

proof fn totals_limit_cell(grid: Grid, guess: Counts, cell: Position) {
  require grid.has(cell), fits(grid, guess)
  claim lowest_value(grid, cell) <= guess[cell.row][cell.column] <= highest_value(grid, cell)

  prove every row in 0..grid.rows { guess[row].sum() == grid.counts[row].sum() }
  prove grand_total(guess) == grand_total(grid.counts)
  prove every line in guess { (line.get(cell.column) else 0) <= line.sum() }
  prove guess.sum(line => line.sum() - (line.get(cell.column) else 0))
    == grand_total(guess) - column_sum(guess, cell.column)
  prove guess.sum(line => line.sum() - (line.get(cell.column) else 0))
    >= row_sum(guess, cell.row) - guess[cell.row][cell.column]
}

proof fn totals_leave_no_room(grid: Grid, policy: Policy, cell: Position) {
  require grid.has(cell), widest_range(grid, cell) < policy.needed_width(grid, cell)
  claim is_hopeless(grid, policy, cell)

  totals_limit_cell(grid, grid.counts, cell)
  prove every plan: Grid {
    if only_hides(grid, plan) { not is_protected(plan, policy, cell) }
  } by {
    prove every guess: Counts {
      if fits(plan, guess) {
        lowest_value(grid, cell) <= guess[cell.row][cell.column] <= highest_value(grid, cell)
      }
    } by {
      totals_limit_cell(plan, guess, cell)
    }
  }
}
