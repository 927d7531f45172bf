// Which cells need protecting, and which of those a reader could pin down too closely.
import ./bounds { can_vary_by }
import ./grid { Count, Grid, Position }
import ./guess { Guess }

pub type Positive = Int where it >= 1

// Counts from 1 to just below `threshold` are sensitive. A sensitive cell's highest and lowest
// possible values have to differ by at least `margin`.
pub data Policy { threshold: Positive = 6, margin: Positive = 3 }

pub fn Policy.is_sensitive(self, grid: Grid, cell: Position) -> Bool {
  0 < grid.count(cell) < @threshold or grid.mark(cell) == :flagged
}

// A cell that's only hidden to protect others doesn't need the margin, but it mustn't be possible
// to work it out exactly.
pub fn Policy.needed_width(self, grid: Grid, cell: Position) -> Count {
  if @is_sensitive(grid, cell) { @margin } else if grid.is_hidden(cell) { 1 } else { 0 }
}

// The rule for releasing a cell, stated apart from the code that applies it.
pub spec fn is_protected(grid: Grid, policy: Policy, cell: Position) -> Bool {
  count = grid.counts[cell.row][cell.column]
  mark = grid.marks[cell.row][cell.column]
  if 1 <= count < policy.threshold or mark == :flagged {
    return can_vary_by(grid, cell, policy.margin)
  }

  mark == :shown or can_vary_by(grid, cell, 1)
}

// Lists the cells whose range is too narrow, in reading order.
pub fn exposed_cells(grid: Grid, policy: Policy) -> List<Position> {
  claim every cell: Position {
    result.has(cell) == (grid.has(cell) and not is_protected(grid, policy, cell))
  }

  exposed_among(grid, policy, grid.cells())
}

pub fn exposed_among(grid: Grid, policy: Policy, cells: [Position]) -> List<Position> {
  proved require every cell in cells { grid.has(cell) }
  claim every cell: Position {
    result.has(cell) == (cells.has(cell) and not is_protected(grid, policy, cell))
  }

  var exposed = List<Position>(), guess = Guess.new(grid)
  for at, cell in cells {
    invariant every other: Position {
      exposed.has(other) == (cells[..at].has(other) and not is_protected(grid, policy, other))
    }

    width = policy.needed_width(grid, cell)
    if width > 0 and not bounds.is_as_wide_as(grid, edit guess, cell, width) { exposed.push(cell) }
  }

  exposed
}
