// The table as a network, in which flow around a cycle leaves every total and subtotal adding up.
//
// There's a node for each ordinary row, and one for each column of each subtotal and of the Total
// row. Each cell joins its own node to that of the innermost sum that holds it, in its column. Flow
// toward the Total row raises the cell, and flow the other way lowers it, as far as zero.
import ./grid { Counts, Grid, Position }

part proofs/network

pub type Node = row(Size) | sum(Position)

pub data Step { cell: Position, raises: Bool }

// A search for a cycle starts from both ends of a cell. It goes with the flow from one, and against
// it from the other.
pub type Direction = forward | backward

// Returns the step that flow takes, where a search in this direction takes `step`.
pub fn Direction.flow(self, step: Step) -> Step {
  if self == :backward { step.reversed() } else { step }
}

// Each node has its own number.
pub fn Node.number(self, grid: Grid) -> Size {
  claim result == number_of(grid, self)

  match self {
    :row(row) => row
    :sum(cell) => grid.rows + grid.outline.ranks[cell.row] * grid.columns + cell.column
  }
}

// Returns the first column or row that a step from here might use, and the one after the last.
pub fn Node.span(self, grid: Grid) -> (Size, Size) {
  :sum(cell) = self else return (0, grid.columns)
  range = grid.outline.range(cell.row)
  (min(cell.row, range.first), min(max(cell.row, range.last) + 1, grid.rows))
}

// Returns the step from here through a row's cell in column `at`, or a sum's cell in row `at`.
pub fn Node.step(self, grid: Grid, at: Size) -> Step? {
  match self {
    :row(row) => Step.raising(Position { row, column: at })
    :sum(cell) if at == cell.row => Step.raising(cell)
    :sum(cell) if grid.outline.parents[at] == cell.row =>
      Step.lowering(Position { row: at, column: cell.column })
    :sum(_) => none
  }
}

// A quick way to tell where a step leads, without building it. If the step at `at` is through an
// ordinary row's cell, it leads to the node numbered `offset + at`. If it's through a subtotal's
// cell, no node has that number. So a search can look the number up for any step: it may miss the
// step's node, but never finds another.
pub fn Node.offset(self, grid: Grid) -> Size {
  :row(row) = self else return 0
  parent_node(grid, Position { row, column: 0 }).number(grid)
}

pub fn Step.raising(cell: Position) -> Step { Step { cell, raises: true } }

pub fn Step.lowering(cell: Position) -> Step { Step { cell, raises: false } }

pub fn Step.reversed(self) -> Step { Step { ..self, raises: not @raises } }

pub fn Step.from(self, grid: Grid) -> Node {
  if @raises { own_node(grid, @cell) } else { parent_node(grid, @cell) }
}

pub fn Step.to(self, grid: Grid) -> Node {
  if @raises { parent_node(grid, @cell) } else { own_node(grid, @cell) }
}

// Whether the step's cell could change by one without going negative.
pub fn Step.has_room(self, counts: Counts) -> Bool {
  @raises or counts[@cell.row][@cell.column] > 0
}

fn own_node(grid: Grid, cell: Position) -> Node {
  if grid.is_subtotal(cell) { :sum(cell) } else { :row(cell.row) }
}

fn parent_node(grid: Grid, cell: Position) -> Node {
  :sum(Position { ..cell, row: grid.outline.parents[cell.row] })
}
