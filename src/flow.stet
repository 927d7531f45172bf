// Moves counts between hidden cells, as a reader might, without changing any total.
//
// The network has a node for each row and then for each column, and each hidden cell joins its row
// to its column. Flow from the row to the column raises the cell, and flow the other way lowers it,
// as far as zero. Flow around a cycle therefore leaves every total as it was.
import ./grid { Count, Counts, Grid, Position, column_sum, fits, keeps_visible_cells, row_sum }

part proofs/flow

pub type Node = Size

// A cell's row and column, in either order.
pub data Step { from: Node, to: Node }

pub fn node_count(grid: Grid) -> Size { grid.rows + grid.columns }

// Returns the first node that crosses this one in the table, and the one after the last.
pub fn crossing_nodes(grid: Grid, node: Node) -> (Node, Node) {
  if node < grid.rows { (grid.rows, node_count(grid)) } else { (0, grid.rows) }
}

pub fn Step.raising(grid: Grid, cell: Position) -> Step {
  Step { from: cell.row, to: grid.rows + cell.column }
}

pub fn Step.lowering(grid: Grid, cell: Position) -> Step {
  Step { from: grid.rows + cell.column, to: cell.row }
}

fn Step.raises(self, grid: Grid) -> Bool { @from < grid.rows }

pub fn Step.cell(self, grid: Grid) -> Position {
  if @raises(grid) { return Position { row: @from, column: @to - grid.rows } }
  Position { row: @to, column: @from - grid.rows }
}

// Whether the step's cell could change by one without going negative.
pub fn Step.has_room(self, grid: Grid, guess: Counts) -> Bool {
  @raises(grid) or guess[@to][@from - grid.rows] > 0
}

// Changes `guess` so that the cell is as near to `goal` as it can be, and returns its value there.
pub fn move_toward(grid: Grid, edit guess: Counts, cell: Position, goal: Count) -> Count {
  require grid.has(cell)
  proved require fits(grid, guess)
  claim fits(grid, guess) and result == guess[cell.row][cell.column]
  claim every other: Counts {
    if fits(grid, other) and result < goal { other[cell.row][cell.column] <= result }
  }

  claim every other: Counts {
    if fits(grid, other) and result > goal { other[cell.row][cell.column] >= result }
  }

  if not grid.is_hidden(cell) { return guess[cell.row][cell.column] }
  loop {
    value = guess[cell.row][cell.column]
    if value == goal { return value }

    first = if value < goal { Step.raising(grid, cell) } else { Step.lowering(grid, cell) }
    came_from = search(grid, guess, first)
    if came_from[first.from] is none {
      // With no cycle left, the nodes that were reached form a cut, so no table goes further.
      prove every other: Counts {
        if fits(grid, other) {
          crossing_change(grid, guess, other, came_from, cell.row, cell.column) <= 0
        }
      } by {
        cut_limits_cell(grid, guess, other, came_from, first, cell)
      }

      return value
    }

    limit = (goal - value).abs()
    send_around(
      grid,
      edit guess,
      first,
      came_from,
      bottleneck(grid, guess, first, came_from, limit),
    )
  }
}

// Whether a cycle that begins with `first` may go on by this step.
fn is_open(grid: Grid, guess: Counts, first: Step, step: Step) -> Bool {
  proved require crosses(grid, step.from, step.to)
  proved require keeps_visible_cells(grid, guess)
  claim result == may_step(grid, guess, first, step.from, step.to)

  grid.is_hidden(step.cell(grid))
    and step.has_room(grid, guess)
    and not (step.from == first.to and step.to == first.from)
}

// Searches breadth first for a way from the end of `first` back to its start. Returns the node from
// which each node was reached.
fn search(grid: Grid, guess: Counts, first: Step) -> List<Node?> {
  proved require crosses(grid, first.from, first.to) and keeps_visible_cells(grid, guess)
  claim follows_hidden_cells(grid, first, result) and result[first.to] is not none
  claim if result[first.from] is none { is_cut(grid, guess, first, result) }

  var came_from = List<Node?>.filled(node_count(grid), none)
  var queue: List<Node> = [first.to], done = 0
  came_from[first.to] = first.from
  while done < queue.size {
    from = queue[done]
    (start, end) = crossing_nodes(grid, from)
    for to in start..end {
      invariant is_searching(grid, guess, first, came_from, queue, done)
      invariant every next in start..to {
        if may_step(grid, guess, first, from, next) { came_from[next] is not none }
      }

      if came_from[to] is not none or not is_open(grid, guess, first, Step { from, to }) {
        continue
      }

      came_from[to] = from
      queue.push(to)

      // Most cycles have four cells. Looking one step ahead finds those without reading the table.
      is_last_step = (to < grid.rows) != first.raises(grid)
      if is_last_step and is_open(grid, guess, first, Step { from: to, to: first.from }) {
        came_from[first.from] = to
        return came_from
      }
    }

    done += 1
  }

  came_from
}

// Returns how much of `limit` can go around the cycle that `search` found.
fn bottleneck(grid: Grid, guess: Counts, first: Step, came_from: [Node?], limit: Count) -> Count {
  var amount = limit, to = first.from
  while to != first.to {
    step = step_into(came_from, to)
    cell = step.cell(grid)
    if not step.raises(grid) { amount = min(amount, guess[cell.row][cell.column]) }
    to = step.from
  }

  amount
}

fn step_into(came_from: [Node?], to: Node) -> Step {
  Step { from: came_from[to] else panic("the search reached every node on its path"), to }
}

fn send_around(grid: Grid, edit guess: Counts, first: Step, came_from: [Node?], amount: Count) {
  proved require fits(grid, guess) and is_edge(grid, first.from, first.to)
  proved require follows_hidden_cells(grid, first, came_from)
  claim fits(grid, guess)

  send(grid, edit guess, first, amount)
  var to = first.from
  while to != first.to {
    invariant keeps_visible_cells(grid, guess) and to < grid.rows + grid.columns
    invariant has_sent(grid, old guess, guess, to, first.to, amount)

    step = step_into(came_from, to)
    send(grid, edit guess, step, amount)
    to = step.from
  }
}

fn send(grid: Grid, edit guess: Counts, step: Step, amount: Count) {
  proved require keeps_visible_cells(grid, guess) and is_edge(grid, step.from, step.to)
  claim keeps_visible_cells(grid, guess)
  claim has_sent(grid, old guess, guess, step.from, step.to, amount)

  cell = step.cell(grid)
  guess[cell.row][cell.column] += if step.raises(grid) { amount } else { -amount }
}
