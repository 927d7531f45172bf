// Why a cycle keeps the totals and subtotals, and why a cell can go no further once there's no
// cycle.
part of flow

spec fn is_edge(grid: Grid, step: Step) -> Bool {
  grid.has(step.cell) and grid.marks[step.cell.row][step.cell.column] != :shown
}

spec fn may_step(
  grid: Grid,
  counts: Counts,
  first: Step,
  direction: Direction,
  step: Step,
) -> Bool {
  is_edge(grid, step)
    and (step.raises == (direction == :forward)
      or count_at(counts, step.cell.row, step.cell.column) > 0)
    and step.cell != first.cell
}

// In no table that fits has the cell gone further in this step's direction.
spec fn is_at_limit(grid: Grid, counts: Counts, step: Step) -> Bool {
  every other: Counts {
    if fits(grid, other) {
      if step.raises {
        change(counts, other, step.cell.row, step.cell.column) <= 0
      } else {
        change(counts, other, step.cell.row, step.cell.column) >= 0
      }
    }
  }
}

// Each visit is through a hidden cell, and all but the first go on from an earlier one.
spec fn follows_hidden_cells(grid: Grid, visits: [Visit]) -> Bool {
  visits.size > 0
    and every visit in visits { is_edge(grid, visit.step) }
    and every at in 1..visits.size {
      visits[at].previous < at
        and visits[visits[at].previous].step.to(grid) == visits[at].step.from(grid)
    }
}

spec fn has_number(reached: BitSet, number: Int) -> Bool {
  0 <= number <= Int.max_value() and reached.has(number)
}

spec fn is_reached(grid: Grid, reached: BitSet, node: Node) -> Bool {
  has_number(reached, number_of(grid, node))
}

// Every step from this node, in a column or row before `end`, leads to one that has been reached.
// That only matters when the search is of the whole table.
spec fn is_explored(grid: Grid, counts: Counts, search: Search, from: Node, end: Int) -> Bool {
  search.visits.size > 0 and every step: Step {
    if search.area.covers(grid)
        and may_step(grid, counts, search.visits[0].step, search.direction, step)
        and step.from(grid) == from
        and (if from is :row(_) { step.cell.column } else { step.cell.row }) < end {
      is_reached(grid, search.reached, step.to(grid))
    }
  }
}

// The search has reached just one end of its cell.
spec fn is_searching(grid: Grid, counts: Counts, search: Search) -> Bool {
  (visits, reached) = (search.visits, search.reached)
  follows_hidden_cells(grid, visits)
    and grid.has(visits[0].step.cell)
    and is_reached(grid, reached, visits[0].step.to(grid))
    and not is_reached(grid, reached, visits[0].step.from(grid))
    and search.done <= visits.size
    and every number: Int {
      if reached.has(number) {
        any visit in visits { number_of(grid, visit.step.to(grid)) == number }
      }
    }
    and every at in 0..search.done {
      is_explored(grid, counts, search, visits[at].step.to(grid), grid.rows + grid.columns)
    }
}

proof fn visit_keeps_searching(
  grid: Grid,
  counts: Counts,
  before: Search,
  after: Search,
  step: Step,
) {
  require is_searching(grid, counts, before),
    has_same_start(before, after),
    after.done == before.done
  require after.visits == before.visits + [Visit { step, previous: before.done }]
  require is_edge(grid, step), follows_hidden_cells(grid, after.visits)
  require number_of(grid, step.to(grid)) != number_of(grid, before.visits[0].step.from(grid))
  require every number: Int {
    after.reached.has(number)
      == (before.reached.has(number) or number == number_of(grid, step.to(grid)))
  }

  claim is_searching(grid, counts, after)
}

// Flow around the search's cycles would go through this step.
spec fn is_for(search: Search, first: Step) -> Bool {
  search.visits.size > 0
    and search.visits[0].step
      == if search.direction == :backward { first.reversed() } else { first }
}

spec fn has_same_start(before: Search, after: Search) -> Bool {
  after.visits.first() == before.visits.first()
    and after.direction == before.direction
    and after.area == before.area
}

spec fn is_meeting(grid: Grid, search: Search, other: Search, meeting: Meeting) -> Bool {
  search.visits.get(meeting.own) is some(own)
    and other.visits.get(meeting.other) is some(theirs)
    and grid.has(own.step.cell)
    and grid.has(theirs.step.cell)
    and own.step.to(grid) == theirs.step.to(grid)
}

spec fn has_found(
  grid: Grid,
  counts: Counts,
  search: Search,
  other: Search,
  meetings: [Meeting],
) -> Bool {
  follows_hidden_cells(grid, search.visits)
    and every meeting in meetings { is_meeting(grid, search, other, meeting) }
    and (meetings.size > 0 or is_searching(grid, counts, search))
}

// The first step leads into the nodes that were reached, and no step leads out of them.
spec fn is_cut(
  grid: Grid,
  counts: Counts,
  first: Step,
  direction: Direction,
  reached: BitSet,
) -> Bool {
  grid.has(first.cell)
    and is_reached(grid, reached, first.to(grid))
    and not is_reached(grid, reached, first.from(grid))
    and every step: Step {
      if may_step(grid, counts, first, direction, step)
          and is_reached(grid, reached, step.from(grid)) {
        is_reached(grid, reached, step.to(grid))
      }
    }
}

proof fn search_ends_in_cut(grid: Grid, counts: Counts, search: Search) {
  require is_searching(grid, counts, search), search.is_over(), search.area.covers(grid)
  claim is_cut(grid, counts, search.visits[0].step, search.direction, search.reached)

  prove every step: Step {
    if may_step(grid, counts, search.visits[0].step, search.direction, step)
        and is_reached(grid, search.reached, step.from(grid)) {
      is_reached(grid, search.reached, step.to(grid))
    }
  } by {
    // A visit to a node with the same number is a visit to this one.
    prove every visit in search.visits {
      if number_of(grid, visit.step.to(grid)) == number_of(grid, step.from(grid)) {
        visit.step.to(grid) == step.from(grid)
      }
    } by {
      numbers_differ(grid, visit.step.to(grid), step.from(grid))
    }
  }
}

proof fn search_ends_at_limit(grid: Grid, counts: Counts, first: Step, search: Search) {
  require fits(grid, counts), is_searching(grid, counts, search), search.is_over()
  require is_for(search, first), search.area.covers(grid)
  claim is_at_limit(grid, counts, first)

  search_ends_in_cut(grid, counts, search)
  prove every other: Counts {
    if fits(grid, other) {
      if first.raises {
        change(counts, other, first.cell.row, first.cell.column) <= 0
      } else {
        change(counts, other, first.cell.row, first.cell.column) >= 0
      }
    }
  } by {
    // Against the flow, it's the other table that turns into `counts`.
    (before, after) = if search.direction == :backward { (other, counts) } else { (counts, other) }
    nothing_leaves_cut(grid, before, after, search.reached, search.visits[0].step, search.direction)
    cut_limits_cell(grid, before, after, search.reached, first.cell)
  }
}

// How far a sum's rows are above its own count. For the Total row, it's just the column's total.
spec fn excess(grid: Grid, counts: Counts, sum: Int, column: Int) -> Int {
  sum_of(grid.outline, counts, sum, column) - count_at(counts, sum, column)
}

spec fn if_row(node: Node, row: Int, amount: Int) -> Int {
  if node is :row(own) and own == row { amount } else { 0 }
}

spec fn if_within(grid: Grid, node: Node, sum: Int, column: Int, amount: Int) -> Int {
  :sum(cell) = node else return 0
  is_within = cell.row == sum or holds(grid.outline.ranges, sum, cell.row)
  if cell.column == column and is_within { amount } else { 0 }
}

// The sums have changed just as they do when `amount` flows from one node to the other.
spec fn has_sent(
  grid: Grid,
  before: Counts,
  after: Counts,
  from: Node,
  to: Node,
  amount: Int,
) -> Bool {
  every row in 0..grid.rows {
    if grid.outline.ranges[row] is none {
      row_sum(after, row)
        == row_sum(before, row) + if_row(from, row, amount) - if_row(to, row, amount)
    }
  }
    and every sum in 0..grid.rows + 1 {
      every column in 0..grid.columns {
        if grid.outline.ranges[sum] is not none {
          excess(grid, after, sum, column)
            == excess(grid, before, sum, column)
              + if_within(grid, to, sum, column, amount)
              - if_within(grid, from, sum, column, amount)
        }
      }
    }
}

// How much flows the way that a search in this direction goes.
spec fn onward(direction: Direction, amount: Int) -> Int {
  if direction == :backward { -amount } else { amount }
}

proof fn one_cell_changes_sums(grid: Grid, before: Counts, after: Counts, step: Step, amount: Int) {
  require has_shape(grid, before), has_shape(grid, after), grid.has(step.cell)
  require every row in 0..grid.rows {
    every column in 0..grid.columns {
      after[row][column] - before[row][column]
        == if row != step.cell.row or column != step.cell.column {
          0
        } else if step.raises {
          amount
        } else {
          -amount
        }
    }
  }

  claim has_sent(grid, before, after, step.from(grid), step.to(grid), amount)

  (cell, gain) = (step.cell, if step.raises { amount } else { -amount })
  prove every row in 0..grid.rows {
    row_sum(after, row) == row_sum(before, row) + if row == cell.row { gain } else { 0 }
  } by {
    row_is_sum_of_cells(grid, before, row)
    row_is_sum_of_cells(grid, after, row)
    sum_differs_at(
      range_list(0, grid.columns),
      cell.column,
      column => count_at(before, row, column),
      column => count_at(after, row, column),
    )
  }

  prove every sum in 0..grid.rows + 1 {
    every column in 0..grid.columns {
      sum_of(grid.outline, after, sum, column)
        == sum_of(grid.outline, before, sum, column)
          + if column == cell.column and counts_toward(grid.outline, sum, cell.row) {
            gain
          } else {
            0
          }
    }
  } by {
    sum_differs_at(
      range_list(0, grid.rows),
      cell.row,
      row => share(grid.outline, before, sum, row, column),
      row => share(grid.outline, after, sum, row, column),
    )
  }

  prove is_parent(grid.outline.ranges, grid.outline.parents[cell.row], cell.row)
}

proof fn cycle_keeps_sums(grid: Grid, before: Counts, after: Counts, node: Node, amount: Int) {
  require fits(grid, before), keeps_visible_cells(grid, after)
  require has_sent(grid, before, after, node, node, amount)
  claim fits(grid, after)

  prove every sum in 0..grid.rows + 1 {
    every column in 0..grid.columns {
      if grid.outline.ranges[sum] is not none {
        excess(grid, after, sum, column) == excess(grid, before, sum, column)
      }
    }
  }

  prove adds_up(grid.outline, after, grid.columns)
  prove every sum in 0..grid.rows { row_sum(after, sum) == row_sum(before, sum) } by {
    row_is_sum(grid, before, sum)
    row_is_sum(grid, after, sum)
    sum_same(
      range_list(0, grid.rows),
      row => row_share(grid.outline, before, sum, row),
      row => row_share(grid.outline, after, sum, row),
    )
  }
}

// This is `amount` if the cell's own node was reached. The cell may be one of the Total row's.
spec fn if_reached(grid: Grid, reached: BitSet, row: Int, column: Int, amount: Int) -> Int {
  is_ordinary = 0 <= row < grid.rows and grid.outline.ranges[row] is none
  number = if is_ordinary { row } else { first_number(grid, row) + column }
  if has_number(reached, number) { amount } else { 0 }
}

// What flows into the reached nodes when a cell rises by `amount`.
spec fn inflow(grid: Grid, reached: BitSet, row: Int, column: Int, amount: Int) -> Int {
  parent = grid.outline.parents.get(row) else 0
  if_reached(grid, reached, parent, column, amount) - if_reached(grid, reached, row, column, amount)
}

spec fn change(counts: Counts, other: Counts, row: Int, column: Int) -> Int {
  count_at(other, row, column) - count_at(counts, row, column)
}

// An ordinary cell's change, if that's part of the sum's.
spec fn part_of_change(
  grid: Grid,
  counts: Counts,
  other: Counts,
  sum: Int,
  row: Int,
  column: Int,
) -> Int {
  share(grid.outline, other, sum, row, column) - share(grid.outline, counts, sum, row, column)
}

// What flows into the reached nodes through one cell, as `counts` turns into `other`.
spec fn crossing_change(
  grid: Grid,
  counts: Counts,
  other: Counts,
  reached: BitSet,
  row: Int,
  column: Int,
) -> Int {
  inflow(grid, reached, row, column, change(counts, other, row, column))
}

spec fn column_crossing(
  grid: Grid,
  counts: Counts,
  other: Counts,
  reached: BitSet,
  column: Int,
) -> Int {
  range_list(0, grid.rows).sum(row => crossing_change(grid, counts, other, reached, row, column))
}

// What an ordinary cell's change takes out of the reached nodes, at its own row.
spec fn row_inflow(
  grid: Grid,
  counts: Counts,
  other: Counts,
  reached: BitSet,
  row: Int,
  column: Int,
) -> Int {
  -if_reached(
    grid,
    reached,
    row,
    column,
    part_of_change(grid, counts, other, grid.rows, row, column),
  )
}

proof fn parts_add_up(grid: Grid, counts: Counts, other: Counts, sum: Int, column: Int) {
  require fits(grid, counts), fits(grid, other), 0 <= sum <= grid.rows, 0 <= column < grid.columns
  claim range_list(0, grid.rows).sum(row => part_of_change(grid, counts, other, sum, row, column))
    == change(counts, other, sum, column)

  sum_of_differences(
    range_list(0, grid.rows),
    row => share(grid.outline, other, sum, row, column),
    row => share(grid.outline, counts, sum, row, column),
    row => part_of_change(grid, counts, other, sum, row, column),
  )
  if sum < grid.rows {
    cell_is_sum(grid, counts, sum, column)
    cell_is_sum(grid, other, sum, column)
  }
}

proof fn inflows_add_up(
  grid: Grid,
  reached: BitSet,
  sum: Int,
  column: Int,
  rows: [Int],
  amount: fn(Int) -> Int,
) {
  claim rows.sum(row => inflow(grid, reached, sum, column, amount(row)))
    == inflow(grid, reached, sum, column, rows.sum(amount))
}

// An ordinary cell's change passes through each subtotal that holds it, on its way to the Total
// row.
proof fn change_reaches_total(
  grid: Grid,
  counts: Counts,
  other: Counts,
  reached: BitSet,
  row: Int,
  column: Int,
) {
  require 0 <= row < grid.rows
  claim range_list(0, grid.rows).sum(
    sum => inflow(grid, reached, sum, column, part_of_change(grid, counts, other, sum, row, column))
  )
    == row_inflow(grid, counts, other, reached, row, column) + if_reached(
      grid,
      reached,
      grid.rows,
      column,
      part_of_change(grid, counts, other, grid.rows, row, column),
    )

  amount = part_of_change(grid, counts, other, grid.rows, row, column)
  rises_add_up(grid.outline, at => if_reached(grid, reached, at, column, amount), row)
  sum_same(
    range_list(0, grid.rows),
    sum => inflow(
      grid,
      reached,
      sum,
      column,
      part_of_change(grid, counts, other, sum, row, column),
    ),
    sum => rise(grid.outline, at => if_reached(grid, reached, at, column, amount), row, sum),
  )
}

// A column's subtotals and total add up in both tables, so flow only comes and goes at the rows.
proof fn column_changes_cancel(
  grid: Grid,
  counts: Counts,
  other: Counts,
  reached: BitSet,
  column: Int,
) {
  require fits(grid, counts), fits(grid, other), 0 <= column < grid.columns
  claim column_crossing(grid, counts, other, reached, column)
    == range_list(0, grid.rows).sum(row => row_inflow(grid, counts, other, reached, row, column))

  rows = range_list(0, grid.rows)
  prove every sum in rows {
    crossing_change(grid, counts, other, reached, sum, column) == rows.sum(
      row => inflow(
        grid,
        reached,
        sum,
        column,
        part_of_change(grid, counts, other, sum, row, column),
      )
    )
  } by {
    // A subtotal changes by just as much as its ordinary rows do.
    parts_add_up(grid, counts, other, sum, column)
    inflows_add_up(
      grid,
      reached,
      sum,
      column,
      rows,
      row => part_of_change(grid, counts, other, sum, row, column),
    )
  }

  prove every row in rows {
    rows.sum(
      sum => inflow(
        grid,
        reached,
        sum,
        column,
        part_of_change(grid, counts, other, sum, row, column),
      )
    )
      == row_inflow(grid, counts, other, reached, row, column) + if_reached(
        grid,
        reached,
        grid.rows,
        column,
        part_of_change(grid, counts, other, grid.rows, row, column),
      )
  } by {
    change_reaches_total(grid, counts, other, reached, row, column)
  }

  sum_by_rows_or_columns(
    rows,
    rows,
    (sum, row) => inflow(
      grid,
      reached,
      sum,
      column,
      part_of_change(grid, counts, other, sum, row, column),
    ),
    sum => crossing_change(grid, counts, other, reached, sum, column),
    row => row_inflow(grid, counts, other, reached, row, column) + if_reached(
      grid,
      reached,
      grid.rows,
      column,
      part_of_change(grid, counts, other, grid.rows, row, column),
    ),
  )
  parts_add_up(grid, counts, other, grid.rows, column)
  prove rows.sum(
    row => if_reached(
      grid,
      reached,
      grid.rows,
      column,
      part_of_change(grid, counts, other, grid.rows, row, column),
    )
  ) == 0
}

proof fn row_changes_cancel(grid: Grid, counts: Counts, other: Counts, reached: BitSet, row: Int) {
  require fits(grid, counts), fits(grid, other), 0 <= row < grid.rows
  claim range_list(0, grid.columns)
      .sum(column => row_inflow(grid, counts, other, reached, row, column))
    == 0

  columns = range_list(0, grid.columns)
  if grid.outline.ranges[row] is none and has_number(reached, row) {
    row_is_sum_of_cells(grid, counts, row)
    row_is_sum_of_cells(grid, other, row)
    sum_of_differences(
      columns,
      column => count_at(counts, row, column),
      column => count_at(other, row, column),
      column => row_inflow(grid, counts, other, reached, row, column),
    )
  }
}

// Both tables have the same totals, so as much flows into the reached nodes as out of them.
proof fn crossings_cancel(grid: Grid, counts: Counts, other: Counts, reached: BitSet) {
  require fits(grid, counts), fits(grid, other)
  claim range_list(0, grid.columns)
      .sum(column => column_crossing(grid, counts, other, reached, column))
    == 0

  (rows, columns) = (range_list(0, grid.rows), range_list(0, grid.columns))
  prove every row in rows {
    columns.sum(column => row_inflow(grid, counts, other, reached, row, column)) == 0
  } by {
    row_changes_cancel(grid, counts, other, reached, row)
  }

  prove every column in columns {
    column_crossing(grid, counts, other, reached, column)
      == rows.sum(row => row_inflow(grid, counts, other, reached, row, column))
  } by {
    column_changes_cancel(grid, counts, other, reached, column)
  }

  sum_by_rows_or_columns(
    rows,
    columns,
    (row, column) => row_inflow(grid, counts, other, reached, row, column),
    _ => 0,
    column => column_crossing(grid, counts, other, reached, column),
  )
}

// As one table turns into the other, nothing flows out of the reached nodes by any other cell.
spec fn only_leaves_by(
  grid: Grid,
  before: Counts,
  after: Counts,
  reached: BitSet,
  cell: Position,
) -> Bool {
  every row in 0..grid.rows {
    every column in 0..grid.columns {
      if row != cell.row or column != cell.column {
        crossing_change(grid, before, after, reached, row, column) >= 0
      }
    }
  }
}

proof fn nothing_leaves_cut(
  grid: Grid,
  before: Counts,
  after: Counts,
  reached: BitSet,
  first: Step,
  direction: Direction,
) {
  require keeps_visible_cells(grid, before), keeps_visible_cells(grid, after)
  require is_cut(
    grid,
    if direction == :backward { after } else { before },
    first,
    direction,
    reached,
  )
  claim only_leaves_by(grid, before, after, reached, first.cell)

  counts = if direction == :backward { after } else { before }
  prove every row in 0..grid.rows {
    every column in 0..grid.columns {
      if row != first.cell.row or column != first.cell.column {
        crossing_change(grid, before, after, reached, row, column) >= 0
      }
    }
  } by {
    (up, down) = (Step.raising(Position { row, column }), Step.lowering(Position { row, column }))

    // Raising the cell doesn't lead out of the cut.
    prove if may_step(grid, counts, first, direction, up)
        and is_reached(grid, reached, up.from(grid)) {
      is_reached(grid, reached, up.to(grid))
    }

    // Nor does lowering it.
    prove if may_step(grid, counts, first, direction, down)
        and is_reached(grid, reached, down.from(grid)) {
      is_reached(grid, reached, down.to(grid))
    }
  }
}

// Nothing can flow out of a cut by any other cell, so nothing can flow into it by this one.
proof fn cut_limits_cell(
  grid: Grid,
  counts: Counts,
  other: Counts,
  reached: BitSet,
  cell: Position,
) {
  require fits(grid, counts), fits(grid, other), grid.has(cell)
  require only_leaves_by(grid, counts, other, reached, cell)
  claim crossing_change(grid, counts, other, reached, cell.row, cell.column) <= 0

  term_at_most_sum(
    grid.rows,
    cell.row,
    row => crossing_change(grid, counts, other, reached, row, cell.column),
  )
  term_at_most_sum(
    grid.columns,
    cell.column,
    column => column_crossing(grid, counts, other, reached, column),
  )
  crossings_cancel(grid, counts, other, reached)
}

proof fn term_at_most_sum(size: Int, at: Int, term: fn(Int) -> Int) {
  require 0 <= at < size, every other in 0..size { other == at or term(other) >= 0 }
  claim term(at) <= range_list(0, size).sum(term)
}

proof fn sum_of_differences(
  items: [Int],
  left: fn(Int) -> Int,
  right: fn(Int) -> Int,
  difference: fn(Int) -> Int,
) {
  require every item in items { difference(item) == left(item) - right(item) }
  claim items.sum(difference) == items.sum(left) - items.sum(right)
}
