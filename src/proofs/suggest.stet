// Why no hiding can protect a hopeless cell, and why the suggestions protect every other.
part of suggest

// The totals alone give these limits.
spec fn highest_value(grid: Grid, cell: Position) -> Int {
  min(row_sum(grid.counts, cell.row), column_sum(grid.outline, grid.counts, cell.column))
}

spec fn lowest_value(grid: Grid, cell: Position) -> Int {
  max(
    row_sum(grid.counts, cell.row)
      + column_sum(grid.outline, grid.counts, cell.column)
      - grand_total(grid),
    0,
  )
}

spec fn widest_range(grid: Grid, cell: Position) -> Int {
  highest_value(grid, cell) - lowest_value(grid, cell)
}

proof fn totals_limit_cell(grid: Grid, counts: Counts, cell: Position) {
  require grid.has(cell), fits(grid, counts)
  claim lowest_value(grid, cell) <= counts[cell.row][cell.column] <= highest_value(grid, cell)

  (outline, rows, column) = (grid.outline, range_list(0, grid.rows), cell.column)
  cell_is_sum(grid, counts, cell.row, column)
  row_is_sum(grid, counts, cell.row)
  prove every row in rows { 0 <= count_at(counts, row, column) <= row_sum(counts, row) }
  sum_le(
    rows,
    row => share(outline, counts, cell.row, row, column),
    row => share(outline, counts, grid.rows, row, column),
  )

  // The other rows can make up no more of the column than their own totals.
  sum_le(
    rows,
    row => share(outline, counts, grid.rows, row, column)
      + row_share(outline, counts, cell.row, row),
    row => share(outline, counts, cell.row, row, column)
      + row_share(outline, grid.counts, grid.rows, row),
  )
}

proof fn totals_leave_no_room(grid: Grid, policy: Policy, cell: Position) {
  require grid.has(cell), widest_range(grid, cell) < policy.needed_width(grid, cell)
  claim is_hopeless(grid, policy, cell)

  prove every plan: Grid {
    if only_hides(grid, plan) { not is_protected(plan, policy, cell) }
  } by {
    prove every counts: Counts {
      if fits(plan, counts) {
        lowest_value(grid, cell) <= counts[cell.row][cell.column] <= highest_value(grid, cell)
      }
    } by {
      totals_limit_cell(plan, counts, cell)
    }
  }
}

spec fn are_hidden(grid: Grid, cells: [Position]) -> Bool {
  every cell in cells { grid.has(cell) and not is_on_show(grid, cell) }
}

spec fn are_protected(grid: Grid, policy: Policy, cells: [Position]) -> Bool {
  every cell in cells { grid.has(cell) and is_protected(grid, policy, cell) }
}

// The target is protected, even without the covers that don't have it as a dependent.
spec fn is_recorded(plan: Grid, policy: Policy, dependents: Dependents, target: Position) -> Bool {
  opaque
  plan.has(target) and any used: List<Position> {
    can_vary_using(plan, target, policy.needed_width(plan, target), used)
      and every cell in used { may_depend_on(dependents, target, cell) }
  }
}

spec fn may_depend_on(dependents: Dependents, target: Position, cell: Position) -> Bool {
  not dependents.has(cell) or dependents[cell].has(target)
}

spec fn are_recorded(
  plan: Grid,
  policy: Policy,
  dependents: Dependents,
  targets: [Position],
) -> Bool {
  every target in targets { is_recorded(plan, policy, dependents, target) }
}

spec fn are_among(dependents: Dependents, targets: [Position]) -> Bool {
  every cell: Position {
    every target: Position {
      if dependents.has(cell) and dependents[cell].has(target) { targets.has(target) }
    }
  }
}

// The covers are the same, and their only new dependents are among `targets`.
spec fn only_adds(before: Dependents, after: Dependents, targets: [Position]) -> Bool {
  every cell: Position {
    after.has(cell) == before.has(cell) and every target: Position {
      if may_depend_on(before, target, cell) {
        may_depend_on(after, target, cell)
      } else {
        targets.has(target) or not may_depend_on(after, target, cell)
      }
    }
  }
}

proof fn stays_recorded(
  plan: Grid,
  policy: Policy,
  before: Dependents,
  after: Dependents,
  added: [Position],
) {
  require only_adds(before, after, added)
  claim every target: Position {
    if is_recorded(plan, policy, before, target) { is_recorded(plan, policy, after, target) }
  }
}

proof fn showing_keeps_range(
  plan: Grid,
  shown: Grid,
  cell: Position,
  target: Position,
  width: Int,
  used: [Position],
) {
  require has_new_marks(plan, shown, [cell], :shown)
  require can_vary_using(plan, target, width, used), not used.has(cell)
  claim can_vary_using(shown, target, width, used) and can_vary_by(shown, target, width)

  prove every counts: Counts {
    if fits(plan, counts) and differ_only_at(plan.counts, counts, used) { fits(shown, counts) }
  }
}

proof fn showing_keeps_others_protected(
  plan: Grid,
  shown: Grid,
  policy: Policy,
  dependents: Dependents,
  cell: Position,
  target: Position,
) {
  require has_new_marks(plan, shown, [cell], :shown), target != cell
  require is_recorded(plan, policy, dependents, target), not may_depend_on(dependents, target, cell)
  claim is_recorded(shown, policy, dependents, target) and is_protected(shown, policy, target)

  width = policy.needed_width(plan, target)
  prove every used: List<Position> {
    if can_vary_using(plan, target, width, used) and not used.has(cell) {
      can_vary_using(shown, target, width, used) and can_vary_by(shown, target, width)
    }
  } by {
    showing_keeps_range(plan, shown, cell, target, width, used)
  }
}

// The targets are protected, and so is every cell that was before.
spec fn also_protects(start: Grid, plan: Grid, policy: Policy, targets: [Position]) -> Bool {
  opaque
  every cell: Position {
    if start.has(cell) and (targets.has(cell) or is_protected(start, policy, cell)) {
      is_protected(plan, policy, cell)
    }
  }
}

// The covers were on show at the start, and the plan hides no other cell that was.
spec fn is_plan(start: Grid, plan: Grid, covers: [Suggestion]) -> Bool {
  only_hides(start, plan)
    and every cover in covers { is_on_show(start, cover.cell) }
    and every cell: Position {
      if is_on_show(start, cell) { is_on_show(plan, cell) or is_suggested(covers, cell) }
    }
}

// A reader who knew the cover's count could pin down the cell that it protects too closely.
spec fn is_needed(plan: Grid, policy: Policy, cover: Suggestion) -> Bool {
  opaque
  (cell, target) = (cover.cell, cover.protects)
  plan.has(cell) and plan.has(target) and every low: Counts {
    every high: Counts {
      if fits(plan, low)
          and fits(plan, high)
          and low[cell.row][cell.column] == plan.count(cell)
          and high[cell.row][cell.column] == plan.count(cell) {
        high[target.row][target.column] - low[target.row][target.column]
          < policy.needed_width(plan, target)
      }
    }
  }
}

proof fn hiding_rules_nothing_out(fewer: Grid, more: Grid) {
  require only_hides(fewer, more)
  claim every counts: Counts {
    if fits(fewer, counts) { fits(more, counts) }
  }
}

proof fn hiding_keeps_width(fewer: Grid, more: Grid, cell: Position, width: Int) {
  require only_hides(fewer, more), fewer.has(cell)
  claim if can_vary_by(fewer, cell, width) { can_vary_by(more, cell, width) }

  hiding_rules_nothing_out(fewer, more)
}

proof fn hiding_keeps_protection(fewer: Grid, more: Grid, policy: Policy) {
  require only_hides(fewer, more)
  claim every cell: Position {
    if fewer.has(cell)
        and is_protected(fewer, policy, cell)
        and more.mark(cell) == fewer.mark(cell) {
      is_protected(more, policy, cell)
    }
  } by {
    hiding_keeps_width(fewer, more, cell, policy.needed_width(fewer, cell))
  }
}

proof fn hiding_undoes_showing(before: Grid, shown: Grid, after: Grid, cell: Position) {
  require before.has(cell), before.mark(cell) != :flagged, shown != before
  require has_new_marks(before, shown, [cell], :shown), has_new_marks(shown, after, [cell], :hidden)
  claim after == before
}

proof fn exposure_shows_need(plan: Grid, shown: Grid, policy: Policy, cover: Suggestion) {
  require plan.has(cover.cell), are_hidden(plan, [cover.protects]), cover.protects != cover.cell
  require has_new_marks(plan, shown, [cover.cell], :shown),
    not is_protected(shown, policy, cover.protects)
  claim is_needed(plan, policy, cover)

  (cell, target) = (cover.cell, cover.protects)
  prove every counts: Counts {
    if fits(plan, counts) and counts[cell.row][cell.column] == plan.count(cell) {
      fits(shown, counts) and is_possible(shown, target, counts[target.row][target.column])
    }
  }
}

proof fn stays_needed(fewer: Grid, more: Grid, policy: Policy, cover: Suggestion) {
  require only_hides(fewer, more),
    is_needed(more, policy, cover),
    not is_on_show(fewer, cover.protects)
  claim is_needed(fewer, policy, cover)

  hiding_rules_nothing_out(fewer, more)
}

// If a reader could work a cover out, it would protect nothing. So a cover never needs one itself.
proof fn needed_cover_varies(plan: Grid, policy: Policy, cover: Suggestion) {
  require is_needed(plan, policy, cover),
    are_hidden(plan, [cover.protects]),
    is_protected(plan, policy, cover.protects)
  claim plan.has(cover.cell) and can_vary_by(plan, cover.cell, 1)

  cell = cover.cell
  prove fits(plan, plan.counts) and is_possible(plan, cell, plan.count(cell))
  prove every counts: Counts {
    if fits(plan, counts) and counts[cell.row][cell.column] != plan.count(cell) {
      can_vary_by(plan, cell, 1)
    }
  }
}

proof fn needed_covers_are_enough(
  start: Grid,
  plan: Grid,
  accepted: Grid,
  policy: Policy,
  targets: [Position],
  covers: [Suggestion],
) {
  require is_plan(start, plan, covers), accepts(start, accepted, covers)
  require are_hidden(start, targets), are_protected(plan, policy, targets)
  require every cover in covers {
    targets.has(cover.protects) and is_needed(plan, policy, cover)
  }

  claim also_protects(start, accepted, policy, targets)

  prove every row in 0..start.rows {
    every column in 0..start.columns {
      if is_on_show(accepted, Position { row, column }) {
        is_on_show(plan, Position { row, column })
      }
    }
  }

  prove only_hides(plan, accepted)

  prove every cover in covers { can_vary_by(accepted, cover.cell, 1) } by {
    needed_cover_varies(plan, policy, cover)
    hiding_keeps_width(plan, accepted, cover.cell, 1)
  }
}

proof fn accepting_in_two_steps(
  grid: Grid,
  start: Grid,
  accepted: Grid,
  on_show: [Position],
  covers: [Suggestion],
) {
  require only_hides(grid, start), has_new_marks(grid, start, on_show, :hidden)
  require accepts(grid, accepted, on_show.map(cell => Suggestion { cell, protects: cell }) + covers)
  claim accepts(start, accepted, covers)

  small = on_show.map(cell => Suggestion { cell, protects: cell })
  prove every cell: Position { is_suggested(small, cell) == on_show.has(cell) }
}
