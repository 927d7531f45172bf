// Chooses more cells to hide. Finding the fewest is NP-hard, so this widens each range by the
// cheapest cycles, and then drops the cells that turn out not to be needed.
//
// A target is a hidden cell whose range is too narrow, and that hiding others can protect. A cover
// is a cell that's hidden only to widen some target's range. A plan is a copy of the grid in which
// the covers that have been chosen so far are hidden.
import ./audit { Policy, is_protected }
import ./bounds { can_vary_by, can_vary_using, is_possible }
import ./cheapest { Cycle, Need }
import ./flow
import ./grid {
  Count, Counts, Grid, Position, cell_is_sum, column_sum, count_at, fits, grand_total,
  has_new_marks, is_on_show, only_hides, row_is_sum, row_share, row_sum, share,
}
import ./guess { Guess, differ_only_at }
import ./network { Step }

part proofs/suggest

// Without hiding `cell`, `protects` would be exposed. They're the same for a small count on show.
pub data Suggestion { cell: Position, protects: Position }

// A hopeless cell would be exposed even if the whole table were hidden.
pub data Advice { suggestions: List<Suggestion>, hopeless: Set<Position> }

// For each cover, the targets whose ranges have been found by moving its count. No other target can
// need it.
type Dependents = Map<Position, Set<Position>>

pub spec fn is_hopeless(grid: Grid, policy: Policy, cell: Position) -> Bool {
  opaque
  grid.has(cell) and every plan: Grid {
    if only_hides(grid, plan) { not is_protected(plan, policy, cell) }
  }
}

pub spec fn is_suggested(suggestions: [Suggestion], cell: Position) -> Bool {
  any suggestion in suggestions { suggestion.cell == cell }
}

// The suggested cells have been hidden, and nothing else has changed.
pub spec fn accepts(before: Grid, after: Grid, suggestions: [Suggestion]) -> Bool {
  only_hides(before, after) and every cell: Position {
    if is_on_show(before, cell) { is_on_show(after, cell) != is_suggested(suggestions, cell) }
  }
}

pub spec fn protects_all_but(grid: Grid, policy: Policy, hopeless: Set<Position>) -> Bool {
  opaque
  every cell: Position {
    if grid.has(cell) and not hopeless.has(cell) { is_protected(grid, policy, cell) }
  }
}

pub fn advise(grid: Grid, policy: Policy, exposed: [Position]) -> Advice {
  proved require every cell in exposed { grid.has(cell) }
  proved require every cell: Position {
    if grid.has(cell) { exposed.has(cell) or is_protected(grid, policy, cell) }
  }

  claim every suggestion in result.suggestions { is_on_show(grid, suggestion.cell) }
  claim every cell in result.hopeless { is_hopeless(grid, policy, cell) } by {
    totals_leave_no_room(grid, policy, cell)
  }

  claim every accepted: Grid {
    if accepts(grid, accepted, result.suggestions) {
      protects_all_but(accepted, policy, result.hopeless)
    }
  }

  hopeless = hopeless_cells(grid, policy, exposed)
  on_show = exposed.filter(cell => not grid.is_hidden(cell))
  var start = copy grid
  start.set_marks(on_show, :hidden)

  // Hiding more never narrows a range, so only these cells need any further attention.
  targets = audit.exposed_among(start, policy, exposed.filter(cell => not hopeless.has(cell)))
  covers = choose_covers(start, policy, targets, off_limits_subtotals(start, policy, targets))
  small = on_show.map(cell => Suggestion { cell, protects: cell })
  proof hiding_keeps_protection(grid, start, policy)
  prove every cell: Position {
    if start.has(cell) and not hopeless.has(cell) {
      targets.has(cell) or is_protected(start, policy, cell)
    }
  }

  prove every accepted: Grid {
    if accepts(grid, accepted, small + covers) { protects_all_but(accepted, policy, hopeless) }
  } by {
    accepting_in_two_steps(grid, start, accepted, on_show, covers)
    prove also_protects(start, accepted, policy, targets)
  }

  Advice { suggestions: small + covers, hopeless }
}

// Returns the cells that mustn't be covers. They're the subtotals' cells that are on show, apart
// from those that some target would need even if every ordinary cell were hidden.
fn off_limits_subtotals(start: Grid, policy: Policy, targets: [Position]) -> Set<Position> {
  proved require are_hidden(start, targets)

  if not start.outline.has_subtotals() or targets.is_empty() { return Set() }
  on_show = start.cells().filter(cell => not start.is_hidden(cell))
  var bare = copy start
  bare.set_marks(on_show.filter(cell => not start.is_subtotal(cell)), :hidden)
  needed = choose_covers(bare, policy, audit.exposed_among(bare, policy, targets), Set())
  Set.of(on_show.filter(cell => start.is_subtotal(cell)))
    .difference(Set.of(needed.map(cover => cover.cell)))
}

fn choose_covers(
  start: Grid,
  policy: Policy,
  targets: [Position],
  off_limits: Set<Position>,
) -> List<Suggestion> {
  proved require are_hidden(start, targets)
  claim every cover in result { is_on_show(start, cover.cell) }
  claim every accepted: Grid {
    if accepts(start, accepted, result) { also_protects(start, accepted, policy, targets) }
  }

  var plan = copy start, guess = Guess.new(start), kept = List<Suggestion>()
  covers = widen_all(edit plan, edit guess, policy, targets, off_limits)
    .sorted_by(cover => -start.count(cover.cell))
  var dependents = find_dependents(plan, edit guess, policy, targets, covers)
  for at, cover in covers {
    invariant is_plan(start, plan, kept + covers[at..])

    // Showing a cover that isn't needed exposes no target, and those that were kept stay needed.
    invariant are_protected(plan, policy, targets) and every needed in kept {
      targets.has(needed.protects) and is_needed(plan, policy, needed)
    }

    spec before = plan
    if show_unless_needed(edit plan, edit guess, edit dependents, policy, targets, cover)
        is some(needed) {
      kept.push(needed)
    }

    prove only_hides(plan, before) and only_hides(start, plan)
    prove every needed in kept { is_needed(plan, policy, needed) } by {
      stays_needed(plan, before, policy, needed)
    }
  }

  prove every accepted: Grid {
    if accepts(start, accepted, kept) { also_protects(start, accepted, policy, targets) }
  } by {
    needed_covers_are_enough(start, plan, accepted, policy, targets, kept)
  }

  kept
}

// If some target needs the cover, this leaves it hidden, and says which.
fn show_unless_needed(
  edit plan: Grid,
  edit guess: Guess,
  edit dependents: Dependents,
  policy: Policy,
  targets: [Position],
  cover: Suggestion,
) -> Suggestion? {
  proved require guess.truth == plan.counts
  proved require are_hidden(plan, targets) and are_protected(plan, policy, targets)
  proved require targets.has(cover.protects) and not targets.has(cover.cell)
  proved require plan.has(cover.cell) and plan.mark(cover.cell) != :flagged
  proved require are_recorded(plan, policy, dependents, targets) and are_among(dependents, targets)
  claim are_recorded(plan, policy, dependents, targets) and are_among(dependents, targets)
  claim if result is some(needed) {
    plan == old plan
      and needed.cell == cover.cell
      and targets.has(needed.protects)
      and is_needed(plan, policy, needed)
  } else {
    has_new_marks(old plan, plan, [cover.cell], :shown) and are_protected(plan, policy, targets)
  }

  at_risk = dependents[cover.cell].keys()
  plan.set_mark(cover.cell, :shown)

  // The cell that it was chosen for is the likeliest to need it, so try that one first.
  suspects = [cover.protects] + at_risk.filter(target => target != cover.protects)
  prove every target in suspects { targets.has(target) }
  prove every target: Position {
    if may_depend_on(dependents, target, cover.cell) { suspects.has(target) }
  }

  exposed = recheck_and_record(plan, edit guess, edit dependents, policy, suspects)
  proof stays_recorded(old plan, policy, old dependents, dependents, suspects)
  protects = exposed else {
    prove every target in targets {
      if not suspects.has(target) {
        is_recorded(plan, policy, dependents, target) and is_protected(plan, policy, target)
      }
    } by {
      showing_keeps_others_protected(old plan, plan, policy, dependents, cover.cell, target)
    }

    return none
  }

  needed = Suggestion { cell: cover.cell, protects }
  spec shown = plan
  proof exposure_shows_need(old plan, shown, policy, needed)
  plan.set_mark(cover.cell, :hidden)
  proof hiding_undoes_showing(old plan, shown, plan, cover.cell)
  needed
}

// With everything hidden, a cell's range is as wide as the least of four sums: its row, its column,
// the other rows and the other columns. For a subtotal, the other rows are those outside its range.
fn hopeless_cells(grid: Grid, policy: Policy, exposed: [Position]) -> Set<Position> {
  proved require every cell in exposed { grid.has(cell) }
  claim every cell in result {
    grid.has(cell) and widest_range(grid, cell) < policy.needed_width(grid, cell)
  }

  total = grid.total()
  row_totals = List.filled_by(grid.rows, row => grid.row_total(row))
  column_totals = List.filled_by(grid.columns, column => grid.column_total(column))
  Set.of(exposed.filter(cell => {
    (across, down) = (row_totals[cell.row], column_totals[cell.column])
    min(min(across, down), total - max(across, down)) < policy.needed_width(grid, cell)
  }))
}

fn find_dependents(
  plan: Grid,
  edit guess: Guess,
  policy: Policy,
  targets: [Position],
  covers: [Suggestion],
) -> Dependents {
  proved require guess.truth == plan.counts
  proved require are_hidden(plan, targets) and are_protected(plan, policy, targets)
  claim guess.truth == plan.counts
  claim are_recorded(plan, policy, result, targets) and are_among(result, targets)

  var dependents: Dependents = Map.of(covers, cover => (cover.cell, Set<Position>()))
  for at, target in targets {
    invariant are_recorded(plan, policy, dependents, targets[..at])
      and are_among(dependents, targets)

    used =
      cells_protecting(plan, edit guess, policy, target) else panic("every target has been widened")
    spec before = dependents
    add_dependent(edit dependents, target, used)
    proof stays_recorded(plan, policy, before, dependents, [target])
  }

  dependents
}

// Once a cover is shown, its dependents may have to use others. This records those, until it comes
// to a target that's exposed, which it returns.
fn recheck_and_record(
  plan: Grid,
  edit guess: Guess,
  edit dependents: Dependents,
  policy: Policy,
  targets: [Position],
) -> Position? {
  proved require guess.truth == plan.counts
  proved require are_hidden(plan, targets)
  claim guess.truth == plan.counts and only_adds(old dependents, dependents, targets)
  claim if result is some(target) {
    targets.has(target) and not is_protected(plan, policy, target)
  } else {
    are_protected(plan, policy, targets) and are_recorded(plan, policy, dependents, targets)
  }

  for target in targets {
    used = cells_protecting(plan, edit guess, policy, target) else return target
    spec before = dependents
    add_dependent(edit dependents, target, used)
    proof stays_recorded(plan, policy, before, dependents, [target])
  }

  none
}

// Returns the cells whose counts were moved to show that the target is protected, or none if it's
// exposed.
fn cells_protecting(
  plan: Grid,
  edit guess: Guess,
  policy: Policy,
  target: Position,
) -> List<Position>? {
  proved require guess.truth == plan.counts and plan.has(target)

  width = policy.needed_width(plan, target)
  if bounds.is_as_wide_as(plan, edit guess, target, width) { guess.changed } else { none }
}

fn add_dependent(edit dependents: Dependents, target: Position, used: [Position]) {
  claim only_adds(old dependents, dependents, [target])
  claim every cell in used { may_depend_on(dependents, target, cell) }

  for cell in used {
    if edit dependents.get(cell) is some(targets) { targets.add(target) }
  }
}

fn widen_all(
  edit plan: Grid,
  edit guess: Guess,
  policy: Policy,
  targets: [Position],
  off_limits: Set<Position>,
) -> List<Suggestion> {
  proved require guess.truth == plan.counts
  proved require are_hidden(plan, targets)
  claim is_plan(old plan, plan, result) and are_protected(plan, policy, targets)
  claim every cover in result { targets.has(cover.protects) }

  var covers = List<Suggestion>()
  for at, target in targets {
    invariant is_plan(old plan, plan, covers)
    invariant are_protected(plan, policy, targets[..at])

    spec before = plan
    covers += widen(edit plan, edit guess, target, policy.needed_width(plan, target), off_limits)
    proof hiding_keeps_protection(before, plan, policy)
  }

  covers
}

// Hides cells until the target's range is wide enough, and returns them.
fn widen(
  edit plan: Grid,
  edit guess: Guess,
  target: Position,
  width: Count,
  off_limits: Set<Position>,
) -> List<Suggestion> {
  require plan.has(target)
  proved require guess.truth == plan.counts
  claim is_plan(old plan, plan, result) and can_vary_by(plan, target, width)
  claim every cover in result { cover.protects == target }

  var covers = List<Suggestion>()
  while next_cycle(plan, edit guess, target, width, off_limits) is some(cycle) {
    for cell in cycle.cells.filter(cell => not plan.is_hidden(cell)) {
      plan.set_mark(cell, :hidden)
      covers.push(Suggestion { cell, protects: target })
    }
  }

  covers
}

// Returns the cheapest cycle that extends either end of the range, or none if it's wide enough.
fn next_cycle(
  plan: Grid,
  edit guess: Guess,
  target: Position,
  width: Count,
  off_limits: Set<Position>,
) -> Cycle? {
  require plan.has(target)
  proved require guess.truth == plan.counts
  claim if result is none { can_vary_by(plan, target, width) }

  if bounds.is_as_wide_as(plan, edit guess, target, width) { return none }

  // Many tables may reach an end, and which one a move finds depends on where it starts. So making
  // these moves in another order would change the suggestions.
  high = flow.move_toward(plan, edit guess, target, Int.max_value())
  low = flow.move_toward(plan, edit guess, target, 0)
  shortfall = width - (high - low)
  lower =
    cycle_past(plan, edit guess, low, Need { first: Step.lowering(target), shortfall, off_limits })
  higher =
    cycle_past(plan, edit guess, high, Need { first: Step.raising(target), shortfall, off_limits })
  [higher, lower].filter_map(cycle => cycle).min_by(cycle => cycle.cost)
    else panic("a cell that isn't hopeless is on some cycle")
}

// Returns the cheapest cycle that takes the target past this end of its range. The guess has to be
// at that end. Anywhere else, the cycle could be one that's hidden already, and would widen
// nothing.
fn cycle_past(plan: Grid, edit guess: Guess, end: Count, need: Need) -> Cycle? {
  proved require fits(plan, guess.counts) and plan.has(need.first.cell)

  _ = flow.move_toward(plan, edit guess, need.first.cell, end)
  cheapest.cycle(plan, guess.counts, need)
}
