import random
import ./samples { random_outline }

// Tries every step, again and again, until no route gets cheaper.
fn least_cost(plan: Grid, need: Need) -> Int? {
  if not need.first.has_room(plan.counts) { return none }
  cells = plan.cells().filter(cell => cell != need.first.cell and not need.off_limits.has(cell))
  steps =
    (cells.map(Step.raising) + cells.map(Step.lowering)).filter(step => step.has_room(plan.counts))
  var costs = Map<Node, Int>(), is_settled = false
  costs[need.first.to(plan)] = step_cost(plan, plan.counts, need.first, need.shortfall)
  while not is_settled {
    is_settled = true
    for step in steps {
      so_far = costs.get(step.from(plan)) else continue
      cost = so_far + step_cost(plan, plan.counts, step, need.shortfall)
      if costs.get(step.to(plan)) is some(known) and known <= cost { continue }
      costs[step.to(plan)] = cost
      is_settled = false
    }
  }

  costs.get(need.first.from(plan))
}

test "no cycle is cheaper, even where a row or a column takes several turns" (seed: u32) {
  var rng = random.new(seed)
  (rows, columns) = each((8, 5), (70, 3), (4, 70))
  counts = List.filled_by(rows, _ => List<Count>.filled_by(columns, _ => max(rng.below(40) - 8, 0)))
  var plan = Grid.new(counts, if rng.below(2) == 0 { random_outline(edit rng, rows) } else { none })
  plan.set_marks(plan.cells().filter(_ => rng.below(5) == 0), :hidden)
  off_limits = Set.of(plan.cells().filter(cell => plan.is_subtotal(cell) and rng.below(4) == 0))
  first = Step { cell: plan.cells()[rng.below(rows * columns)], raises: rng.below(2) == 0 }
  need = Need { first, shortfall: 1 + rng.below(20), off_limits }
  expect cycle(plan, plan.counts, need)?.cost == least_cost(plan, need)
}
