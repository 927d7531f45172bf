// Finds the cycle through a cell that costs least to hide. This is Dijkstra's search, from both
// ends of the cell at once. It only proposes cells, so no proof relies on it. The plan is the
// grid, with the cells that have been chosen so far hidden.
import ./grid { Count, Counts, Grid, Position }
import ./network { Direction, Node, Step }

pub data Cycle { cells: List<Position>, cost: Int }

// The cycle is to begin with `first`, carry `shortfall` if it can, and use no subtotal's cell
// that's in `off_limits`.
pub data Need { first: Step, shortfall: Count, off_limits: read Set<Position> }

// The cheapest way to a node that has been found so far, and its last step.
type Route { cost: Int, last: Step? }

// A node that still has steps to try, after its first `tried`.
type Lead { node: Node, cost: Int, tried: Size = 0 }

type Search {
  direction: Direction,
  routes: Map<Node, Route> = Map(),
  leads: Heap<Lead> = Heap(),
  // The search that has read fewer takes the next turn.
  cells_read: Int = 0,
}

// A node that both searches have reached, and what it costs to go through it.
type Meeting { node: Node, cost: Int }

const cell_cost = 1000

// Hidden cells are free, so most nodes tie. They take turns of this many steps, which lets the
// searches meet without reading the whole of a long row or column.
const turn = 32

pub fn cycle(plan: Grid, counts: Counts, need: Need) -> Cycle? {
  if not need.first.has_room(counts) { return none }

  var ahead = Search.new(need.first.to(plan), :forward)
  var behind = Search.new(need.first.from(plan), :backward)
  var best: Meeting? = none
  while ahead.leads.peek()?.cost is some(there) and behind.leads.peek()?.cost is some(back) {
    if best is some(meeting) and meeting.cost <= there + back { break }
    if ahead.cells_read <= behind.cells_read {
      ahead.take_turn(plan, counts, need, behind, edit best)
    } else {
      behind.take_turn(plan, counts, need, ahead, edit best)
    }
  }

  Meeting { node, cost } = try best
  Cycle {
    cells: ahead.cells_from(plan, node).reversed() + behind.cells_from(plan, node),
    cost: cost + step_cost(plan, counts, need.first, need.shortfall),
  }
}

fn Search.new(start: Node, direction: Direction) -> Search {
  var search = Search { direction }
  search.arrive_at(start, Route { cost: 0, last: none })
  search
}

fn Search.arrive_at(edit self, node: Node, route: Route) {
  @routes[node] = route
  @leads.push(Lead { node, cost: route.cost }, comes_before)
}

fn comes_before(first: Lead, second: Lead) -> Bool {
  (first.cost, first.tried) < (second.cost, second.tried)
}

fn Search.take_turn(
  edit self,
  plan: Grid,
  counts: Counts,
  need: Need,
  other: Search,
  edit best: Meeting?,
) {
  lead = @leads.pop(comes_before) else return
  if lead.cost > @routes[lead.node].cost { return }

  (first, end) = lead.node.span(plan)
  start = first + lead.tried
  if start + turn < end {
    @leads.push(Lead { ..lead, tried: lead.tried + turn }, comes_before)
  }

  for at in start..min(start + turn, end) {
    @cells_read += 1
    step = lead.node.step(plan, at) else continue
    flow = @direction.flow(step)
    if not flow.has_room(counts) or step.cell == need.first.cell { continue }
    cost = lead.cost + step_cost(plan, counts, flow, need.shortfall)
    if best is some(meeting) and cost >= meeting.cost { continue }
    if plan.is_subtotal(step.cell) and need.off_limits.has(step.cell) { continue }

    node = step.to(plan)
    if @routes.get(node) is some(known) and known.cost <= cost { continue }
    @arrive_at(node, Route { cost, last: step })
    rest = other.routes.get(node) else continue
    if best is some(meeting) and meeting.cost <= cost + rest.cost { continue }
    best = Meeting { node, cost: cost + rest.cost }
  }
}

// Lists the cells on the way from this node back to where the search began.
fn Search.cells_from(self, plan: Grid, node: Node) -> List<Position> {
  var cells = List<Position>(), at = node
  while @routes[at].last is some(step) {
    cells.push(step.cell)
    at = step.from(plan)
  }

  cells
}

// A step that can't carry the whole shortfall will need another cycle beside it.
fn step_cost(plan: Grid, counts: Counts, step: Step, shortfall: Count) -> u32 {
  falls_short = not step.raises and counts[step.cell.row][step.cell.column] < shortfall
  u32(hiding_cost(plan, step.cell) + if falls_short { cell_cost } else { 0 })
}

// A smaller count is less of a loss to readers. A zero is poor cover, since readers may well know
// that a region has none of some industry.
fn hiding_cost(plan: Grid, cell: Position) -> Int {
  if plan.is_hidden(cell) { return 0 }
  if plan.count(cell) == 0 { return 3 * cell_cost }
  cell_cost + min(plan.count(cell), cell_cost)
}
