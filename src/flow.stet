// Moves counts between hidden cells, as a reader might, without changing any total. It sends flow
// around cycles of hidden cells in the table's network.
import ./grid {
  Count, Counts, Grid, Position, adds_up, cell_is_sum, count_at, counts_toward, fits, has_shape,
  keeps_visible_cells, row_is_sum, row_is_sum_of_cells, row_share, row_sum, share, sum_of,
}
import ./guess { Guess }
import ./network { Node, Step, first_number, is_node, number_of, numbers_differ }
import ./outline { holds, is_parent, rise, rises_add_up }

part proofs/flow

// A step that a search took, and where in the search's list to find the one before it.
type Visit { step: Step, previous: Size }

// A breadth-first search from one end of a cell, whose first visit is the step through that cell to
// that end. A backward search goes against the flow, so its steps do the opposite of what they say.
// `reached` says which nodes the visits lead to, by their numbers. It has gone on from the first
// `done` visits, and `work` is how many cells it would have to read to go on from the rest.
type Search {
  is_backward: Bool,
  visits: List<Visit>,
  reached: List<Bool>,
  done: Size = 0,
  work: Int = 0,
}

// Making room for this many at once is quicker than growing the list in each search.
const usual_visits = 256

// Changes `guess` so that the cell is as near to `goal` as it can be, and returns its value there.
pub fn move_toward(grid: Grid, edit guess: Guess, cell: Position, goal: Count) -> Count {
  require grid.has(cell)
  proved require fits(grid, guess.counts)
  claim fits(grid, guess.counts) and result == guess.count(cell)
  claim every other: Counts {
    if fits(grid, other) and result < goal { other[cell.row][cell.column] <= result }
  }

  claim every other: Counts {
    if fits(grid, other) and result > goal { other[cell.row][cell.column] >= result }
  }

  if not grid.is_hidden(cell) { return guess.count(cell) }
  loop {
    value = guess.count(cell)
    if value == goal { return value }

    first = Step { cell, raises: value < goal }
    if not send_around(grid, edit guess, first, (goal - value).abs()) { return value }
  }
}

// Sends up to `limit` around a shortest cycle that begins with `first`, or returns false if there's
// none. One end of a cell often leads to just a few others, and the other end to the whole table,
// so this searches from both, and always goes on from the one that takes less work.
fn send_around(grid: Grid, edit guess: Guess, first: Step, limit: Count) -> Bool {
  proved require fits(grid, guess.counts) and is_edge(grid, first)
  claim fits(grid, guess.counts)
  claim if not result {
    guess.counts == (old guess).counts and is_at_limit(grid, guess.counts, first)
  }

  var ahead = Search.new(grid, first, is_backward: false)
  var behind = Search.new(grid, first.reversed(), is_backward: true)
  proof numbers_differ(grid, first.to(grid), first.from(grid))
  prove is_parent(grid.outline.ranges, grid.outline.parents[first.cell.row], first.cell.row)
  while not ahead.is_over() and not behind.is_over() {
    invariant is_searching(grid, guess.counts, ahead) and is_searching(grid, guess.counts, behind)
    invariant begins_with(ahead, first, false) and begins_with(behind, first.reversed(), true)

    meeting = if ahead.work <= behind.work {
      ahead.advance(grid, guess.counts, behind.reached)
    } else {
      behind.advance(grid, guess.counts, ahead.reached)
    }

    node = meeting else continue
    (there, back) = (ahead.visit_to(grid, node), behind.visit_to(grid, node))
    amount = min(ahead.bottleneck(guess, there, limit), behind.bottleneck(guess, back, limit))
    send(grid, edit guess, first, amount)
    send_along(grid, edit guess, ahead.visits, there, amount)
    send_along(grid, edit guess, behind.visits, back, -amount)
    proof cycle_keeps_sums(grid, (old guess).counts, guess.counts, node, amount)
    return true
  }

  // The nodes that the finished search reached form a cut, so no table goes further.
  proof search_ends_at_limit(
    grid,
    guess.counts,
    first,
    if ahead.is_over() { ahead } else { behind },
  )
  false
}

fn Search.new(grid: Grid, first: Step, is_backward: Bool) -> Search {
  var search = Search {
    is_backward,
    visits: [],
    reached: List.filled(network.node_count(grid), false),
  }

  search.visits.reserve(usual_visits)
  search.visit(grid, first, 0)
  search
}

fn Search.visit(edit self, grid: Grid, step: Step, previous: Size) {
  to = step.to(grid)
  @visits.push(Visit { step, previous })
  @reached[to.number(grid)] = true
  @work += to.work(grid)
}

fn Search.is_over(self) -> Bool { @done == @visits.size }

fn Search.is_open(self, grid: Grid, guess: Counts, step: Step) -> Bool {
  proved require keeps_visible_cells(grid, guess) and @visits.size > 0
  claim result == may_step(grid, guess, @visits[0].step, @is_backward, step)

  grid.is_hidden(step.cell)
    and (if @is_backward { step.reversed() } else { step }).has_room(guess)
    and step.cell != @visits[0].step.cell
}

// Goes one step further in every direction, but stops at a node of `goals`, and returns that.
fn Search.advance(edit self, grid: Grid, guess: Counts, goals: [Bool]) -> Node? {
  proved require keeps_visible_cells(grid, guess) and is_searching(grid, guess, self)
  proved require is_reached(grid, goals, @visits[0].step.from(grid))
  claim begins_with(self, (old self).visits[0].step, old @is_backward)
  claim if result is none {
    is_searching(grid, guess, self)
  } else {
    follows_hidden_cells(grid, @visits)
  }

  spec first = @visits[0].step
  @work = 0
  level = @visits.size
  while @done < level {
    invariant is_searching(grid, guess, self) and begins_with(self, first, old @is_backward)

    from = @visits[@done].step.to(grid)
    (start, end) = from.reach(grid)
    offset = from.offset(grid)
    for at in start..end {
      invariant is_searching(grid, guess, self) and begins_with(self, first, old @is_backward)
      invariant @done < @visits.size and @visits[@done].step.to(grid) == from
      invariant is_explored(grid, guess, self, from, at)

      // Most steps of a long search lead nowhere new, and this rules those out quickly.
      if @reached[offset + at] { continue }
      step = from.step(grid, at) else continue
      if not @is_open(grid, guess, step) { continue }
      to = step.to(grid)
      if @reached[to.number(grid)] { continue }

      @visit(grid, step, @done)
      if goals[to.number(grid)] { return to }

      // Most cycles have four cells. Looking one step ahead finds those without reading the whole
      // of a long row or column.
      if to.work(grid) < end - at and @step_into(grid, guess, to, goals) is some(last) {
        @visit(grid, last, @visits.size - 1)
        return last.to(grid)
      }
    }

    @done += 1
  }

  none
}

fn Search.step_into(self, grid: Grid, guess: Counts, from: Node, goals: [Bool]) -> Step? {
  proved require keeps_visible_cells(grid, guess) and @visits.size > 0 and is_node(grid, from)
  claim if result is some(step) { is_edge(grid, step) and step.from(grid) == from }

  (start, end) = from.reach(grid)
  for at in start..end {
    step = from.step(grid, at) else continue
    if goals[step.to(grid).number(grid)] and @is_open(grid, guess, step) { return step }
  }

  none
}

fn Search.visit_to(self, grid: Grid, node: Node) -> Size {
  @visits.find_last_where(visit => visit.step.to(grid) == node)
    else panic("both searches reached it")
}

// Returns how much of `limit` can flow along the path that ends with this visit.
fn Search.bottleneck(self, guess: Guess, last: Size, limit: Count) -> Count {
  var amount = limit, at = last
  while at > 0 {
    step = @visits[at].step
    if step.raises == @is_backward { amount = min(amount, guess.count(step.cell)) }
    at = @visits[at].previous
  }

  amount
}

fn send_along(grid: Grid, edit guess: Guess, visits: [Visit], last: Size, amount: Int) {
  proved require keeps_visible_cells(grid, guess.counts) and follows_hidden_cells(grid, visits)
  proved require last < visits.size
  claim keeps_visible_cells(grid, guess.counts)
  claim has_sent(
    grid,
    old guess.counts,
    guess.counts,
    visits[0].step.to(grid),
    visits[last].step.to(grid),
    amount,
  )

  spec end = visits[last].step.to(grid)
  var at = last
  while at > 0 {
    invariant at < visits.size
      and has_sent(grid, old guess.counts, guess.counts, visits[at].step.to(grid), end, amount)

    send(grid, edit guess, visits[at].step, amount)
    at = visits[at].previous
  }
}

fn send(grid: Grid, edit guess: Guess, step: Step, amount: Int) {
  proved require keeps_visible_cells(grid, guess.counts) and is_edge(grid, step)
  claim keeps_visible_cells(grid, guess.counts)
  claim has_sent(grid, old guess.counts, guess.counts, step.from(grid), step.to(grid), amount)

  guess.add(step.cell, if step.raises { amount } else { -amount })
  proof one_cell_changes_sums(grid, old guess.counts, guess.counts, step, amount)
}
