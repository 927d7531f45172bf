// Moves counts between hidden cells, as a reader might, without changing any total. It sends flow
// around cycles of hidden cells in the table's network.
import ./grid {
  Count, Counts, Grid, Position, adds_up, cell_is_sum, count_at, counts_toward, fits, has_shape,
  keeps_visible_cells, row_is_sum, row_is_sum_of_cells, row_share, row_sum, share, sum_of,
}
import ./guess { Guess }
import ./network { Node, Step, first_number, number_of, numbers_differ }
import ./outline { holds, is_parent, rise, rises_add_up }

part proofs/flow

// A step that a search took, and where in the search's list to find the one before it.
type Visit { step: Step, previous: Size }

// The first visit is the step that the search began with. If the last one leads back to where that
// started, it closes a cycle. `reached` says which nodes the visits lead to, by their numbers.
type Search { visits: List<Visit>, reached: List<Bool>, has_cycle: Bool }

// Making room for this many at once is quicker than growing the list in each search.
const usual_visits = 256

// Changes `guess` so that the cell is as near to `goal` as it can be, and returns its value there.
pub fn move_toward(grid: Grid, edit guess: Guess, cell: Position, goal: Count) -> Count {
  require grid.has(cell)
  proved require fits(grid, guess.counts)
  claim fits(grid, guess.counts) and result == guess.count(cell)
  claim every other: Counts {
    if fits(grid, other) and result < goal { other[cell.row][cell.column] <= result }
  }

  claim every other: Counts {
    if fits(grid, other) and result > goal { other[cell.row][cell.column] >= result }
  }

  if not grid.is_hidden(cell) { return guess.count(cell) }
  loop {
    value = guess.count(cell)
    if value == goal { return value }

    first = Step { cell, raises: value < goal }
    found = search(grid, guess.counts, first)
    if not found.has_cycle {
      // With no cycle left, the nodes that were reached form a cut, so no table goes further.
      prove every other: Counts {
        if fits(grid, other) {
          if first.raises {
            other[cell.row][cell.column] <= value
          } else {
            other[cell.row][cell.column] >= value
          }
        }
      } by {
        cut_limits_cell(grid, guess.counts, other, found.reached, first)
      }

      return value
    }

    limit = (goal - value).abs()
    send_around(grid, edit guess, found.visits, bottleneck(guess.counts, found.visits, limit))
  }
}

// Whether a cycle that begins with `first` may go on by this step.
fn is_open(grid: Grid, guess: Counts, first: Step, step: Step) -> Bool {
  proved require keeps_visible_cells(grid, guess)
  claim result == may_step(grid, guess, first, step)

  grid.is_hidden(step.cell) and step.has_room(guess) and step.cell != first.cell
}

// Searches breadth first for a way from the end of `first` back to its start.
fn search(grid: Grid, guess: Counts, first: Step) -> Search {
  proved require is_edge(grid, first) and keeps_visible_cells(grid, guess)
  claim if result.has_cycle {
    ends_in_cycle(grid, result.visits)
  } else {
    is_cut(grid, guess, first, result.reached)
  }

  goal = first.from(grid)
  var reached = List.filled(network.node_count(grid), false)
  var visits: List<Visit> = [Visit { step: first, previous: 0 }], done = 0
  visits.reserve(usual_visits)
  reached[first.to(grid).number(grid)] = true
  proof numbers_differ(grid, first.to(grid), goal)
  prove is_parent(grid.outline.ranges, grid.outline.parents[first.cell.row], first.cell.row)
  while done < visits.size {
    invariant is_searching(grid, guess, first, reached, visits, done)

    from = visits[done].step.to(grid)
    (start, end) = from.reach(grid)
    offset = from.offset(grid)
    for at in start..end {
      invariant is_searching(grid, guess, first, reached, visits, done)
      invariant done < visits.size and visits[done].step.to(grid) == from
      invariant is_explored(grid, guess, first, reached, from, at)

      // Most steps of a long search lead nowhere new, and this rules those out quickly.
      if reached[offset + at] { continue }
      step = from.step(grid, at) else continue
      if not is_open(grid, guess, first, step) { continue }
      to = step.to(grid)
      number = if grid.is_subtotal(step.cell) { to.number(grid) } else { offset + at }
      prove number == number_of(grid, to) and step.from(grid) == from
      proof numbers_differ(grid, to, goal)
      if reached[number] { continue }

      reached[number] = true
      visits.push(Visit { step, previous: done })
      if to == goal { return Search { visits, reached, has_cycle: true } }

      // Most cycles have four cells. Looking one step ahead finds those without reading the table.
      if Step.between(grid, to, goal) is some(last) and is_open(grid, guess, first, last) {
        visits.push(Visit { step: last, previous: visits.size - 1 })
        return Search { visits, reached, has_cycle: true }
      }
    }

    done += 1
  }

  proof search_ends_in_cut(grid, guess, first, reached, visits)
  Search { visits, reached, has_cycle: false }
}

// Returns how much of `limit` can go around the cycle that `search` found.
fn bottleneck(guess: Counts, visits: [Visit], limit: Count) -> Count {
  var amount = limit, at = visits.size - 1
  while at > 0 {
    step = visits[at].step
    if not step.raises { amount = min(amount, guess[step.cell.row][step.cell.column]) }
    at = visits[at].previous
  }

  amount
}

fn send_around(grid: Grid, edit guess: Guess, visits: [Visit], amount: Count) {
  proved require fits(grid, guess.counts) and ends_in_cycle(grid, visits)
  claim fits(grid, guess.counts)

  first = visits[0].step
  send(grid, edit guess, first, amount)
  var at = visits.size - 1
  while at > 0 {
    invariant has_sent(
      grid,
      old guess.counts,
      guess.counts,
      visits[at].step.to(grid),
      first.to(grid),
      amount,
    )

    send(grid, edit guess, visits[at].step, amount)
    at = visits[at].previous
  }

  proof cycle_keeps_sums(grid, old guess.counts, guess.counts, first.to(grid), amount)
}

fn send(grid: Grid, edit guess: Guess, step: Step, amount: Count) {
  proved require keeps_visible_cells(grid, guess.counts) and is_edge(grid, step)
  claim keeps_visible_cells(grid, guess.counts)
  claim has_sent(grid, old guess.counts, guess.counts, step.from(grid), step.to(grid), amount)

  guess.add(step.cell, if step.raises { amount } else { -amount })
  proof one_cell_changes_sums(grid, old guess.counts, guess.counts, step, amount)
}
