// Moves counts between hidden cells, as a reader might, without changing any total. It sends flow
// around cycles of hidden cells in the table's network.
import bitset { BitSet }
import ./grid {
  Count, Counts, Grid, Position, adds_up, cell_is_sum, count_at, counts_toward, fits, has_shape,
  keeps_visible_cells, row_is_sum, row_is_sum_of_cells, row_share, row_sum, share, sum_of,
}
import ./guess { Guess, goes_on_from }
import ./network { Direction, Node, Step, first_number, is_node, number_of, numbers_differ }
import ./outline { holds, is_parent, rise, rises_add_up }

part proofs/flow

// A step that a search took, and where in the search's list to find the one before it.
type Visit { step: Step, previous: Size }

// The cells that are at most this many rows and columns from `center`.
type Area { center: Position, rows: Size, columns: Size }

// A breadth-first search of an area, from one end of a cell. Its first visit is the step through
// that cell to that end.
type Search {
  direction: Direction,
  area: Area,
  visits: List<Visit> = [],
  // The numbers of the nodes that the visits lead to.
  reached: BitSet = BitSet(),
  // How many visits it has gone on from, and how many cells it must read to go on from the rest.
  done: Size = 0,
  cells_to_read: Int = 0,
}

// A visit of one search, and a visit of the other that leads to the same node. They close a cycle.
type Meeting { own: Size, other: Size }

// The cycles that have been found, and how much more flow is wanted than they have room for. They
// may share cells, and so turn out to carry less.
type Cycles { meetings: List<Meeting> = [], wanted: Count }

// The first area is taller than it's wide, since a cell's subtotals may be many rows away.
const nearest_rows = 32
const nearest_columns = 8

// Making room for this many at once is quicker than growing the list in each search.
const usual_visits = 32

// Changes `guess` so that the cell is as near to `goal` as it can be, and returns its value there.
pub fn move_toward(grid: Grid, edit guess: Guess, cell: Position, goal: Count) -> Count {
  require grid.has(cell)
  proved require fits(grid, guess.counts)
  claim fits(grid, guess.counts) and result == guess.count(cell) and goes_on_from(old guess, guess)
  claim every other: Counts {
    if fits(grid, other) and result < goal { other[cell.row][cell.column] <= result }
  }

  claim every other: Counts {
    if fits(grid, other) and result > goal { other[cell.row][cell.column] >= result }
  }

  if not grid.is_hidden(cell) { return guess.count(cell) }

  // The nearest cells usually have enough cycles, and are much quicker to search than the table.
  var area = Area { center: cell, rows: nearest_rows, columns: nearest_columns }
  loop {
    value = guess.count(cell)
    if value == goal { return value }

    first = Step { cell, raises: value < goal }
    if send_around(grid, edit guess, area, first, (goal - value).abs()) { continue }
    if area.covers(grid) { return value }
    area = Area { center: cell, rows: 2 * area.rows, columns: 2 * area.columns }
  }
}

// Sends up to `limit` around the shortest cycles that begin with `first`, or returns false if there
// are none. One end of a cell often leads to just a few others, and the other end to the whole
// table, so this searches from both, and always goes on from the one with fewer cells to read.
fn send_around(grid: Grid, edit guess: Guess, area: Area, first: Step, limit: Count) -> Bool {
  proved require fits(grid, guess.counts) and is_edge(grid, first)
  claim fits(grid, guess.counts) and goes_on_from(old guess, guess)
  claim if not result and area.covers(grid) {
    guess.counts == old guess.counts and is_at_limit(grid, guess.counts, first)
  }

  var search = Search.new(grid, area, first, :forward)
  var other = Search.new(grid, area, first.reversed(), :backward)
  loop {
    // Until they meet, nothing is sent, and each search has reached just its own end of the cell.
    invariant guess == old guess
      and is_searching(grid, guess.counts, search)
      and is_searching(grid, guess.counts, other)
      and is_for(search, first)
      and is_for(other, first)
      and search.direction != other.direction

    if other.cells_to_read < search.cells_to_read { swap(edit search, edit other) }
    meetings = search.advance(grid, guess.counts, other, limit)
    if not meetings.is_empty() {
      var left = limit
      for meeting in meetings {
        amount = search.room(guess.counts, other, meeting, left)
        if amount > 0 { search.send_cycle(grid, edit guess, other, meeting, amount) }
        left -= amount
      }

      return true
    }

    if search.is_over() {
      // The nodes that it reached form a cut, so no table goes further.
      prove if area.covers(grid) { is_at_limit(grid, guess.counts, first) } by {
        search_ends_at_limit(grid, guess.counts, first, search)
      }

      return false
    }
  }
}

fn Area.covers(self, grid: Grid) -> Bool {
  grid.has(@center) and @rows >= grid.rows and @columns >= grid.columns
}

// The part of the node's span that's in this area.
fn Area.span(self, grid: Grid, node: Node) -> (Size, Size) {
  (start, end) = node.span(grid)
  (middle, radius) = if node is :row(_) { (@center.column, @columns) } else { (@center.row, @rows) }
  (max(start, middle - radius), min(end, middle + radius + 1))
}

// How many cells it takes to read every step from this node.
fn Area.span_size(self, grid: Grid, node: Node) -> Int {
  (start, end) = @span(grid, node)
  end - start
}

fn Search.new(grid: Grid, area: Area, first: Step, direction: Direction) -> Search {
  proved require is_edge(grid, first)
  claim every counts: Counts { is_searching(grid, counts, result) }
  claim result.visits.first()?.step == first
    and result.direction == direction
    and result.area == area

  var search = Search { direction, area }
  search.visits.reserve(usual_visits)
  search.visit(grid, first, 0)
  proof numbers_differ(grid, first.to(grid), first.from(grid))
  search
}

inline fn Search.visit(edit self, grid: Grid, step: Step, previous: Size) {
  to = step.to(grid)
  @visits.push(Visit { step, previous })
  @reached.add(to.number(grid))
  @cells_to_read += @area.span_size(grid, to)
}

fn Search.is_over(self) -> Bool { @done == @visits.size }

// Whether the search may go on by this step.
inline fn Search.is_open(self, grid: Grid, counts: Counts, step: Step) -> Bool {
  proved require keeps_visible_cells(grid, counts) and @visits.size > 0
  claim result == may_step(grid, counts, @visits[0].step, @direction, step)

  grid.is_hidden(step.cell)
    and @direction.flow(step).has_room(counts)
    and step.cell != @visits[0].step.cell
}

// Goes one level further, and returns where that meets the other search. It stops early once those
// cycles might carry `limit` between them.
fn Search.advance(
  edit self,
  grid: Grid,
  counts: Counts,
  other: Search,
  limit: Count,
) -> List<Meeting> {
  proved require keeps_visible_cells(grid, counts) and is_searching(grid, counts, self)
  proved require follows_hidden_cells(grid, other.visits)
  proved require is_reached(grid, other.reached, @visits[0].step.from(grid))
  claim has_same_start(old self, self) and has_found(grid, counts, self, other, result)

  var cycles = Cycles { wanted: limit }
  level = @visits.size
  @cells_to_read = 0
  while @done < level {
    @explore_next(grid, counts, other, edit cycles)
    if cycles.are_enough() { break }
  }

  cycles.meetings
}

// Goes on from the next visit, by each open step to a new node, and adds any cycles that it closes.
fn Search.explore_next(edit self, grid: Grid, counts: Counts, other: Search, edit cycles: Cycles) {
  proved require keeps_visible_cells(grid, counts) and @done < @visits.size
  proved require has_found(grid, counts, self, other, cycles.meetings)
  proved require follows_hidden_cells(grid, other.visits)
  proved require is_reached(grid, other.reached, @visits[0].step.from(grid))
  claim has_same_start(old self, self) and has_found(grid, counts, self, other, cycles.meetings)

  from = @visits[@done].step.to(grid)
  (start, end) = @area.span(grid, from)
  offset = from.offset(grid)
  for at in start..end {
    invariant has_same_start(old self, self)
      and has_found(grid, counts, self, other, cycles.meetings)
    invariant @done < @visits.size and @visits[@done].step.to(grid) == from
    invariant if cycles.meetings.is_empty() { is_explored(grid, counts, self, from, at) }

    // Most steps of a long search lead nowhere new, and this rules those out quickly. It lets
    // through any step by a subtotal's cell, so the exact test is still needed below.
    if @reached.has(offset + at) { continue }
    step = from.step(grid, at) else continue
    if not @is_open(grid, counts, step) { continue }
    to = step.to(grid)
    number = to.number(grid)
    if @reached.has(number) { continue }

    prove step.from(grid) == from
    spec before = self
    @visit(grid, step, @done)
    if not other.reached.has(number) {
      prove if cycles.meetings.is_empty() { is_searching(grid, counts, self) } by {
        visit_keeps_searching(grid, counts, before, self, step)
      }

      last = @look_ahead(grid, counts, other, to, end - start) else continue
      @visit(grid, last, @visits.size - 1)
    }

    cycles.add(counts, self, other, @meeting_with(grid, other))
    if cycles.are_enough() { return }
  }

  prove if cycles.meetings.is_empty() {
    is_explored(grid, counts, self, from, grid.rows + grid.columns)
  }

  @done += 1
}

// Looks for a step from this node to one that the other search has reached. Most cycles have four
// cells, and this finds those without finishing a long row or column. So it's only tried if the
// node's span is shorter than the one being read.
inline fn Search.look_ahead(
  self,
  grid: Grid,
  counts: Counts,
  other: Search,
  from: Node,
  span_being_read: Int,
) -> Step? {
  proved require keeps_visible_cells(grid, counts) and @visits.size > 0 and is_node(grid, from)
  claim if result is some(step) { is_edge(grid, step) and step.from(grid) == from }

  (start, end) = @area.span(grid, from)
  if end - start >= span_being_read { return none }
  offset = from.offset(grid)
  for at in start..end {
    // This misses any step by a subtotal's cell, which the next level will find.
    if not other.reached.has(offset + at) { continue }
    step = from.step(grid, at) else continue
    if @is_open(grid, counts, step) { return step }
  }

  none
}

fn Cycles.add(edit self, counts: Counts, search: Search, other: Search, meeting: Meeting) {
  @meetings.push(meeting)
  @wanted -= search.room(counts, other, meeting, @wanted)
}

fn Cycles.are_enough(self) -> Bool { @wanted == 0 }

// The last visit has to lead to a node that the other search has reached.
fn Search.meeting_with(self, grid: Grid, other: Search) -> Meeting {
  proved require follows_hidden_cells(grid, @visits) and follows_hidden_cells(grid, other.visits)
  claim is_meeting(grid, self, other, result)

  own = @visits.size - 1
  node = @visits[own].step.to(grid)
  found = other.visits.find_last_where(visit => visit.step.to(grid) == node)
  Meeting { own, other: found else panic("each node that's reached has a visit") }
}

// Returns how much of `limit` can go around the meeting's cycle.
fn Search.room(self, counts: Counts, other: Search, meeting: Meeting, limit: Count) -> Count {
  other.bottleneck(counts, meeting.other, @bottleneck(counts, meeting.own, limit))
}

fn Search.bottleneck(self, counts: Counts, last: Size, limit: Count) -> Count {
  var amount = limit, at = last
  while at > 0 {
    step = @direction.flow(@visits[at].step)
    if not step.raises {
      amount = min(amount, counts[step.cell.row][step.cell.column])
    }

    at = @visits[at].previous
  }

  amount
}

fn Search.send_cycle(
  self,
  grid: Grid,
  edit guess: Guess,
  other: Search,
  meeting: Meeting,
  amount: Count,
) {
  proved require fits(grid, guess.counts) and is_meeting(grid, self, other, meeting)
  proved require follows_hidden_cells(grid, @visits) and follows_hidden_cells(grid, other.visits)
  proved require other.visits[0].step == @visits[0].step.reversed()
    and other.direction != @direction
  claim fits(grid, guess.counts) and goes_on_from(old guess, guess)

  send(grid, edit guess, @direction.flow(@visits[0].step), amount)
  @send_along(grid, edit guess, meeting.own, amount)
  other.send_along(grid, edit guess, meeting.other, amount)
  proof cycle_keeps_sums(grid, old guess.counts, guess.counts, @visits[0].step.to(grid), amount)
}

// Sends flow between the end of the first visit and the end of the `last`.
fn Search.send_along(self, grid: Grid, edit guess: Guess, last: Size, amount: Count) {
  proved require keeps_visible_cells(grid, guess.counts) and follows_hidden_cells(grid, @visits)
  proved require last < @visits.size
  claim keeps_visible_cells(grid, guess.counts) and goes_on_from(old guess, guess)
  claim has_sent(
    grid,
    old guess.counts,
    guess.counts,
    @visits[0].step.to(grid),
    @visits[last].step.to(grid),
    onward(@direction, amount),
  )

  spec end = @visits[last].step.to(grid)
  spec sent = onward(@direction, amount)
  var at = last
  while at > 0 {
    invariant has_sent(grid, old guess.counts, guess.counts, @visits[at].step.to(grid), end, sent)

    send(grid, edit guess, @direction.flow(@visits[at].step), amount)
    at = @visits[at].previous
  }
}

fn send(grid: Grid, edit guess: Guess, step: Step, amount: Int) {
  proved require keeps_visible_cells(grid, guess.counts) and is_edge(grid, step)
  claim keeps_visible_cells(grid, guess.counts) and goes_on_from(old guess, guess)
  claim has_sent(grid, old guess.counts, guess.counts, step.from(grid), step.to(grid), amount)

  guess.add(step.cell, if step.raises { amount } else { -amount })
  proof one_cell_changes_sums(grid, old guess.counts, guess.counts, step, amount)
}
