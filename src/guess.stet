// A table that a reader might try in place of the true one. It remembers where it was changed, so
// that going back to the truth is quick however large the table is.
import ./grid { Count, Counts, Grid, Position, count_at }

pub type Guess {
  pub readonly truth: Counts,
  pub readonly counts: Counts,
  // A cell may be listed more than once.
  pub readonly changed: List<Position> = [],
}
  claim differ_only_at(@truth, @counts, @changed)

pub spec fn differ_only_at(first: Counts, second: Counts, cells: [Position]) -> Bool {
  first.size == second.size and every row in 0..first.size {
    first[row].size == second[row].size and every column in 0..first[row].size {
      first[row][column] == second[row][column] or cells.has(Position { row, column })
    }
  }
}

// No change has been forgotten.
pub spec fn goes_on_from(before: Guess, after: Guess) -> Bool {
  after.truth == before.truth and every cell in before.changed { after.changed.has(cell) }
}

pub fn Guess.new(grid: Grid) -> Guess {
  claim result.truth == grid.counts and result.counts == grid.counts

  Guess { truth: grid.counts, counts: grid.counts }
}

pub fn Guess.count(self, cell: Position) -> Count { @counts[cell.row][cell.column] }

pub fn Guess.add(edit self, cell: Position, amount: Int) {
  @counts[cell.row][cell.column] += amount
  @changed.push(cell)
}

pub fn Guess.reset(edit self) {
  claim @truth == old @truth and @counts == @truth and @changed.is_empty()

  while @changed.pop() is some(cell) {
    @counts[cell.row][cell.column] = @truth[cell.row][cell.column]
  }
}
