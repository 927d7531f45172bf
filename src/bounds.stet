// How closely a reader can pin down a cell.
import ./flow
import ./grid { Count, Counts, Grid, Position, fits }
import ./guess { Guess, differ_only_at }

pub data Bounds { low: Count, high: Count }

// Whether the cell has this value in some table that fits what's published.
pub spec fn is_possible(grid: Grid, cell: Position, value: Int) -> Bool {
  any counts: Counts {
    fits(grid, counts) and counts[cell.row][cell.column] == value
  }
}

pub spec fn are_exact(grid: Grid, cell: Position, bounds: Bounds) -> Bool {
  is_possible(grid, cell, bounds.low)
    and is_possible(grid, cell, bounds.high)
    and every value: Count {
      if is_possible(grid, cell, value) { bounds.low <= value <= bounds.high }
    }
}

// Whether the cell has two possible values that are at least `width` apart.
pub spec fn can_vary_by(grid: Grid, cell: Position, width: Int) -> Bool {
  any low: Count {
    any high: Count {
      is_possible(grid, cell, low) and is_possible(grid, cell, high) and high - low >= width
    }
  }
}

// The same, in two tables that differ from the truth in no cells but those `used`.
pub spec fn can_vary_using(grid: Grid, cell: Position, width: Int, used: [Position]) -> Bool {
  opaque
  grid.has(cell) and any low: Counts {
    any high: Counts {
      fits(grid, low)
        and fits(grid, high)
        and differ_only_at(grid.counts, low, used)
        and differ_only_at(grid.counts, high, used)
        and high[cell.row][cell.column] - low[cell.row][cell.column] >= width
    }
  }
}

pub fn Bounds.of(grid: Grid, cell: Position) -> Bounds {
  require grid.has(cell)
  claim are_exact(grid, cell, result)

  // The range never rules out the truth.
  claim result.low <= grid.count(cell) <= result.high

  var guess = Guess.new(grid)
  low = flow.move_toward(grid, edit guess, cell, 0)
  high = flow.move_toward(grid, edit guess, cell, Int.max_value())
  Bounds { low, high }
}

// This is much quicker than finding the bounds, since it stops once the range is wide enough. One
// `guess` can serve for a whole table.
pub fn is_as_wide_as(grid: Grid, edit guess: Guess, cell: Position, width: Count) -> Bool {
  require grid.has(cell)
  proved require guess.truth == grid.counts
  claim guess.truth == grid.counts
  claim result == can_vary_by(grid, cell, width)
  claim if result { can_vary_using(grid, cell, width, guess.changed) }

  // Otherwise the nearest cells would be drained to zero, and each search would have to go further.
  guess.reset()
  low = flow.move_toward(grid, edit guess, cell, max(grid.count(cell) - width, 0))
  goal = low.checked_add(width) else return false  // No count is that large.
  flow.move_toward(grid, edit guess, cell, goal) >= goal
}
