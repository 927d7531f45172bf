import random
import ./reader
import ./samples { SmallGrid, UpToFour, grid_of }

const corner = Position { row: 0, column: 0 }

fn advice_for(start: Grid, policy: Policy = Policy {}) -> Advice {
  advise(start, policy, audit.exposed_cells(start, policy))
}

fn with_hidden(take start: Grid, suggestions: [Suggestion]) -> Grid {
  for suggestion in suggestions { start.set_mark(suggestion.cell, :hidden) }
  start
}

fn accepted(text: Str) -> Grid {
  with_hidden(grid_of(text), advice_for(grid_of(text)).suggestions)
}

test "a lone small count gets the rectangle of smallest counts" {
  expect accepted("2 90 10 / 80 70 60 / 11 50 12") == grid_of("2* 90 10* / 80 70 60 / 11* 50 12*")
}

test "cells that are already hidden are reused, and zeros are avoided" {
  expect accepted("2* 90* 10 / 80* 70 60 / 11 50 12")
    == grid_of("2* 90* 10 / 80* 70* 60 / 11 50 12")
  expect accepted("2* 10 90 / 10 0 90") == grid_of("2* 10 90* / 10* 0 90*")
}

test "a safe table needs nothing" {
  expect advice_for(grid_of("2* 10* 9 / 7* 20* 9")) == Advice { suggestions: [], hopeless: Set() }
}

test "no hiding helps a cell whose row total is below the margin, or a table of one row" {
  advice = advice_for(grid_of(each("2* 0 / 50 60", "2* 50 60")))
  expect advice == Advice { suggestions: [], hopeless: Set.of([corner]) }
}

test "a cell is hopeless just when hiding everything wouldn't do" (
  sample: SmallGrid,
  margin: UpToFour,
) {
  var all_flagged = sample.grid()
  for cell in all_flagged.cells() { all_flagged.set_mark(cell, :flagged) }
  hopeless = advice_for(all_flagged, Policy { margin }).hopeless
  for cell, (low, high) in reader.extremes(all_flagged) {
    expect hopeless.has(cell) == (high - low < margin)
  }
}

fn random_grid(edit rng: random.Rng) -> Grid {
  (rows, columns) = (1 + rng.below(7), 1 + rng.below(7))
  var result = Grid.new(List.filled(rows, List<Count>.filled(columns, 0)))
  for cell in result.cells() {
    result.set_count(cell, max(rng.below(40) - 8, 0))
    result.set_mark(cell, match rng.below(16) {
      0 => :flagged
      1..=2 => :hidden
      else => :shown
    })
  }

  result
}

test "the suggestions protect all that can be, and each one is needed" (seed: u32) {
  var rng = random.new(seed)
  start = random_grid(edit rng)
  policy = Policy { threshold: 1 + rng.below(6), margin: 1 + rng.below(30) }
  advice = advice_for(start, policy)
  left = audit.exposed_cells(with_hidden(start, advice.suggestions), policy)
  expect Set.of(left) == advice.hopeless

  for suggestion in advice.suggestions {
    others = advice.suggestions.filter(other => other != suggestion)
    expect not start.is_hidden(suggestion.cell)
    expect audit.exposed_cells(with_hidden(start, others), policy).has(suggestion.protects)
  }
}
