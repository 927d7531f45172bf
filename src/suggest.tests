import random
import ./reader
import ./samples { NestedGrid, SmallGrid, UpToFour, grid_of, random_outline }

const corner = Position { row: 0, column: 0 }

fn advice_for(start: Grid, policy: Policy = Policy {}) -> Advice {
  advise(start, policy, audit.exposed_cells(start, policy))
}

fn with_hidden(take start: Grid, suggestions: [Suggestion]) -> Grid {
  for suggestion in suggestions { start.set_mark(suggestion.cell, :hidden) }
  start
}

fn accepted(text: Str) -> Grid {
  with_hidden(grid_of(text), advice_for(grid_of(text)).suggestions)
}

test "a lone small count gets the rectangle of smallest counts" {
  expect accepted("2 90 10 / 80 70 60 / 11 50 12") == grid_of("2* 90 10* / 80 70 60 / 11* 50 12*")
}

test "cells that are already hidden are reused, and zeros are avoided" {
  expect accepted("2* 90* 10 / 80* 70 60 / 11 50 12")
    == grid_of("2* 90* 10 / 80* 70* 60 / 11 50 12")
  expect accepted("2* 10 90 / 10 0 90") == grid_of("2* 10 90* / 10* 0 90*")
}

test "a safe table needs nothing" {
  expect advice_for(grid_of("2* 10* 9 / 7* 20* 9")) == Advice { suggestions: [], hopeless: Set() }
}

test "no hiding helps a cell whose row total is below the margin, or a table of one row" {
  advice = advice_for(grid_of(each("2* 0 / 50 60", "2* 50 60")))
  expect advice == Advice { suggestions: [], hopeless: Set.of([corner]) }
}

test "a cell is hopeless just when hiding everything wouldn't do" (
  sample: SmallGrid,
  nested: NestedGrid,
  margin: UpToFour,
) {
  var all_flagged = each(sample.grid(), nested.grid())
  for cell in all_flagged.cells() { all_flagged.set_mark(cell, :flagged) }
  hopeless = advice_for(all_flagged, Policy { margin }).hopeless
  for cell, (low, high) in reader.extremes(all_flagged) {
    expect hopeless.has(cell) == (high - low < margin)
  }
}

fn random_grid(edit rng: random.Rng, has_subtotals: Bool) -> Grid {
  (rows, columns) = (1 + rng.below(if has_subtotals { 14 } else { 7 }), 1 + rng.below(7))
  outline = if has_subtotals { random_outline(edit rng, rows) } else { none }
  var result = Grid.new(List.filled(rows, List<Count>.filled(columns, 0)), outline)
  for cell in result.cells() {
    if not result.is_subtotal(cell) { result.set_count(cell, max(rng.below(40) - 8, 0)) }
    result.set_mark(cell, match rng.below(16) {
      0 => :flagged
      1..=2 => :hidden
      else => :shown
    })
  }

  result
}

test "the suggestions protect all that can be, and each one is needed" (seed: u32) {
  var rng = random.new(seed)
  start = random_grid(edit rng, has_subtotals: each(false, true))
  policy = Policy { threshold: 1 + rng.below(6), margin: 1 + rng.below(30) }
  advice = advice_for(start, policy)
  left = audit.exposed_cells(with_hidden(start, advice.suggestions), policy)
  expect Set.of(left) == advice.hopeless

  for suggestion in advice.suggestions {
    others = advice.suggestions.filter(other => other != suggestion)
    expect not start.is_hidden(suggestion.cell)
    expect audit.exposed_cells(with_hidden(start, others), policy).has(suggestion.protects)
  }
}

test "ordinary cells are hidden in place of a subtotal's, even if it takes more of them" {
  expect accepted("2* 30* / 40 50 / 42 80 = 0 1 / 7* 8* / 60 70")
    == grid_of("2* 30* / 40* 50* / 42 80 = 0 1 / 7* 8* / 60* 70*")
}

test "a subtotal's cell is hidden when nothing else will do" {
  expect accepted("20 1 / 30 1 / 50 2 = 0 1 / 60 70")
    == grid_of("20* 1* / 30* 1* / 50* 2* = 0 1 / 60* 70*")
}

test "a subtotal that isn't sensitive is suggested only if no ordinary cells could take its place" (
  seed: u32,
) {
  var rng = random.new(seed)
  start = random_grid(edit rng, has_subtotals: true)
  policy = Policy { threshold: 1 + rng.below(6), margin: 1 + rng.below(30) }
  advice = advice_for(start, policy)
  at_stake = audit.exposed_cells(start, policy).filter(cell => not advice.hopeless.has(cell))
  var bare = with_hidden(start, advice.suggestions)
  bare.set_marks(
    bare.cells().filter(cell => not bare.is_subtotal(cell) and not bare.is_hidden(cell)),
    :hidden,
  )
  for Suggestion { cell, .. } in advice.suggestions {
    if not start.is_subtotal(cell) or policy.is_sensitive(start, cell) { continue }
    bare.set_mark(cell, :shown)
    expect not audit.exposed_among(bare, policy, at_stake).is_empty()
    bare.set_mark(cell, :hidden)
  }
}
