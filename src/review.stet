// A table together with what has been worked out about it. The table can't be changed from here, so
// the findings are never out of date.
import ./audit { is_protected }
import ./bounds { Bounds, are_exact }
import ./grid { Grid, Position, has_new_marks, is_on_show }
import ./publish { is_releasable }
import ./sheet { Sheet }
import ./suggest { accepts, is_hopeless, is_suggested, protects_all_but }

pub type Review {
  pub readonly sheet: Sheet,
  pub readonly exposed: Set<Position>,
  pub readonly hopeless: Set<Position>,
  // Each cell to hide, with a cell that it protects.
  pub readonly suggested: Map<Position, Position>,
  known_bounds: Map<Position, Bounds> = Map(),
}
  claim every cell: Position {
    @exposed.has(cell)
      == (@sheet.grid.has(cell) and not is_protected(@sheet.grid, @sheet.policy, cell))
  }
  claim every cell in @hopeless { is_hopeless(@sheet.grid, @sheet.policy, cell) }
  claim every cell, _ in @suggested { is_on_show(@sheet.grid, cell) }
  claim every accepted: Grid {
    if has_new_marks(@sheet.grid, accepted, @suggested.keys(), :hidden) {
      protects_all_but(accepted, @sheet.policy, @hopeless)
    }
  }
  claim every cell, found in @known_bounds {
    @sheet.grid.has(cell) and are_exact(@sheet.grid, cell, found)
  }

pub fn Review.new(take sheet: Sheet) -> Review {
  claim result.sheet == sheet

  exposed = audit.exposed_cells(sheet.grid, sheet.policy)
  advice = suggest.advise(sheet.grid, sheet.policy, exposed)
  suggested = Map.of(advice.suggestions, suggestion => (suggestion.cell, suggestion.protects))
  prove every cell: Position {
    suggested.keys().has(cell) == is_suggested(advice.suggestions, cell)
  }

  prove every accepted: Grid {
    if has_new_marks(sheet.grid, accepted, suggested.keys(), :hidden) {
      accepts(sheet.grid, accepted, advice.suggestions)
    }
  }

  Review { sheet, exposed: Set.of(exposed), hopeless: advice.hopeless, suggested }
}

pub fn Review.is_blocked(self) -> Bool {
  claim result == not is_releasable(@sheet)

  not @exposed.is_empty()
}

// A large table has thousands of hidden cells, so bounds are only found for those that she looks
// at.
pub fn Review.bounds(edit self, cell: Position) -> Bounds {
  require @sheet.grid.has(cell)
  claim @sheet == old @sheet and are_exact(@sheet.grid, cell, result)

  if @known_bounds.get(cell) is some(known) { return known }
  found = Bounds.of(@sheet.grid, cell)
  @known_bounds[cell] = found
  found
}
