// What the statistician can do to her table. This knows nothing about screens or files.
import ./audit { Policy }
import ./bounds { Bounds, are_exact }
import ./grid {
  Count, Grid, Mark, Position, has_new_count, has_new_marks, have_same_shape, is_on_show,
  only_hides,
}
import ./review { Review }
import ./sheet { Sheet, have_same_names }

pub type Editor {
  pub readonly review: Review,
  pub readonly cursor: Position = Position { row: 0, column: 0 },
  history: List<(Frozen<Sheet>, Position)> = [],
}
  claim @review.sheet.grid.has(@cursor)
  claim every step in @history { step.0.value.grid.has(step.1) }
  // These cover any command that's added later, too.
  claim every pub method except [set_count, undo] { @grid().counts == (old self).grid().counts }
  claim every pub method except [set_policy, undo] { @sheet().policy == (old self).sheet().policy }
  claim every pub method except [toggle_flagged, undo] {
    have_same_flags((old self).grid(), @grid())
  }
  claim every pub method except [undo] { have_same_names((old self).sheet(), @sheet()) }
  claim every pub method except [undo] { is_remembered(old self, self) }

spec fn have_same_flags(first: Grid, second: Grid) -> Bool {
  have_same_shape(first, second) and every row in 0..first.rows {
    every column in 0..first.columns {
      (first.marks[row][column] == :flagged) == (second.marks[row][column] == :flagged)
    }
  }
}

// A change is one step to undo, and a change of nothing isn't a step.
spec fn is_remembered(before: Editor, after: Editor) -> Bool {
  if after.sheet() == before.sheet() { return after.history == before.history }
  after.history.last() is some((sheet, cursor))
    and sheet.value == before.sheet()
    and cursor == before.cursor
    and after.history[..after.history.size - 1] == before.history
}

pub fn Editor.new(take sheet: Sheet) -> Editor {
  claim result.sheet() == sheet

  Editor { review: Review.new(sheet) }
}

pub fn Editor.sheet(self) -> read Sheet { @review.sheet }

pub fn Editor.grid(self) -> read Grid { @review.sheet.grid }

pub fn Editor.bounds(edit self, cell: Position) -> Bounds {
  require @review.sheet.grid.has(cell)
  claim @sheet() == (old self).sheet() and are_exact(@grid(), cell, result)

  @review.bounds(cell)
}

// The cursor stops at the table's edges.
pub fn Editor.move_by(edit self, rows: Int, columns: Int) {
  @cursor = Position {
    row: (@cursor.row + rows).clamp(0, @grid().rows - 1),
    column: (@cursor.column + columns).clamp(0, @grid().columns - 1),
  }
}

// After the last exposed cell, this goes back to the first.
pub fn Editor.move_to_next_exposed(edit self) {
  exposed = @review.exposed.keys()
  next = exposed.first_where(cell => (cell.row, cell.column) > (@cursor.row, @cursor.column))
  @cursor = next else exposed.first() else return
}

// Returns false for a flagged cell. If that were shown and hidden again, it would look the same but
// no longer need the margin.
pub fn Editor.toggle_hidden(edit self) -> Bool {
  claim match (old self).grid().mark(old @cursor) {
    :shown => result and has_new_marks((old self).grid(), @grid(), [old @cursor], :hidden)
    :hidden => result and has_new_marks((old self).grid(), @grid(), [old @cursor], :shown)
    :flagged => not result and @grid() == (old self).grid()
  }

  match @grid().mark(@cursor) {
    :shown => @mark_cells([@cursor], :hidden)
    :hidden => @mark_cells([@cursor], :shown)
    :flagged => return false
  }

  true
}

// A cell that loses its flag stays hidden.
pub fn Editor.toggle_flagged(edit self) {
  claim match (old self).grid().mark(old @cursor) {
    :shown | :hidden => has_new_marks((old self).grid(), @grid(), [old @cursor], :flagged)
    :flagged => has_new_marks((old self).grid(), @grid(), [old @cursor], :hidden)
  }

  @mark_cells([@cursor], if @grid().mark(@cursor) == :flagged { :hidden } else { :flagged })
}

pub fn Editor.hide_small_counts(edit self) {
  claim only_hides((old self).grid(), @grid())
  claim every cell: Position {
    if is_on_show((old self).grid(), cell) {
      @grid().is_hidden(cell) == (1 <= @grid().count(cell) < @sheet().policy.threshold)
    }
  }

  small = @review.exposed.keys().filter(cell => not @grid().is_hidden(cell))

  // Without this step, the proof needs the longer search.
  prove every cell: Position {
    if is_on_show(@grid(), cell) {
      small.has(cell) == (1 <= @grid().count(cell) < @sheet().policy.threshold)
    }
  }

  @mark_cells(small, :hidden)
}

pub fn Editor.accept_suggestions(edit self) {
  claim only_hides((old self).grid(), @grid())
  claim every cell in @review.exposed { (old @review).hopeless.has(cell) }

  @mark_cells(@review.suggested.keys(), :hidden)
}

pub fn Editor.set_count(edit self, count: Count) {
  claim if succeeds {
    has_new_count((old self).grid(), @grid(), old @cursor, count)
  }

  claim if fails { @sheet() == (old self).sheet() }

  var changed = copy @sheet()
  changed.grid.set_count(@cursor, count)
  @change_to(changed)
}

pub fn Editor.set_policy(edit self, policy: Policy) {
  claim @sheet().policy == policy and @grid() == (old self).grid()

  @change_to(Sheet { ..@sheet(), policy })
}

// Returns false if there's nothing to undo.
pub fn Editor.undo(edit self) -> Bool {
  claim if (old @history).last() is some((sheet, cell)) {
    result
      and @sheet() == sheet.value
      and @cursor == cell
      and @history == (old @history)[..old @history.size - 1]
  } else {
    not result and identical(self, old self)
  }

  (earlier, cursor) = @history.pop() else return false
  @review = Review.new(earlier.value)
  @cursor = cursor
  true
}

fn Editor.mark_cells(edit self, cells: [Position], mark: Mark) {
  claim has_new_marks((old self).grid(), @grid(), cells, mark)
  claim @sheet().policy == (old self).sheet().policy

  var changed = copy @sheet()
  changed.grid.set_marks(cells, mark)
  @change_to(changed)
}

fn Editor.change_to(edit self, take changed: Sheet) {
  proved require changed.grid.has(@cursor)

  if changed == @sheet() { return }
  @history.push((Frozen.of(@sheet()), @cursor))
  @review = Review.new(changed)
}
