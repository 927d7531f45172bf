// What the statistician can do to her table. This knows nothing about screens or files.
import ./audit { Policy }
import ./bounds { Bounds }
import ./grid { Count, Grid, Mark, Position }
import ./review { Review }
import ./sheet { Sheet }

pub type Editor {
  pub readonly review: Review,
  pub readonly cursor: Position = Position { row: 0, column: 0 },
  history: List<(Frozen<Sheet>, Position)> = [],
}

pub fn Editor.new(take sheet: Sheet) -> Editor { Editor { review: Review.new(sheet) } }

pub fn Editor.sheet(self) -> read Sheet { @review.sheet }

pub fn Editor.grid(self) -> read Grid { @review.sheet.grid }

pub fn Editor.bounds(edit self, cell: Position) -> Bounds { @review.bounds(cell) }

// The cursor stops at the table's edges.
pub fn Editor.move_by(edit self, rows: Int, columns: Int) {
  @cursor = Position {
    row: (@cursor.row + rows).clamp(0, @grid().rows - 1),
    column: (@cursor.column + columns).clamp(0, @grid().columns - 1),
  }
}

// After the last exposed cell, this goes back to the first.
pub fn Editor.move_to_next_exposed(edit self) {
  exposed = @review.exposed.keys()
  next = exposed.first_where(cell => (cell.row, cell.column) > (@cursor.row, @cursor.column))
  @cursor = next else exposed.first() else return
}

// Returns false for a flagged cell. If that were shown and hidden again, it would look the same but
// no longer need the margin.
pub fn Editor.toggle_hidden(edit self) -> Bool {
  claim @review.sheet.grid.counts == old @review.sheet.grid.counts

  match @grid().mark(@cursor) {
    :shown => @mark_cells([@cursor], :hidden)
    :hidden => @mark_cells([@cursor], :shown)
    :flagged => return false
  }

  true
}

// A cell that loses its flag stays hidden.
pub fn Editor.toggle_flagged(edit self) {
  claim @review.sheet.grid.counts == old @review.sheet.grid.counts

  @mark_cells([@cursor], if @grid().mark(@cursor) == :flagged { :hidden } else { :flagged })
}

pub fn Editor.hide_small_counts(edit self) {
  claim @review.sheet.grid.counts == old @review.sheet.grid.counts

  @mark_cells(@review.exposed.keys().filter(cell => not @grid().is_hidden(cell)), :hidden)
}

pub fn Editor.accept_suggestions(edit self) {
  claim @review.sheet.grid.counts == old @review.sheet.grid.counts

  @mark_cells(@review.suggested.keys(), :hidden)
}

pub fn Editor.set_count(edit self, count: Count) {
  var changed = copy @sheet()
  changed.grid.set_count(@cursor, count)
  @change_to(changed)
}

pub fn Editor.set_policy(edit self, policy: Policy) { @change_to(Sheet { ..@sheet(), policy }) }

// Returns false if there's nothing to undo.
pub fn Editor.undo(edit self) -> Bool {
  (earlier, cursor) = @history.pop() else return false
  @review = Review.new(earlier.value)
  @cursor = cursor
  true
}

fn Editor.mark_cells(edit self, cells: [Position], mark: Mark) {
  claim @review.sheet.grid.counts == old @review.sheet.grid.counts

  var changed = copy @sheet()
  for cell in cells { changed.grid.set_mark(cell, mark) }
  @change_to(changed)
}

fn Editor.change_to(edit self, take changed: Sheet) {
  if changed == @sheet() { return }
  @history.push((Frozen.of(@sheet()), @cursor))
  @review = Review.new(changed)
}
