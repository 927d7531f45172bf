// Draws the part of the table that fits on the screen. The names and totals stay in view.
import extra/tui { Frame, Style }
import ./audit { is_protected }
import ./bounds { Bounds, are_exact }
import ./editor { Editor }
import ./grid { Position }
import ./review { Review }
import ./sheet { Sheet, total_name }

const max_name_width = 18
const max_heading_width = 13

pub const subtotal_sign = "="

// The sign says what the color says, for a terminal or a reader without color.
pub table Look | sign: Str | style: Style {
  shown        | " "       | Style {}
  protected    | " "       | Style { color: :green }
  suggested    | "+"       | Style { color: :yellow, bold: true }
  exposed      | "×"       | Style { color: :red, bold: true }
}

// Where a column of the table is on the screen. Its last character is for a cell's sign.
type Slot { left: Int, width: Int }

const heading = Style { bold: true }
const arrow = Style { color: :cyan, bold: true }

pub fn look_of(review: Review, cell: Position) -> Look {
  claim (result == :exposed)
    == (review.sheet.grid.has(cell)
      and not is_protected(review.sheet.grid, review.sheet.policy, cell))

  if review.exposed.has(cell) { return :exposed }
  if review.suggested.has(cell) { return :suggested }
  if review.sheet.grid.is_hidden(cell) { :protected } else { :shown }
}

// `corner` is the first cell in view. It moves only as far as it must to show the cursor.
pub fn draw(edit frame: Frame, edit editor: Editor, edit corner: Position) {
  name_width = widest_name(editor.sheet())
  grand_total = "{editor.grid().total()}"
  total_width = max(grand_total.size, total_name.size) + 2
  room = frame.columns - name_width - total_width
  height = min(max(frame.rows - 2, 1), editor.grid().rows)
  corner = scrolled(editor, corner, room, height)

  rows = List.filled_by(height, line => corner.row + line)
  frame.put(0, 0, tui.truncate(editor.sheet().corner, name_width), heading)
  for line, row in rows {
    name = row_heading(editor.sheet(), row)
    frame.put(0, line + 1, name, Style { bold: row == editor.cursor.row })
  }

  frame.put(0, height + 1, total_name, heading)

  var left = name_width, has_more_columns = false
  for column in corner.column..editor.grid().columns {
    slot = Slot { left, width: column_width(editor.sheet(), column) }
    has_more_columns = column > corner.column and left + slot.width > name_width + room
    if has_more_columns { break }
    draw_column(edit frame, edit editor, column, rows, slot)
    left += slot.width
  }

  totals = Slot { left, width: total_width }
  totals.put(edit frame, 0, total_name, heading)
  for line, row in rows {
    totals.put(edit frame, line + 1, "{editor.grid().row_total(row)}", heading)
  }

  totals.put(edit frame, height + 1, grand_total, heading)

  // Without these arrows, the totals would seem not to add up.
  edge = left + total_width - 1
  if corner.column > 0 { frame.put(name_width, 0, "‹", arrow) }
  if has_more_columns { frame.put(left - 1, 0, "›", arrow) }
  if corner.row > 0 { frame.put(edge, 1, "↑", arrow) }
  if corner.row + height < editor.grid().rows { frame.put(edge, height, "↓", arrow) }
}

fn row_heading(sheet: Sheet, row: Size) -> Text {
  sign_of(sheet, row) + tui.truncate(sheet.row_names[row], max_name_width)
}

fn sign_of(sheet: Sheet, row: Size) -> Str {
  if sheet.grid.outline.is_ordinary(row) { "" } else { subtotal_sign }
}

// A subtotal's sign takes none of its name's room.
fn widest_name(sheet: Sheet) -> Size {
  var widest = tui.display_width(sheet.corner).clamp(total_name.size, max_name_width)
  for row, name in sheet.row_names {
    widest = max(widest, sign_of(sheet, row).size + min(tui.display_width(name), max_name_width))
  }

  widest
}

// There's room for any range, so that the columns don't move when a cell is hidden.
fn column_width(sheet: Sheet, column: Size) -> Size {
  total = sheet.grid.column_total(column)
  heading_width = min(tui.display_width(sheet.column_names[column]), max_heading_width)
  max(heading_width, tui.display_width("{total}–{total}")) + 2
}

fn scrolled(editor: Editor, corner: Position, room: Int, height: Size) -> Position {
  cursor = editor.cursor
  row = min(corner.row.clamp(cursor.row - height + 1, cursor.row), editor.grid().rows - height)

  var column = cursor.column, used = column_width(editor.sheet(), cursor.column)
  while column > corner.column {
    used += column_width(editor.sheet(), column - 1)
    if used > room { break }
    column -= 1
  }

  Position { row, column }
}

fn draw_column(edit frame: Frame, edit editor: Editor, column: Size, rows: [Int], slot: Slot) {
  slot.put(
    edit frame,
    0,
    tui.truncate(editor.sheet().column_names[column], slot.width - 2),
    heading,
  )
  for line, row in rows {
    cell = Position { row, column }
    look = look_of(editor.review, cell)
    style = Style {
      ..look.style,
      underline: editor.grid().mark(cell) == :flagged,
      reverse: cell == editor.cursor,
    }

    slot.put(edit frame, line + 1, cell_text(edit editor, cell), style, look.sign)
  }

  slot.put(edit frame, rows.size + 1, "{editor.grid().column_total(column)}", heading)
}

fn cell_text(edit editor: Editor, cell: Position) -> Text {
  require editor.review.sheet.grid.has(cell)
  claim if editor.grid().mark(cell) == :shown {
    result == "{editor.grid().count(cell)}"
  } else {
    any range: Bounds {
      are_exact(editor.grid(), cell, range) and result == "{range.low}–{range.high}"
    }
  }

  if not editor.grid().is_hidden(cell) { return "{editor.grid().count(cell)}" }
  bounds = editor.bounds(cell)
  "{bounds.low}–{bounds.high}"
}

// A number that ran off the screen would read as a smaller one, so it's left out altogether.
fn Slot.put(self, edit frame: Frame, line: Int, text: Str, style: Style, sign: Str = " ") {
  end = @left + @width
  shown = if end <= frame.columns { text + sign } else { "…" }
  frame.put(end - 1 - tui.display_width(text), line, shown, style)
}
