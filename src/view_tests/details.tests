// What the lines below the table say, and how they fit long names.
import system { FakeDisk }
import extra/tui
import /src/audit { Policy }
import /src/samples { SmallGrid, farms_and_mines, grid_of, sheet_of }
import /src/sheet { Sheet }
import /src/sheet_writer
import /src/table_view
import /src/view { Desk, down, end, home, page_up, right }

with Fs, Disk, FileInfo, FileControl = FakeDisk.new()

test "the lines below the table explain the selected cell" {
  var desk = Desk.new()
  expect desk.read_after("").contains("R1, C1: 2 (sensitive, shown) This count is too small")
  expect desk.read_after(" ").contains("it's exactly 2. Hide the cells marked +.")
  expect desk.read_after("").contains("Export blocked: 1 red cell. Press a to hide 3 more.")
  expect desk.read_after(end).contains("Hide this to help protect R1, C1.")
  expect desk.read_after("na").contains("from 0 to 12: 12 wide, and it needs 3. Ready to export")
}

test "it says when no hiding can protect a cell" {
  var desk = Desk.new(grid_of("2* 0 / 50 60"))
  expect desk.read_after("").contains("merge its row or column in the file, or review the margin.")
  expect desk.read_after("").contains("1 red cell (1 that hiding can't fix).")
}

test "a hidden cell that isn't sensitive can be shown again if it's given away" {
  (start, remedy) = each(
    ("50* 60 / 70 80", "exactly 50. Show it again, or hide the cells marked +."),
    ("50* 60", "exactly 50. No hiding can fix that, so show it again."),
  )
  var desk = Desk.new(grid_of(start))
  expect desk.read_after("").contains(remedy)
  expect desk.read_after(" ").contains("Ready to export")
}

test "it doesn't point to cells marked + when only small counts need hiding" {
  var desk = Desk.new(grid_of("2* 3 / 4 5"))
  expect desk.read_after("")
    .contains("exactly 2. Press a to hide the small counts and any with a +.")
}

// Returns the lines between the rule under the table and the status line.
fn details_in(frame: tui.Frame) -> List<Text> {
  lines = frame.text().lines()
  rule = lines.find_where(line => line.starts_with("──")) else panic("there's no rule")
  lines[rule + 1..lines.size - 2].map(line => "{line}")
}

fn has_line_with(lines: [Text], text: Str) -> Bool { lines.any(line => line.contains(text)) }

test "the details tell apart long names that begin alike" {
  (row, machinery) =
    ("Manawatū-Whanganui region, north of the river", "Other machinery and equipment")
  file = farms_and_mines
    .replace("Nelson", "\"{row}\"")
    .replace("Farms,Mines", "{machinery} manufacturing,{machinery} wholesaling")
  var desk = Desk.opening(file)
  (keys, column, count) = each(("", "manufacturing", 2), (right, "wholesaling", 30))
  details = details_in(desk.press(keys))
  expect has_line_with(details, row) and has_line_with(details, "{machinery} {column}: {count} (")
  expect has_line_with(details, "from 0 to 32")
}

type NameWidth = Int where 3 <= it <= 75
type Digits = Int where 0 <= it <= 17

// Names differ only at their ends. Some have characters that are two columns wide.
fn name_of(width: Int, ending: Str, is_wide: Bool) -> Text {
  start =
    tui.truncate((if is_wide { "漢字ā" } else { "Other gas, water-" }).repeat(width), width - 2)
  start.replace("…", "x") + "x".repeat(width - 2 - tui.display_width(start)) + ending
}

test "at 80 by 24, any cell's details are whole, and the table stays where it is" (
  sample: SmallGrid,
  widths: [NameWidth; 7],
  digits: Digits,
  is_wide: Bool,
) {
  scale = 10.pow(digits)
  var scaled = sample.grid()
  for cell in scaled.cells() { scaled.set_count(cell, scaled.count(cell) * scale) }
  sheet = Sheet {
    ..sheet_of(scaled, Policy { threshold: 2 * scale, margin: 2 * scale }),
    row_names: List.filled_by(scaled.rows, row => name_of(widths[row], "R{row}", is_wide)),
    column_names: List.filled_by(scaled.columns, at => name_of(widths[3 + at], "C{at}", is_wide)),
  }

  var desk = Desk.opening(sheet_writer.to_csv(sheet))
  height = details_in(desk.press("")).size
  for cell in scaled.cells() {
    details =
      details_in(desk.press(page_up + home + down.repeat(cell.row) + right.repeat(cell.column)))
    expect details.size == height and not has_line_with(details, "…")
    expect details.join(" ").contains(": {scaled.count(cell)} (")

    // The verdict on a cell that's marked + names the one that it would protect.
    review = desk.editor().review
    is_suggested = table_view.look_of(review, cell) == :suggested
    for named in [cell, if is_suggested { review.suggested[cell] } else { cell }] {
      expect has_line_with(details, sheet.row_names[named.row])
      expect has_line_with(details, sheet.column_names[named.column])
    }
  }
}

test "a wider screen shows more of a longer name" {
  name = name_of(150, "R1", false)
  columns = each(80, 120, 160)
  var desk = Desk.opening(farms_and_mines.replace("Nelson", "\"{name}\""), size: (columns, 24))
  details = details_in(desk.press(""))
  expect has_line_with(details, name.first_bytes(columns - 5))
    and details.join(" ").contains("Farms: 2 (")
  expect has_line_with(details, "from 0 to 32: 32 wide, and it needs 3.")
}
