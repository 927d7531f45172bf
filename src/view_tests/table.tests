// How the table is drawn: its colors, its scrolling, and narrow screens.
import system { FakeDisk }
import extra/term_ui as ui
import extra/tui
import /src/grid { Count, Grid, Position }
import /src/samples { grid_of }
import /src/view { Desk, down, end, home, page_down, page_up, right }

with Fs, Disk, FileInfo, FileControl = FakeDisk.new()

test "the table is shown with its names and totals" {
  var desk = Desk.new(grid_of("10 20 / 30 40"))
  expect desk.read_after("").contains("Region C1 C2 Total R1 10 20 30 R2 30 40 70 Total 40 60 100")
}

// Returns the text that has this color in the first three rows of the table.
fn colored(frame: tui.Frame, color: tui.Color) -> Text {
  runs = frame.runs()[2..5].flat_map(line => line.filter(run => run.style.color == color))
  runs.map(run => run.text.trim()).join(" ")
}

test "a cell is red until the suggested ones are hidden too" {
  var desk = Desk.new()
  expect colored(desk.press(""), :red) == "2×"
  expect colored(desk.press(each(" ", "h", "!")), :red) == "2–2×"
  expect colored(desk.press(""), :yellow) == "10+ 11+ 12+"
  expect colored(desk.press("a"), :green) == "0–12 0–12 1–13 10–22"
  expect colored(desk.press(""), :red) == ""
  expect colored(desk.press("u"), :red) == "2–2×"
}

test "a large table scrolls to the cursor, and keeps its names and totals in view" {
  var large = Grid.new(List.filled(40, List<Count>.filled(30, 10)))
  large.set_count(Position { row: 39, column: 29 }, 77)
  var desk = Desk.new(large)
  expect ui.highlighted_text(desk.press(page_down.repeat(4) + end)).trim() == "77"

  text = desk.read_after(down + right)
  expect text.contains("C30 Total") and text.contains("77 367 Total 400") and text.contains("R40")
}

test "each count and total stays beside its own names as the table scrolls" {
  counts =
    List.filled_by(30, row => List<Count>.filled_by(9, column => 100 * (row + 1) + column + 1))
  var desk = Desk.new(Grid.new(counts), size: (40, 12))
  text = desk.read_after(page_down.repeat(3) + end)
  expect text.contains("C8 C9 Total")
    and text.contains("R30 3008 3009 27045 Total 46740 46770 419850")
  expect desk.read_after(page_up + home).contains("C1 C2› Total R20 2001 2002 18045")
}

test "arrows point to whatever is off the screen" {
  var desk = Desk.new(Grid.new(List.filled(20, List<Count>.filled(20, 10))))
  expect desk.read_after("").char_list().filter(c => Int(c) > 127 and c != '─') == ['›', '↓']
  text = desk.read_after(page_down.repeat(2) + end)
  expect text.char_list().filter(c => Int(c) > 127 and c != '─') == ['‹', '↑']
}

test "a tiny screen is drawn without a panic" {
  var desk = Desk.new(size: (each(0, 1, 20), each(0, 1, 8)))
  _ = desk.press("a" + end + page_down)
  expect desk.editor().cursor == Position { row: 2, column: 2 }
}

test "a total doesn't lose its last digit at the edge of a narrow screen" {
  file = """
    Region,Agriculture,Mining,Total
    Manawatū-Whanganui,56040,22000,78040
    Otago,3879,64,3943
    Total,59919,22064,81983
    """
  var desk = Desk.opening(file, size: (36, 24))
  expect desk.read_after("").contains("Otago 3879 … Total 59919 …")
}

// Returns each count, range and total in a table of three rows.
fn numbers_in(frame: tui.Frame) -> List<Text> {
  words = frame.text().lines()[2..6].flat_map(line => line.words().map(word => "{word}"))
  words.filter(word => word[0].is_digit())
}

test "at any width, a number is shown whole, with its sign, or not at all" {
  start = grid_of("2* 91234 1056 / 8765* 7043* 604321 / 1178* 50987* 1299")
  keys = each("", end)
  var wide = Desk.new(start), narrow = Desk.new(start, size: (each(1..60), 60))
  whole = numbers_in(wide.press(keys))
  expect whole.size == 16
  expect numbers_in(narrow.press(keys)).filter(number => not whole.has(number)) == []
}
