// The keys that change a count, a mark or a setting, and the help that lists them.
import system { FakeDisk }
import /src/samples { farms_and_mines, grid_of, one_small_count, sheet_of }
import /src/view { Desk, down, right }

with Fs, Disk, FileInfo, FileControl = FakeDisk.new()

test "a count, the margin and the threshold can be typed" {
  var desk = Desk.new()
  expect desk.read_after("\r4\r").contains("R1 4× 90 10+ 104")
  expect desk.read_after("am15\r").contains("14 wide, and it needs 15.")
  expect desk.read_after("t4\r").contains("Sensitive below 4 Margin 15")
  expect desk.read_after("").contains("Ready to export")
}

test "a typed number changes only the selected count, or its own setting" {
  var desk = Desk.new(grid_of("10 20 / 30 40!"))
  expect desk.read_after("t9\rm7\r" + down + right + "\r41\r").contains("below 9 Margin 7")
  expect desk.editor().grid() == grid_of("10 20 / 30 41!")
}

test "the question for a new count names its cell whole" {
  var desk =
    Desk.opening(farms_and_mines.replace("Farms", "Other machinery and equipment wholesaling"))
  expect desk.read_after("\r").contains("│ Nelson, Other machinery and equipment wholesaling: 2")
}

test "a number that's refused or canceled changes nothing" {
  var desk = Desk.new()
  (keys, problem) = each(
    ("\r-1\r", "Type a whole number of 0 or more."),
    ("\rah \r", "Type a whole number of 0 or more."),
    ("\r9223372036854775807\r", "too large"),
    ("m0\r", "Type a whole number of 1 or more."),
    ("t\r", "Type a whole number of 1 or more."),
  )
  expect desk.read_after(keys).contains(problem)
  expect not desk.read_after("\x1b").contains("Change the")
  expect desk.editor().sheet() == sheet_of(grid_of(one_small_count))
}

test "Space leaves a flag alone, and says how to remove it" {
  var desk = Desk.new(grid_of("10! 6* / 6* 6*"))
  expect desk.read_after("m20\r ").contains("This cell is flagged. Press ! to unflag it first.")
  expect desk.read_after(" e").contains("Not exported") and not Fs.files.has("out.csv")
  expect desk.editor().grid() == grid_of("10! 6* / 6* 6*")
  expect desk.read_after("! ").contains("R1, C1: 10 (shown)")
}

test "? opens the help, and keys don't reach the table until it's closed" {
  var desk = Desk.new()
  expect desk.read_after("?a").contains("Hide every small count") and desk.is_saved()
  expect not desk.read_after(each("?", "q", "\x1b")).contains("Hide every small count")
}
