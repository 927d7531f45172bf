// Saving the table, and quitting with changes that are unsaved.
import file_details
import io
import system { FakeDisk }
import /src/samples {
  farms_and_mines, file_of, grid_of, one_region, one_small_count, sheet_of, sum_by_chance,
}
import /src/view { Desk, quit_question, save_question }

with Fs, Disk, FileInfo, FileControl = FakeDisk.new()

test "another program's edit is saved over only after a yes" {
  var desk = Desk.new()
  edited = each(",A,Total\nX,1,1\nTotal,1,1", "not a table")
  io.save("table.csv", edited)
  expect desk.question_after("am4\rs") == save_question and Fs.files["table.csv"] == edited
  expect desk.read_after("y").contains("Saved") and desk.table_on_disk() == desk.editor().sheet()
}

test "a full disk is reported" {
  var desk = Desk.new()
  Fs.free_bytes = 0
  expect desk.read_after("ae").contains("Not exported") and not Fs.files.has("out.csv")
  expect desk.read_after("s").contains("Not saved") and not desk.is_saved()
  expect desk.table_on_disk() == sheet_of(grid_of(one_small_count))
}

fn mode_of(path: Path) -> Int? { file_details.metadata(path, follow: true)?.mode }

test "a table's file that a save creates is private, and one that exists keeps its mode" {
  var desk = Desk.opening(farms_and_mines)
  file_details.chmod("table.csv", 0o600)
  io.rename("table.csv", "moved.csv")
  expect desk.read_after("s").contains("Saved") and mode_of("table.csv") == 0o600
  expect desk.read_after("e").contains("Exported") and mode_of("out.csv") == 0o644
  file_details.chmod("table.csv", 0o640)
  expect desk.read_after("!s").contains("Saved") and mode_of("table.csv") == 0o640
}

test "quitting asks first if there are unsaved changes" {
  var desk = Desk.new()
  expect desk.question_after(each(" q", " \x03", " m\x03")) == quit_question
  expect desk.read_after("n").contains("(unsaved)") and not desk.has_quit()
  _ = desk.press(each("qy", "sq", "uq", "\x03\x03y"))
  expect desk.has_quit()
}

test "undoing a saved change leaves the table unsaved, until it's made again" {
  var desk = Desk.opening(file_of(one_region))
  expect desk.read_after("!su").contains("(unsaved)") and desk.question_after("q") == quit_question
  expect not desk.read_after("n!").contains("(unsaved)")
  expect desk.question_after("q") == "" and desk.has_quit()
}

test "Ctrl-C quits at once if all is saved, and otherwise only asks" {
  var saved = Desk.opening(file_of(one_region)), changed = Desk.opening(file_of(one_region))
  expect saved.question_after("\x03") == "" and saved.has_quit()
  expect changed.question_after("!\x03\x03\x03") == quit_question and not changed.has_quit()
  _ = changed.press("y")
  expect changed.has_quit()
}

test "with unsaved changes, no key but y quits, whatever is open and however often it's pressed" {
  var desk = Desk.opening(file_of(sum_by_chance))
  _ = desk.press("m4\r" + each("", "?", "m", "e", "q", "\x03"))
  key = "{Char(u8(each(0..128)))}"
  if key == "y" { return }
  _ = desk.press(key.repeat(3))
  expect not desk.has_quit()
}
