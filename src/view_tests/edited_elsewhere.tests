// Exporting after another program has changed the table's file.
import file_details
import io
import system { FakeDisk }
import /src/samples { farms_and_mines, file_of, one_region, south_island, west_coast_extract }
import /src/view {
  Desk, down, edit_question, lines_in, quit_question, replace_extract_question, replace_question,
  right,
}

with Fs, Disk, FileInfo, FileControl = FakeDisk.new()

test "an export passes over another program's edit only after a yes" {
  var desk = Desk.opening(farms_and_mines)
  edited = farms_and_mines.replace("60", "60!")
  io.save("table.csv", edited)
  no = each("n", "\x1b")
  expect desk.question_after("e") == edit_question
  expect desk.question_after(no) == "" and not Fs.files.has("out.csv")
  expect desk.read_after("ey").contains("Exported")
  expect Fs.files["out.csv"].contains("\nOtago,60,70,130\r") and Fs.files["table.csv"] == edited
  expect desk.read_after("s").contains("Save over its changes?")

  io.save("out.csv", "earlier")
  expect desk.question_after(no + "e") == edit_question
  expect desk.question_after("y") == replace_question
  expect desk.question_after(no) == "" and Fs.files["out.csv"] == "earlier"

  expect desk.read_after(right + " e").contains("Not exported: some cells")
  expect desk.question_after("") == ""
  expect desk.read_after("ueyy").contains("Exported") and Fs.files["out.csv"] != "earlier"
}

test "an extract passes over another program's edit only after a yes of its own" {
  var desk = Desk.opening(file_of(south_island))
  edited = file_of(south_island.replace("Grey,60", "Grey,60!"))
  io.save("table.csv", edited)
  expect desk.question_after(down.repeat(4) + "x") == edit_question
  expect desk.question_after("n") == "" and Fs.files.size == 1
  _ = desk.press("xy")
  expect lines_in("out-West-Coast.csv") == west_coast_extract

  expect desk.question_after("x") == edit_question
  expect desk.question_after("y") == replace_extract_question("out-West-Coast.csv")
  expect desk.read_after("y").contains("Exported") and desk.question_after("e") == edit_question
  expect Fs.files.size == 2 and Fs.files["table.csv"] == edited
}

test "my own save isn't taken for another program's edit" {
  var desk = Desk.opening(farms_and_mines)
  expect desk.read_after("!se").contains("Exported")
}

test "the same table, written another way, isn't taken for an edit" {
  var desk = Desk.opening(file_of(one_region))
  io.save("table.csv", file_of(one_region.replace("X,7", "X, 7") + " / #margin,3"))
  expect desk.read_after("e").contains("Exported") and desk.read_after("s").contains("Saved")
}

test "nothing is exported if the table's file can't be checked for an edit" {
  var desk = Desk.opening(farms_and_mines)
  file_details.chmod("table.csv", 0o200)
  expect desk.read_after("e").contains("Not exported") and not Fs.files.has("out.csv")
}

test "an edit that's made while it asks about the published file is asked about too" {
  var desk = Desk.opening(farms_and_mines)
  io.save("out.csv", "earlier")
  expect desk.question_after("e") == replace_question
  io.save("table.csv", farms_and_mines.replace("60", "60!"))
  expect desk.question_after("y") == edit_question and desk.question_after("y") == replace_question
  expect Fs.files["out.csv"] == "earlier" and desk.read_after("y").contains("Exported")
}

test "an edit or a link that's made while it asks about an earlier extract is noticed" {
  var desk = Desk.opening(file_of(south_island))
  expect desk.question_after("xx") == replace_extract_question("out-South-Island.csv")
  if each(true, false) {
    io.save("table.csv", "edited")
    expect desk.question_after("y") == edit_question
  } else {
    file_details.make_symlink("out-South-Island.csv", "out.csv")
    expect desk.read_after("y")
      .contains("Not exported: the extract would overwrite the published file.")
  }
}

type Step =
  | export
  | save
  | yes
  | no
  | escape
  | interrupt
  | flag
  | edit_elsewhere
  | publish_elsewhere

test "whenever another program writes, an export needs its own yes to pass over that" (
  steps: List<Step>,
) {
  var desk = Desk.opening(farms_and_mines), question = desk.question_after("")
  var is_edited = false, may_pass = false, may_replace = false
  for step in steps.first_items(30) + [:export, :yes, :yes] {
    if step == :edit_elsewhere {
      io.save("table.csv", farms_and_mines.replace("60", "60!"))
      is_edited = true
    }

    if step == :publish_elsewhere { io.save("out.csv", "earlier") }
    if step == :yes and question == edit_question { may_pass = true }
    if step == :yes and question == replace_question { may_replace = true }
    keys = match step {
      :export => "e"
      :save => "s"
      :yes => "y"
      :no => "n"
      :escape => "\x1b"
      :interrupt => if desk.is_saved() { continue } else { "\x03" }
      :flag => "!"
      :edit_elsewhere | :publish_elsewhere => continue
    }

    if step == :yes and question == quit_question { return }
    before = Fs.files.get("out.csv")?.utf8_lossy()
    question = desk.question_after(keys)
    screen = desk.read_after("")
    if screen.contains("Exported") {
      expect (may_pass or not is_edited) and (may_replace or before is none)
    } else {
      expect Fs.files.get("out.csv")?.utf8_lossy() == before
    }

    if screen.contains("Saved") { is_edited = false }
    if question == "" { (may_pass, may_replace) = (false, false) }
  }
}
