// An export's questions: their order, replacing a file, and possible subtotals.
import io
import system { FakeDisk }
import /src/audit { Policy }
import /src/model
import /src/samples { NestedGrid, SmallGrid, file_of, sheet_of, south_island, sum_by_chance }
import /src/sheet_writer
import /src/view {
  Desk, down, edit_question, lines_in, mismatch_question, page_down, page_up, quit_question,
  replace_extract_question, replace_question, right, subtotal_question,
}

with Fs, Disk, FileInfo, FileControl = FakeDisk.new()

test "an export's questions come in order, and a no to any of them writes nothing" {
  var desk = Desk.opening(
    file_of(sum_by_chance.replace(" / Total", " / Reg,50,80,130 / Total") + " / #subtotal,Reg,Z,Z")
  )
  for name in ["table.csv", "out.csv", "out-Reg.csv"] { io.save("./{name}", "other") }
  before = copy Fs.files
  key = each("e", "x")
  questions: List<Text> = if key == "e" {
    [edit_question, subtotal_question("row", "Z"), replace_question]
  } else {
    [
      edit_question,
      subtotal_question("row", "Z"),
      mismatch_question,
      replace_extract_question("out-Reg.csv"),
    ]
  }

  expect desk.question_after(page_down + key) == questions[0]
  yeses = each(0..questions.size)
  for question in questions[1..yeses + 1] { expect desk.question_after("y") == question }
  expect desk.question_after(each("n", "\x1b")) == "" and Fs.files == before
  expect desk.read_after(key + "y".repeat(questions.size)).contains("Exported")
}

test "a published file is replaced only after a yes" {
  var desk = Desk.new()
  io.save("out.csv", "earlier")
  expect desk.question_after("ae") == replace_question
  _ = desk.press("n")
  expect Fs.files["out.csv"] == "earlier"
  expect desk.read_after("ey").contains("Exported")
    and Fs.files["out.csv"].contains("R1,S,90,S,102")
}

test "an earlier extract is replaced only after a yes" {
  var desk = Desk.opening(file_of(south_island))
  _ = desk.press("x")
  before = copy Fs.files
  _ = desk.press(down + "\r25\r" + page_up)
  expect desk.question_after("x") == replace_extract_question("out-South-Island.csv")
  expect desk.question_after(each("n", "\x1b")) == "" and Fs.files == before
  expect desk.read_after("x" + each("", down) + "y").contains("Exported")
  extract = lines_in("out-South-Island.csv")
  expect extract.contains(" / Nelson,25,30,55 / ") and extract.ends_with(" / Total,115,150,265")
}

test "an export asks about a row or a column that the totals may have counted twice" {
  (lines, kind, name) = each(
    (
      "R,A,B,Total / X,2*,30*,32 / Y,40,50,90 / North,42,80,122 / Z,7*,8*,15 / Total,91,168,259",
      "row",
      "North",
    ),
    (
      "R,A,B,AB,C,Total / X,2*,30,32,40*,104 / Y,40*,50,90,60*,240 / Total,42,80,122,100,344",
      "column",
      "AB",
    ),
  )
  var desk = Desk.opening(file_of(lines))
  expect desk.question_after("e") == subtotal_question(kind, name)
  expect desk.read_after("ns").contains("Saved") and not Fs.files.has("out.csv")
}

test "a sum by chance needs a yes for each export, until a count changes" {
  var desk = Desk.opening(file_of(sum_by_chance))
  expect desk.question_after("e") == subtotal_question("row", "Z")
  expect desk.question_after("y") == "" and desk.published() == sum_by_chance
  expect desk.question_after("e") == subtotal_question("row", "Z")
  expect desk.question_after("y") == replace_question
  expect desk.question_after("n{down}{down}\r51\re") == replace_question
  expect desk.published() == sum_by_chance and desk.read_after("y").contains("Exported")
}

const row_and_column_sums =
  "R,A,B,AB,Total / X,10,20,30,60 / Y,30,50,80,160 / XY,40,70,110,220 / Total,80,140,220,440"

test "a row is asked about before a column" {
  var desk = Desk.opening(file_of(row_and_column_sums))
  expect desk.question_after("e") == subtotal_question("row", "XY")
  _ = desk.press("n{down}{down}\r41\r{right}{right}\r111\r")
  expect desk.question_after("e") == subtotal_question("column", "AB")
  expect desk.question_after("y") == "" and desk.published().contains(" / XY,41,70,111,222 / ")
}

test "Ctrl-C drops an export's question, so a later yes writes nothing" {
  var desk = Desk.opening(file_of(row_and_column_sums))
  expect desk.question_after("m4\re") == subtotal_question("row", "XY")
  expect desk.question_after("\x03") == quit_question
  expect desk.question_after("n") == "" and desk.question_after("y") == ""
  expect Fs.files.keys() == ["table.csv"] and not desk.has_quit()
}

test "any export asks about the first possible subtotal, if there is one" (
  sample: SmallGrid,
  nested: NestedGrid,
) {
  var start = each(sample.grid(), nested.grid())
  start.set_marks(start.cells(), :shown)
  ordinary = List.filled_by(start.rows, row => row).filter(row => start.outline.is_ordinary(row))
  expected = match model.possible_subtotal(ordinary.map(row => start.counts[row])) {
    none => ""
    some(("row", at)) => subtotal_question("row", "R{ordinary[at] + 1}")
    some((_, at)) => subtotal_question("column", "C{at + 1}")
  }

  var desk = Desk.opening(sheet_writer.to_csv(sheet_of(start, Policy { threshold: 1 })))
  for keys in start.outline.subtotals().map(row => page_up + down.repeat(row) + "x") + ["e"] {
    before = Fs.files.size
    expect desk.question_after(keys) == expected and desk.question_after("n") == ""
    expect Fs.files.size == before + if expected == "" { 1 } else { 0 }
  }
}
