// Exports that are blocked, are refused or fail.
import file_details
import io
import system { FakeDisk }
import /src/grid { Grid }
import /src/samples {
  NestedGrid, file_of, marked_region, one_region, sheet_of, south_island, sum_by_chance,
  top_of_the_south,
}
import /src/sheet_writer
import /src/view { Desk, down, replace_question, right }

with Fs, Disk, FileInfo, FileControl = FakeDisk.new()

test "export is blocked until nothing is red" {
  var desk = Desk.new()
  expect desk.read_after(each("e", " e", "am13\re", "aue")).contains("Not exported: some cells")
  expect not Fs.files.has("out.csv")

  expect desk.read_after("ae").contains("Exported to out.csv.")
  expect Fs.files["out.csv"].contains("R1,S,")
  expect desk.read_after(down).contains("Ready to export")
}

test "a red cell in another region blocks an extract, before anything is asked" {
  var desk = Desk.opening(file_of(top_of_the_south))
  if each(false, true) {
    io.save("table.csv", "edited")
    io.save("out-Top-of-the-South.csv", "earlier")
  }

  before = copy Fs.files
  text = desk.read_after(down + " " + right + " ")
  expect text.contains("Otago 7–7× 8–8×") and text.contains("2 red cells")
  expect desk.read_after("x").contains("move to a subtotal")
  expect desk.read_after(down + "x").contains("Not exported: some cells are still red.")
  expect Fs.files == before
}

test "it doesn't offer to replace the table as if it were an earlier extract" {
  var desk = Desk.opening(file_of(south_island))
  file_details.make_hard_link("table.csv", "out-South-Island.csv")
  expect desk.read_after("x").contains("Not exported: the extract would overwrite your table.")
}

test "an extract is refused while the published file's name is a broken link" {
  file_details.make_symlink("missing.csv", "out.csv")
  var desk = Desk.opening(file_of(one_region))
  before = copy Fs.files
  expect desk.read_after("{down}{down}x").contains(
    "Not exported: the published file's name is a broken link, which could lead to the extract."
  )
  expect Fs.files == before
}

fn own_table_notice(name: Str) -> Text {
  "Not exported: {name} looks like one of your tables, since it has a mark, a setting or a declaration."
}

test "an export refuses to replace another of my tables" {
  var desk = Desk.opening(file_of(one_region))
  (keys, name, shown) =
    each(("e", "out.csv", "out.csv"), ("{down}{down}x", "out-Reg.csv", "./out-Reg.csv"))
  io.save("./{name}", file_of(marked_region))
  expect desk.read_after(keys).contains(own_table_notice(shown))
  expect desk.question_after("") == "" and Fs.files[name] == file_of(marked_region)
}

test "a table with no marks or settings may be a published file, and is replaced after a yes" {
  var desk = Desk.opening(file_of(one_region))
  io.save("out.csv", file_of(sum_by_chance))
  expect desk.question_after("e") == replace_question
  expect desk.read_after("y").contains("Exported") and desk.published().contains("X,7,30,37")
}

test "no run of yeses replaces a table with any sign of my work, whenever it's put there" (
  sample: NestedGrid,
  place: u8,
) {
  set_time_limit(120s)
  var marked = sample.grid()
  marked.set_marks(marked.cells(), :shown)
  declared = sheet_writer.to_csv(sheet_of(marked)).replace("#threshold,6\r\n#margin,3\r\n", "")
  marked = Grid.new(marked.counts)
  plain = "{sheet_writer.to_csv(sheet_of(marked)).cut('#').0}"
  marked.set_mark(marked.cells()[place % marked.cells().size], each(:hidden, :flagged))
  other = each(
    sheet_writer.to_csv(sheet_of(sample.grid())),
    "{sheet_writer.to_csv(sheet_of(marked)).cut('#').0}",
    plain + each("#margin,3", " #threshold ,6,,"),
    declared,
  )
  if other == plain { return }

  var desk = Desk.opening(file_of(one_region))
  (keys, name) = each(("e", "out.csv"), ("{down}{down}x", "out-Reg.csv"))
  io.save("table.csv", "edited")
  io.save("./{name}", "earlier")
  (before, after) = each(("", keys), (keys, "y"), (keys + "y", "y"))
  _ = desk.press(before)
  io.save("./{name}", other)
  expect desk.read_after(after).contains("{name} looks like one of your tables")
  expect desk.question_after("") == "" and desk.question_after("yy") == ""
  expect Fs.files[name] == other
}

test "an export that's refused asks nothing, and neither does one that can't read what it would replace" {
  var desk = Desk.opening(file_of(sum_by_chance))
  io.save("2027.csv", file_of(marked_region))
  (target, mode, refusal) = each(
    ("table.csv", 0o600, "have to be different files"),
    ("2027.csv", 0o600, "out.csv looks like one of your tables"),
    ("2027.csv", 0o200, "access is denied"),
  )
  file_details.chmod("2027.csv", mode)
  file_details.make_symlink(if target == "table.csv" { "table.csv" } else { "2027.csv" }, "out.csv")
  before = copy Fs.files
  expect desk.read_after("e").contains(refusal)
    and desk.question_after("") == ""
    and Fs.files == before
}

test "an extract that doesn't fit on the disk is reported" {
  var desk = Desk.opening(file_of(south_island))
  Fs.free_bytes = 0
  expect desk.read_after("x").contains(`Not exported: "./out-South-Island.csv": `)
    and Fs.files.size == 1
}
