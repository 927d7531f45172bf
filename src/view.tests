import file_details
import system { FakeDisk }
import ./audit { Policy }
import ./grid { Count, Grid, Mark }
import ./model { Action, Draft, Model }
import ./samples {
  NestedGrid, SmallGrid, Tiny, UpToThree, farms_and_mines, file_of, grid_of, marked_region,
  one_region, one_small_count, sheet_of, south_island, sum_by_chance, top_of_the_south,
  west_coast_extract,
}

pub const down = "\x1b[B"
pub const right = "\x1b[C"
pub const home = "\x1b[H"
pub const end = "\x1b[F"
pub const page_up = "\x1b[5~"
pub const page_down = "\x1b[6~"

with Fs, Disk, FileInfo, FileControl = FakeDisk.new()

// The program on a screen of its own.
pub type Desk { app: App, session: ui.Session }

pub fn Desk.new(start: Grid = grid_of(one_small_count), size: (Int, Int) = (80, 24)) -> Desk {
  Desk.opening(sheet_of(start).to_csv(), size)
}

pub fn Desk.opening(file: Str, size: (Int, Int) = (80, 24)) -> Desk {
  paths = Files { source: "table.csv", published: "out.csv", published_folder: "." }
  io.save(paths.source, file)
  Desk { app: App.new(paths.load(), paths), session: ui.Session.new(size) }
}

pub fn Desk.press(edit self, keys: Str) -> tui.Frame {
  @session.send_keys(keys, uses_alt: false)
  @session.render((edit provider) => with ui.View = edit provider { show(edit @app) })
}

// Returns the screen's text, with each run of spaces and line breaks as one space.
pub fn Desk.read_after(edit self, keys: Str) -> Text {
  @press(keys).text().words().list().join(" ")
}

// Returns the words of the question that's open, or "" if there's none.
pub fn Desk.question_after(edit self, keys: Str) -> Text {
  screen = @press(keys).text()
  inside = screen.lines().filter_map(line => line.split_text("│").get(1)).join(" ")
  expect screen.contains("Are you sure?") == not inside.is_empty()
  inside.words().list().join(" ").cut_text(" y yes").0
}

pub fn Desk.editor(self) -> read Editor { @app.editor }

pub fn Desk.is_saved(self) -> Bool { @app.is_saved() }

pub fn Desk.has_quit(self) -> Bool { @session.has_quit() }

pub fn Desk.table_on_disk(self) -> Sheet { @app.paths.load() }

pub fn Desk.published(self) -> Text { lines_in(@app.paths.published) }

// Returns the file with / between its lines.
pub fn lines_in(path: Path) -> Text {
  io.read_text(path).trim_prefix("\u{feff}").lines().join(" / ")
}

pub const quit_question = "You have unsaved changes. Quit and lose them?"
pub const save_question = "Another program has changed the table's file. Save over its changes?"

pub const edit_question =
  "Another program has changed the table's file. Export the table on the screen anyway?"

pub const mismatch_question = "The published file out.csv differs from the table on the screen, so that file and this extract together may give hidden counts away. Export anyway?"

pub const replace_question = "The published file out.csv already exists. Replace it?"

pub fn replace_extract_question(name: Str) -> Text {
  "The extract ./{name} already exists. Replace it?"
}

pub fn subtotal_question(kind: Str, name: Str) -> Text {
  "The {kind} {name} is the sum of other {kind}s, so it's a possible subtotal, and the ranges don't allow for it. Export anyway?"
}

test "export is blocked until nothing is red" {
  var desk = Desk.new()
  expect desk.read_after(each("e", " e", "am13\re", "aue")).contains("Not exported: some cells")
  expect not Fs.files.has("out.csv")

  expect desk.read_after("ae").contains("Exported to out.csv.")
  expect Fs.files["out.csv"].contains("R1,S,")
  expect desk.read_after(down).contains("Ready to export")
}

test "a published file is replaced only after a yes" {
  var desk = Desk.new()
  io.save("out.csv", "earlier")
  expect desk.question_after("ae") == replace_question
  _ = desk.press("n")
  expect Fs.files["out.csv"] == "earlier"
  expect desk.read_after("ey").contains("Exported")
    and Fs.files["out.csv"].contains("R1,S,90,S,102")
}

test "an export passes over another program's edit only after a yes" {
  var desk = Desk.opening(farms_and_mines)
  edited = farms_and_mines.replace("60", "60!")
  io.save("table.csv", edited)
  no = each("n", "\x1b")
  expect desk.question_after("e") == edit_question
  expect desk.question_after(no) == "" and not Fs.files.has("out.csv")
  expect desk.read_after("ey").contains("Exported")
  expect Fs.files["out.csv"].contains("\nOtago,60,70,130\r") and Fs.files["table.csv"] == edited
  expect desk.read_after("s").contains("Save over its changes?")

  io.save("out.csv", "earlier")
  expect desk.question_after(no + "e") == edit_question
  expect desk.question_after("y") == replace_question
  expect desk.question_after(no) == "" and Fs.files["out.csv"] == "earlier"

  expect desk.read_after(right + " e").contains("Not exported: some cells")
  expect desk.question_after("") == ""
  expect desk.read_after("ueyy").contains("Exported") and Fs.files["out.csv"] != "earlier"
}

test "an edit that's made while it asks about the published file is asked about too" {
  var desk = Desk.opening(farms_and_mines)
  io.save("out.csv", "earlier")
  expect desk.question_after("e") == replace_question
  io.save("table.csv", farms_and_mines.replace("60", "60!"))
  expect desk.question_after("y") == edit_question and desk.question_after("y") == replace_question
  expect Fs.files["out.csv"] == "earlier" and desk.read_after("y").contains("Exported")
}

test "nothing is exported if the table's file can't be checked for an edit" {
  var desk = Desk.opening(farms_and_mines)
  file_details.chmod("table.csv", 0o200)
  expect desk.read_after("e").contains("Not exported") and not Fs.files.has("out.csv")
}

test "my own save isn't taken for another program's edit" {
  var desk = Desk.opening(farms_and_mines)
  expect desk.read_after("!se").contains("Exported")
}

type Step =
  | export
  | save
  | yes
  | no
  | escape
  | interrupt
  | flag
  | edit_elsewhere
  | publish_elsewhere

test "whenever another program writes, an export needs its own yes to pass over that" (
  steps: List<Step>,
) {
  var desk = Desk.opening(farms_and_mines), question = desk.question_after("")
  var is_edited = false, may_pass = false, may_replace = false
  for step in steps.first_items(30) + [:export, :yes, :yes] {
    if step == :edit_elsewhere {
      io.save("table.csv", farms_and_mines.replace("60", "60!"))
      is_edited = true
    }

    if step == :publish_elsewhere { io.save("out.csv", "earlier") }
    if step == :yes and question == edit_question { may_pass = true }
    if step == :yes and question == replace_question { may_replace = true }
    keys = match step {
      :export => "e"
      :save => "s"
      :yes => "y"
      :no => "n"
      :escape => "\x1b"
      :interrupt => if desk.is_saved() { continue } else { "\x03" }
      :flag => "!"
      :edit_elsewhere | :publish_elsewhere => continue
    }

    if step == :yes and question == quit_question { return }
    before = Fs.files.get("out.csv")?.utf8_lossy()
    question = desk.question_after(keys)
    screen = desk.read_after("")
    if screen.contains("Exported") {
      expect (may_pass or not is_edited) and (may_replace or before is none)
    } else {
      expect Fs.files.get("out.csv")?.utf8_lossy() == before
    }

    if screen.contains("Saved") { is_edited = false }
    if question == "" { (may_pass, may_replace) = (false, false) }
  }
}

test "a red cell in another region blocks an extract, before anything is asked" {
  var desk = Desk.opening(file_of(top_of_the_south))
  if each(false, true) {
    io.save("table.csv", "edited")
    io.save("out-Top-of-the-South.csv", "earlier")
  }

  before = copy Fs.files
  text = desk.read_after(down + " " + right + " ")
  expect text.contains("Otago 7–7× 8–8×") and text.contains("2 red cells")
  expect desk.read_after("x").contains("move to a subtotal")
  expect desk.read_after(down + "x").contains("Not exported: some cells are still red.")
  expect Fs.files == before
}

test "an earlier extract is replaced only after a yes" {
  var desk = Desk.opening(file_of(south_island))
  _ = desk.press("x")
  before = copy Fs.files
  _ = desk.press(down + "\r25\r" + page_up)
  expect desk.question_after("x") == replace_extract_question("out-South-Island.csv")
  expect desk.question_after(each("n", "\x1b")) == "" and Fs.files == before
  expect desk.read_after("x" + each("", down) + "y").contains("Exported")
  extract = lines_in("out-South-Island.csv")
  expect extract.contains(" / Nelson,25,30,55 / ") and extract.ends_with(" / Total,115,150,265")
}

test "an extract passes over another program's edit only after a yes of its own" {
  var desk = Desk.opening(file_of(south_island))
  edited = file_of(south_island.replace("Grey,60", "Grey,60!"))
  io.save("table.csv", edited)
  expect desk.question_after(down.repeat(4) + "x") == edit_question
  expect desk.question_after("n") == "" and Fs.files.size == 1
  _ = desk.press("xy")
  expect lines_in("out-West-Coast.csv") == west_coast_extract

  expect desk.question_after("x") == edit_question
  expect desk.question_after("y") == replace_extract_question("out-West-Coast.csv")
  expect desk.read_after("y").contains("Exported") and desk.question_after("e") == edit_question
  expect Fs.files.size == 2 and Fs.files["table.csv"] == edited
}

test "an edit or a link that's made while it asks about an earlier extract is noticed" {
  var desk = Desk.opening(file_of(south_island))
  expect desk.question_after("xx") == replace_extract_question("out-South-Island.csv")
  if each(true, false) {
    io.save("table.csv", "edited")
    expect desk.question_after("y") == edit_question
  } else {
    file_details.make_symlink("out-South-Island.csv", "out.csv")
    expect desk.read_after("y")
      .contains("Not exported: the extract would overwrite the published file.")
  }
}

test "it doesn't offer to replace the table as if it were an earlier extract" {
  var desk = Desk.opening(file_of(south_island))
  file_details.make_hard_link("table.csv", "out-South-Island.csv")
  expect desk.read_after("x").contains("Not exported: the extract would overwrite your table.")
}

test "an extract that doesn't fit on the disk is reported" {
  var desk = Desk.opening(file_of(south_island))
  Fs.free_bytes = 0
  expect desk.read_after("x").contains(`Not exported: "./out-South-Island.csv": `)
    and Fs.files.size == 1
}

test "an extract that may not match the published file is written only after a yes" {
  var desk = Desk.opening(file_of(marked_region))
  expect desk.question_after("e") == "" and desk.published().contains("X,S,30,S,72")
  if each(false, true) { desk = Desk.opening(file_of(marked_region)) }
  before = copy Fs.files
  _ = desk.press("{right} {right} {down} {home}{right} {down}")
  expect desk.question_after("x") == mismatch_question
  expect desk.question_after("n") == "" and Fs.files == before
  expect desk.question_after("xy") == "" and Fs.files["out.csv"] == before["out.csv"]
  expect lines_in("out-Reg.csv")
    == "R,A,B,C,Total / X,S,S,40,72 / Y,S,S,60,150 / Total,42,80,100,222"
}

test "an extract asks nothing if the published file matches, or there's none" {
  var desk = Desk.opening(file_of(marked_region))
  expect desk.read_after(each("", "e") + down + down + "x").contains("Exported to ./out-Reg.csv.")
}

test "an export names an extract that no longer matches, and leaves it alone" {
  var desk = Desk.opening(file_of(one_region))
  expect desk.read_after("e{down}{down}xt10\raey")
    .contains("Exported to out.csv. 1 extract differs from it: ./out-Reg.csv.")
  expect desk.published().contains("X,S,S,37") and lines_in("out-Reg.csv").contains("X,7,30,37")
  expect desk.question_after("x") == replace_extract_question("out-Reg.csv")
  screen = desk.read_after("yey")
  expect screen.contains("Exported to out.csv.") and not screen.contains("extract")
}

// The first two subtotals share their extract's file.
const three_regions = "R,A,B,Total / X,7,30,37 / Y,40,50,90 / N/E,47,80,127 / Z,70,81,151 / N E,70,81,151 / V,8,21,29 / W,33,44,77 / S,41,65,106 / Total,158,226,384 / #subtotal,N/E,X,Y / #subtotal,N E,Z,Z / #subtotal,S,V,W"

table Region | first: Size | row: Size | file: Str {
  slashed    | 0           | 2         | "out-N-E.csv"
  spaced     | 3           | 4         | "out-N-E.csv"
  south      | 5           | 7         | "out-S.csv"
}

// This compares the files as a reader would, with no help from the program.
fn Region.disagrees(self) -> Bool {
  published = Fs.files.get("out.csv")?.utf8_lossy() else return false
  extract = Fs.files.get(@file)?.utf8_lossy() else return false
  lines = published.lines().map(line => "{line}")
  not Region.all.any(other => {
    totals = "Total," + (lines[other.row + 1].cut(',').1 else "")
    other.file == @file
      and extract.lines().join("\n")
        == ([lines[0]] + lines[other.first + 1..other.row + 1] + [totals]).join("\n")
  })
}

type Chore = export | extract(Region) | retype(Region) | flag(Region) | lose(Region) | undo | reopen

test "no export leaves two files that disagree without saying so" (chores: List<Chore>) {
  var desk = Desk.opening(file_of(three_regions))
  for at, chore in chores.first_items(20) + [:extract(:south), :export] {
    keys = match chore {
      :export => "e"
      :extract(region) => page_up + down.repeat(region.row) + "x"
      :retype(region) => page_up + down.repeat(region.first) + "\r{100 + at}\r"
      :flag(region) => page_up + down.repeat(region.first) + "!a"
      :lose(region) => {
        io.remove("./{region.file}")
        continue
      }
      :undo => "ua"
      :reopen => {
        desk = Desk.opening(file_of(three_regions))
        continue
      }
    }

    var questions = [desk.question_after(keys)].filter(question => question != "")
    while desk.question_after("") != "" { questions.push(desk.question_after("y")) }
    screen = desk.read_after("")
    expect screen.contains("Exported to") == (chore is :export | :extract(_))
    if chore is :extract(region) and region.disagrees() { expect questions.has(mismatch_question) }
    if chore == :export {
      differing = Region.all.filter(region => region.disagrees())
      expect screen.contains("extract") == not differing.is_empty()
      if differing.first() is some(first) {
        expect screen.contains(". {differing.size} extract") and screen.contains(first.file)
      }
    }
  }
}

fn make_unreadable(path: Path) {
  way = each(0..3)
  if way == 0 { return file_details.chmod(path, 0o200) }
  io.remove(path)
  if way == 1 { io.make_folders(path) } else { io.save(path, [0xff]) }
}

test "a published file or an extract that can't be read differs" {
  var desk = Desk.opening(file_of(one_region))
  _ = desk.press("e{down}{down}x")
  if each(true, false) {
    make_unreadable("out.csv")
    expect desk.question_after("x") == mismatch_question
  } else {
    make_unreadable("out-Reg.csv")
    expect desk.read_after("ey").contains("Exported to out.csv. 1 extract differs")
  }
}

test "a published file that changes while it asks about an earlier extract is asked about too" {
  var desk = Desk.opening(file_of(one_region))
  expect desk.question_after("e{down}{down}xx") == replace_extract_question("out-Reg.csv")
  io.save("out.csv", "earlier")
  expect desk.question_after("y") == mismatch_question
  expect desk.question_after("y") == replace_extract_question("out-Reg.csv")
  expect desk.read_after("y").contains("Exported")
}

test "an export asks about a row or a column that the totals may have counted twice" {
  (lines, kind, name) = each(
    (
      "R,A,B,Total / X,2*,30*,32 / Y,40,50,90 / North,42,80,122 / Z,7*,8*,15 / Total,91,168,259",
      "row",
      "North",
    ),
    (
      "R,A,B,AB,C,Total / X,2*,30,32,40*,104 / Y,40*,50,90,60*,240 / Total,42,80,122,100,344",
      "column",
      "AB",
    ),
  )
  var desk = Desk.opening(file_of(lines))
  expect desk.question_after("e") == subtotal_question(kind, name)
  expect desk.read_after("ns").contains("Saved") and not Fs.files.has("out.csv")
}

test "a sum by chance needs a yes for each export, until a count changes" {
  var desk = Desk.opening(file_of(sum_by_chance))
  expect desk.question_after("e") == subtotal_question("row", "Z")
  expect desk.question_after("y") == "" and desk.published() == sum_by_chance
  expect desk.question_after("e") == subtotal_question("row", "Z")
  expect desk.question_after("y") == replace_question
  expect desk.question_after("n{down}{down}\r51\re") == replace_question
  expect desk.published() == sum_by_chance and desk.read_after("y").contains("Exported")
}

test "any export asks about the first possible subtotal, if there is one" (
  sample: SmallGrid,
  nested: NestedGrid,
) {
  var start = each(sample.grid(), nested.grid())
  start.set_marks(start.cells(), :shown)
  ordinary = List.filled_by(start.rows, row => row).filter(row => start.outline.is_ordinary(row))
  expected = match model.possible_subtotal(ordinary.map(row => start.counts[row])) {
    none => ""
    some(("row", at)) => subtotal_question("row", "R{ordinary[at] + 1}")
    some((_, at)) => subtotal_question("column", "C{at + 1}")
  }

  var desk = Desk.opening(sheet_of(start, Policy { threshold: 1 }).to_csv())
  for keys in start.outline.subtotals().map(row => page_up + down.repeat(row) + "x") + ["e"] {
    before = Fs.files.size
    expect desk.question_after(keys) == expected and desk.question_after("n") == ""
    expect Fs.files.size == before + if expected == "" { 1 } else { 0 }
  }
}

test "an export's questions come in order, and a no to any of them writes nothing" {
  var desk = Desk.opening(
    file_of(sum_by_chance.replace(" / Total", " / Reg,50,80,130 / Total") + " / #subtotal,Reg,Z,Z")
  )
  for name in ["table.csv", "out.csv", "out-Reg.csv"] { io.save("./{name}", "other") }
  before = copy Fs.files
  key = each("e", "x")
  questions: List<Text> = if key == "e" {
    [edit_question, subtotal_question("row", "Z"), replace_question]
  } else {
    [
      edit_question,
      subtotal_question("row", "Z"),
      mismatch_question,
      replace_extract_question("out-Reg.csv"),
    ]
  }

  expect desk.question_after(page_down + key) == questions[0]
  yeses = each(0..questions.size)
  for question in questions[1..yeses + 1] { expect desk.question_after("y") == question }
  expect desk.question_after(each("n", "\x1b")) == "" and Fs.files == before
  expect desk.read_after(key + "y".repeat(questions.size)).contains("Exported")
}

fn own_table_notice(name: Str) -> Text {
  "Not exported: {name} looks like one of your tables, since it has a mark, a setting or a declaration."
}

test "an export refuses to replace another of my tables" {
  var desk = Desk.opening(file_of(one_region))
  (keys, name, shown) =
    each(("e", "out.csv", "out.csv"), ("{down}{down}x", "out-Reg.csv", "./out-Reg.csv"))
  io.save("./{name}", file_of(marked_region))
  expect desk.read_after(keys).contains(own_table_notice(shown))
  expect desk.question_after("") == "" and Fs.files[name] == file_of(marked_region)
}

test "a table with no marks or settings may be a published file, and is replaced after a yes" {
  var desk = Desk.opening(file_of(one_region))
  io.save("out.csv", file_of(sum_by_chance))
  expect desk.question_after("e") == replace_question
  expect desk.read_after("y").contains("Exported") and desk.published().contains("X,7,30,37")
}

test "no run of yeses replaces a table with any sign of my work, whenever it's put there" (
  sample: NestedGrid,
  place: u8,
) {
  set_time_limit(120s)
  var marked = sample.grid()
  marked.set_marks(marked.cells(), :shown)
  declared = sheet_of(marked).to_csv().replace("#threshold,6\r\n#margin,3\r\n", "")
  marked = Grid.new(marked.counts)
  plain = "{sheet_of(marked).to_csv().cut('#').0}"
  marked.set_mark(marked.cells()[place % marked.cells().size], each(:hidden, :flagged))
  other = each(
    sheet_of(sample.grid()).to_csv(),
    "{sheet_of(marked).to_csv().cut('#').0}",
    plain + each("#margin,3", " #threshold ,6,,"),
    declared,
  )
  if other == plain { return }

  var desk = Desk.opening(file_of(one_region))
  (keys, name) = each(("e", "out.csv"), ("{down}{down}x", "out-Reg.csv"))
  io.save("table.csv", "edited")
  io.save("./{name}", "earlier")
  (before, after) = each(("", keys), (keys, "y"), (keys + "y", "y"))
  _ = desk.press(before)
  io.save("./{name}", other)
  expect desk.read_after(after).contains("{name} looks like one of your tables")
  expect desk.question_after("") == "" and desk.question_after("yy") == ""
  expect Fs.files[name] == other
}

test "an export that's refused asks nothing, and neither does one that can't read what it would replace" {
  var desk = Desk.opening(file_of(sum_by_chance))
  io.save("2027.csv", file_of(marked_region))
  (target, mode, refusal) = each(
    ("table.csv", 0o600, "have to be different files"),
    ("2027.csv", 0o600, "out.csv looks like one of your tables"),
    ("2027.csv", 0o200, "access is denied"),
  )
  file_details.chmod("2027.csv", mode)
  file_details.make_symlink(if target == "table.csv" { "table.csv" } else { "2027.csv" }, "out.csv")
  before = copy Fs.files
  expect desk.read_after("e").contains(refusal)
    and desk.question_after("") == ""
    and Fs.files == before
}

test "an extract's name that's a link counts as differing, and isn't followed" {
  var desk = Desk.opening(file_of(one_region))
  _ = desk.press("{down}{down}x")
  io.rename("out-Reg.csv", "moved.csv")
  file_details.make_symlink("moved.csv", "out-Reg.csv")
  expect desk.read_after("e").contains("1 extract differs")
}
