// What she is asked and told when the published file and an extract disagree.
import file_details
import io
import system { FakeDisk }
import /src/samples { file_of, marked_region, one_region, south_island }
import /src/view {
  Desk, down, home, lines_in, mismatch_question, page_up, replace_extract_question, right,
}

with Fs, Disk, FileInfo, FileControl = FakeDisk.new()

test "an extract that may not match the published file is written only after a yes" {
  var desk = Desk.opening(file_of(marked_region))
  expect desk.question_after("e") == "" and desk.published().contains("X,S,30,S,72")
  if each(false, true) { desk = Desk.opening(file_of(marked_region)) }
  before = copy Fs.files
  _ = desk.press("{right} {right} {down} {home}{right} {down}")
  expect desk.question_after("x") == mismatch_question
  expect desk.question_after("n") == "" and Fs.files == before
  expect desk.question_after("xy") == "" and Fs.files["out.csv"] == before["out.csv"]
  expect lines_in("out-Reg.csv")
    == "R,A,B,C,Total / X,S,S,40,72 / Y,S,S,60,150 / Total,42,80,100,222"
}

test "an extract asks nothing if the published file matches, or there's none" {
  var desk = Desk.opening(file_of(marked_region))
  expect desk.read_after(each("", "e") + down + down + "x").contains("Exported to ./out-Reg.csv.")
}

test "the published file differs by its bytes, and not by the margin that it was written for" {
  var desk = Desk.opening(file_of(one_region))
  _ = desk.press("em9\r")
  is_altered = each(false, true)
  if is_altered {
    io.save("out.csv", io.read_text("out.csv").replace("\r", ""))
  }

  expect desk.question_after("{down}{down}x") == if is_altered { mismatch_question } else { "" }
  expect Fs.files.has("out-Reg.csv") == not is_altered
}

test "a published file that changes while it asks about an earlier extract is asked about too" {
  var desk = Desk.opening(file_of(one_region))
  expect desk.question_after("e{down}{down}xx") == replace_extract_question("out-Reg.csv")
  io.save("out.csv", "earlier")
  expect desk.question_after("y") == mismatch_question
  expect desk.question_after("y") == replace_extract_question("out-Reg.csv")
  expect desk.read_after("y").contains("Exported")
}

test "an export names an extract that no longer matches, and leaves it alone" {
  var desk = Desk.opening(file_of(one_region))
  expect desk.read_after("e{down}{down}xt10\raey")
    .contains("Exported to out.csv. 1 extract differs from it: ./out-Reg.csv.")
  expect desk.published().contains("X,S,S,37") and lines_in("out-Reg.csv").contains("X,7,30,37")
  expect desk.question_after("x") == replace_extract_question("out-Reg.csv")
  screen = desk.read_after("yey")
  expect screen.contains("Exported to out.csv.") and not screen.contains("extract")
}

test "an edit makes the extract of each subtotal that holds it differ, until it's undone" {
  var desk = Desk.opening(file_of(south_island))
  _ = desk.press("ex" + down.repeat(4) + "x")
  expect desk.read_after("{page_up}{down}{down}\r31\rey")
    .contains("2 extracts differ from it, and the first is ./out-South-Island.csv.")
  screen = desk.read_after("uey")
  expect screen.contains("Exported to out.csv.") and not screen.contains("extract")
}

fn make_unreadable(path: Path) {
  way = each(0..3)
  if way == 0 { return file_details.chmod(path, 0o200) }
  io.remove(path)
  if way == 1 { io.make_folders(path) } else { io.save(path, [0xff]) }
}

test "a published file or an extract that can't be read differs" {
  var desk = Desk.opening(file_of(one_region))
  _ = desk.press("e{down}{down}x")
  if each(true, false) {
    make_unreadable("out.csv")
    expect desk.question_after("x") == mismatch_question
  } else {
    make_unreadable("out-Reg.csv")
    expect desk.read_after("ey").contains("Exported to out.csv. 1 extract differs")
  }
}

test "an extract's name that's a link counts as differing, and isn't followed" {
  var desk = Desk.opening(file_of(one_region))
  _ = desk.press("{down}{down}x")
  io.rename("out-Reg.csv", "moved.csv")
  file_details.make_symlink("moved.csv", "out-Reg.csv")
  expect desk.read_after("e").contains("1 extract differs")
}

// The first two subtotals share their extract's file.
const three_regions = "R,A,B,Total / X,7,30,37 / Y,40,50,90 / N/E,47,80,127 / Z,70,81,151 / N E,70,81,151 / V,8,21,29 / W,33,44,77 / S,41,65,106 / Total,158,226,384 / #subtotal,N/E,X,Y / #subtotal,N E,Z,Z / #subtotal,S,V,W"

table Region | first: Size | row: Size | file: Str {
  slashed    | 0           | 2         | "out-N-E.csv"
  spaced     | 3           | 4         | "out-N-E.csv"
  south      | 5           | 7         | "out-S.csv"
}

// This compares the files as a reader would, with no help from the program.
fn Region.disagrees(self) -> Bool {
  published = Fs.files.get("out.csv")?.utf8_lossy() else return false
  extract = Fs.files.get(@file)?.utf8_lossy() else return false
  lines = published.lines().map(line => "{line}")
  not Region.all.any(other => {
    totals = "Total," + (lines[other.row + 1].cut(',').1 else "")
    other.file == @file
      and extract.lines().join("\n")
        == ([lines[0]] + lines[other.first + 1..other.row + 1] + [totals]).join("\n")
  })
}

type Chore = export | extract(Region) | retype(Region) | flag(Region) | lose(Region) | undo | reopen

test "no export leaves two files that disagree without saying so" (chores: List<Chore>) {
  var desk = Desk.opening(file_of(three_regions))
  for at, chore in chores.first_items(20) + [:extract(:south), :export] {
    keys = match chore {
      :export => "e"
      :extract(region) => page_up + down.repeat(region.row) + "x"
      :retype(region) => page_up + down.repeat(region.first) + "\r{100 + at}\r"
      :flag(region) => page_up + down.repeat(region.first) + "!a"
      :lose(region) => {
        io.remove("./{region.file}")
        continue
      }
      :undo => "ua"
      :reopen => {
        desk = Desk.opening(file_of(three_regions))
        continue
      }
    }

    var questions = [desk.question_after(keys)].filter(question => question != "")
    while desk.question_after("") != "" { questions.push(desk.question_after("y")) }
    screen = desk.read_after("")
    expect screen.contains("Exported to") == (chore is :export | :extract(_))
    if chore is :extract(region) and region.disagrees() { expect questions.has(mismatch_question) }
    if chore == :export {
      differing = Region.all.filter(region => region.disagrees())
      expect screen.contains("extract") == not differing.is_empty()
      if differing.first() is some(first) {
        expect screen.contains(". {differing.size} extract") and screen.contains(first.file)
      }
    }
  }
}
