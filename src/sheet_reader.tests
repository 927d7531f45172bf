import ./audit { Policy, Positive }
import ./samples { SmallGrid, grid_of, refusal_of, sheet_of }
import ./sheet_writer

const both_missing = "the Total row and column are missing. Take the totals from the source data, since adding up the lines would count any subtotal twice"

test "names, counts, marks and settings are read" {
  sheet = parse(
    "Region,Mining,\"Gas, water\",Total\nManawatū, 2* ,10,12\n,,\nOtago,7!,0,7\nTotal,9,10,19\n#margin,4,\n"
  )
  expect sheet.header() == ["Region", "Mining", "Gas, water", "Total"]
  expect sheet.row_names == ["Manawatū", "Otago"]
  expect sheet.grid == grid_of("2* 10 / 7! 0")
  expect sheet.policy == Policy { threshold: 6, margin: 4 }
}

test "totals are checked, and not taken for counts" {
  text = each(
    ",A,B,TOTAL\nX,1,2,3\nTotal,1,2,3",
    ",A,B,Total\nX,1,2,3\nTotal NZ,1,2,3",
    ",A,B,Total\nX,1,2,3\nGrand Total,1,2,3",
  )
  expect parse(text).grid == grid_of("1 2")
}

test "a total is known by its other usual names, but not by part of a word" {
  name = each("New Zealand", "All regions", "Total, all regions", "NZ (total)")
  expect parse(",A,Total\nTotalisators,1,1\n\"{name}\",1,1").row_names == ["Totalisators"]
}

test "a footnote's mark or an odd space doesn't disguise a total" {
  name = each(
    "Total*",
    "Total¹",
    "[Total]",
    "total_count",
    "Grand\u{a0}total",
    "New Zealand\u{a0}",
    "Subtotals",
  )
  expect parse(",A,B,{name}\nX,1,2,3\nTotal,1,2,3").column_names == ["A", "B"]
  expect refusal_of(",A,Total\nX,1,1\n{name},1,1\nY,2,2\nTotal,4,4").contains("looks like a total")
}

test "a total that's wrong, hidden or in the middle is refused" {
  expect refusal_of(",A,B,Total\nX,1,2,4\nTotal,1,2,3")
    == `X, Total: expected the total 3, but found "4"`
  expect refusal_of(",A,B,Total\nX,1,2,3\nTotal,1*,2,3")
    == `Total, A: expected the total 1, but found "1*"`
  expect refusal_of(",A,Total\nX,1,1\nTotal North,1,1\nY,2,2\nTotal,4,4")
    .starts_with("Total North looks like a total")
}

test "a cell that isn't a whole count is named" {
  field = each("", "-1", "1.5", "S", "*", "2*!", "\"1,200\"", "9223372036854775808")
  expect refusal_of(",A,B\nX,1,{field}") == "X, B: expected a whole count, in digits only"
}

test "a file that isn't a table is refused" {
  expect refusal_of("") == "the table is empty"
  expect refusal_of(each(",A", "R;A\nX;1", ",Total\nX,1")).starts_with("the table needs a header")
  expect refusal_of(",A,B\nX,1") == "the header has 3 fields, but X has 2"
  expect refusal_of(",A\nX,1\n#margin,0") == "#margin needs a whole number of 1 or more"
  expect refusal_of(",A,B\nX,1,9223372036854775807") == "the counts are too large to add up"
  expect refusal_of(",A\nX,\"1").contains("line 2")
}

test "a setting that could be read in two ways is refused" {
  key = each("#margin", "#threshold")
  expect refusal_of(",A,B\nX,1,2\n{key},1,000") == "{key} needs a whole number of 1 or more"
  expect refusal_of("{key},20\n,A\nX,1\n{key},3") == "{key} is given more than once"
}

test "what's saved is read back" (sample: SmallGrid, policy: Policy, name: Text) {
  small = sample.grid()
  sheet = Sheet {
    corner: "<{name}",
    row_names: List.filled_by(small.rows, row => if is_total(name) {
      "R{row}"
    } else {
      "{name} {row}"
    }),
    column_names: List.filled_by(small.columns, column => " \"{column}\",\n"),
    grid: small,
    policy,
  }

  expect parse(sheet_writer.to_csv(sheet)) == sheet
}

test "a count of any size is read back with its mark" (count: Count, mark: Mark) {
  var wide = Grid.new([[count, Int.max_value() - count]])
  wide.set_mark(Position { row: 0, column: 0 }, mark)
  expect parse(sheet_writer.to_csv(sheet_of(wide))) == sheet_of(wide)
}

test "any file is either refused, or read and saved without loss" (picks: List<u8>) {
  pieces = [",", ",", "\n", "1", "0", "*", "Total", "\"", "#margin", "\nX,1,2"]
  noise = picks.map(pick => pieces[pick % pieces.size]).join("")
  whole = ",A,B,Total\nX,1,2,3\nTotal,1,2,3\n"
  at = each(0..=whole.size)
  text = each(",A,B" + noise, whole[..at] + noise + whole[at..])
  sheet = parse(text) catch _ { return }
  expect parse(sheet_writer.to_csv(sheet)) == sheet
}

test "a total or a subtotal under another name isn't taken for counts" {
  expect refusal_of(",Mining,Retail,All industries*\nGisborne,2,0,2\nOtago,70,20,90")
    == "{both_missing}. All industries* is the sum of other columns, so it's a possible subtotal to remove"
  expect refusal_of(",Mining,Retail\nGisborne,2,10\nAuckland,0,50\nNorth Island,2,60\nOtago,70,80")
    .starts_with("{both_missing}. North Island is the sum of other rows,")
  expect refusal_of(",Mining,Sum\nGisborne,2,2\nOtago,70,70").contains(". Sum is the sum of")
}

type Line = [u32; 3]
type Members = List<[u8; 3]> where it.size >= 2
type SumPlace = before_members | after_members | at_end

fn line_of(count: fn(Int) -> Int) -> Line { [u32(count(0)), u32(count(1)), u32(count(2))] }

// Line 0 is named L0, and so on. They're the table's rows, or else its columns.
fn table_of(lines: [Line], are_rows: Bool) -> Text {
  var records: List<Record> = [["", "A", "B", "C"]]
  for at, [a, b, c] in lines { records.push(["L{at}", "{a}", "{b}", "{c}"]) }
  if not are_rows {
    records = List.filled_by(4, at => records.map(record => record[at]))
  }

  records.map(record => record.join(",")).join("\n")
}

test "a table that counts a group of rows or columns twice is refused" (
  before: List<Line>,
  group: Members,
  after: List<Line>,
  place: SumPlace,
  are_rows: Bool,
) {
  members = group.map(line => line_of(at => line[at]))
  sum = line_of(at => members.sum(line => Int(line[at])))
  if sum == [0, 0, 0] { return }
  (above, below) = match place {
    :before_members => (before, members + after)
    :after_members => (before + members, after)
    :at_end => (members + after, List<Line>())
  }

  expect refusal_of(table_of(above + [sum] + below, are_rows))
    .contains(". L{above.size} is the sum of other")
}

test "a subtotal is named if the totals are wrong or missing, and the file opens without it" {
  top = "Region,Farms,Mines,Total\nNelson,2,30,32\nTasman,40,50,90\n"
  (sum, rest) = ("Top of the South,42,80,122\n", "Otago,7,8,15\nSouthland,60,70,130\n")
  totals = "Total,109,158,267"
  hint = ". Top of the South is the sum of other rows, so it's a possible subtotal to remove, or to declare with a #subtotal line"
  expect refusal_of(top + sum + rest + totals)
    == `Total, Farms: expected the total 151, but found "109"` + hint
  expect refusal_of(top + sum + rest) == both_missing.replace("and column are", "is") + hint
  expect refusal_of(top + rest + totals) == "accepted"
}

test "a total's name in the middle doesn't hide that the totals are missing" {
  expect refusal_of(",A,B\nX,1,2\nSubtotal,7,7\nY,3,4")
    == "Subtotal looks like a total, and only the last row or column may be one. If it's a subtotal, you can declare it with a #subtotal line. {both_missing}"
}

test "a row that adds up others by chance is accepted once the file has its totals" {
  expect parse(",A,B,Total\nX,1,2,3\nY,3,4,7\nZ,4,6,10\nTotal,8,12,20").grid
    == grid_of("1 2 / 3 4 / 4 6")
}

test "zeros, twins, a near sum and a single column aren't taken for totals" {
  text = each(
    ",A,B\nW,0,0\nX,0,0\nY,0,0\nZ,1,2",
    ",A,B\nX,1,2\nY,1,2\nZ,7,9",
    ",A,B\nX,1,2\nY,3,4\nZ,4,7",
    ",A\nX,10\nY,20\nZ,30",
  )
  expect refusal_of(text) == both_missing
}

const businesses: [u8] = embed "../sample/businesses.csv"

test "the sample table is read" {
  sheet = parse(businesses.utf8_lossy())
  expect (sheet.grid.rows, sheet.grid.columns) == (16, 8)
  expect sheet.row_names[4] == "Gisborne" and sheet.grid.row_total(4) == 2485
}

test "a hidden count isn't taken for a name" {
  expect refusal_of(each("", ",,\n") + "Gisborne,2*,10\nOtago,7,20\nNelson,8,9") == both_missing
  expect refusal_of("Mining,Retail\n2!,10\n7,20") == both_missing
}

test "each count that's marked in a file is hidden, even if its names are missing" (
  sample: SmallGrid,
  has_header: Bool,
  has_row_names: Bool,
  has_totals: Bool,
) {
  small = sample.grid()
  records = sheet_writer.saved_records(sheet_of(small))
  (top, left) = (if has_header { 0 } else { 1 }, if has_row_names { 0 } else { 1 })
  extra = if has_totals { 2 } else { 1 }
  lines =
    records[top..small.rows + extra].map(record => record[left..small.columns + extra].join(","))
  parsed = parse(lines.join("\n")).grid catch _ { return }
  expect parsed.cells().count(cell => parsed.is_hidden(cell))
    == small.cells().count(cell => small.is_hidden(cell))
}

test "years and codes can still be names" {
  text = each(
    ",2022,2023,Total\n01,7,9,16\n02,8,20,28\nTotal,15,29,44",
    ",2022,2023*,Total\nX,7,9,16\nTotal,7,9,16",
  )
  expect refusal_of(text) == "accepted"
}

test "a misspelled setting isn't taken for a row" {
  expect refusal_of("Region,Mining\nOtago,7\nNelson,20\n#Threshold,10")
    == "#Threshold isn't a setting. Those are #margin and #threshold"
}

test "a line that's written like a setting either takes effect or is refused" (
  word: Text,
  number: Positive,
) {
  name = each("", " ", "\u{a0}") + "#" + each(word, "margin", "threshold")
  records: List<Record> = [["", "A", "Total"], ["X", "0", "0"], ["Total", "0", "0"]]
  text = csv_file.write(records + [[name, "{number}"]], for_people: false)
  sheet = parse(text) catch _ { return }
  expect sheet.row_names == ["X"]
  expect sheet.policy == Policy { margin: number } or sheet.policy == Policy { threshold: number }
}

// Whatever goes wrong with a file here, its totals are still the source's own.
type Damage = no_first_line | no_last_line | subtotal(members: [Bool; 3], place: u8) | lost_line(u8)

fn transposed(records: [Record]) -> List<Record> {
  List.filled_by(records[0].size, at => records.map(record => record[at]))
}

fn damaged(take records: List<Record>, damage: Damage) -> List<Record> {
  lines = records.size - 2
  match damage {
    :no_first_line => _ = records.remove(0)
    :no_last_line => _ = records.pop()
    :lost_line(place) => _ = records.remove(1 + Int(place) % lines)
    :subtotal(members, place) => {
      chosen = List.filled_by(lines, line => line + 1).filter(at => at == 1 or members[at - 2])
      sum = List.filled_by(records[0].size, field => if field == 0 {
        "Some of them"
      } else {
        "{chosen.sum(at => records[at][field].to_int() else panic("not a count"))}"
      })

      records.insert(1 + Int(place) % (lines + 1), sum)
    }
  }

  records
}

test "a file opens only while its totals show that it has each count once" (
  sample: SmallGrid,
  damage: Damage,
  is_to_rows: Bool,
  has_other_totals: Bool,
) {
  // A line of zeros could come or go unnoticed, and would do no harm.
  whole = Grid.new(sample.grid().counts.map(line => line.map(count => Count(count + 1))))
  var records = copy sheet_writer.saved_records(sheet_of(whole))[..whole.rows + 2]
  expect parse(csv_file.write(records, for_people: false)).grid == whole

  if not is_to_rows { records = transposed(records) }
  records = damaged(records, damage)
  if not has_other_totals {
    for edit record in records { _ = record.pop() }
  }

  if not is_to_rows { records = transposed(records) }
  expect refusal_of(records.map(record => record.join(",")).join("\n")) != "accepted"
}
