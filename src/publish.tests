import ./audit { Policy }
import ./reader
import ./samples { NestedGrid, SmallGrid, UpToThree, grid_of, sheet_of }
import ./sheet_reader

fn published(text: Str) -> Text? { to_csv(sheet_reader.parse(text)) }

test "the file has the visible counts and the totals, and no settings" {
  expect published("Region,A,B,C,Total\nX,2*,10*,30,42\nY,7!,20*,0,27\nTotal,9,30,30,69\n#margin,4")
    == "\u{feff}Region,A,B,C,Total\r\nX,S,S,30,42\r\nY,S,S,0,27\r\nTotal,9,30,30,69\r\n"
}

test "numbers as names, and a row that adds up others by chance, go out as they are" {
  lines = "Area,2022,2023*,Total\r\n101,10,20,30\r\n102,30,40,70\r\n103,40,60,100\r\n"
  expect published("{lines}New Zealand,80,120,200") == "\u{feff}{lines}Total,80,120,200\r\n"
}

test "tables that differ only in what's hidden give the same file" {
  first = published(",A,B,Total\nX,2*,10*,12\nY,7!,20*,27\nTotal,9,30,39")
  expect first is not none
    and first == published(",A,B,Total\nX,8*,4*,12\nY,1*,26*,27\nTotal,9,30,39")
}

test "there's no file while a count is on show, given away or within the margin" {
  expect published(",A,B,Total\nX,2,10,12\nY,7,20,27\nTotal,9,30,39") is none
  expect published(",A,B,Total\nX,2*,10*,12\nY,7*,20,27\nTotal,9,30,39") is none
  expect published(",A,B,Total\nX,2*,10*,12\nY,7*,20*,27\nTotal,9,30,39\n#margin,10") is none
}

test "a name can't run as a formula in a reader's spreadsheet" {
  expect published(",A,Total\n=1+1,10,10\nTotal,10,10") is some(file) and file.contains("'=1+1")
}

test "a name with commas, quotes or line breaks doesn't shift or alter a count" {
  file = published(",\"A,\nB\",Total\n\"=\"\"X\"\",1\",10,10\nTotal,10,10") else ""
  expect csv.rows(file, ',')
    == [["", "A,\nB", "Total"], ["'=\"X\",1", "10", "10"], ["Total", "10", "10"]]
}

test "a table is released just when a patient reader is kept at bay" (
  sample: SmallGrid,
  nested: NestedGrid,
  threshold: UpToThree,
  margin: UpToThree,
) {
  small = each(sample.grid(), nested.grid())
  is_safe = reader.extremes(small).all((cell, (low, high)) => {
    is_sensitive = small.mark(cell) == :flagged or 0 < small.count(cell) < threshold
    if is_sensitive { high - low >= margin } else { small.mark(cell) == :shown or low < high }
  })

  file = to_csv(sheet_of(small, Policy { threshold, margin }))
  expect (file is not none) == is_safe

  records = csv.rows(file else return, ',')
  for cell in small.cells() {
    expected = if small.mark(cell) == :shown { "{small.count(cell)}" } else { "S" }
    expect records[cell.row + 1][cell.column + 1] == expected
  }
}

test "an extract's Total row doesn't give away a subtotal's hidden cells" {
  sheet = sheet_of(grid_of("2* 30* 10 / 40 50 20 / 42* 80* 30 = 0 1 / 7* 8* 9"))
  expect extract_csv(sheet, 2)
    == "\u{feff}Region,C1,C2,C3,Total\r\nR1,S,S,10,42\r\nR2,40,50,20,110\r\nTotal,S,S,30,152\r\n"
}

test "an extract is cut from the published file, and is blocked whenever that is" (
  nested: NestedGrid,
  threshold: UpToThree,
) {
  var small = nested.grid()

  // Few tables pass until the cells that a reader can work out are shown.
  if each(true, false) {
    for cell, (low, high) in reader.extremes(small) {
      if low == high { small.set_mark(cell, :shown) }
    }
  }

  sheet = Sheet {
    ..sheet_of(small, Policy { threshold, margin: 1 }),
    row_names: List.filled_by(small.rows, row => "=\"R{row}\""),
  }

  whole = to_csv(sheet)
  for subtotal in small.outline.subtotals() {
    range = small.outline.range(subtotal)
    expect extract_csv(sheet, subtotal) == whole.map(file => {
      lines = file.lines()
      rows = lines[range.first + 1..range.last + 2].join("\r\n")
      totals = csv.rows(file, ',')[subtotal + 1][1..].join(",")
      "\u{feff}{lines[0]}\r\n{rows}\r\nTotal,{totals}\r\n"
    })
  }
}
