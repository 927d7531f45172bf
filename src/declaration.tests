import random
import ./samples { NestedGrid, file_of, grid_of, refusal_of, sheet_of, top_of_the_south }
import ./sheet { Sheet }
import ./sheet_reader
import ./sheet_writer

const declared = "#subtotal,Top of the South,Nelson,Tasman"

fn refusal_with(part: Str, replacement: Str) -> Text {
  refusal_of(file_of(top_of_the_south.replace(part, replacement)))
}

test "a declaration may be anywhere, and have spaces around its names and blanks after them" {
  line = each(declared, " #subtotal , Top of the South\u{a0}, Nelson,Tasman ,, ")
  lines = top_of_the_south.replace(" / {declared}", "").replace("Nelson", " Nelson ")
  text = each("{lines} / {line}", "{line} / {lines}", lines.replace("Otago", "{line} / Otago"))
  expect sheet_reader.parse(file_of(text)).grid
    == grid_of("2* 30* / 40 50 / 42 80 = 0 1 / 7* 8* / 60 70")
}

test "a subtotal may have a total's name, and keeps it" {
  name = each("Total North Island", "Total", "New Zealand")
  parsed = sheet_reader.parse(file_of(top_of_the_south.replace("Top of the South", name)))
  expect parsed.row_names[2] == name and sheet_reader.parse(sheet_writer.to_csv(parsed)) == parsed
}

test "subtotals and their marks are saved, and read back in any order" (sample: NestedGrid) {
  saved = sheet_of(sample.grid())
  var lines = sheet_writer.to_csv(saved).lines(), rng = random.new(sample.seed)
  expect sheet_reader.parse(lines.join("\n")) == saved
  rng.shuffle(edit lines[saved.grid.rows + 2..])
  expect sheet_reader.parse(lines.join("\n")) == saved
}

test "a declaration that's wrong is refused, with its name and its fault" {
  three = "its line needs just three names: its own, its first row's and its last row's"
  (part, replacement, fault) = each(
    (",Nelson,Tasman", "", three),
    ("Nelson,Tasman", "Nelson,", three),
    ("Nelson,Tasman", "Nelson,,Tasman", three),
    ("Nelson,Tasman", "Nelson,Tasman,Otago", three),
    ("Nelson,Tasman", "Nelsen,Tasman", "no row before the Total row is named Nelsen"),
    ("Nelson,Tasman", "Otago,Total", "no row before the Total row is named Total"),
    ("South,42", "North,42", "no row before the Total row is named Top of the South"),
    ("Otago", "Nelson", "more than one row is named Nelson"),
    ("Otago", "Top of the South ", "more than one row is named Top of the South"),
    (declared, "{declared} / {declared}", "it's declared twice"),
    ("Nelson,Tasman", "Tasman,Nelson", "its range runs backward"),
    (
      "Top of the South,42,80,122 / Otago,7*,8*,15",
      "Otago,7*,8*,15 / Top of the South,42,80,122",
      "it isn't next to its range, just above or just below",
    ),
  )
  expect refusal_with(part, replacement) == "subtotal Top of the South: {fault}"
}

test "a declaration with no name is refused" {
  expect refusal_with(declared, each("#subtotal", "#subtotal,,,", "#subtotal,,Nelson,Tasman"))
    .starts_with("subtotal with no name: its line")
}

test "subtotals that overlap are refused, though their sums are right" {
  expect refusal_of(
    file_of(
      "Area,X,Y,Total / A,10,20,30 / B,30,40,70 / AB,40,60,100 / C,50,60,110 / BC,80,100,180 / Total,90,120,210 / #subtotal,AB,A,B / #subtotal,BC,B,C"
    )
  ) == "subtotal AB: its range holds only part of BC and the rows that it adds up"
}

test "a subtotal that isn't the sum is refused, and so is a total that counts it" {
  (part, replacement, fault) = each(
    ("42,80,122", "41,81,122", `Top of the South, Farms: expected the total 42, but found "41"`),
    ("42,80,122", "42,81*,122", `Top of the South, Mines: expected the total 80, but found "81*"`),
    ("80,122", "80,123", `Top of the South, Total: expected the total 122, but found "123"`),
    ("80,122", "80,122*", `Top of the South, Total: expected the total 122, but found "122*"`),
    ("109,158,267", "151,238,389", `Total, Farms: expected the total 109, but found "151"`),
  )
  expect refusal_with(part, replacement) == fault
}

test "a file is refused if any one of its numbers is changed" (sample: NestedGrid, pick: u16) {
  saved = sheet_of(sample.grid())
  var records =
    sheet_writer.to_csv(saved).lines().map(line => line.split(',').map(field => "{field}"))
  edit field = records[1 + Int(pick) % (saved.grid.rows + 1)][1 + each(0..=saved.grid.columns)]
  field.insert(0, "1")
  expect refusal_of(records.map(record => record.join(",")).join("\n"))
    .contains("expected the total")
}

test "a table that was saved with the key as its corner still opens" {
  saved = Sheet { ..sheet_of(grid_of(each("7 8 / 9 10", "7 8 / 7 8 = 0 0"))), corner: key }
  expect sheet_reader.parse(sheet_writer.to_csv(saved)) == saved
}

test "a first line that declares a subtotal isn't taken for the header" {
  expect refusal_of(
    file_of(
      "#subtotal,Island,A,Total A / Area,X,Total / A,7,7 / Total A,7,7 / Island,7,7 / Total,7,7 / #subtotal,Total A,A,A"
    )
  ) == "accepted"
}

test "an undeclared subtotal is named as one that can be declared, even among declared ones" {
  lines = "Area,X,Y,Total / A,1,2,3 / B,3,4,7 / Region,4,6,10 / C,5,7,12 / Island,9,13,22 / D,7,7,14 / Total,16,20,36"
  (other, undeclared) = each(("Island,A,C", "Region"), ("Region,A,B", "Island"))
  hints =
    refusal_of(file_of("{lines} / #subtotal,{other}")).split_text(". ").map(hint => "{hint}")[1..]
  expect hints == [
    "{undeclared} is the sum of other rows, so it's a possible subtotal to remove, or to declare with a #subtotal line",
  ]
}

test "a column can't be declared, and isn't said to be" {
  message = refusal_of(
    file_of("Area,X,Y,Subtotal,Z,Total / A,1,2,3,4,7 / B,5,7,12,1,13 / Total,6,9,15,5,20")
  )
  expect message.starts_with("Subtotal looks like a total") and not message.contains("declare")
}
