// The statistician's own table, and the CSV file that it's kept in. That file has every count.
import csv
import unicode
import ./audit { Policy }
import ./csv_file { Record }
import ./declaration { is_declaration }
import ./grid { Count, Counts, Grid, Mark, Position, column_sum, grand_total, row_sum }
import ./notation { Invalid, parse_cell }
import ./outline { Outline }
import ./possible_subtotal
import ./setting { is_setting }

pub data Sheet {
  corner: Text,
  row_names: List<Text>,
  column_names: List<Text>,
  grid: Grid,
  policy: Policy,
} where row_names.size == grid.rows and column_names.size == grid.columns

pub const total_name = "Total"

pub spec fn have_same_names(first: Sheet, second: Sheet) -> Bool {
  first.corner == second.corner
    and first.row_names == second.row_names
    and first.column_names == second.column_names
}

pub fn Sheet.header(self) -> List<Text> { [@corner] + @column_names + [total_name] }

pub spec fn is_total_row(grid: Grid, fields: Record) -> Bool {
  fields.size == grid.columns + 2
    and fields[0] == "Total"
    and every column in 0..grid.columns {
      fields[column + 1] == signed_decimal(column_sum(grid.outline, grid.counts, column))
    }
    and fields[grid.columns + 1] == signed_decimal(grand_total(grid))
}

pub fn total_fields(grid: Grid) -> Record {
  claim is_total_row(grid, result)

  var fields: Record = [total_name]
  for column in 0..grid.columns { fields.push("{grid.column_total(column)}") }
  fields.push("{grid.total()}")
  fields
}

// The file ends in a row and a column of totals, and each is the sum of its counts, as is each
// subtotal.
spec fn has_true_totals(records: [Record], grid: Grid) -> Bool {
  (bottom, right) = (grid.rows + 1, grid.columns + 1)
  records.size == bottom + 1
    and every record in records { record.size == right + 1 }
    and is_total(records[bottom][0])
    and is_total(records[0][right])
    and every row in 0..grid.rows {
      is_number(records[row + 1][right], row_sum(grid.counts, row))
    }
    and every row in 0..grid.rows {
      every column in 0..grid.columns {
        is_right_if_subtotal(grid, row, column, records[row + 1][column + 1])
      }
    }
    and every column in 0..grid.columns {
      is_number(records[bottom][column + 1], column_sum(grid.outline, grid.counts, column))
    }
    and is_number(records[bottom][right], grand_total(grid))
}

spec fn is_number(field: Str, number: Int) -> Bool {
  field.size <= Size.max_items() and parse_cell(field) is some((count, :shown)) and count == number
}

spec fn is_right_if_subtotal(grid: Grid, row: Int, column: Int, field: Str) -> Bool {
  grid.outline.ranges[row] is none
    or (field.size <= Size.max_items()
      and parse_cell(field) is some((count, _))
      and count == grid.counts[row][column])
}

pub fn Sheet.parse(text: Str) -> Sheet {
  claim if succeeds {
    csv.rows(text, ',') returns records and has_true_totals(sort_lines(records).rows, result.grid)
  }

  records = csv.rows(text, ',') catch e { fail Invalid { reason: "{e}" } }
  policy = setting.parse_all(records)
  Lines { rows, declarations } = sort_lines(records)
  setting.check_none_misspelled(rows)

  header = rows.first() else fail Invalid { reason: "the table is empty" }
  body = rows[1..]
  if body.first_where(record => record.size != header.size) is some(record) {
    fail Invalid {
      reason: "the header has {header.size} fields, but {record[0]} has {record.size}",
    }
  }

  row_names = without_total(body.map(record => record[0]))
  column_names = without_total(copy header[1..])
  if row_names.is_empty() or column_names.is_empty() {
    fail Invalid { reason: "the table needs a header and a row of counts, separated by commas" }
  }

  outline = declaration.parse_all(declarations, row_names)
  parsed = parse_grid(header, body[..row_names.size], column_names.size, outline)
  sheet = Sheet { corner: header[0], row_names, column_names, grid: parsed, policy }
  check_totals(header, body, sheet)
  sheet
}

// Whether the file opens as a table, and has something that no published file does.
pub fn is_working_table(text: Str) -> Bool {
  (sheet, records) = (Sheet.parse(text), csv.rows(text, ',')) catch _ { return false }
  sheet.grid.marks.any(line => line.any(mark => mark != :shown))
    or records.any(is_setting)
    or sheet.grid.outline.has_subtotals()
}

// A file's lines, apart from its settings and any that are blank. The rows begin with the header.
type Lines { rows: List<Record>, declarations: List<Record> }

fn sort_lines(records: [Record]) -> Lines {
  lines =
    records.filter(record => record.any(field => not field.is_blank()) and not is_setting(record))
  start = if has_key_as_corner(lines) { 1 } else { 0 }
  Lines {
    rows: lines[..start] + lines[start..].filter(line => not is_declaration(line)),
    declarations: lines[start..].filter(is_declaration),
  }
}

// Before there were declarations, a table could be saved with their key as its corner, and it still
// has to open. Such a first line ends in Total, as a header does, and no other header follows it.
fn has_key_as_corner(lines: [Record]) -> Bool {
  lines.first() is some(first)
    and is_declaration(first)
    and ends_in_total(first)
    and lines.first_where(line => not is_declaration(line)) is some(next)
    and not ends_in_total(next)
}

fn ends_in_total(record: Record) -> Bool { record.last() is some(name) and is_total(name) }

fn is_total(name: Str) -> Bool {
  lowered = unicode.trim(name).lower_ascii()
  lowered is "all" | "all industries" | "all regions" | "new zealand"
    or only_letters(lowered)
      .words()
      .any(word => word is "total" | "totals" | "subtotal" | "subtotals")
}

// Everything else becomes a space, so that a footnote's mark can't disguise a word.
fn only_letters(name: Str) -> Text {
  var letters = ""
  for char in name.chars {
    letters.push_char(if unicode.is_letter(char) { char } else { ' ' })
  }

  letters
}

fn without_total(take names: List<Text>) -> List<Text> {
  if names.last() is some(last) and is_total(last) { _ = names.pop() }
  names
}

fn parse_grid(header: Record, body: [Record], columns: Size, outline: Outline) -> Grid {
  var counts = Counts(), marks = List<(Position, Mark)>()
  for row, record in body {
    var line = List<Count>()
    for column in 0..columns {
      (count, mark) = parse_cell(record[column + 1]) else fail Invalid {
        reason: "{record[0]}, {header[column + 1]}: expected a whole count, in digits only",
      }

      line.push(count)
      marks.push((Position { row, column }, mark))
    }

    counts.push(line)
  }

  var parsed = Grid.new(counts, outline) catch _ {
    fail Invalid { reason: "the counts are too large to add up" }
  }

  for (cell, mark) in marks { parsed.set_mark(cell, mark) }
  parsed
}

// A subtotal that was taken for counts would tell a reader more than the bounds allow for, and a
// count that was taken for a name would be published. Only the source's own totals rule those out.
fn check_totals(header: Record, body: [Record], sheet: Sheet) {
  var faults = List<Text>()
  parsed = sheet.grid
  row_names = parsed.outline.ordinary_rows().map(row => sheet.row_names[row])
  if (row_names + sheet.column_names).first_where(name => is_total(name)) is some(name) {
    faults.push("{name} looks like a total, and only the last row or column may be one")
    if row_names.has(name) {
      faults.push("If it's a subtotal, you can declare it with a {declaration.key} line")
    }
  }

  if (missing_totals(header, body, parsed) else wrong_total(header, body, parsed)) is some(fault) {
    faults.push(fault)
    for found in possible_subtotal.find_all(sheet) {
      faults.push(match found.kind {
        :row => "{found} to remove, or to declare with a {declaration.key} line"
        :column => "{found} to remove"
      })
    }
  }

  if not faults.is_empty() { fail Invalid { reason: faults.join(". ") } }
}

fn missing_totals(header: Record, body: [Record], parsed: Grid) -> Text? {
  missing = match (body.size > parsed.rows, header.size - 1 > parsed.columns) {
    (true, true) => return none
    (false, true) => "row is"
    (true, false) => "column is"
    (false, false) => "row and column are"
  }

  "the Total {missing} missing. Take the totals from the source data, since adding up the lines would count any subtotal twice"
}

// The fields are those after the row's name.
spec fn has_right_totals(grid: Grid, row: Int, fields: [Text]) -> Bool {
  every column, field in fields {
    match (row < grid.rows, column < grid.columns) {
      (true, true) => is_right_if_subtotal(grid, row, column, field)
      (true, false) => is_number(field, row_sum(grid.counts, row))
      (false, true) => is_number(field, column_sum(grid.outline, grid.counts, column))
      (false, false) => is_number(field, grand_total(grid))
    }
  }
}

fn wrong_total(header: Record, body: [Record], parsed: Grid) -> Text? {
  claim if result is none {
    every row, record in body { has_right_totals(parsed, row, record[1..]) }
  }

  for row, record in body {
    for column, field in record[1..] {
      total = match (row < parsed.rows, column < parsed.columns) {
        (true, true) if parsed.outline.is_ordinary(row) => continue
        (true, true) => parsed.counts[row][column]
        (true, false) => parsed.row_total(row)
        (false, true) => parsed.column_total(column)
        (false, false) => parsed.total()
      }

      // Only a subtotal's cells may be hidden.
      may_hide = row < parsed.rows and column < parsed.columns
      if not (parse_cell(field) is some((count, mark))
          and count == total
          and (may_hide or mark == :shown)) {
        return "{record[0]}, {header[column + 1]}: expected the total {total}, but found \"{field}\""
      }
    }
  }

  none
}
