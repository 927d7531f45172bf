// Reads the statistician's own file, or says why it can't be opened.
import csv
import ./csv_file { Record }
import ./declaration { is_declaration }
import ./grid { Count, Counts, Grid, Mark, Position }
import ./notation { Invalid, parse_cell }
import ./outline { Outline }
import ./setting { is_setting }
import ./sheet { Sheet }
import ./totals { has_true_totals, is_total }

pub fn parse(text: Str) -> Sheet {
  claim if succeeds {
    csv.rows(text, ',') returns records and has_true_totals(sort_lines(records).rows, result.grid)
  }

  records = csv.rows(text, ',') catch e { fail Invalid { reason: "{e}" } }
  policy = setting.parse_all(records)
  Lines { rows, declarations } = sort_lines(records)
  setting.check_none_misspelled(rows)

  header = rows.first() else fail Invalid { reason: "the table is empty" }
  body = rows[1..]
  if body.first_where(record => record.size != header.size) is some(record) {
    fail Invalid {
      reason: "the header has {header.size} fields, but {record[0]} has {record.size}",
    }
  }

  row_names = without_total(body.map(record => record[0]))
  column_names = without_total(copy header[1..])
  if row_names.is_empty() or column_names.is_empty() {
    fail Invalid { reason: "the table needs a header and a row of counts, separated by commas" }
  }

  outline = declaration.parse_all(declarations, row_names)
  parsed = parse_grid(header, body[..row_names.size], column_names.size, outline)
  sheet = Sheet { corner: header[0], row_names, column_names, grid: parsed, policy }
  totals.check(header, body, sheet)
  sheet
}

// Whether the file opens as a table, and has something that no published file does.
pub fn is_working_table(text: Str) -> Bool {
  (sheet, records) = (parse(text), csv.rows(text, ',')) catch _ { return false }
  sheet.grid.marks.any(line => line.any(mark => mark != :shown))
    or records.any(is_setting)
    or sheet.grid.outline.has_subtotals()
}

// A file's lines, apart from its settings and any that are blank. The rows begin with the header.
type Lines { rows: List<Record>, declarations: List<Record> }

fn sort_lines(records: [Record]) -> Lines {
  lines =
    records.filter(record => record.any(field => not field.is_blank()) and not is_setting(record))
  var rows = lines.filter(line => not is_declaration(line))
  var declarations = lines.filter(is_declaration)
  if has_key_as_corner(lines) { rows.insert(0, declarations.remove(0)) }
  Lines { rows, declarations }
}

// Before there were declarations, a table could be saved with their key as its corner, and it still
// has to open. Such a first line ends in Total, as a header does, and no other header follows it.
fn has_key_as_corner(lines: [Record]) -> Bool {
  lines.first() is some(first)
    and is_declaration(first)
    and ends_in_total(first)
    and lines.first_where(line => not is_declaration(line)) is some(next)
    and not ends_in_total(next)
}

fn ends_in_total(record: Record) -> Bool { record.last() is some(name) and is_total(name) }

fn without_total(take names: List<Text>) -> List<Text> {
  if names.last() is some(last) and is_total(last) { _ = names.pop() }
  names
}

fn parse_grid(header: Record, body: [Record], columns: Size, outline: Outline) -> Grid {
  var counts = Counts(), marks = List<(Position, Mark)>()
  for row, record in body {
    var line = List<Count>()
    for column in 0..columns {
      (count, mark) = parse_cell(record[column + 1]) else fail Invalid {
        reason: "{record[0]}, {header[column + 1]}: expected a whole count, in digits only",
      }

      line.push(count)
      marks.push((Position { row, column }, mark))
    }

    counts.push(line)
  }

  var parsed = Grid.new(counts, outline) catch _ {
    fail Invalid { reason: "the counts are too large to add up" }
  }

  for (cell, mark) in marks { parsed.set_mark(cell, mark) }
  parsed
}
