// The statistician's own table, and the CSV file that it's kept in. That file has every count.
import csv
import system
import unicode
import ./audit { Policy, Positive }
import ./grid { Count, Counts, Grid, Mark, Position }

pub data Sheet {
  corner: Text,
  row_names: List<Text>,
  column_names: List<Text>,
  grid: Grid,
  policy: Policy,
} where row_names.size == grid.rows and column_names.size == grid.columns

pub data Invalid { reason: Text }

pub Invalid is Shown {
  fn text(self) -> LogLine { system.unquoted_line(@reason) }
}

pub const total_name = "Total"

// Without this at the start of a file, Excel garbles the macrons in place names.
pub const byte_order_mark = "\u{feff}"

const margin_key = "#margin"
const threshold_key = "#threshold"

type Record = List<Text>

table suffix(mark: Mark) -> Str {
  :shown   => ""
  :hidden  => "*"
  :flagged => "!"
}

pub spec fn have_same_names(first: Sheet, second: Sheet) -> Bool {
  first.corner == second.corner
    and first.row_names == second.row_names
    and first.column_names == second.column_names
}

pub fn Sheet.header(self) -> List<Text> { [@corner] + @column_names + [total_name] }

pub fn Sheet.to_csv(self) -> Text {
  var writer = csv.Writer.for_programs(',')
  writer.write_row(@header())
  for row, name in @row_names {
    writer.write_cell(name)
    for column, count in @grid.counts[row] {
      writer.write_cell("{count}{suffix(@grid.marks[row][column])}")
    }

    writer.write_cell("{@grid.row_total(row)}")
    writer.end_row()
  }

  writer.write_cell(total_name)
  for column in 0..@grid.columns { writer.write_cell("{@grid.column_total(column)}") }
  writer.write_cell("{@grid.total()}")
  writer.write_row([threshold_key, "{@policy.threshold}"])
  writer.write_row([margin_key, "{@policy.margin}"])
  byte_order_mark + writer.take_text()
}

pub fn Sheet.parse(text: Str) -> Sheet {
  all_records = csv.rows(text, ',') catch e { fail Invalid { reason: "{e}" } }
  policy = Policy {
    threshold: parse_setting(all_records, threshold_key) else Policy {}.threshold,
    margin: parse_setting(all_records, margin_key) else Policy {}.margin,
  }

  records = all_records.filter(is_table_row)
  header = records.first() else fail Invalid { reason: "the table is empty" }
  body = records[1..]
  if body.first_where(record => record.size != header.size) is some(record) {
    fail Invalid {
      reason: "the header has {header.size} fields, but {record[0]} has {record.size}",
    }
  }

  row_names = without_total(body.map(record => record[0]))
  column_names = without_total(copy header[1..])
  if row_names.is_empty() or column_names.is_empty() {
    fail Invalid { reason: "the table needs a header and a row of counts, separated by commas" }
  }

  parsed = parse_grid(header, body[..row_names.size], column_names.size)
  check_totals(header, body, parsed)
  Sheet { corner: header[0], row_names, column_names, grid: parsed, policy }
}

fn is_setting(record: Record, key: Str) -> Bool {
  record.first() is some(name) and name.trim() == key
}

fn is_table_row(record: Record) -> Bool {
  record.any(field => not field.is_blank())
    and not is_setting(record, threshold_key)
    and not is_setting(record, margin_key)
}

// A setting that could be read in two ways is refused, since the lower would protect less.
fn parse_setting(records: [Record], key: Str) -> Positive? {
  found = records.filter(record => is_setting(record, key))
  record = try found.first()
  if found.size > 1 { fail Invalid { reason: "{key} is given more than once" } }
  if record.get(1)?.trim().to_int() is some(number)
      and number >= 1
      and record[2..].all(field => field.is_blank()) {
    return number
  }

  fail Invalid { reason: "{key} needs a whole number of 1 or more" }
}

fn is_total(name: Str) -> Bool {
  lowered = unicode.trim(name).lower_ascii()
  lowered is "all" | "all industries" | "all regions" | "new zealand"
    or only_letters(lowered)
      .words()
      .any(word => word is "total" | "totals" | "subtotal" | "subtotals")
}

// Everything else becomes a space, so that a footnote's mark can't disguise a word.
fn only_letters(name: Str) -> Text {
  var letters = ""
  for char in name.chars {
    letters.push_char(if unicode.is_letter(char) { char } else { ' ' })
  }

  letters
}

// A total that was taken for counts would tell a reader more than the bounds allow for.
fn without_total(take names: List<Text>) -> List<Text> {
  if names.last() is some(last) and is_total(last) { _ = names.pop() }
  if names.first_where(name => is_total(name)) is some(name) {
    fail Invalid { reason: "{name} looks like a total, and only the last row or column may be one" }
  }

  names
}

fn parse_grid(header: Record, body: [Record], columns: Size) -> Grid {
  var counts = Counts(), marks = List<(Position, Mark)>()
  for row, record in body {
    var line = List<Count>()
    for column in 0..columns {
      (count, mark) = parse_cell(record[column + 1]) else fail Invalid {
        reason: "{record[0]}, {header[column + 1]}: expected a whole count, in digits only",
      }

      line.push(count)
      marks.push((Position { row, column }, mark))
    }

    counts.push(line)
  }

  var parsed = Grid.new(counts) catch _ {
    fail Invalid { reason: "the counts are too large to add up" }
  }

  for (cell, mark) in marks { parsed.set_mark(cell, mark) }
  parsed
}

fn parse_cell(field: Str) -> (Count, Mark)? {
  text = unicode.trim(field)
  for mark in Mark.all {
    digits = text.strip_suffix(suffix(mark)) else continue
    number = digits.parse_digits(10) else continue
    return (try Count.of(number), mark)
  }

  none
}

// Totals are optional, but one that's wrong means that a count is wrong or missing.
fn check_totals(header: Record, body: [Record], parsed: Grid) {
  for row, record in body {
    for column, field in record[1..] {
      total = match (row < parsed.rows, column < parsed.columns) {
        (true, true) => continue
        (true, false) => parsed.row_total(row)
        (false, true) => parsed.column_total(column)
        (false, false) => parsed.total()
      }

      if parse_cell(field) != (total, :shown) {
        fail Invalid {
          reason: "{record[0]}, {header[column + 1]}: expected the total {total}, but found \"{field}\"",
        }
      }
    }
  }
}
