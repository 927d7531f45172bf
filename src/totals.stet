// Checks the totals and subtotals that a file gives against its counts.
import unicode
import ./csv_file { Record }
import ./declaration
import ./grid { Grid, column_sum, grand_total, row_sum }
import ./notation { Invalid, parse_cell }
import ./possible_subtotal
import ./sheet { Sheet }

// The file ends in a row and a column of totals, and each is the sum of its counts, as is each
// subtotal.
pub spec fn has_true_totals(records: [Record], grid: Grid) -> Bool {
  (bottom, right) = (grid.rows + 1, grid.columns + 1)
  records.size == bottom + 1
    and every record in records { record.size == right + 1 }
    and is_total(records[bottom][0])
    and is_total(records[0][right])
    and every row in 0..grid.rows {
      is_number(records[row + 1][right], row_sum(grid.counts, row))
    }
    and every row in 0..grid.rows {
      every column in 0..grid.columns {
        is_right_if_subtotal(grid, row, column, records[row + 1][column + 1])
      }
    }
    and every column in 0..grid.columns {
      is_number(records[bottom][column + 1], column_sum(grid.outline, grid.counts, column))
    }
    and is_number(records[bottom][right], grand_total(grid))
}

spec fn is_number(field: Str, number: Int) -> Bool {
  field.size <= Size.max_items() and parse_cell(field) is some((count, :shown)) and count == number
}

spec fn is_right_if_subtotal(grid: Grid, row: Int, column: Int, field: Str) -> Bool {
  grid.outline.ranges[row] is none
    or (field.size <= Size.max_items()
      and parse_cell(field) is some((count, _))
      and count == grid.counts[row][column])
}

pub fn is_total(name: Str) -> Bool {
  lowered = unicode.trim(name).lower_ascii()
  lowered is "all" | "all industries" | "all regions" | "new zealand"
    or only_letters(lowered)
      .words()
      .any(word => word is "total" | "totals" | "subtotal" | "subtotals")
}

// Everything else becomes a space, so that a footnote's mark can't disguise a word.
fn only_letters(name: Str) -> Text {
  var letters = ""
  for char in name.chars {
    letters.push_char(if unicode.is_letter(char) { char } else { ' ' })
  }

  letters
}

// A subtotal that was taken for counts would tell a reader more than the bounds allow for, and a
// count that was taken for a name would be published. Only the source's own totals rule those out.
pub fn check(header: Record, body: [Record], sheet: Sheet) {
  var faults = List<Text>()
  parsed = sheet.grid
  row_names = parsed.outline.ordinary_rows().map(row => sheet.row_names[row])
  if (row_names + sheet.column_names).first_where(name => is_total(name)) is some(name) {
    faults.push("{name} looks like a total, and only the last row or column may be one")
    if row_names.has(name) {
      faults.push("If it's a subtotal, you can declare it with a {declaration.key} line")
    }
  }

  if (missing_totals(header, body, parsed) else wrong_total(header, body, parsed)) is some(fault) {
    faults.push(fault)
    for found in possible_subtotal.find_all(sheet) {
      faults.push(match found.kind {
        :row => "{found} to remove, or to declare with a {declaration.key} line"
        :column => "{found} to remove"
      })
    }
  }

  if not faults.is_empty() { fail Invalid { reason: faults.join(". ") } }
}

fn missing_totals(header: Record, body: [Record], parsed: Grid) -> Text? {
  missing = match (body.size > parsed.rows, header.size - 1 > parsed.columns) {
    (true, true) => return none
    (false, true) => "row is"
    (true, false) => "column is"
    (false, false) => "row and column are"
  }

  "the Total {missing} missing. Take the totals from the source data, since adding up the lines would count any subtotal twice"
}

// The fields are those after the row's name.
spec fn has_right_totals(grid: Grid, row: Int, fields: [Text]) -> Bool {
  every column, field in fields {
    match (row < grid.rows, column < grid.columns) {
      (true, true) => is_right_if_subtotal(grid, row, column, field)
      (true, false) => is_number(field, row_sum(grid.counts, row))
      (false, true) => is_number(field, column_sum(grid.outline, grid.counts, column))
      (false, false) => is_number(field, grand_total(grid))
    }
  }
}

fn wrong_total(header: Record, body: [Record], parsed: Grid) -> Text? {
  claim if result is none {
    every row, record in body { has_right_totals(parsed, row, record[1..]) }
  }

  for row, record in body {
    for column, field in record[1..] {
      total = match (row < parsed.rows, column < parsed.columns) {
        (true, true) if parsed.outline.is_ordinary(row) => continue
        (true, true) => parsed.counts[row][column]
        (true, false) => parsed.row_total(row)
        (false, true) => parsed.column_total(column)
        (false, false) => parsed.total()
      }

      // Only a subtotal's cells may be hidden.
      may_hide = row < parsed.rows and column < parsed.columns
      if not (parse_cell(field) is some((count, mark))
          and count == total
          and (may_hide or mark == :shown)) {
        return "{record[0]}, {header[column + 1]}: expected the total {total}, but found \"{field}\""
      }
    }
  }

  none
}
