// Writes the statistician's own file, which has every count, even those that are hidden.
import csv
import ./csv_file { Record, has_just }
import ./declaration { declares }
import ./grid { row_sum }
import ./notation { suffix }
import ./setting { margin_key, threshold_key }
import ./sheet { Sheet, is_total_row, total_fields }

// The saved file has every name, count, mark, setting and declaration.
spec fn is_saved_table(sheet: Sheet, records: [Record]) -> Bool {
  (rows, outline) = (sheet.grid.rows, sheet.grid.outline)
  records.size == rows + 4 + outline.subtotals().size
    and records[0] == [sheet.corner] + sheet.column_names + ["Total"]
    and every row in 0..rows { is_saved_row(sheet, row, records[row + 1]) }
    and is_total_row(sheet.grid, records[rows + 1])
    and records[rows + 2] == ["#threshold", "{sheet.policy.threshold}"]
    and records[rows + 3] == ["#margin", "{sheet.policy.margin}"]
    and every at, row in outline.subtotals() {
      declares(outline, sheet.row_names, row, records[rows + 4 + at])
    }
}

spec fn is_saved_row(sheet: Sheet, row: Int, fields: Record) -> Bool {
  fields.size == sheet.grid.columns + 2
    and fields[0] == sheet.row_names[row]
    and every column, count in sheet.grid.counts[row] {
      match sheet.grid.marks[row][column] {
        :shown => fields[column + 1] == signed_decimal(count)
        :hidden => fields[column + 1] == signed_decimal(count) + "*"
        :flagged => fields[column + 1] == signed_decimal(count) + "!"
      }
    }
    and fields[sheet.grid.columns + 1] == signed_decimal(row_sum(sheet.grid.counts, row))
}

pub fn to_csv(sheet: Sheet) -> Text {
  claim has_just(csv.rows(result, ','), saved_records(sheet), false)

  csv_file.write(saved_records(sheet), for_people: false)
}

pub fn saved_records(sheet: Sheet) -> List<Record> {
  claim is_saved_table(sheet, result)

  var records: List<Record> = [sheet.header()]
  for row in 0..sheet.grid.rows { records.push(saved_fields(sheet, row)) }
  records.push(total_fields(sheet.grid))
  records.push([threshold_key, "{sheet.policy.threshold}"])
  records.push([margin_key, "{sheet.policy.margin}"])
  for row in sheet.grid.outline.subtotals() {
    records.push(declaration.fields(sheet.grid.outline, sheet.row_names, row))
  }

  records
}

fn saved_fields(sheet: Sheet, row: Size) -> Record {
  require row < sheet.grid.rows
  claim is_saved_row(sheet, row, result)

  var fields: Record = [sheet.row_names[row]]
  for column, count in sheet.grid.counts[row] {
    fields.push("{count}{suffix(sheet.grid.marks[row][column])}")
  }

  fields.push("{sheet.grid.row_total(row)}")
  fields
}
