// The file that's released to the public.
import csv
import ./audit { is_protected }
import ./bounds { is_possible }
import ./csv_file { Record, has_just }
import ./grid { Count, Grid, Position, fits, have_same_shape, row_sum }
import ./sheet { Sheet, have_same_names, is_total_row, total_fields }

// Returns the published file, or none while any cell's range is too narrow.
pub fn to_csv(sheet: Sheet) -> Text? {
  claim (result is not none) == is_releasable(sheet)
  claim if result is some(file) { has_just(csv.rows(file, ','), public_records(sheet), true) }

  // No small cell is ever on show, though a small total may be, and no hidden count is the only one
  // that would add up.
  claim every cell: Position {
    if result is not none and sheet.grid.has(cell) and sheet.grid.mark(cell) == :shown {
      sheet.grid.count(cell) == 0 or sheet.grid.count(cell) >= sheet.policy.threshold
    }
  }

  claim every cell: Position {
    if result is not none and sheet.grid.has(cell) and sheet.grid.mark(cell) != :shown {
      any other: Count {
        is_possible(sheet.grid, cell, other) and other != sheet.grid.count(cell)
      }
    }
  }

  if not audit.exposed_cells(sheet.grid, sheet.policy).is_empty() { return none }
  csv_file.write(public_records(sheet), for_people: true)
}

// Whatever the hidden counts are, and whichever of them are sensitive, the file is the same.
pub proof fn hidden_values_make_no_difference(first: Sheet, second: Sheet) {
  require have_same_names(first, second), look_alike(first.grid, second.grid)
  claim if to_csv(first) returns some(file) and to_csv(second) returns some(other) { file == other }

  if public_records(first) returns records and public_records(second) returns others {
    records_are_alike(first, second, records, others)
  }
}

proof fn records_are_alike(first: Sheet, second: Sheet, records: [Record], others: [Record]) {
  require have_same_names(first, second), look_alike(first.grid, second.grid)
  require is_public_table(first, records), is_public_table(second, others)
  claim records == others
}

// The same cells are hidden, and the visible counts and the totals are the same.
spec fn look_alike(first: Grid, second: Grid) -> Bool {
  have_same_shape(first, second) and fits(first, second.counts) and every row in 0..first.rows {
    every column in 0..first.columns {
      (first.marks[row][column] == :shown) == (second.marks[row][column] == :shown)
    }
  }
}

pub spec fn is_releasable(sheet: Sheet) -> Bool {
  every cell: Position {
    if sheet.grid.has(cell) { is_protected(sheet.grid, sheet.policy, cell) }
  }
}

// All that the public may see: the header, each row and the totals.
spec fn is_public_table(sheet: Sheet, records: [Record]) -> Bool {
  records.size == sheet.grid.rows + 2
    and records[0] == [sheet.corner] + sheet.column_names + ["Total"]
    and every row in 0..sheet.grid.rows {
      is_public_row(sheet.grid, row, sheet.row_names[row], records[row + 1])
    }
    and is_total_row(sheet.grid, records[sheet.grid.rows + 1])
}

spec fn is_public_row(grid: Grid, row: Int, name: Str, fields: Record) -> Bool {
  fields.size == grid.columns + 2
    and fields[0] == name
    and every column in 0..grid.columns {
      if grid.marks[row][column] == :shown {
        fields[column + 1] == signed_decimal(grid.counts[row][column])
      } else {
        fields[column + 1] == "S"
      }
    }
    and fields[grid.columns + 1] == signed_decimal(row_sum(grid.counts, row))
}

fn public_records(sheet: Sheet) -> List<Record> {
  claim is_public_table(sheet, result)

  var records: List<Record> = [sheet.header()]
  for row, name in sheet.row_names { records.push(row_fields(sheet.grid, row, name)) }
  records.push(total_fields(sheet.grid))
  records
}

// Every hidden cell gets the same S, for "suppressed", so a reader can't tell which are sensitive.
fn row_fields(grid: Grid, row: Size, name: Str) -> Record {
  require row < grid.rows
  claim is_public_row(grid, row, name, result)

  var fields: Record = [name]
  for column in 0..grid.columns {
    cell = Position { row, column }
    fields.push(if grid.is_hidden(cell) { "S" } else { "{grid.count(cell)}" })
  }

  fields.push("{grid.row_total(row)}")
  fields
}
