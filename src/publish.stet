// The files that are released to the public: the whole table, and extracts of it.
import csv
import ./audit { is_protected }
import ./bounds { is_possible }
import ./csv_file { Record, has_just }
import ./grid { Count, Grid, Position, block_sum, fits, have_same_shape, row_sum, sum_of }
import ./sheet { Sheet, have_same_names, is_total_row, total_fields, total_name }

// Returns the published file, or none while any cell's range is too narrow.
pub fn to_csv(sheet: Sheet) -> Text? {
  claim (result is not none) == is_releasable(sheet)
  claim if result is some(file) { has_just(csv.rows(file, ','), public_records(sheet), true) }

  // No small cell is ever on show, though a small total may be, and no hidden count is the only one
  // that would add up.
  claim every cell: Position {
    if result is not none and sheet.grid.has(cell) and sheet.grid.mark(cell) == :shown {
      sheet.grid.count(cell) == 0 or sheet.grid.count(cell) >= sheet.policy.threshold
    }
  }

  claim every cell: Position {
    if result is not none and sheet.grid.has(cell) and sheet.grid.mark(cell) != :shown {
      any other: Count {
        is_possible(sheet.grid, cell, other) and other != sheet.grid.count(cell)
      }
    }
  }

  if not audit.exposed_cells(sheet.grid, sheet.policy).is_empty() { return none }
  csv_file.write(public_records(sheet), for_people: true)
}

// Whether this is just what an export would write. It doesn't judge the table again.
pub fn matches_table(sheet: Sheet, contents: [u8]) -> Bool {
  claim if to_csv(sheet) is some(file) { result == (contents == file.bytes) }

  contents == csv_file.write(public_records(sheet), for_people: true).bytes
}

// Whatever the hidden counts are, and whichever of them are sensitive, the file is the same.
pub proof fn hidden_values_make_no_difference(first: Sheet, second: Sheet) {
  require have_same_names(first, second), look_alike(first.grid, second.grid)
  claim if to_csv(first) returns some(file) and to_csv(second) returns some(other) { file == other }

  if public_records(first) returns records and public_records(second) returns others {
    records_are_alike(first, second, records, others)
  }
}

proof fn records_are_alike(first: Sheet, second: Sheet, records: [Record], others: [Record]) {
  require have_same_names(first, second), look_alike(first.grid, second.grid)
  require is_public_table(first, records), is_public_table(second, others)
  claim records == others
}

// The same cells are hidden, and the visible counts and the totals are the same.
spec fn look_alike(first: Grid, second: Grid) -> Bool {
  have_same_shape(first, second) and fits(first, second.counts) and every row in 0..first.rows {
    every column in 0..first.columns {
      (first.marks[row][column] == :shown) == (second.marks[row][column] == :shown)
    }
  }
}

pub spec fn is_releasable(sheet: Sheet) -> Bool {
  every cell: Position {
    if sheet.grid.has(cell) { is_protected(sheet.grid, sheet.policy, cell) }
  }
}

// All that the public may see: the header, each row and the totals.
spec fn is_public_table(sheet: Sheet, records: [Record]) -> Bool {
  records.size == sheet.grid.rows + 2
    and records[0] == [sheet.corner] + sheet.column_names + ["Total"]
    and every row in 0..sheet.grid.rows {
      is_public_row(sheet.grid, row, sheet.row_names[row], records[row + 1])
    }
    and is_total_row(sheet.grid, records[sheet.grid.rows + 1])
}

spec fn is_public_row(grid: Grid, row: Int, name: Str, fields: Record) -> Bool {
  fields.size == grid.columns + 2
    and fields[0] == name
    and every column in 0..grid.columns {
      if grid.marks[row][column] == :shown {
        fields[column + 1] == signed_decimal(grid.counts[row][column])
      } else {
        fields[column + 1] == "S"
      }
    }
    and fields[grid.columns + 1] == signed_decimal(row_sum(grid.counts, row))
}

fn public_records(sheet: Sheet) -> List<Record> {
  claim is_public_table(sheet, result)

  var records: List<Record> = [sheet.header()]
  for row, name in sheet.row_names { records.push(row_fields(sheet.grid, row, name)) }
  records.push(total_fields(sheet.grid))
  records
}

// Every hidden cell gets the same S, for "suppressed", so a reader can't tell which are sensitive.
fn row_fields(grid: Grid, row: Size, name: Str) -> Record {
  require row < grid.rows
  claim is_public_row(grid, row, name, result)

  var fields: Record = [name]
  for column in 0..grid.columns {
    cell = Position { row, column }
    fields.push(if grid.is_hidden(cell) { "S" } else { "{grid.count(cell)}" })
  }

  fields.push("{grid.row_total(row)}")
  fields
}

// Returns one subtotal's extract, or none while any cell's range is too narrow, even outside it.
pub fn extract_csv(sheet: Sheet, subtotal: Size) -> Text? {
  require subtotal < sheet.grid.rows and not sheet.grid.outline.is_ordinary(subtotal)
  claim (result is not none) == is_releasable(sheet)
  claim if result is some(file) {
    has_just(csv.rows(file, ','), extract_records(sheet, subtotal), true)
  }

  if not audit.exposed_cells(sheet.grid, sheet.policy).is_empty() { return none }
  csv_file.write(extract_records(sheet, subtotal), for_people: true)
}

pub fn matches_extract(sheet: Sheet, subtotal: Size, contents: [u8]) -> Bool {
  require subtotal < sheet.grid.rows and not sheet.grid.outline.is_ordinary(subtotal)
  claim if extract_csv(sheet, subtotal) is some(file) { result == (contents == file.bytes) }

  contents == csv_file.write(extract_records(sheet, subtotal), for_people: true).bytes
}

pub proof fn hidden_values_make_no_difference_to_extracts(
  first: Sheet,
  second: Sheet,
  subtotal: Size,
) {
  require have_same_names(first, second), look_alike(first.grid, second.grid)
  require subtotal < first.grid.rows and not first.grid.outline.is_ordinary(subtotal)
  claim if extract_csv(first, subtotal) returns some(file)
      and extract_csv(second, subtotal) returns some(other) {
    file == other
  }

  if extract_records(first, subtotal) returns records
      and extract_records(second, subtotal) returns others {
    extracts_are_alike(first, second, subtotal, records, others)
  }
}

proof fn extracts_are_alike(
  first: Sheet,
  second: Sheet,
  subtotal: Size,
  records: [Record],
  others: [Record],
) {
  require have_same_names(first, second), look_alike(first.grid, second.grid)
  require is_extract(first, subtotal, records), is_extract(second, subtotal, others)
  claim records == others
}

// Each total that's given counts the ordinary rows of the range once, and no subtotal within it.
pub proof fn extract_totals_add_up(sheet: Sheet, subtotal: Size, records: [Record]) {
  require is_extract(sheet, subtotal, records)
  claim every column in 0..sheet.grid.columns {
    if sheet.grid.marks[subtotal][column] == :shown {
      records[records.size - 1][column + 1]
        == signed_decimal(sum_of(sheet.grid.outline, sheet.grid.counts, subtotal, column))
    }
  }

  claim records[records.size - 1][sheet.grid.columns + 1]
    == signed_decimal(block_sum(sheet.grid.outline, sheet.grid.counts, subtotal))

  grid.row_is_sum(sheet.grid, sheet.grid.counts, subtotal)
}

// The header, each row of the range, and then the subtotal's own row under the name Total.
spec fn is_extract(sheet: Sheet, subtotal: Int, records: [Record]) -> Bool {
  0 <= subtotal < sheet.grid.rows
    and sheet.grid.outline.ranges[subtotal] is some(range)
    and records.size == range_list(range.first, range.last + 1).size + 2
    and records[0] == [sheet.corner] + sheet.column_names + ["Total"]
    and every at, row in range_list(range.first, range.last + 1) {
      is_public_row(sheet.grid, row, sheet.row_names[row], records[at + 1])
    }
    and is_public_row(sheet.grid, subtotal, "Total", records[records.size - 1])
}

fn extract_records(sheet: Sheet, subtotal: Size) -> List<Record> {
  claim is_extract(sheet, subtotal, result)

  range = sheet.grid.outline.range(subtotal)
  var records: List<Record> = [sheet.header()]
  for row in range.first..range.last + 1 {
    records.push(row_fields(sheet.grid, row, sheet.row_names[row]))
  }

  // These totals are the subtotal's cells, so any that's hidden has to stay so.
  records.push(row_fields(sheet.grid, subtotal, total_name))
  records
}
