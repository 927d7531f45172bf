// The file that's released to the public.
import csv
import ./audit { is_protected }
import ./bounds { is_possible }
import ./grid { Count, Grid, Position, column_sum, row_sum }
import ./sheet { Sheet, byte_order_mark, total_name }

// Returns the published file, or none while any cell's range is too narrow.
pub fn to_csv(sheet: Sheet) -> Text? {
  claim (result is not none) == is_releasable(sheet)

  // No small count is ever on show, and no hidden count is the only one that would add up.
  claim every cell: Position {
    if result is not none and sheet.grid.has(cell) and sheet.grid.mark(cell) == :shown {
      sheet.grid.count(cell) == 0 or sheet.grid.count(cell) >= sheet.policy.threshold
    }
  }

  claim every cell: Position {
    if result is not none and sheet.grid.has(cell) and sheet.grid.mark(cell) != :shown {
      any other: Count {
        is_possible(sheet.grid, cell, other) and other != sheet.grid.count(cell)
      }
    }
  }

  if not audit.exposed_cells(sheet.grid, sheet.policy).is_empty() { return none }

  var writer = csv.Writer.for_people(',')
  writer.write_row(sheet.header())
  for row, name in sheet.row_names { writer.write_row(row_fields(sheet.grid, row, name)) }
  writer.write_row(total_fields(sheet.grid))
  byte_order_mark + writer.take_text()
}

pub spec fn is_releasable(sheet: Sheet) -> Bool {
  every cell: Position {
    if sheet.grid.has(cell) { is_protected(sheet.grid, sheet.policy, cell) }
  }
}

// Every hidden cell gets the same S, for "suppressed", so a reader can't tell which are sensitive.
fn row_fields(grid: Grid, row: Size, name: Str) -> List<Text> {
  require row < grid.rows
  claim result.size == grid.columns + 2 and result[0] == name
  claim every column in 0..grid.columns {
    if grid.marks[row][column] == :shown {
      result[column + 1] == signed_decimal(grid.counts[row][column])
    } else {
      result[column + 1] == "S"
    }
  }

  claim result[grid.columns + 1] == signed_decimal(row_sum(grid.counts, row))

  var fields: List<Text> = [name]
  for column in 0..grid.columns {
    cell = Position { row, column }
    fields.push(if grid.is_hidden(cell) { "S" } else { "{grid.count(cell)}" })
  }

  fields.push("{grid.row_total(row)}")
  fields
}

fn total_fields(grid: Grid) -> List<Text> {
  claim result.size == grid.columns + 2 and result[0] == "Total"
  claim every column in 0..grid.columns {
    result[column + 1] == signed_decimal(column_sum(grid.counts, column))
  }

  claim result[grid.columns + 1] == signed_decimal(grid.counts.sum(line => line.sum()))

  var fields: List<Text> = [total_name]
  for column in 0..grid.columns { fields.push("{grid.column_total(column)}") }
  fields.push("{grid.total()}")
  fields
}
