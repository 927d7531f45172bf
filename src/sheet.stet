// The statistician's own table, and the header and Total row that it has in a file.
import ./audit { Policy }
import ./csv_file { Record }
import ./grid { Grid, column_sum, grand_total }

pub data Sheet {
  corner: Text,
  row_names: List<Text>,
  column_names: List<Text>,
  grid: Grid,
  policy: Policy,
} where row_names.size == grid.rows and column_names.size == grid.columns

pub const total_name = "Total"

pub spec fn have_same_names(first: Sheet, second: Sheet) -> Bool {
  first.corner == second.corner
    and first.row_names == second.row_names
    and first.column_names == second.column_names
}

pub fn Sheet.header(self) -> List<Text> { [@corner] + @column_names + [total_name] }

pub spec fn is_total_row(grid: Grid, fields: Record) -> Bool {
  fields.size == grid.columns + 2
    and fields[0] == "Total"
    and every column in 0..grid.columns {
      fields[column + 1] == signed_decimal(column_sum(grid.outline, grid.counts, column))
    }
    and fields[grid.columns + 1] == signed_decimal(grand_total(grid))
}

pub fn total_fields(grid: Grid) -> Record {
  claim is_total_row(grid, result)

  var fields: Record = [total_name]
  for column in 0..grid.columns { fields.push("{grid.column_total(column)}") }
  fields.push("{grid.total()}")
  fields
}
