// Grids for the other tests to use.
import ./audit { Policy }
import ./grid { Count, Grid, Mark, Position }
import ./sheet { Sheet }

// Reads rows such as "2* 10 / 7! 0", in which * is hidden and ! is flagged.
pub fn grid_of(text: Str) -> Grid {
  words = text.split('/').map(line => line.words().list())
  var result = Grid.new(words.map(line => line.map(count_in)))
  for cell in result.cells() {
    word = words[cell.row][cell.column]
    if word.ends_with("*") { result.set_mark(cell, :hidden) }
    if word.ends_with("!") { result.set_mark(cell, :flagged) }
  }

  result
}

fn count_in(word: Str) -> Count {
  word.trim_chars(ascii_set("*!")).to_int() else panic("not a count")
}

// A generated grid that's small enough to solve by trying every table.
pub data SmallGrid { rows: UpToThree, columns: UpToFour, cells: [(Tiny, Mark); 12] }

pub type UpToThree = Int where 1 <= it <= 3
pub type UpToFour = Int where 1 <= it <= 4
pub type Tiny = Int where 0 <= it <= 3

pub fn SmallGrid.grid(self) -> Grid {
  var result = Grid.new(List.filled(@rows, List<Count>.filled(@columns, 0)))
  for at, cell in result.cells() {
    (count, mark) = @cells[at]
    result.set_count(cell, count)
    result.set_mark(cell, mark)
  }

  result
}

pub fn sheet_of(grid: Grid, policy: Policy = Policy {}) -> Sheet {
  Sheet {
    corner: "Region",
    row_names: List.filled_by(grid.rows, row => "R{row + 1}"),
    column_names: List.filled_by(grid.columns, column => "C{column + 1}"),
    grid,
    policy,
  }
}
