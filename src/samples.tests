// Tables and grids for the other tests to use.
import random
import ./audit { Policy }
import ./grid { Count, Grid, Mark, Position }
import ./outline { Outline, Range }
import ./sheet { Sheet }
import ./sheet_reader

// The 2 is protected by hiding the other three corners.
pub const one_small_count = "2 90 10 / 80 70 60 / 11 50 12"

// It has no subtotal, and is ready to export.
pub const farms_and_mines = """
  Region,Farms,Mines,Total
  Nelson,2*,30*,32
  Tasman,40*,50*,90
  Otago,60,70,130
  Total,102,150,252
  """

// A table with a subtotal, and / between its lines.
pub const top_of_the_south = "Region,Farms,Mines,Total / Nelson,2*,30*,32 / Tasman,40,50,90 / Top of the South,42,80,122 / Otago,7*,8*,15 / Southland,60,70,130 / Total,109,158,267 / #subtotal,Top of the South,Nelson,Tasman"

// One subtotal is above its rows, and holds another that's below its own.
pub const south_island = "Area,Farms,Mines,Total / South Island,110,150,260 / Nelson,20,30,50 / Buller,30,50,80 / Grey,60,70,130 / West Coast,90,120,210 / Auckland,7,8,15 / Total,117,158,275 / #subtotal,South Island,Nelson,West Coast / #subtotal,West Coast,Buller,Grey"

pub const west_coast_extract =
  "Area,Farms,Mines,Total / Buller,30,50,80 / Grey,60,70,130 / Total,90,120,210"

// It has one subtotal, Reg, and nothing to hide.
pub const one_region = "R,A,B,Total / X,7,30,37 / Y,40,50,90 / Reg,47,80,127 / Z,70,80,150 / Total,117,160,277 / #subtotal,Reg,X,Y"

// Its small count is protected by hiding A and C, though A and B would do as well.
pub const marked_region = "R,A,B,C,Total / X,2*,30,40*,72 / Y,40*,50,60*,150 / Reg,42,80,100,222 / Z,70,80,90,240 / Total,112,160,190,462 / #subtotal,Reg,X,Y"

// Z is an ordinary row that happens to be the sum of X and Y.
pub const sum_by_chance = "R,A,B,Total / X,10,30,40 / Y,40,50,90 / Z,50,80,130 / Total,100,160,260"

pub fn file_of(lines: Str) -> Text { lines.replace(" / ", "\n") }

// Returns why the file doesn't open, or "accepted" if it does.
pub fn refusal_of(file: Str) -> Text {
  _ = sheet_reader.parse(file) catch e { return e.reason }
  "accepted"
}

// Reads rows such as "2* 10 / 7! 0", in which * is hidden and ! is flagged. A subtotal's row
// ends in its range, as in "9 10 = 0 1".
pub fn grid_of(text: Str) -> Grid {
  lines = text.split('/').map(line => line.cut('='))
  words = lines.map(line => line.0.words().list())
  ranges = lines.map(line => line.1.map(range_in))
  var result = Grid.new(words.map(line => line.map(count_in)), Outline.new(ranges))
  for cell in result.cells() {
    word = words[cell.row][cell.column]
    if result.count(cell) != count_in(word) { panic("{word} isn't the sum") }
    if word.ends_with("*") { result.set_mark(cell, :hidden) }
    if word.ends_with("!") { result.set_mark(cell, :flagged) }
  }

  result
}

fn count_in(word: Str) -> Count {
  word.trim_chars(ascii_set("*!")).to_int() else panic("not a count")
}

fn range_in(text: Str) -> Range {
  ends = text.words().map(count_in)
  Range { first: ends[0], last: ends[1] }
}

// A generated grid that's small enough to solve by trying every table.
pub data SmallGrid { rows: UpToThree, columns: UpToFour, cells: [(Tiny, Mark); 12] }

pub type UpToThree = Int where 1 <= it <= 3
pub type UpToFour = Int where 1 <= it <= 4
pub type Tiny = Int where 0 <= it <= 3

pub fn SmallGrid.grid(self) -> Grid {
  var result = Grid.new(List.filled(@rows, List<Count>.filled(@columns, 0)))
  for at, cell in result.cells() {
    (count, mark) = @cells[at]
    result.set_count(cell, count)
    result.set_mark(cell, mark)
  }

  result
}

// Lays out this many rows, of which some are subtotals, above or below their own and to any depth.
pub fn random_outline(edit rng: random.Rng, rows: Size) -> Outline {
  var ranges = List<Range?>.filled(rows, none)
  add_subtotals(edit rng, edit ranges, 0, rows)
  Outline.new(ranges)
}

fn add_subtotals(edit rng: random.Rng, edit ranges: List<Range?>, start: Size, end: Size) {
  if start == end { return }
  next = start + 1 + rng.below(min(end - start, 2 + rng.below(end - start)))
  if next - start > 1 {
    (row, first, last) = if rng.below(2) == 0 {
      (start, start + 1, next - 1)
    } else {
      (next - 1, start, next - 2)
    }

    ranges[row] = Range { first, last }
    add_subtotals(edit rng, edit ranges, first, last + 1)
  }

  add_subtotals(edit rng, edit ranges, next, end)
}

// A generated grid that usually has subtotals, and is small enough to solve by trying every table.
pub data NestedGrid { seed: u32 }

pub fn NestedGrid.grid(self) -> Grid {
  var rng = random.new(@seed)
  (rows, columns) = (2 + rng.below(6), 2 + rng.below(2))
  counts = List.filled_by(rows, _ => List<Count>.filled_by(columns, _ => rng.below(4)))
  var result = Grid.new(counts, random_outline(edit rng, rows))
  odds = 2 + rng.below(6)
  for cell in result.cells() {
    if rng.below(odds) > 0 {
      result.set_mark(cell, if rng.below(4) == 0 { :flagged } else { :hidden })
    }
  }

  result
}

pub fn sheet_of(grid: Grid, policy: Policy = Policy {}) -> Sheet {
  Sheet {
    corner: "Region",
    row_names: List.filled_by(grid.rows, row => "R{row + 1}"),
    column_names: List.filled_by(grid.columns, column => "C{column + 1}"),
    grid,
    policy,
  }
}
