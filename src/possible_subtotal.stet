// Recognizes a subtotal that wasn't declared. That goes by its counts, since it could have any
// name.
import ./grid { Count, Counts }
import ./sheet { Sheet }

pub type LineKind = row | column

pub data PossibleSubtotal { kind: LineKind, name: Text }

pub PossibleSubtotal is Shown {
  fn text(self) -> Text {
    "{@name} is the sum of other {@kind.name}s, so it's a possible subtotal"
  }
}

// Lists the rows that add up others without being declared to, and then any such columns.
pub fn find_all(sheet: Sheet) -> List<PossibleSubtotal> {
  ordinary = sheet.grid.outline.ordinary_rows()
  rows = ordinary.map(row => sheet.grid.counts[row])
  columns = List.filled_by(sheet.grid.columns, column => rows.map(line => line[column]))
  find_sums(rows).map(at => PossibleSubtotal { kind: :row, name: sheet.row_names[ordinary[at]] })
    + find_sums(columns).map(at => PossibleSubtotal { kind: :column, name: sheet.column_names[at] })
}

// Finds each line that adds up some lines just before it, just after it or from the first on.
// The lines are a table's rows, or its columns.
fn find_sums(lines: Counts) -> List<Size> {
  // One line may well match another, so a sum needs two, unless there's only one to add.
  least = min(lines.size - 1, 2)

  // What the lines before each place come to. That says how long a run has to be, without adding
  // up a long table's lines again and again.
  var running: List<Int> = [0]
  for at, line in lines { running.push(running[at] + line.sum()) }

  var found = List<Size>()
  for at, line in lines {
    // Zeros add up by chance, and so does a single count, which no hiding could protect anyway.
    total = line.sum()
    if line.size == 1 or total == 0 { continue }

    // Each run is the longest that comes to no more than the line does.
    runs = [
      (running.partition_point(sum => running[at] - sum > total), at),
      (at + 1, running.partition_point(sum => sum - running[at + 1] <= total) - 1),
      (0, running[..at + 1].partition_point(sum => sum <= total) - 1),
    ]
    if runs.any(
      ((start, end)) => end - start >= least
        and running[end] - running[start] == total
        and is_sum(line, lines[start..end])
    ) {
      found.push(at)
    }
  }

  found
}

fn is_sum(line: [Count], others: [List<Count>]) -> Bool {
  for place, count in line {
    if others.sum(other => other[place]) != count { return false }
  }

  true
}
