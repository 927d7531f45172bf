// Recognizes a total or a subtotal by its counts, since it could have any name.
import ./grid { Count, Counts }

// Finds each line that adds up some lines just before it, just after it or from the first on.
// The lines are a table's rows, or its columns.
pub fn find_all(lines: Counts) -> List<Size> {
  // One line may well match another, so a sum needs two, unless there's only one to add.
  least = min(lines.size - 1, 2)

  // What the lines before each place come to. That says how long a run has to be, without adding
  // up a long table's lines again and again.
  var running: List<Int> = [0]
  for at, line in lines { running.push(running[at] + line.sum()) }

  var found = List<Size>()
  for at, line in lines {
    // Zeros add up by chance, and so does a single count, which no hiding could protect anyway.
    total = line.sum()
    if line.size == 1 or total == 0 { continue }

    // Each run is the longest that comes to no more than the line does.
    runs = [
      (running.partition_point(sum => running[at] - sum > total), at),
      (at + 1, running.partition_point(sum => sum - running[at + 1] <= total) - 1),
      (0, running[..at + 1].partition_point(sum => sum <= total) - 1),
    ]
    if runs.any(
      ((start, end)) => end - start >= least
        and running[end] - running[start] == total
        and is_sum(line, lines[start..end])
    ) {
      found.push(at)
    }
  }

  found
}

fn is_sum(line: [Count], others: [List<Count>]) -> Bool {
  for place, count in line {
    if others.sum(other => other[place]) != count { return false }
  }

  true
}
