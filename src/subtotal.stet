// Recognizes a total or a subtotal by its counts, since it could have any name.
import ./grid { Count, Counts }

// Finds each line that adds up some lines just before it, just after it or from the first on.
// The lines are a table's rows, or its columns.
pub fn find_all(lines: Counts) -> List<Size> {
  // One line may well match another, so a sum needs two, unless there's only one to add.
  least = min(lines.size - 1, 2)
  backward = lines.reversed()
  var found = List<Size>()
  for at, line in lines {
    // Zeros add up by chance, and so does a single count, which no hiding could protect anyway.
    if line.size == 1 or line.sum() == 0 { continue }
    if adds_up_first(line, backward.last_items(at), least)
        or adds_up_first(line, lines[at + 1..], least)
        or adds_up_first(line, lines[..at], least) {
      found.push(at)
    }
  }

  found
}

// Whether `line` is the sum of the first `least` or more of `others`.
fn adds_up_first(line: [Count], others: [List<Count>], least: Int) -> Bool {
  var left = line.map(count => Int(count))
  for at, other in others {
    for place, count in other { left[place] -= count }
    if left.any(rest => rest < 0) { return false }
    if at + 1 >= least and left.all(rest => rest == 0) { return true }
  }

  false
}
