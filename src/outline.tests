fn over(first: Size, last: Size) -> Range? { Range { first, last } }

test "each row's parent is the innermost sum that holds it, above or below" {
  nested = Outline.new([over(1, 5), none, over(1, 1), none, none, over(3, 4), none])
  expect nested.parents == [7, 2, 0, 5, 5, 0, 7] and nested.subtotals() == [0, 2, 5]
  expect Outline.flat(2).parents == [2, 2] and not Outline.flat(2).has_subtotals()
}

test "a range has to run forward, and be next to its subtotal" {
  expect Outline.new([none, none, over(1, 0)]) fails Fault.backward(2)
  expect Outline.new([none, none, each(over(0, 0), over(0, 2), over(2, 2))]) fails Fault.apart(2)
}

test "a range can't hold part of another subtotal's block" {
  expect Outline.new([none, none, over(0, 1), none, over(1, 3)]) fails Fault.splits(2, 4)
  expect Outline.new([none, over(0, 0), over(1, 1)]) fails Fault.splits(2, 1)
  expect Outline.new([over(1, 1), none, over(1, 1)]) fails Fault.splits(0, 2)
  expect Outline.new([over(1, 1), over(0, 0)]) fails Fault.splits(0, 1)
}

test "of all the ways to declare four rows, just those that make a tree are accepted" {
  var choices: List<Range?> = [none]
  for first in 0..4 {
    for last in 0..4 { choices.push(over(first, last)) }
  }

  // Each subtotal stands above or below a list of rows and other subtotals. There are 1, 3 and 11
  // such lists of one, two and three rows, and so 45 of four.
  var accepted = 0
  for pick in 0..choices.size.pow(4) {
    declared = List.filled_by(4, row => choices[pick / choices.size.pow(row) % choices.size])
    _ = Outline.new(declared) catch _ { continue }
    accepted += 1
  }

  expect accepted == 45
}
