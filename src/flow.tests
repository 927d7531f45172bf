import ./samples { grid_of }

const corner = Position { row: 0, column: 0 }

fn after_moving(text: Str, goal: Count) -> Counts {
  start = grid_of(text)
  var guess = Guess.new(start)
  _ = move_toward(start, edit guess, corner, goal)
  guess.counts
}

test "a cell stops at its goal, or when another reaches zero" {
  expect after_moving("2* 10* / 7* 1*", 5) == [[5, 7], [4, 4]]
  expect after_moving("2* 10* / 7* 1*", 99) == [[9, 3], [0, 8]]
  expect after_moving("2* 10* / 7* 1*", 0) == [[1, 11], [8, 0]]
}

test "a cell that's shown, or on no cycle, stays as it is" {
  expect after_moving(each("2 10* / 7* 1*", "2* 10* / 7* 1"), each(0, 99)) == [[2, 10], [7, 1]]
}

test "flow follows a long cycle, and adds up over several" {
  expect after_moving("1* 5* 9 / 9 1* 4* / 6* 9 1*", 99) == [[5, 1, 9], [9, 5, 0], [2, 9, 5]]
  expect after_moving("1* 2* 3* / 9* 0* 0*", 99) == [[6, 0, 0], [4, 2, 3]]
}

test "flow goes through hidden subtotals, and keeps them adding up" {
  expect after_moving("1* 5* / 1* 5* = 0 0 / 1* 5* = 0 1 / 3* 9* = 4 4 / 3* 9*", 99)
    == [[4, 2], [4, 2], [4, 2], [0, 12], [0, 12]]
}
