import ./samples { grid_of }

fn exposed(text: Str, policy: Policy = Policy {}) -> List<(Size, Size)> {
  exposed_cells(grid_of(text), policy).map(cell => (cell.row, cell.column))
}

test "a small count that's shown is exposed, but a zero or the threshold isn't" {
  expect exposed("0 1 / 5 6") == [(0, 1), (1, 0)]
  expect exposed("0 1 / 5 6", Policy { threshold: 1 }) == []
}

test "a range exactly as wide as the margin is enough" {
  expect exposed("2* 10* / 7* 20*", Policy { margin: 9 }) == []
  expect exposed("2* 10* / 7* 20*", Policy { margin: 10 }) == [(0, 0)]
}

test "a flagged cell needs the margin whatever its count" {
  expect exposed("0* 10* / 7* 20*", Policy { margin: 8 }) == []
  expect exposed("0! 10* / 7* 20!", Policy { margin: 8 }) == [(0, 0), (1, 1)]
}

test "a large hidden count is exposed if it can be worked out exactly" {
  expect exposed("50* 10 / 70 20") == [(0, 0)]
}
