import ./samples { grid_of, sheet_of }

const corner = Position { row: 0, column: 0 }

fn editor_of(text: Str) -> Editor { Editor.new(sheet_of(grid_of(text))) }

test "the bounds follow each change, and each undo" {
  var editor = editor_of("2 10 / 7 20")
  expect editor.toggle_hidden()
  expect editor.bounds(corner) == Bounds { low: 2, high: 2 }
  editor.accept_suggestions()
  expect editor.bounds(corner) == Bounds { low: 0, high: 9 }
  editor.set_count(4)
  expect editor.bounds(corner) == Bounds { low: 0, high: 11 }

  expect editor.undo() and editor.bounds(corner) == Bounds { low: 0, high: 9 }
  expect editor.undo() and editor.undo() and not editor.undo()
  expect editor.grid() == grid_of("2 10 / 7 20")
}

test "a wider margin exposes a cell, and a change of nothing isn't a step to undo" {
  var editor = editor_of("2* 10* / 7* 20*")
  editor.set_policy(Policy { margin: 10 })
  editor.accept_suggestions()
  expect editor.review.exposed.keys() == [corner]
  expect editor.undo() and editor.review.exposed.is_empty()
}

test "small counts are hidden together, and flags are kept" {
  var editor = editor_of("2 10 0 / 5 6 1")
  editor.toggle_flagged()
  editor.hide_small_counts()
  expect editor.grid() == grid_of("2! 10 0 / 5* 6 1*")
  editor.toggle_flagged()
  expect editor.grid().mark(corner) == :hidden
}

test "the cursor stops at the edges, and visits the exposed cells in turn" {
  var editor = editor_of("9 1 9 / 2 9 9")
  editor.move_by(-1, 99)
  expect editor.cursor == Position { row: 0, column: 2 }
  editor.move_to_next_exposed()
  expect editor.cursor == Position { row: 1, column: 0 }
  editor.move_to_next_exposed()
  expect editor.cursor == Position { row: 0, column: 1 }
}
