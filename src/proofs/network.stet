// Why no two nodes have the same number, and why an offset never gives the wrong node.
part of network

pub spec fn is_node(grid: Grid, node: Node) -> Bool {
  match node {
    :row(row) => row < grid.rows and grid.outline.ranges[row] is none
    :sum(cell) => cell.row <= grid.rows
      and grid.outline.ranges[cell.row] is not none
      and cell.column < grid.columns
  }
}

pub spec fn first_number(grid: Grid, sum: Int) -> Int {
  opaque

  claim result >= grid.rows

  grid.rows + (grid.outline.ranks.get(sum) else 0) * grid.columns
}

pub spec fn number_of(grid: Grid, node: Node) -> Int {
  match node {
    :row(row) => row
    :sum(cell) => first_number(grid, cell.row) + cell.column
  }
}

pub proof fn numbers_differ(grid: Grid, first: Node, second: Node) {
  require is_node(grid, first), is_node(grid, second)
  claim if number_of(grid, first) == number_of(grid, second) { first == second }
}

pub proof fn offset_finds_no_other_node(grid: Grid, from: Node, at: Size, found: Node) {
  require is_node(grid, from), is_node(grid, found)
  require at < if from is :row(_) { grid.columns } else { grid.rows }
  claim if from.offset(grid) returns offset and from.step(grid, at) returns some(step) {
    number_of(grid, found) != offset + at or step.to(grid) == found
  }

  // From a row, that number is its sum's node in column `at`. From a sum, it can only be row
  // `at`'s.
  if from is :row(row) {
    numbers_differ(grid, :sum(Position { row: grid.outline.parents[row], column: at }), found)
  }
}
