// Why subtotals that are apart or nested make a tree, and how to add things up along its branches.
part of outline

spec fn is_beside(block: Block) -> Bool {
  block.range.first <= block.range.last
    and (block.row == block.range.first - 1 or block.row == block.range.last + 1)
}

spec fn are_nested(blocks: [Block]) -> Bool {
  every block in blocks {
    is_beside(block) and every other in blocks { not block.splits(other) }
  }
}

spec fn are_listed(ranges: [Range?], blocks: [Block]) -> Bool {
  every block in blocks {
    block.row < ranges.size
      and ranges[block.row] == block.range
      and block.range.last < ranges.size - 1
  }
    and every row in 0..ranges.size {
      if ranges[row] is some(range) { blocks.has(Block { row, range }) }
    }
}

spec fn is_innermost(blocks: [Block], parent: Int, row: Size) -> Bool {
  any block in blocks {
    block.row == parent and block.range.has(row) and every other in blocks {
      if other.range.has(row) {
        block.range.last - block.range.first <= other.range.last - other.range.first
      }
    }
  }
}

proof fn innermost_is_parent(ranges: [Range?], blocks: [Block], parent: Size, row: Size) {
  require are_listed(ranges, blocks), are_nested(blocks), is_innermost(blocks, parent, row)
  claim is_parent(ranges, parent, row)
}

// The step from a row to its parent, if that's on the way from `start` up to the Total row.
pub spec fn rise(outline: Outline, level: fn(Int) -> Int, start: Int, row: Int) -> Int {
  if 0 <= row < outline.rows and (row == start or holds(outline.ranges, row, start)) {
    level(outline.parents[row]) - level(row)
  } else {
    0
  }
}

pub proof fn rises_add_up(outline: Outline, level: fn(Int) -> Int, start: Int) {
  require 0 <= start <= outline.rows
  claim range_list(0, outline.rows).sum(row => rise(outline, level, start, row))
    == level(outline.rows) - level(start)
  decreases outline.rows - extent(outline.ranges, start)

  if start < outline.rows {
    parent = outline.parents[start]
    prove is_parent(outline.ranges, parent, start)
    rises_add_up(outline, level, parent)
    sum_differs_at(
      range_list(0, outline.rows),
      start,
      row => rise(outline, level, start, row),
      row => rise(outline, level, parent, row),
    )
  }
}
