// Which rows are subtotals, and which rows each one adds up. Any two are apart or nested, so they
// make a tree, whose root is the Total row. Here that row is numbered after the last of the others.

part proofs/outline

// Both ends are included.
pub data Range { first: Size, last: Size }

pub type Fault =
  | backward(subtotal: Size)
  | apart(subtotal: Size)
  | splits(subtotal: Size, other: Size)

pub type Outline {
  pub readonly rows: Size,
  // An ordinary row has no range, and the Total row's has all the others.
  pub readonly ranges: List<Range?>,
  // The rows that have a range, in order, and how many of those are above each row.
  pub readonly sums: List<Size>,
  pub readonly ranks: List<Size>,
  // For each row, the innermost sum that holds it.
  pub readonly parents: List<Size>,
}
  claim @ranges.size == @rows + 1 and @ranks.size == @rows + 1 and @parents.size == @rows
  claim @ranges[@rows] is some(range) and range.first == 0 and range.last == @rows - 1
  claim every range in @ranges { (range?.last else 0) < @rows }
  claim every parent in @parents { parent <= @rows and @ranges[parent] is not none }
  claim are_ranked(@ranges, @sums, @ranks) and @sums.last() == @rows
  claim is_tree(@ranges, @parents)

pub spec fn holds(ranges: [Range?], sum: Int, row: Int) -> Bool {
  0 <= sum < ranges.size and ranges[sum] is some(range) and range.first <= row <= range.last
}

// How many rows are in a row's range.
pub spec fn extent(ranges: [Range?], row: Int) -> Int {
  if 0 <= row < ranges.size and ranges[row] is some(range) {
    range.last - range.first + 1
  } else {
    0
  }
}

pub spec fn are_ranked(ranges: [Range?], sums: [Size], ranks: [Size]) -> Bool {
  opaque
  ranks.size == ranges.size and every row in 0..ranges.size {
    if ranges[row] is not none { ranks[row] < sums.size and sums[ranks[row]] == row }
  }
}

pub spec fn is_tree(ranges: [Range?], parents: [Size]) -> Bool {
  opaque
  every row, parent in parents { is_parent(ranges, parent, row) }
}

// The sums that hold a row are its parent, and those that hold its parent.
pub spec fn is_parent(ranges: [Range?], parent: Int, row: Int) -> Bool {
  0 <= extent(ranges, row) < extent(ranges, parent) < ranges.size
    and not holds(ranges, parent, parent)
    and not holds(ranges, row, row)
    and every sum in 0..ranges.size {
      holds(ranges, sum, row) == (sum == parent or holds(ranges, sum, parent))
    }
}

// Takes each row's range, or none for an ordinary row.
pub fn Outline.new(declared: [Range?]) -> Outline {
  require declared.size > 0
  require declared.all(range => (range?.last else 0) < declared.size)
  claim if succeeds {
    result.rows == declared.size and result.ranges[..result.rows] == declared
  }

  rows = declared.size
  var ranges = copy declared, sums = List<Size>(), ranks = List<Size>()
  ranges.push(Range { first: 0, last: rows - 1 })
  for row, range in ranges {
    ranks.push(sums.size)
    if range is not none { sums.push(row) }
  }

  blocks = sums.map(row => Block { row, range: ranges[row] else panic("a sum has a range") })
  check_nesting(blocks)
  prove are_listed(ranges, blocks)
  parents = List.filled_by(rows, row => parent_of(blocks, row))
  prove every row, parent in parents { is_parent(ranges, parent, row) } by {
    innermost_is_parent(ranges, blocks, parent, row)
  }

  Outline { rows, ranges, sums, ranks, parents }
}

// There are no subtotals.
pub fn Outline.flat(rows: Size) -> Outline {
  Outline.new(List<Range?>.filled(rows, none)) catch _ { panic("only a subtotal can be at fault") }
}

pub fn Outline.is_ordinary(self, row: Size) -> Bool { @ranges[row] is none }

pub fn Outline.ordinary_rows(self) -> List<Size> {
  List<Size>.filled_by(@rows, row => row).filter(row => @is_ordinary(row))
}

pub fn Outline.has_subtotals(self) -> Bool { @sums.size > 1 }

pub fn Outline.subtotals(self) -> [Size] {
  claim every row in 0..@rows {
    if @ranges[row] is not none { result.has(row) }
  }

  @sums[..@sums.size - 1]
}

pub fn Outline.range(self, sum: Size) -> Range { @ranges[sum] else panic("a sum has a range") }

pub fn Range.has(self, row: Size) -> Bool { @first <= row <= @last }

// A sum's own row, together with its range.
type Block { row: Size, range: Range }

fn Block.top(self) -> Size { min(@row, @range.first) }

fn Block.bottom(self) -> Size { max(@row, @range.last) }

fn Block.is_within(self, range: Range) -> Bool { range.has(@top()) and range.has(@bottom()) }

// Whether this one's range has only part of the other, though it isn't nested in that.
fn Block.splits(self, other: Block) -> Bool {
  @row != other.row
    and @range.first <= other.bottom()
    and other.top() <= @range.last
    and not other.is_within(@range)
    and not @is_within(other.range)
}

fn check_nesting(blocks: [Block]) {
  claim if succeeds { are_nested(blocks) }

  for Block { row, range } in blocks {
    if range.first > range.last { fail Fault.backward(row) }
    if row != range.first - 1 and row != range.last + 1 { fail Fault.apart(row) }
  }

  for block in blocks {
    if blocks.first_where(other => block.splits(other)) is some(other) {
      fail Fault.splits(block.row, other.row)
    }
  }
}

fn parent_of(blocks: [Block], row: Size) -> Size {
  claim is_innermost(blocks, result, row)

  holders = blocks.filter(block => block.range.has(row))
  holders.min_by(block => block.range.last - block.range.first)?.row
    else panic("the Total row holds every other")
}
