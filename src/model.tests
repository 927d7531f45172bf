// A plain version of the whole program, for a table of three columns. It has two rows, which may be
// followed by their subtotal and one more. It shares none of the program's rules, and finds ranges
// by trying every table.
import ./grid { Count, Counts, Grid, Mark, Position }
import ./outline { Outline, Range }
import ./reader
import ./samples { Tiny, UpToFour }

pub type Action =
  | up
  | down
  | left
  | right
  | next_red
  | space
  | flag
  | hide_small
  | count(Tiny)
  | margin(UpToFour)
  | threshold(UpToFour)
  | undo
  | save
  | export
  | extract
  | edit_elsewhere

// The cells are in reading order. The counts in the subtotal's places aren't used.
pub data Draft {
  has_subtotal: Bool,
  counts: [Tiny; 12],
  marks: [Mark; 12],
  threshold: Int,
  margin: Int,
}

pub data Model {
  draft: Draft,
  saved: Draft,
  is_edited_elsewhere: Bool = false,
  published: Draft? = none,
  extracted: Draft? = none,
  cursor: Size = 0,
  history: List<(Draft, Size)> = [],
}

pub fn Model.keys_for(self, action: Action) -> Text {
  match action {
    :up => "\x1b[A"
    :down => "\x1b[B"
    :left => "\x1b[D"
    :right => "\x1b[C"
    :next_red => "n"
    :space => " "
    :flag => "!"
    :hide_small => "h"
    :count(_) if is_subtotal(@cursor) => "\r"
    :count(count) => "\r{count}\r"
    :margin(margin) => "m{margin}\r"
    :threshold(threshold) => "t{threshold}\r"
    :undo => "u"
    :save => if @is_edited_elsewhere { "sy" } else { "s" }
    :export if not @draft.is_safe() => "e"
    :export => "e" + @yeses([@published is not none])
    :extract if not @can_extract() => "x"
    :extract => "x" + @yeses([@published_differs(), @extracted is not none])
    :edit_elsewhere => "\x1b"  // This only clears the last key's notice.
  }
}

fn Model.yeses(self, questions: [Bool]) -> Text {
  "y".repeat(
    ([@is_edited_elsewhere, @draft.has_possible_subtotal()] + questions).count(asks => asks)
  )
}

fn Model.published_differs(self) -> Bool {
  @published is some(earlier) and earlier.published_file() != @draft.published_file()
}

pub fn Model.extract_differs(self) -> Bool {
  @extracted is some(earlier) and earlier.extract_file() != @draft.extract_file()
}

pub fn Model.can_extract(self) -> Bool { is_subtotal(@cursor) and @draft.is_safe() }

pub fn Model.apply(edit self, action: Action) {
  before = copy @draft
  (mark, size) = (@draft.marks[@cursor], @draft.size())
  match action {
    :up => if @cursor >= 3 { @cursor -= 3 }
    :down => if @cursor < size - 3 { @cursor += 3 }
    :left => if @cursor % 3 > 0 { @cursor -= 1 }
    :right => if @cursor % 3 < 2 { @cursor += 1 }
    :next_red => {
      onward = List.filled_by(size, step => (@cursor + 1 + step) % size)
      ranges = @draft.ranges()
      @cursor = onward.first_where(at => @draft.is_red(at, ranges[at])) else @cursor
    }
    :space => if mark != :flagged {
      @draft.marks[@cursor] = if mark == :shown { :hidden } else { :shown }
    }
    :flag => @draft.marks[@cursor] = if mark == :flagged { :hidden } else { :flagged }
    :hide_small => for at in 0..size {
      if @draft.is_small(at) and @draft.marks[at] == :shown { @draft.marks[at] = :hidden }
    }
    :count(count) => if not is_subtotal(@cursor) { @draft.counts[@cursor] = count }
    :margin(margin) => @draft.margin = margin
    :threshold(threshold) => @draft.threshold = threshold
    :undo => (@draft, @cursor) = @history.pop() else return
    :save => (@saved, @is_edited_elsewhere) = (@draft, false)
    :export => if @draft.is_safe() { @published = @draft }
    :extract => if @can_extract() { @extracted = @draft }
    :edit_elsewhere => @is_edited_elsewhere = true
  }

  if action != :undo and @draft != before { @history.push((before, @cursor)) }
}

pub fn Model.table_file(self) -> Text {
  if @is_edited_elsewhere {
    Draft { ..@saved, margin: 99 }.saved_file()
  } else {
    @saved.saved_file()
  }
}

fn Draft.size(self) -> Size {
  if @has_subtotal { 12 } else { 6 }
}

fn is_subtotal(at: Int) -> Bool { at / 3 == 2 }

pub fn Draft.count(self, at: Int) -> Count {
  if is_subtotal(at) { @counts[at - 6] + @counts[at - 3] } else { @counts[at] }
}

fn Draft.is_small(self, at: Int) -> Bool { 0 < @count(at) < @threshold }

fn Draft.ranges(self) -> List<(Int, Int)> {
  var whole = Grid.new(
    List.filled_by(
      @size() / 3,
      row => List<Count>.filled_by(3, column => @count(3 * row + column)),
    ),
    if @has_subtotal { Outline.new([none, none, Range { first: 0, last: 1 }, none]) } else { none },
  )
  for index, cell in whole.cells() { whole.set_mark(cell, @marks[index]) }
  extremes = reader.extremes(whole)
  List.filled_by(@size(), at => extremes[Position { row: at / 3, column: at % 3 }])
}

fn Draft.is_red(self, at: Int, range: (Int, Int)) -> Bool {
  (low, high) = range
  if @is_small(at) or @marks[at] == :flagged { return high - low < @margin }
  @marks[at] == :hidden and low == high
}

pub fn Draft.is_safe(self) -> Bool {
  ranges = @ranges()
  not List.filled_by(@size(), at => @is_red(at, ranges[at])).has(true)
}

fn Draft.has_possible_subtotal(self) -> Bool {
  starts = [0, 3, 9].filter(at => at < @size())
  possible_subtotal(starts.map(at => List<Count>.filled_by(3, column => @count(at + column))))
    is not none
}

// Takes the ordinary rows of any table, and returns the kind and the place of its first sum.
pub fn possible_subtotal(rows: Counts) -> (Text, Size)? {
  if first_sum(rows) is some(at) { return ("row", at) }
  ("column", try first_sum(List.filled_by(rows[0].size, column => rows.map(row => row[column]))))
}

// Tries every run of lines that's just before a line, just after it, or from the first on.
fn first_sum(lines: Counts) -> Size? {
  for at, line in lines {
    if line.size == 1 or line.all(count => count == 0) { continue }
    for start in 0..lines.size {
      for end in start + 1..=lines.size {
        if (end == at or start == at + 1 or (start == 0 and end < at))
            and (end - start > 1 or lines.size == 2)
            and line == List<Count>.filled_by(
              line.size,
              place => lines[start..end].sum(other => other[place]),
            ) {
          return at
        }
      }
    }
  }

  none
}

// Lays the table out with its names and totals, and `field` for each cell.
fn Draft.lines(self, separator: Str, field: fn(Int) -> Text) -> List<Text> {
  var lines: List<Text> = ["Region C1 C2 C3 Total"], totals = [0, 0, 0]
  for at in 0..@size() by 3 {
    sum = @count(at) + @count(at + 1) + @count(at + 2)
    lines.push("R{at / 3 + 1} {field(at)} {field(at + 1)} {field(at + 2)} {sum}")
    if is_subtotal(at) { continue }
    for column in 0..3 { totals[column] += @count(at + column) }
  }

  [a, b, c] = totals
  lines.push("Total {a} {b} {c} {a + b + c}")
  lines.map(line => line.replace(" ", separator))
}

pub fn Draft.on_screen(self) -> Text {
  ranges = @ranges()
  @lines(" ", at => {
    (low, high) = ranges[at]
    text = if @marks[at] == :shown { "{@count(at)}" } else { "{low}–{high}" }
    if @is_red(at, ranges[at]) { text + "×" } else { text }
  })
    .join(" ")
    .replace("R3", "=R3")
}

pub fn Draft.saved_file(self) -> Text {
  var lines = @lines(",", at => "{@count(at)}{["", "*", "!"][Int(@marks[at])]}")
  lines += ["#threshold,{@threshold}", "#margin,{@margin}"]
  if @has_subtotal { lines.push("#subtotal,R3,R1,R2") }
  as_written(lines)
}

fn Draft.published_lines(self) -> List<Text> {
  @lines(",", at => if @marks[at] == :shown { "{@count(at)}" } else { "S" })
}

pub fn Draft.published_file(self) -> Text { as_written(@published_lines()) }

pub fn Draft.extract_file(self) -> Text {
  as_written(@published_lines()[..4]).replace("R3", "Total")
}

// The program writes a byte order mark, and ends each line with CR LF.
fn as_written(lines: [Text]) -> Text { "\u{feff}{lines.join("\r\n")}\r\n" }
