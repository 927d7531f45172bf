// A plain version of the whole program, for a table of two rows and three columns. It shares none
// of the program's rules, and finds ranges by trying every table.
import ./grid { Count, Grid, Mark, Position }
import ./reader
import ./samples { Tiny, UpToFour }

pub type Action =
  | up
  | down
  | left
  | right
  | next_red
  | space
  | flag
  | hide_small
  | count(Tiny)
  | margin(UpToFour)
  | threshold(UpToFour)
  | undo
  | save
  | export
  | edit_elsewhere

// The cells are in reading order.
pub data Draft { counts: [Tiny; 6], marks: [Mark; 6], threshold: Int, margin: Int }

pub data Model {
  draft: Draft,
  saved: Draft,
  is_edited_elsewhere: Bool = false,
  published: Draft? = none,
  cursor: Size = 0,
  history: List<(Draft, Size)> = [],
}

pub fn Model.keys_for(self, action: Action) -> Text {
  match action {
    :up => "\x1b[A"
    :down => "\x1b[B"
    :left => "\x1b[D"
    :right => "\x1b[C"
    :next_red => "n"
    :space => " "
    :flag => "!"
    :hide_small => "h"
    :count(count) => "\r{count}\r"
    :margin(margin) => "m{margin}\r"
    :threshold(threshold) => "t{threshold}\r"
    :undo => "u"
    :save => if @is_edited_elsewhere { "sy" } else { "s" }
    :export if not @draft.is_safe() => "e"
    :export => "e" + "y".repeat([@is_edited_elsewhere, @published is not none].count(asks => asks))
    :edit_elsewhere => "\x1b"  // This only clears the last key's notice.
  }
}

pub fn Model.apply(edit self, action: Action) {
  before = copy @draft
  mark = @draft.marks[@cursor]
  match action {
    :up => if @cursor >= 3 { @cursor -= 3 }
    :down => if @cursor < 3 { @cursor += 3 }
    :left => if @cursor % 3 > 0 { @cursor -= 1 }
    :right => if @cursor % 3 < 2 { @cursor += 1 }
    :next_red => {
      onward = List.filled_by(6, step => (@cursor + 1 + step) % 6)
      @cursor = onward.first_where(at => @draft.is_red(at)) else @cursor
    }
    :space => if mark != :flagged {
      @draft.marks[@cursor] = if mark == :shown { :hidden } else { :shown }
    }
    :flag => @draft.marks[@cursor] = if mark == :flagged { :hidden } else { :flagged }
    :hide_small => for at in 0..6 {
      if @draft.is_small(at) and @draft.marks[at] == :shown { @draft.marks[at] = :hidden }
    }
    :count(count) => @draft.counts[@cursor] = count
    :margin(margin) => @draft.margin = margin
    :threshold(threshold) => @draft.threshold = threshold
    :undo => (@draft, @cursor) = @history.pop() else return
    :save => (@saved, @is_edited_elsewhere) = (@draft, false)
    :export => if @draft.is_safe() { @published = @draft }
    :edit_elsewhere => @is_edited_elsewhere = true
  }

  if action != :undo and @draft != before { @history.push((before, @cursor)) }
}

pub fn Model.table_file(self) -> Text {
  if @is_edited_elsewhere {
    Draft { ..@saved, margin: 99 }.saved_file()
  } else {
    @saved.saved_file()
  }
}

fn Draft.is_small(self, at: Int) -> Bool { 0 < @counts[at] < @threshold }

fn Draft.range(self, at: Int) -> (Int, Int) {
  var whole = Grid.new(
    List.filled_by(2, row => List<Count>.filled_by(3, column => @counts[3 * row + column]))
  )
  for index, cell in whole.cells() { whole.set_mark(cell, @marks[index]) }
  reader.extremes(whole)[Position { row: at / 3, column: at % 3 }]
}

fn Draft.is_red(self, at: Int) -> Bool {
  (low, high) = @range(at)
  if @is_small(at) or @marks[at] == :flagged { return high - low < @margin }
  @marks[at] == :hidden and low == high
}

pub fn Draft.is_safe(self) -> Bool { not List.filled_by(6, at => @is_red(at)).has(true) }

// Lays the table out with its names and totals, and `field` for each cell.
fn Draft.lines(self, separator: Str, field: fn(Int) -> Text) -> List<Text> {
  [a, b, c, d, e, f] = @counts
  [
    "Region C1 C2 C3 Total",
    "R1 {field(0)} {field(1)} {field(2)} {a + b + c}",
    "R2 {field(3)} {field(4)} {field(5)} {d + e + f}",
    "Total {a + d} {b + e} {c + f} {a + b + c + d + e + f}",
  ].map(line => line.replace(" ", separator))
}

pub fn Draft.on_screen(self) -> Text {
  @lines(" ", at => {
    (low, high) = @range(at)
    text = if @marks[at] == :shown { "{@counts[at]}" } else { "{low}–{high}" }
    if @is_red(at) { text + "×" } else { text }
  }).join(" ")
}

pub fn Draft.saved_file(self) -> Text {
  lines = @lines(",", at => "{@counts[at]}{["", "*", "!"][Int(@marks[at])]}")
  file_of(lines + ["#threshold,{@threshold}", "#margin,{@margin}"])
}

pub fn Draft.published_file(self) -> Text {
  file_of(@lines(",", at => if @marks[at] == :shown { "{@counts[at]}" } else { "S" }))
}

fn file_of(lines: [Text]) -> Text { "\u{feff}{lines.join("\r\n")}\r\n" }
