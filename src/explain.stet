// The words below the table: what a reader learns about a cell, and what to do next.
import ./bounds { Bounds }
import ./grid { Position }
import ./review { Review }
import ./sheet { Sheet }

// A line may break between phrases but not inside one, so that a name stays in one piece.
pub type Phrases = List<Text>

fn words_of(prose: Str) -> Phrases { prose.words().map(word => "{word}") }

fn cell_name(sheet: Sheet, cell: Position, ending: Str) -> Phrases {
  [sheet.row_names[cell.row] + ",", sheet.column_names[cell.column] + ending]
}

pub fn cell_facts(sheet: Sheet, cell: Position) -> Phrases {
  state = match (sheet.grid.mark(cell), sheet.policy.is_sensitive(sheet.grid, cell)) {
    (:shown, false) => "shown"
    (:shown, true) => "sensitive, shown"
    (:hidden, false) => "hidden"
    (:hidden, true) => "sensitive, hidden"
    (:flagged, _) => "flagged, hidden"
  }

  kind = if sheet.grid.is_subtotal(cell) { "subtotal, " } else { "" }
  cell_name(sheet, cell, ":") + ["{sheet.grid.count(cell)} ({kind}{state})"]
}

pub fn cell_verdict(review: Review, cell: Position, bounds: Bounds) -> Phrases {
  sheet = review.sheet
  if not sheet.grid.is_hidden(cell) {
    if review.exposed.has(cell) {
      return words_of("This count is too small to publish. Space hides it.")
    }

    protects = review.suggested.get(cell) else return []
    return words_of("Hide this to help protect") + cell_name(sheet, protects, ".")
  }

  width = bounds.high - bounds.low
  needed = sheet.policy.needed_width(sheet.grid, cell)
  finding = if width == 0 {
    "A reader can work out that it's exactly {bounds.low}."
  } else {
    "A reader can tell that it's from {bounds.low} to {bounds.high}: {width} wide, and it needs {needed}."
  }

  words_of(if review.exposed.has(cell) { "{finding} {remedy(review, cell)}" } else { finding })
}

fn remedy(review: Review, cell: Position) -> Text {
  // The suggestions count on these being hidden, but they're red, and so have no +.
  has_small_on_show = review.suggested.any((other, _) => review.exposed.has(other))
  match (review.hopeless.has(cell), review.sheet.policy.is_sensitive(review.sheet.grid, cell)) {
    (false, _) if has_small_on_show => "Press a to hide the small counts and any with a +."
    (false, true) => "Hide the cells marked +."
    (false, false) => "Show it again, or hide the cells marked +."
    (true, true) =>
      "No hiding can fix that, so merge its row or column in the file, or review the margin."
    (true, false) => "No hiding can fix that, so show it again."
  }
}

pub fn table_verdict(review: Review) -> Text {
  if review.exposed.is_empty() {
    return "Ready to export: every sensitive cell meets the margin."
  }

  var verdict = "Export blocked: {review.exposed.size.with_noun("red cell")}"
  if not review.hopeless.is_empty() {
    verdict.add(" ({review.hopeless.size} that hiding can't fix)")
  }

  if not review.suggested.is_empty() {
    verdict.add(". Press a to hide {review.suggested.size} more")
  }

  verdict + "."
}
