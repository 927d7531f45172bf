import ./audit { Policy }
import ./editor { Editor }
import ./samples { NestedGrid, SmallGrid, UpToThree, sheet_of }
import ./table_view

test "doing what it says about a hidden red cell protects that cell" (
  sample: SmallGrid,
  nested: NestedGrid,
  threshold: UpToThree,
  margin: UpToThree,
) {
  start = each(sample.grid(), nested.grid())
  policy = Policy { threshold, margin }
  review = Review.new(sheet_of(start, policy))
  for cell in review.exposed.keys().filter(cell => start.is_hidden(cell)) {
    advice = cell_verdict(review, cell, Bounds.of(start, cell)).join(" ").lower_ascii()
    var outcomes = List<Review>()
    if advice.contains("the cells marked +") {
      var changed = copy start
      changed.set_marks(
        start.cells().filter(other => table_view.look_of(review, other).sign == "+"),
        :hidden,
      )
      outcomes.push(Review.new(sheet_of(changed, policy)))
    }

    if advice.contains("show it again") {
      var changed = copy start
      changed.set_mark(cell, :shown)
      outcomes.push(Review.new(sheet_of(changed, policy)))
    }

    if advice.contains("press a") {
      var editor = Editor.new(review.sheet)
      editor.accept_suggestions()
      outcomes.push(editor.review)
    }

    expect not outcomes.is_empty() or review.hopeless.has(cell)
    for outcome in outcomes { expect not outcome.exposed.has(cell) }
  }
}
