// An export from start to end. It may be blocked or refused. Otherwise it asks its questions, one
// at a time, writes its file, and warns of any extracts that then differ.
import io
import ./possible_subtotal
import ./review { Review }
import ./sheet { Sheet }
import ./storage { Files, Refusal, Release }

// `review` has the table on the screen, and `saved` has it as it was last opened or saved.
pub data Export { release: Release, paths: read Files, review: read Review, saved: read Sheet }

// What an export may have to ask about. It asks in this order.
pub type Concern = edited_elsewhere | possible_subtotal | published_differs | replaces_file

pub type Outcome =
  // Nothing was written. A yes to the question agrees to all of these concerns.
  | asks(question: Text, concerns: List<Concern>)
  | wrote(path: Path, warning: Text?)

// The export has looked, and found that the concern doesn't apply.
spec fn is_ruled_out(export: Export, destination: Path, concern: Concern) -> Bool {
  match concern {
    :edited_elsewhere => Files.has_changed_from(export.paths, export.saved) returned false
    :possible_subtotal => possible_subtotal.find_all(export.review.sheet).is_empty()
    :published_differs => export.release == :whole_table
      or Files.published_differs(export.paths, export.review.sheet) returned false
    :replaces_file => storage.exists(destination) returned false
  }
}

// Call this again after each yes, since any of the files may have changed while a question was
// open.
pub fn Export.attempt(self, agreed: [Concern]) -> Outcome {
  claim before Files.export(paths, sheet, release) {
    paths == @paths and sheet == @review.sheet and release == @release
  }

  claim before io.save(path, _, _) {
    every concern: Concern { agreed.has(concern) or is_ruled_out(self, path, concern) }
  }

  if @review.is_blocked() { fail Refusal.blocked }
  destination = @paths.check_destination(@review.sheet, @release)
  for at, concern in Concern.all {
    if agreed.has(concern) { continue }
    question = @question_about(concern, destination) else continue

    // One that has only just come up brings the later questions again.
    earlier = Concern.all[..at].filter(other => agreed.has(other))
    return :asks(question, earlier + [concern])
  }

  @paths.export(@review.sheet, @release)
  :wrote(destination, @warning())
}

// Returns none if the concern doesn't apply.
fn Export.question_about(self, concern: Concern, destination: Path) -> Text? {
  sheet = @review.sheet
  match concern {
    :edited_elsewhere => {
      if not @paths.has_changed_from(@saved) { return none }
      "Another program has changed the table's file. Export the table on the screen anyway?"
    }
    :possible_subtotal => {
      first = try possible_subtotal.find_all(sheet).first()
      "The {first.kind.name} {first}, and the ranges don't allow for it. Export anyway?"
    }
    :published_differs => {
      if @release == :whole_table or not @paths.published_differs(sheet) { return none }
      "The published file {@paths.published.display()} differs from the table on the screen, so that file and this extract together may give hidden counts away. Export anyway?"
    }
    :replaces_file => {
      if not storage.exists(destination) { return none }
      kind = if @release == :whole_table { "published file" } else { "extract" }
      "The {kind} {destination.display()} already exists. Replace it?"
    }
  }
}

fn Export.warning(self) -> Text? {
  if @release != :whole_table { return none }
  differing = @paths.differing_extracts(@review.sheet)
  finding = match differing {
    [] => return none
    [only] => "1 extract differs from it: {only.display()}."
    [first, ..] => "{differing.size} extracts differ from it, and the first is {first.display()}."
  }

  "{finding} Together they may give hidden counts away."
}
