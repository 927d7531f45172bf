// Drawn runs of keys, with the screen and the files checked after each.
import io
import system { FakeDisk }
import /src/grid { Mark }
import /src/model { Action, Draft, Model }
import /src/samples { Tiny, UpToThree, grid_of, one_small_count }
import /src/view { Desk, down, right }

with Fs, Disk, FileInfo, FileControl = FakeDisk.new()

test "whatever is pressed, no count changes and no small one is published" (picks: List<u8>) {
  keys = [" ", "!", "h", "a", "n", "u", "s", "e", "y", "m7\r", "m40\r", down, right]
  var desk = Desk.new()
  counts = grid_of(one_small_count).counts
  for pick in picks.first_items(30) {
    _ = desk.press(keys[pick % keys.size])
    expect desk.editor().grid().counts == counts and desk.table_on_disk().grid.counts == counts
    if Fs.files.get("out.csv") is some(published) { expect published.contains("\nR1,S,") }
  }
}

test "the screen and both files agree with a plain model, whatever is pressed" (
  counts: [Tiny; 12],
  marks: [Mark; 12],
  threshold: UpToThree,
  margin: UpToThree,
  actions: List<Action>,
) {
  set_time_limit(120s)
  draft = Draft { has_subtotal: each(false, true), counts, marks, threshold, margin }
  var desk = Desk.opening(draft.saved_file()), plain = Model { draft, saved: draft }
  for action in actions + [:export, :down, :down, :extract, :save] {
    // The model makes no suggestions, so their signs are left out.
    screen = desk.read_after(plain.keys_for(action)).replace("+", "")
    plain.apply(action)
    if action == :edit_elsewhere { io.save("table.csv", plain.table_file()) }
    expect screen.contains(
      "below {plain.draft.threshold} Margin {plain.draft.margin} {plain.draft.on_screen()} "
    )
    expect screen.contains(
      "R{plain.cursor / 3 + 1}, C{plain.cursor % 3 + 1}: {plain.draft.count(plain.cursor)} ("
    )
    expect screen.contains("(unsaved)") == (plain.draft != plain.saved)
    expect screen.contains("Exported to")
      == ((action == :export and plain.draft.is_safe())
        or (action == :extract and plain.can_extract()))
    expect screen.contains("1 extract differs")
      == (action == :export and plain.draft.is_safe() and plain.extract_differs())
    expect Fs.files["table.csv"] == plain.table_file()
    expect Fs.files.get("out.csv")?.utf8_lossy() == plain.published?.published_file()
    expect Fs.files.get("out-R3.csv")?.utf8_lossy() == plain.extracted?.extract_file()
  }
}
