// Runs the program on a fake screen, for the tests in view_tests/, which has a file for each topic.
import io
import ./grid { Grid }
import ./samples { grid_of, one_small_count, sheet_of }
import ./sheet_writer

pub const down = "\x1b[B"
pub const right = "\x1b[C"
pub const home = "\x1b[H"
pub const end = "\x1b[F"
pub const page_up = "\x1b[5~"
pub const page_down = "\x1b[6~"

// The program on a screen of its own.
pub type Desk { app: App, session: ui.Session }

pub fn Desk.new(start: Grid = grid_of(one_small_count), size: (Int, Int) = (80, 24)) -> Desk {
  Desk.opening(sheet_writer.to_csv(sheet_of(start)), size)
}

pub fn Desk.opening(file: Str, size: (Int, Int) = (80, 24)) -> Desk {
  paths = Files { source: "table.csv", published: "out.csv", published_folder: "." }
  io.save(paths.source, file)
  Desk { app: App.new(paths.load(), paths), session: ui.Session.new(size) }
}

pub fn Desk.press(edit self, keys: Str) -> tui.Frame {
  @session.send_keys(keys, uses_alt: false)
  @session.render((edit provider) => with ui.View = edit provider { show(edit @app) })
}

// Returns the screen's text, with each run of spaces and line breaks as one space.
pub fn Desk.read_after(edit self, keys: Str) -> Text {
  @press(keys).text().words().list().join(" ")
}

// Returns the words of the question that's open, or "" if there's none.
pub fn Desk.question_after(edit self, keys: Str) -> Text {
  screen = @press(keys).text()
  inside = screen.lines().filter_map(line => line.split_text("│").get(1)).join(" ")
  expect screen.contains("Are you sure?") == not inside.is_empty()
  inside.words().list().join(" ").cut_text(" y yes").0
}

pub fn Desk.editor(self) -> read Editor { @app.editor }

pub fn Desk.is_saved(self) -> Bool { @app.is_saved() }

pub fn Desk.has_quit(self) -> Bool { @session.has_quit() }

pub fn Desk.table_on_disk(self) -> Sheet { @app.paths.load() }

pub fn Desk.published(self) -> Text { lines_in(@app.paths.published) }

// Returns the file with / between its lines.
pub fn lines_in(path: Path) -> Text {
  io.read_text(path).trim_prefix("\u{feff}").lines().join(" / ")
}

pub const quit_question = "You have unsaved changes. Quit and lose them?"
pub const save_question = "Another program has changed the table's file. Save over its changes?"

pub const edit_question =
  "Another program has changed the table's file. Export the table on the screen anyway?"

pub const mismatch_question = "The published file out.csv differs from the table on the screen, so that file and this extract together may give hidden counts away. Export anyway?"

pub const replace_question = "The published file out.csv already exists. Replace it?"

pub fn replace_extract_question(name: Str) -> Text {
  "The extract ./{name} already exists. Replace it?"
}

pub fn subtotal_question(kind: Str, name: Str) -> Text {
  "The {kind} {name} is the sum of other {kind}s, so it's a possible subtotal, and the ranges don't allow for it. Export anyway?"
}
