// What the screen shows, and what each key does.
import extra/term_ui as ui
import extra/tui { Style }
import ./editor { Editor }
import ./explain { Phrases }
import ./export { Concern, Export }
import ./grid { Position }
import ./help
import ./number_dialog { Number, NumberDialog }
import ./sheet { Sheet }
import ./storage { Files, Release }
import ./table_view

const page_rows = 10

type Mode = browsing | reading_help | typing(NumberDialog) | confirming(Question)

// A yes to an export's question goes on despite all of its concerns.
type Question =
  | export_despite(Release, concerns: List<Concern>, text: Text)
  | replace_source
  | discard_changes

fn wording(question: Question) -> Text {
  match question {
    :export_despite(_, _, text) => text
    :replace_source => "Another program has changed the table's file. Save over its changes?"
    :discard_changes => "You have unsaved changes. Quit and lose them?"
  }
}

// What the last key did. It takes the place of the status line until the next key.
type Notice { text: Text, color: tui.Color }

pub type App {
  editor: Editor,
  paths: Files,
  saved: Sheet,
  corner: Position = Position { row: 0, column: 0 },
  mode: Mode = :browsing,
  notice: Notice? = none,
}

pub fn App.new(sheet: Sheet, paths: Files) -> App {
  App { editor: Editor.new(sheet), paths, saved: sheet }
}

fn App.is_saved(self) -> Bool { @editor.sheet() == @saved }

pub fn show(edit app: App) {
  ui.with_size((columns, rows) => {
    title_bar(app)
    ui.canvas((edit frame) => table_view.draw(edit frame, edit app.editor, edit app.corner))
    ui.separator()
    cell_details(edit app.editor, columns, details_height(rows))
    status_line(app)
    ui.key_help()
  })

  ui.intercept_keys(event => app.before_key(event))

  movement_keys(edit app.editor)
  marking_keys(edit app)
  number_keys(edit app)
  file_keys(edit app)
  if ui.is_pressed(:char('?'), help: "help") { app.mode = :reading_help }

  match edit app.mode {
    :browsing => {}
    :reading_help => if help.show() { app.mode = :browsing }
    :typing(dialog) => if dialog.show(edit app.editor) { app.mode = :browsing }
    :confirming(question) => confirm(edit app, question)
  }
}

fn title_bar(app: App) {
  policy = app.editor.sheet().policy
  ui.row(style: Style { color: :cyan, bold: true }, () => {
    ui.label("Hidden Cell Checker")
    if not app.is_saved() { ui.label(" (unsaved)") }
    ui.spacer()
    ui.label("Sensitive below {policy.threshold}   Margin {policy.margin}")
  })
}

// It's the same for every cell, so that the table doesn't jump. At 80 columns, the names and the
// count may take three lines, and so may the verdict. A short screen keeps ten for everything else.
fn details_height(screen_rows: Size) -> Size { (screen_rows - 10).clamp(3, 6) }

fn cell_details(edit editor: Editor, columns: Size, height: Size) {
  cell = editor.cursor
  bounds = editor.bounds(cell)
  style = table_view.look_of(editor.review, cell).style
  ui.column(height: :fixed(height), () => {
    paragraph(explain.cell_facts(editor.sheet(), cell), columns, style)
    paragraph(explain.cell_verdict(editor.review, cell, bounds), columns, Style {})
  })
}

// A phrase that's wider than the screen has a line to itself, which ends in an ellipsis.
fn paragraph(phrases: Phrases, columns: Size, style: Style) {
  var lines = List<Text>()
  for phrase in phrases {
    if edit lines.last() is some(line) and tui.display_width("{line} {phrase}") <= columns {
      line.add(" {phrase}")
    } else {
      lines.push(phrase)
    }
  }

  for line in lines { ui.label(line, style: style) }
}

fn status_line(app: App) {
  if app.notice is some(notice) {
    return ui.text(notice.text, style: Style { color: notice.color, bold: true })
  }

  review = app.editor.review
  style = Style { color: if review.exposed.is_empty() { :green } else { :red }, bold: true }
  ui.label(explain.table_verdict(review), style: style)
}

// This sees every key, even in a dialog, and returns true to take it. Ctrl-C quits unless it's
// taken.
fn App.before_key(edit self, event: tui.Event) -> Bool {
  @notice = none
  if event is not :key(:char('c'), :ctrl) or @is_saved() { return false }
  @mode = :confirming(:discard_changes)
  true
}

fn movement_keys(edit editor: Editor) {
  if ui.is_pressed(:up) { editor.move_by(-1, 0) }
  if ui.is_pressed(:down) { editor.move_by(1, 0) }
  if ui.is_pressed(:left) { editor.move_by(0, -1) }
  if ui.is_pressed(:right) { editor.move_by(0, 1) }
  if ui.is_pressed(:page_up) { editor.move_by(-page_rows, 0) }
  if ui.is_pressed(:page_down) { editor.move_by(page_rows, 0) }
  if ui.is_pressed(:home) { editor.move_by(0, -editor.grid().columns) }
  if ui.is_pressed(:end) { editor.move_by(0, editor.grid().columns) }
  if ui.is_pressed(:char('n'), help: "next red") { editor.move_to_next_exposed() }
}

fn marking_keys(edit app: App) {
  edit editor = app.editor
  if ui.is_pressed(:char(' '), help: "hide") and not editor.toggle_hidden() {
    app.notice = Notice { text: "This cell is flagged. Press ! to unflag it first.", color: :red }
  }

  if ui.is_pressed(:char('!')) { editor.toggle_flagged() }
  if ui.is_pressed(:char('h')) { editor.hide_small_counts() }
  if ui.is_pressed(:char('a'), help: "accept") { editor.accept_suggestions() }
  if ui.is_pressed(:char('u')) { _ = editor.undo() }
}

fn number_keys(edit app: App) {
  if ui.is_pressed(:enter) { app.ask_for(:count) }
  if ui.is_pressed(:char('m')) { app.ask_for(:margin) }
  if ui.is_pressed(:char('t')) { app.ask_for(:threshold) }
}

fn App.ask_for(edit self, number: Number) {
  if number == :count and @editor.grid().is_subtotal(@editor.cursor) {
    @notice = Notice {
      text: "This subtotal is a sum. Change a count in one of its rows instead.",
      color: :red,
    }

    return
  }

  @mode = :typing(NumberDialog { number })
}

fn file_keys(edit app: App) {
  if ui.is_pressed(:char('s'), help: "save") { app.save(is_confirmed: false) }
  if ui.is_pressed(:char('e'), help: "export") { app.export(:whole_table, agreed: []) }
  if ui.is_pressed(:char('x')) { app.export_selected_subtotal() }
  if ui.is_pressed(:char('q'), help: "quit") {
    if app.is_saved() { ui.quit() } else { app.mode = :confirming(:discard_changes) }
  }
}

fn confirm(edit app: App, question: Question) {
  ui.dialog(wording(question), "Are you sure?", gap: 1, () => {
    ui.text(wording(question))
    ui.key_help()
    if ui.is_pressed(:char('y'), help: "yes") {
      app.mode = :browsing
      match question {
        :export_despite(release, concerns, _) => app.export(release, agreed: concerns)
        :replace_source => app.save(is_confirmed: true)
        :discard_changes => ui.quit()
      }
    }

    if ui.is_pressed(:char('n'), help: "no") or ui.is_pressed(:escape) { app.mode = :browsing }
  })
}

fn App.save(edit self, is_confirmed: Bool) {
  claim before Files.save(paths, sheet) { paths == old @paths and sheet == (old @editor).sheet() }
  claim before Files.save(_, _) { is_confirmed or Files.has_changed_from returned false }
  claim @saved == old @saved or (Files.save returned _ and @saved == @editor.sheet())

  {
    if not is_confirmed and @paths.has_changed_from(@saved) {
      @mode = :confirming(:replace_source)
      return
    }

    @paths.save(@editor.sheet())
    @saved = @editor.sheet()
    @notice = Notice {
      text: "Saved {@paths.source.display()}, which has the hidden counts.",
      color: :green,
    }
  } catch e {
    @notice = Notice { text: "Not saved: {e}.", color: :red }
  }
}

fn App.export_selected_subtotal(edit self) {
  if not @editor.grid().is_subtotal(@editor.cursor) {
    @notice = Notice {
      text: "Not exported: move to a subtotal's row to write its extract.",
      color: :red,
    }

    return
  }

  @export(:extract(@editor.cursor.row), agreed: [])
}

fn App.export(edit self, release: Release, agreed: [Concern]) {
  // What's exported is the table on the screen, with its margin, and not the one last saved.
  claim before Export.attempt(export, concerns) {
    export.release == release
      and export.paths == old @paths
      and export.review.sheet == (old @editor).sheet()
      and export.saved == old @saved
      and concerns == agreed
  }

  claim never uses files except [Export.attempt]
  claim Files.save never called and @saved == old @saved

  export = Export { release, paths: @paths, review: @editor.review, saved: @saved }
  outcome = export.attempt(agreed) catch e {
    @notice = Notice { text: "Not exported: {e}.", color: :red }
    return
  }

  match outcome {
    :asks(text, concerns) => @mode = :confirming(:export_despite(release, concerns, text))
    :wrote(path, warning) => @notice = export_notice(path, warning)
  }
}

fn export_notice(path: Path, warning: Text?) -> Notice {
  done = "Exported to {path.display()}."
  if warning is some(text) { return Notice { text: "{done} {text}", color: :yellow } }
  Notice { text: done, color: :green }
}
