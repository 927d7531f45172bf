// What the screen shows, and what each key does.
import extra/term_ui as ui
import extra/tui { Style }
import ./editor { Editor }
import ./explain
import ./grid { Position }
import ./number_dialog { Number, NumberDialog }
import ./sheet { Sheet }
import ./table_view

const page_rows = 10

type Mode = browsing | typing(NumberDialog)

pub type App {
  editor: Editor,
  corner: Position = Position { row: 0, column: 0 },
  mode: Mode = :browsing,
}

pub fn App.new(sheet: Sheet) -> App { App { editor: Editor.new(sheet) } }

pub fn show(edit app: App) {
  title_bar(app)
  ui.canvas((edit frame) => table_view.draw(edit frame, edit app.editor, edit app.corner))
  ui.separator()
  cell_details(edit app.editor)
  status_line(app)
  ui.key_help()

  movement_keys(edit app.editor)
  marking_keys(edit app.editor)
  number_keys(edit app)
  if ui.is_pressed(:char('q'), help: "quit") { ui.quit() }

  match edit app.mode {
    :browsing => {}
    :typing(dialog) => if dialog.show(edit app.editor) { app.mode = :browsing }
  }
}

fn title_bar(app: App) {
  policy = app.editor.sheet().policy
  ui.row(style: Style { color: :cyan, bold: true }, () => {
    ui.label("Hidden Cell Checker")
    ui.spacer()
    ui.label("Sensitive below {policy.threshold}   Margin {policy.margin}")
  })
}

fn cell_details(edit editor: Editor) {
  cell = editor.cursor
  bounds = editor.bounds(cell)
  ui.column(height: :fixed(3), () => {
    ui.label(
      explain.cell_facts(editor.sheet(), cell),
      style: table_view.look_of(editor.review, cell).style,
    )
    ui.text(explain.cell_verdict(editor.review, cell, bounds))
  })
}

fn status_line(app: App) {
  review = app.editor.review
  style = Style { color: if review.exposed.is_empty() { :green } else { :red }, bold: true }
  ui.label(explain.table_verdict(review), style: style)
}

fn movement_keys(edit editor: Editor) {
  if ui.is_pressed(:up) { editor.move_by(-1, 0) }
  if ui.is_pressed(:down) { editor.move_by(1, 0) }
  if ui.is_pressed(:left) { editor.move_by(0, -1) }
  if ui.is_pressed(:right) { editor.move_by(0, 1) }
  if ui.is_pressed(:page_up) { editor.move_by(-page_rows, 0) }
  if ui.is_pressed(:page_down) { editor.move_by(page_rows, 0) }
  if ui.is_pressed(:home) { editor.move_by(0, -editor.grid().columns) }
  if ui.is_pressed(:end) { editor.move_by(0, editor.grid().columns) }
  if ui.is_pressed(:char('n'), help: "next red") { editor.move_to_next_exposed() }
}

fn marking_keys(edit editor: Editor) {
  if ui.is_pressed(:char(' '), help: "hide") { editor.toggle_hidden() }
  if ui.is_pressed(:char('!')) { editor.toggle_flagged() }
  if ui.is_pressed(:char('h')) { editor.hide_small_counts() }
  if ui.is_pressed(:char('a'), help: "accept") { editor.accept_suggestions() }
  if ui.is_pressed(:char('u')) { _ = editor.undo() }
}

fn number_keys(edit app: App) {
  if ui.is_pressed(:enter) { app.ask_for(:count) }
  if ui.is_pressed(:char('m')) { app.ask_for(:margin) }
  if ui.is_pressed(:char('t')) { app.ask_for(:threshold) }
}

fn App.ask_for(edit self, number: Number) { @mode = :typing(NumberDialog { number }) }
