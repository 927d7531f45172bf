// The page of keys and colors.
import extra/term_ui as ui
import ./table_view { Look, subtotal_sign }

const keys = [
  ("Arrows", "Move. So do Page Up, Page Down, Home and End"),
  ("n", "Go to the next red cell"),
  ("Space", "Hide this cell, or show it"),
  ("!", "Flag this cell as sensitive whatever its count, or unflag it"),
  ("h", "Hide every small count"),
  ("a", "Accept: hide the small counts and the suggested cells"),
  ("Enter", "Change this cell's count"),
  ("m, t", "Change the margin, or the threshold for small counts"),
  ("u", "Undo"),
  ("s", "Save your own table, with its hidden counts"),
  ("e", "Export the published file"),
  ("x", "Export an extract: just this subtotal's rows and their totals"),
  ("q", "Quit"),
]

const legend = [
  (Look.protected, "0–12", "Hidden. These are the values that a reader can't rule out"),
  (Look.exposed, "2–3×", "A reader could pin this down too closely"),
  (Look.suggested, "17+", "Hiding this would help to protect a red cell"),
  (
    Look.shown,
    "{subtotal_sign}Name",
    "A subtotal: this row is the sum of the rows declared for it",
  ),
]

// Returns true when the page should close.
pub fn show() -> Bool {
  var is_done = false
  ui.dialog("help", "Help", width: :fixed(74), () => {
    for (key, action) in keys { ui.label(key.pad_end(8) + action) }
    ui.separator()
    for (look, sample, meaning) in legend {
      ui.row(() => {
        ui.label(sample, style: look.style, width: :fixed(8))
        ui.label(meaning)
      })
    }

    is_done = ui.is_pressed(:escape, help: "close")
      or ui.is_pressed(:char('?'))
      or ui.is_pressed(:char('q'))
  })

  is_done
}
