// Asks for a count, the margin or the threshold.
import extra/term_ui as ui
import ./audit { Policy }
import ./editor { Editor }
import ./explain
import ./grid { has_new_count }

pub table Number | least: Int | title: Str {
  count          | 0          | "Change the count"
  margin         | 1          | "Change the margin"
  threshold      | 1          | "Change the threshold"
}

pub data NumberDialog { number: Number, typed: Text = "", problem: Text = "" }

// Returns true when the dialog should close.
pub fn NumberDialog.show(edit self, edit editor: Editor) -> Bool {
  var is_done = false
  ui.dialog(@number.name, @number.title, width: :fixed(64), () => {
    ui.text(@number.current(editor))
    if ui.text_input("number", edit @typed, placeholder: "Type a number and press Enter") {
      is_done = @submit(edit editor)
    }

    ui.label(@problem, style: ui.theme().error)
    if ui.is_pressed(:escape, help: "cancel") { is_done = true }
  })

  is_done
}

fn Number.current(self, editor: Editor) -> Text {
  policy = editor.sheet().policy
  match self {
    :count => explain.cell_facts(editor.sheet(), editor.cursor).join(" ")
    :margin => "A sensitive cell's range now has to be at least {policy.margin} wide."
    :threshold => "Counts above 0 and below {policy.threshold} are now sensitive."
  }
}

// Returns false, and says why, if the number is refused.
fn NumberDialog.submit(edit self, edit editor: Editor) -> Bool {
  claim if result {
    (old @typed).trim().to_int() is some(value)
      and is_only_change(old @number, value, old editor, editor)
  } else {
    editor.sheet() == (old editor).sheet()
  }

  if @typed.trim().to_int() is some(value) and value >= @number.least {
    @number.set(edit editor, value) catch _ {
      @problem = "That's too large to add to the other counts."
      return false
    }

    return true
  }

  @problem = "Type a whole number of {@number.least} or more."
  false
}

fn Number.set(self, edit editor: Editor, value: Int) {
  claim if succeeds { is_only_change(self, value, old editor, editor) }
  claim if fails { self == :count and editor.sheet() == (old editor).sheet() }

  policy = editor.sheet().policy
  match self {
    :count => editor.set_count(value)
    :margin => editor.set_policy(Policy { ..policy, margin: value })
    :threshold => editor.set_policy(Policy { ..policy, threshold: value })
  }
}

// This number now has the value, and every other number and every mark is as it was.
spec fn is_only_change(number: Number, value: Int, before: Editor, after: Editor) -> Bool {
  (was, now) = (before.sheet(), after.sheet())
  match number {
    :count => has_new_count(was.grid, now.grid, before.cursor, value) and now.policy == was.policy
    :margin => now.policy.margin == value
      and now.policy.threshold == was.policy.threshold
      and now.grid == was.grid
    :threshold => now.policy.threshold == value
      and now.policy.margin == was.policy.margin
      and now.grid == was.grid
  }
}
