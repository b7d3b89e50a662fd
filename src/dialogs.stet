// The boxes that open over the desk.
import extra/term_ui as ui
import ./desk { Desk, Dialog }
import ./drying

pub fn show(edit desk: Desk, dialog: Dialog) {
  is_closed = match dialog {
    :drying_table => page("The drying table", 'd', () => drying.show(desk))
  }

  if is_closed { desk.dialog = none }
}

fn box(title: Str, contents: fn()) {
  ui.dialog(title, title, width: :fixed(72), gap: 1, () => {
    ui.column(contents)
    ui.key_help()
  })
}

// Shows something to read, and returns true when it's closed. The key that opened it closes it too.
fn page(title: Str, key: Char, contents: fn()) -> Bool {
  var is_closed = false
  box(title, () => {
    contents()
    is_closed =
      ui.is_pressed(:escape, help: "close") or ui.is_pressed(:enter) or ui.is_pressed(:char(key))
  })

  is_closed
}
