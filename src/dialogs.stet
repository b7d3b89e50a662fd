// The boxes that open over the desk.
import extra/term_ui as ui
import ./desk { Desk, Dialog }
import ./drying
import ./ending
import ./rules
import ./wording

pub const leaving_question = "Give up this case? It isn't saved."

// Returns true if the player gives up the case.
pub fn show(edit desk: Desk, dialog: Dialog) -> Bool {
  claim desk.audit.weighings == old desk.audit.weighings

  // Only the name in the question can be accused.
  claim desk.audit == old desk.audit or (dialog is :accusing(name) and desk.audit.accused == name)

  match dialog {
    :rules => if page("How to play", '?', () => rules.show(desk.rank)) { desk.dialog = none }
    :drying_table => if page("The drying table", 'd', () => drying.show(desk)) {
      desk.dialog = none
    }
    :accusing(suspect) => {
      question = "Do you accuse {wording.full_name(suspect)}? You only get one accusation."
      if ask("Your report", question) is some(is_sure) {
        if is_sure { desk.accuse(suspect) } else { desk.dialog = none }
      }
    }
    :verdict => if page("The verdict", ' ', () => ending.show(desk.audit)) { desk.dialog = none }
    :leaving => if ask("Leave", leaving_question) is some(is_sure) {
      desk.dialog = none
      return is_sure
    }
  }

  false
}

fn box(title: Str, contents: fn()) {
  ui.dialog(title, title, width: :fixed(72), gap: 1, () => {
    ui.column(contents)
    ui.key_help()
  })
}

// Shows something to read, and returns true when it's closed. `key` closes it too.
fn page(title: Str, key: Char, contents: fn()) -> Bool {
  var is_closed = false
  box(title, () => {
    contents()
    is_closed =
      ui.is_pressed(:escape, help: "close") or ui.is_pressed(:enter) or ui.is_pressed(:char(key))
  })

  is_closed
}

// Returns none until the player answers.
fn ask(title: Str, question: Str) -> Bool? {
  var answer: Bool? = none
  box(title, () => {
    ui.text(question)
    if ui.is_pressed(:char('y'), help: "yes") { answer = true }
    if ui.is_pressed(:char('n'), help: "no") or ui.is_pressed(:escape) { answer = false }
  })

  answer
}
