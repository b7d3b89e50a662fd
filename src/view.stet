// The screen during a case, from top to bottom.
import extra/term_ui as ui
import extra/tui { Run }
import ./advice
import ./browser
import ./desk { Desk }
import ./dialogs
import ./notebook
import ./styles { accent, bad, faint, good, strong }
import ./weighing { could_hide }
import ./wording { exact_kilos }
import ./yard

pub type Request = stay | next_case | leave

pub fn show(edit desk: Desk) -> Request {
  claim desk.audit.carries_on(old desk.audit)

  // An open case is only given up by y.
  claim result is :stay or (old desk).is_closed() or ui.is_pressed(:char('y')) returned true

  // Browsing is free: only w spends a weighing, and only y makes an accusation.
  claim desk.audit.weighings == old desk.audit.weighings or ui.is_pressed(:char('w')) returned true
  claim desk.audit.weighings.size <= old desk.audit.weighings.size + 1
  claim desk.audit.accused == old desk.audit.accused or ui.is_pressed(:char('y')) returned true

  // Nor does the screen use the scales or the verdict behind the player's back, on a copy.
  claim before Desk.weigh(_) { ui.is_pressed(:char('w')) returned true }
  claim before Desk.accuse(_, _) { ui.is_pressed(:char('y')) returned true }
  claim Desk.weigh.calls.size <= 1

  // A remark lasts until the next key. This handler gets each key once, before any shortcut or open
  // box does, so it only ever drops what an earlier key left. A w keeps the warning, since that's
  // how Desk.weigh knows to go ahead.
  ui.intercept_keys(event => {
    is_insisting = desk.is_warning() and event is :key(:char('w'), :plain)
    if not is_insisting { desk.drop_remark() }
    false  // The key goes on to do its usual job.
  })

  heading(desk)
  yard.show(desk)
  browser.show(edit desk)
  selection(desk)
  if desk.books().year is :damp {
    ui.row(padding: (1, 0), () => ui.label(selection_drying(desk)))
  }

  notebook.show(edit desk)
  ui.column(height: :fixed(2), padding: (1, 0), () => advice.show(desk))
  var request = shortcuts(edit desk)
  ui.row(padding: (1, 0), () => ui.key_help())
  if desk.dialog is some(dialog) and dialogs.show(edit desk, dialog) { request = :leave }
  request
}

fn shortcuts(edit desk: Desk) -> Request {
  var request = Request.stay
  if ui.is_pressed(:char('w'), help: if desk.is_closed() { "" } else { "weigh" }) { desk.weigh() }
  if desk.is_closed() {
    if ui.is_pressed(:char('s'), help: "solution") { desk.toggle_solution() }
    if ui.is_pressed(:char('n'), help: "new") { request = :next_case }
  }

  if ui.is_pressed(:char('d'), help: if desk.is_closed() { "" } else { "drying" }) {
    desk.dialog = :drying_table
  }

  if ui.is_pressed(:char('?'), help: "help") { desk.dialog = :rules }
  if ui.is_pressed(:char('q'), help: "leave") {
    if desk.is_closed() { request = :leave } else { desk.dialog = :leaving }
  }

  request
}

fn heading(desk: Desk) {
  ui.row(gap: 2, padding: (1, 0), () => {
    ui.label("THE SHORT SACKS", style: accent)
    ui.label("{desk.rank.title}, case {desk.number}", style: faint, width: :fill)
    left = desk.audit.weighings_left()
    if desk.audit.verdict() is some(verdict) {
      ui.label(
        "It was {wording.full_name(verdict.culprit)}",
        style: if verdict.is_won { good } else { bad },
      )
    } else {
      ui.label("{left.with_noun("weighing", "weighings")} left")
    }

    ui.label("●".repeat(left) + "○".repeat(desk.audit.weighings.size), style: accent)
  })
}

fn selection(desk: Desk) {
  ui.row(gap: 2, padding: (1, 0), () => {
    name = Run { text: wording.group_name(desk.books(), desk.filter), style: strong }
    ui.styled_text([Run { text: "Selected: ", style: faint }, name], wraps: false, width: :fill)
    ui.label(wording.group_size(desk.books(), desk.filter))
  })
}

// Once the case is closed, a weighed group's true drying takes the place of its range.
fn selection_drying(desk: Desk) -> Text {
  books = desk.books()
  if desk.audit.true_losses(desk.filter) is some(truth) and desk.find_selection() is some(at) {
    return "In truth, weighing {at + 1} lost {exact_kilos(truth.drying)} kg to drying and {exact_kilos(truth.theft)} kg to theft."
  }

  drying = wording.kilo_range(books.drying(desk.filter))
  hidden = could_hide(books.group(desk.filter), books.year)
  sacks: Text = if hidden == 0 {
    "no robbed sacks"
  } else {
    hidden.with_noun("robbed sack", "robbed sacks")
  }

  "Its drying is {drying} kg, which could hide {sacks}."
}
