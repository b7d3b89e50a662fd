// The screen during a case, from top to bottom.
import extra/term_ui as ui
import extra/tui { Run }
import ./browser
import ./desk { Desk }
import ./styles { accent, faint, strong }
import ./wording

pub fn show(edit desk: Desk) {
  heading(desk)
  browser.show(edit desk)
  selection(desk)
  if ui.is_pressed(:char('q'), help: "quit") { ui.quit() }
  ui.key_help()
}

fn heading(desk: Desk) {
  ui.row(gap: 2, padding: (1, 0), () => {
    ui.label("THE SHORT SACKS", style: accent)
    ui.label("{desk.rank.title}, case {desk.number}", style: faint, width: :fill)
  })
}

fn selection(desk: Desk) {
  ui.row(gap: 2, padding: (1, 0), () => {
    name = Run { text: wording.group_name(desk.books(), desk.filter), style: strong }
    ui.styled_text([Run { text: "Selected: ", style: faint }, name], wraps: false, width: :fill)
    ui.label(wording.group_size(desk.books(), desk.filter))
  })
}
