// The part of the screen where the player reads the books and selects a group.
import extra/term_ui as ui
import extra/tui { Style }
import ./desk { Desk }
import ./receipts
import ./sources { Facet, Source }
import ./styles { faint }

pub fn show(edit desk: Desk) {
  claim desk.audit == old desk.audit

  title = if not desk.is_at_receipts {
    "The books"
  } else if desk.filter.scope is :depot {
    "The books › stacks"
  } else {
    "The books › stacks › sacks"
  }

  ui.panel(title, height: :fill, padding: (1, 0), border_style: faint, () => {
    if desk.is_at_receipts { receipts.show(edit desk) } else { names(edit desk) }
  })

  if ui.is_pressed(:tab, help: if desk.is_at_receipts { "names" } else { "stacks" }) {
    desk.turn_page()
  }

  if ui.is_pressed(:escape, help: if desk.is_at_receipts { "up" } else { "" }) { desk.drill_out() }

  // The advice says to press a, and only a name can be accused.
  if desk.is_at_receipts and ui.is_pressed(:char('a')) { desk.turn_page() }
  if ui.is_pressed(:char('c'), help: "clear") { desk.clear_ticks() }
}

fn names(edit desk: Desk) {
  struck = desk.struck_names()
  ui.row(
    gap: 3,
    () => for facet in Facet.all {
      ui.column(width: :fixed(16), () => {
        ui.label("{facet.heading.pad_end(11)}sacks", style: faint)
        for name in desk.books().suspects_in(facet) { name_row(desk, name, struck.has(name)) }
      })
    },
  )

  if ui.is_pressed(:left) or ui.is_pressed(:char('h')) { desk.move_cursor(-1, 0) }
  if ui.is_pressed(:right) or ui.is_pressed(:char('l')) { desk.move_cursor(1, 0) }
  if ui.is_pressed(:up) or ui.is_pressed(:char('k')) { desk.move_cursor(0, -1) }
  if ui.is_pressed(:down) or ui.is_pressed(:char('j')) { desk.move_cursor(0, 1) }
  if ui.is_pressed(:char(' '), help: "tick") { desk.toggle_tick() }
  if not desk.is_closed() and ui.is_pressed(:char('a'), help: "accuse") {
    desk.dialog = :accusing(desk.name_at_cursor())
  }

  if ui.is_pressed(:char('x')) { desk.toggle_strike() }
  if ui.is_pressed(:enter) { desk.turn_page() }
}

// The number is how many of the selected sacks came through this name.
fn name_row(desk: Desk, name: Source, is_struck: Bool) {
  is_ticked = desk.filter.ticked.has(name)
  box = if is_ticked { "[■]" } else { "[ ]" }
  count = desk.books().count(desk.filter, name)
  shown_count: Text = if count == 0 { "·" } else { "{count}" }
  style = Style {
    color: if is_struck { :usual } else { styles.name_color(name) },
    bold: is_ticked and not is_struck,
    dim: is_struck,
    reverse: name == desk.name_at_cursor(),
  }

  mark = if is_struck { "×" } else { " " }
  ui.label("{box}{mark}{name.title().pad_end(8)}{shown_count.pad_start(4)}", style: style)
}
