// The selected stacks, a receipt to a line, or the sacks of the stack that's open.
import extra/term_ui as ui
import extra/tui { Style }
import ./books { Receipt, Weight }
import ./desk { Desk }
import ./sources { Facet }
import ./styles { faint }
import ./wording { kilos }

// `sacks` is a count for a stack, and a number for a sack.
data Line { receipt: Receipt, sacks: Size, booked: Weight }

fn lines(desk: Desk) -> List<Line> {
  if desk.filter.scope is :depot {
    desk.books()
      .stacks(desk.filter)
      .map(stack => Line { receipt: stack.receipt, sacks: stack.sacks, booked: stack.booked })
  } else {
    desk.books()
      .group(desk.filter)
      .map(sack => Line { receipt: sack.receipt, sacks: sack.number, booked: sack.booked() })
  }
}

pub fn show(edit desk: Desk) {
  shown = lines(desk)
  if shown.is_empty() {
    return ui.text("No receipt matches those ticks.", style: faint)
  }

  columns = [
    ui.TableColumn { title: "Stack" },
    ui.TableColumn { title: "Shed" },
    ui.TableColumn { title: "Supplier" },
    ui.TableColumn { title: "Season" },
    ui.TableColumn { title: "Cart" },
    ui.TableColumn {
      title: if desk.filter.scope is :depot { "Sacks" } else { "Sack no." },
      align: :right,
    },
    ui.TableColumn { title: "Booked kg", align: :right },
  ]

  desk.receipt_row = ui.table_list(
    "receipts",
    columns,
    shown.size,
    desk.receipt_row,
    takes_focus: false,
    (row, column) => { cell(shown[row], column) },
  )

  if ui.is_pressed(:char('k')) and desk.receipt_row > 0 { desk.receipt_row -= 1 }
  if ui.is_pressed(:char('j')) and desk.receipt_row + 1 < shown.size { desk.receipt_row += 1 }
  if desk.filter.scope is not :sack(_, _) and ui.is_pressed(:enter, help: "open") {
    desk.drill_in()
  }
}

fn cell(line: Line, column: Size) {
  match column {
    0 => ui.label("{line.receipt.stack}")
    1..=4 => {
      name = line.receipt.source(Facet.all[column - 1])
      ui.label(name.title(), style: Style { color: styles.name_color(name) })
    }
    5 => ui.label("{line.sacks}", align: :right)
    else => ui.label(kilos(line.booked), align: :right)
  }
}
