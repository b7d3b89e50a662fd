// The record of the weighings, with the clerk's figures for each.
import extra/term_ui as ui
import extra/tui { Style }
import ./books { Year }
import ./desk { Desk }
import ./styles { bad, faint, good, plain, strong }
import ./weighing { Figures, Weighing }
import ./wording { exact_kilos, kilo_range, kilos }

// There's a row for each weighing in the allowance, so the screen doesn't shift as they're spent.
pub fn show(edit desk: Desk) {
  claim desk.audit == old desk.audit

  weighings = desk.weighings()
  title = if desk.is_showing_solution() {
    "A model solution, in kg"
  } else {
    "Your weighings, in kg"
  }

  ui.panel(title, padding: (1, 0), border_style: faint, () => {
    headings(desk)
    selected = desk.find_selection()
    for at, weighing in weighings { entry(desk, at + 1, weighing, selected == at) }
    for at in weighings.size..desk.audit.allowance { ui.label("{at + 1}", style: faint) }
  })

  for at, weighing in weighings {
    if ui.is_pressed(:char(Char(u8('1' + at)))) { desk.select(weighing.filter) }
  }
}

fn figure(text: Str, width: Size, style: Style = plain) {
  ui.label(text, style: style, align: :right, width: :fixed(width))
}

// A damp year's ranges are wide, so they take the room of the percentage lost.
fn range_width(year: Year) -> Size {
  if year is :damp { 15 } else { 8 }
}

fn headings(desk: Desk) {
  year = desk.books().year
  ui.row(style: faint, () => {
    ui.label("  Group", width: :fill)
    figure("Books", 7)
    figure("Scales", 10)
    figure("Lost", 9)
    if year is :usual { figure("", 6) }
    if desk.is_drying_worked_out() {
      figure("Drying", range_width(year))
      figure("Short", range_width(year))
    }
  })
}

fn entry(desk: Desk, number: Int, weighing: Weighing, is_selected: Bool) {
  books = desk.books()
  Figures { booked, scales, lost, drying, short } = weighing.figures(books)
  ui.row(style: if is_selected { strong } else { plain }, () => {
    marker = if is_selected { "▸" } else { " " }
    ui.label("{number}{marker}")
    ui.with_size(height: :fixed(1), (width, _) => {
      column = desk.weighings().map(line => line.filter)
      ui.label(wording.name_in_column(books, weighing.filter, column, width))
    })

    figure(kilos(booked), 7)
    figure(exact_kilos(scales), 10)
    figure(exact_kilos(lost), 9)
    if books.year is :usual { figure(wording.percent(lost, booked), 6) }
    if desk.is_drying_worked_out() {
      width = range_width(books.year)
      figure(kilo_range(drying, "–"), width)
      if short.most == 0 {
        figure("none", width, good)
      } else {
        figure(kilo_range(short, "–"), width, if short.least == 0 { plain } else { bad })
      }
    }
  })
}
