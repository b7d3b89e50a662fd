// The record of the weighings, with the clerk's figures for each.
import extra/term_ui as ui
import extra/tui { Style }
import ./books { Year }
import ./desk { Desk }
import ./styles { bad, faint, good, plain, strong }
import ./weighing { Figures, Weighing }
import ./wording { exact_kilos, kilo_range, kilos }

// The columns of figures, which come after the group's name.
table Column   | heading: Str {
  booked       | "Books"
  scales       | "Scales"
  lost         | "Lost"
  percent_lost | ""
  drying       | "Drying"
  short        | "Short"
}

fn Column.is_shown(self, desk: Desk) -> Bool {
  match self {
    :booked | :scales | :lost => true
    // A damp year's ranges are wide, so they take this one's room.
    :percent_lost => desk.books().year is :usual
    // An Inspector has to work these out.
    :drying | :short => desk.is_drying_worked_out()
  }
}

table width(column: Column, year: Year) -> Size {
  :booked           | _      => 7
  :scales           | _      => 10
  :lost             | _      => 9
  :percent_lost     | _      => 6
  :drying or :short | :usual => 8
  :drying or :short | :damp  => 15
}

// There's a row for each weighing in the allowance, so the screen doesn't shift as they're spent.
pub fn show(edit desk: Desk) {
  claim desk.audit == old desk.audit

  weighings = desk.weighings()
  title = if desk.is_showing_solution() {
    "A model solution, in kg"
  } else {
    "Your weighings, in kg"
  }

  ui.panel(title, padding: (1, 0), border_style: faint, () => {
    headings(desk)
    selected = desk.find_selection()
    for at, weighing in weighings { entry(desk, at + 1, weighing, selected == at) }
    for at in weighings.size..desk.audit.allowance { ui.label("{at + 1}", style: faint) }
  })

  for at, weighing in weighings {
    if ui.is_pressed(:char(Char(u8('1' + at)))) { desk.select(weighing.filter) }
  }
}

fn headings(desk: Desk) {
  ui.row(style: faint, () => {
    ui.label("  Group", width: :fill)
    cells(desk, column => (column.heading, plain))
  })
}

fn entry(desk: Desk, number: Int, weighing: Weighing, is_selected: Bool) {
  books = desk.books()
  figures = weighing.figures(books)
  ui.row(style: if is_selected { strong } else { plain }, () => {
    marker = if is_selected { "▸" } else { " " }
    ui.label("{number}{marker}")
    ui.with_size(height: :fixed(1), (room, _) => {
      groups = desk.weighings().map(line => line.filter)
      ui.label(wording.name_in_column(books, weighing.filter, groups, room))
    })

    cells(desk, column => figure(figures, column))
  })
}

// The headings and the entries are both laid out here, so they always line up.
fn cells(desk: Desk, cell: fn(Column) -> (Text, Style)) {
  for column in Column.all {
    if not column.is_shown(desk) { continue }
    (text, style) = cell(column)
    ui.label(text, style: style, align: :right, width: :fixed(width(column, desk.books().year)))
  }
}

fn figure(figures: Figures, column: Column) -> (Text, Style) {
  Figures { booked, scales, lost, drying, short } = figures
  match column {
    :booked => (kilos(booked), plain)
    :scales => (exact_kilos(scales), plain)
    :lost => (exact_kilos(lost), plain)
    :percent_lost => (wording.percent(lost, booked), plain)
    :drying => (kilo_range(drying, "–"), plain)
    :short if short.most == 0 => ("none", good)
    :short => (kilo_range(short, "–"), if short.least == 0 { plain } else { bad })
  }
}
