// The drying table, set beside the selected sacks.
import extra/term_ui as ui
import extra/tui { Style }
import ./books { Sack, Year, drying_percent, total_drying }
import ./desk { Desk }
import ./sources { Season }
import ./styles { faint, strong }
import ./weighing { could_hide }
import ./wording { exact_kilos, kilo_range, kilos, percent_range }

table introduction(year: Year) -> Str {
  :usual => "Grain loses exactly this share of its booked weight as it dries."
  :damp  => "In this damp year, each sack has lost a share of its booked weight that's somewhere in its season's range. Each kg between a group's least and most drying could hide one of its robbed sacks, of any season. Young grain has the smallest gap, so it shows a theft."
}

table Column | heading: Str {
  season     | "Season"
  stored     | "Stored"
  loses      | "Loses"
  booked     | "Selected kg"
  drying     | "Drying kg"
  could_hide | "Could hide"
}

fn Column.is_shown(self, desk: Desk) -> Bool {
  match self {
    :season | :stored | :loses | :booked => true
    // This is what leaves an Inspector to work out the drying from the rates.
    :drying => desk.is_drying_worked_out()
    // Drying that's known exactly can't hide a theft.
    :could_hide => desk.books().year is :damp
  }
}

// A damp year has ranges and one more column to fit into the same box.
table width(column: Column, year: Year) -> Size {
  :season     | :usual => 8
  :season     | :damp  => 6
  :stored     | :usual => 10
  :stored     | :damp  => 11
  :loses      | :usual => 8
  :loses      | :damp  => 9
  :booked     | :usual => 16
  :booked     | :damp  => 12
  :drying     | :usual => 13
  :drying     | :damp  => 18
  :could_hide | _      => 12
}

pub fn show(desk: Desk) {
  year = desk.books().year
  ui.text(introduction(year))
  ui.label("")
  line(desk, faint, column => column.heading)
  group = desk.books().group(desk.filter)
  for season in Season.all {
    sacks_line(
      desk,
      season.title,
      season.months_stored.with_noun("month", "months"),
      percent_range(drying_percent(year, season)),
      group.filter(sack => sack.receipt.season == season),
      Style { color: styles.season_color(season) },
    )
  }

  sacks_line(desk, "In all", "", "", group, strong)

  // The table may cover the notebook, so it repeats the figure that the drying is to be taken from.
  if desk.find_selection() is some(at) {
    lost = desk.weighings()[at].figures(desk.books()).lost
    ui.text("\nOn the scales, these sacks had lost {exact_kilos(lost)} kg.")
  }
}

fn sacks_line(desk: Desk, title: Str, age: Str, rate: Str, sacks: [Sack], style: Style) {
  year = desk.books().year
  line(desk, style, column => match column {
    :season => title
    :stored => age
    :loses => rate
    :booked => kilos(sacks.sum(sack => sack.booked()))
    :drying => kilo_range(total_drying(sacks, year))
    :could_hide => "{could_hide(sacks, year)} of {sacks.size}"
  })
}

fn line(desk: Desk, style: Style, cell: fn(Column) -> Text) {
  var text = ""
  for column in Column.all {
    if not column.is_shown(desk) { continue }
    size = width(column, desk.books().year)
    text.add(
      if column is :season { cell(column).pad_end(size) } else { cell(column).pad_start(size) }
    )
  }

  ui.label(text, style: style)
}
