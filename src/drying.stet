// The drying table, set beside the selected sacks.
import extra/term_ui as ui
import extra/tui { Style }
import ./books { Year, drying_percent, total_drying }
import ./desk { Desk }
import ./sources { Season }
import ./styles { faint, strong }
import ./wording { exact_kilos, kilo_range, kilos, percent_range }

table introduction(year: Year) -> Str {
  :usual => "Grain loses exactly this share of its booked weight as it dries."
  :damp  => "In this damp year, each sack has lost a share of its booked weight that's somewhere in its season's range, ends included."
}

pub fn show(desk: Desk) {
  year = desk.books().year
  ui.text(introduction(year))
  ui.label("")
  line(desk, "Season", "Stored", "Loses", "Selected kg", "Drying kg", faint)
  group = desk.books().group(desk.filter)
  for season in Season.all {
    sacks = group.filter(sack => sack.receipt.season == season)
    line(
      desk,
      season.title,
      season.months_stored.with_noun("month", "months"),
      percent_range(drying_percent(year, season)),
      kilos(sacks.sum(sack => sack.booked())),
      kilo_range(total_drying(sacks, year)),
      Style { color: styles.season_color(season) },
    )
  }

  booked = desk.books().booked(desk.filter)
  line(desk, "In all", "", "", kilos(booked), kilo_range(desk.books().drying(desk.filter)), strong)

  // The table may cover the notebook, so it repeats the figure that the drying is to be taken from.
  if desk.find_selection() is some(at) {
    lost = desk.weighings()[at].figures(desk.books()).lost
    ui.text("\nOn the scales, these sacks had lost {exact_kilos(lost)} kg.")
  }
}

fn line(desk: Desk, season: Str, age: Str, rate: Str, booked: Str, drying: Str, style: Style) {
  worked_out = if desk.is_drying_worked_out() { drying } else { "" }
  widths = if desk.books().year is :damp { [9, 9, 13, 18] } else { [10, 8, 16, 13] }
  table_part = "{season.pad_end(8)}{age.pad_start(widths[0])}{rate.pad_start(widths[1])}"
  ui.label(
    "{table_part}{booked.pad_start(widths[2])}{worked_out.pad_start(widths[3])}",
    style: style,
  )
}
