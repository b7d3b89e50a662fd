// The drying table, set beside the selected sacks.
import extra/term_ui as ui
import extra/tui { Style }
import ./books { drying_percent, total_drying }
import ./desk { Desk }
import ./sources { Season }
import ./styles { faint, strong }
import ./wording { exact_kilos, kilo_range, kilos }

pub fn show(desk: Desk) {
  ui.text("Grain loses exactly this share of its booked weight as it dries.")
  ui.label("")
  line(desk, "Season", "Stored", "Loses", "Selected kg", "Drying kg", faint)
  year = desk.books().year
  group = desk.books().group(desk.filter)
  for season in Season.all {
    sacks = group.filter(sack => sack.receipt.season == season)
    line(
      desk,
      season.title,
      season.months_stored.with_noun("month", "months"),
      "{drying_percent(year, season).least}%",
      kilos(sacks.sum(sack => sack.booked())),
      kilo_range(total_drying(sacks, year)),
      Style { color: styles.season_color(season) },
    )
  }

  booked = desk.books().booked(desk.filter)
  line(desk, "In all", "", "", kilos(booked), kilo_range(desk.books().drying(desk.filter)), strong)

  // The table may cover the notebook, so it repeats the figure that the drying is to be taken from.
  if desk.find_selection() is some(at) {
    lost = desk.weighings()[at].figures(desk.books()).lost
    ui.text("\nOn the scales, these sacks had lost {exact_kilos(lost)} kg.")
  }
}

fn line(desk: Desk, season: Str, age: Str, rate: Str, booked: Str, drying: Str, style: Style) {
  worked_out = if desk.is_drying_worked_out() { drying } else { "" }
  table_part = "{season.pad_end(8)}{age.pad_start(10)}{rate.pad_start(8)}"
  ui.label("{table_part}{booked.pad_start(16)}{worked_out.pad_start(13)}", style: style)
}
