// The drying table, set beside the selected sacks.
import extra/term_ui as ui
import extra/tui { Style }
import ./books { Sack, Year, drying_percent, total_drying }
import ./desk { Desk }
import ./sources { Season }
import ./styles { faint, strong }
import ./weighing { could_hide }
import ./wording { exact_kilos, kilo_range, kilos, percent_range }

table introduction(year: Year) -> Str {
  :usual => "Grain loses exactly this share of its booked weight as it dries."
  :damp  => "In this damp year, each sack has lost a share of its booked weight that's somewhere in its season's range. Each kg between a group's least and most drying could hide one of its robbed sacks, of any season. Young grain has the smallest gap, so it shows a theft."
}

pub fn show(desk: Desk) {
  year = desk.books().year
  ui.text(introduction(year))
  ui.label("")
  line(desk, ["Season", "Stored", "Loses", "Selected kg", "Drying kg", "Could hide"], faint)
  group = desk.books().group(desk.filter)
  for season in Season.all {
    sacks_line(
      desk,
      season.title,
      season.months_stored.with_noun("month", "months"),
      percent_range(drying_percent(year, season)),
      group.filter(sack => sack.receipt.season == season),
      Style { color: styles.season_color(season) },
    )
  }

  sacks_line(desk, "In all", "", "", group, strong)

  // The table may cover the notebook, so it repeats the figure that the drying is to be taken from.
  if desk.find_selection() is some(at) {
    lost = desk.weighings()[at].figures(desk.books()).lost
    ui.text("\nOn the scales, these sacks had lost {exact_kilos(lost)} kg.")
  }
}

fn sacks_line(desk: Desk, title: Str, age: Str, rate: Str, sacks: [Sack], style: Style) {
  year = desk.books().year
  booked = kilos(sacks.sum(sack => sack.booked()))
  drying = kilo_range(total_drying(sacks, year))
  hidden = "{could_hide(sacks, year)} of {sacks.size}"
  line(desk, [title, age, rate, booked, drying, hidden], style)
}

// The widths of the columns that are shown.
fn widths(desk: Desk) -> List<Size> {
  if desk.books().year is :damp { return [6, 11, 9, 12, 18, 12] }
  if desk.is_drying_worked_out() { [8, 10, 8, 16, 13] } else { [8, 10, 8, 16] }
}

fn line(desk: Desk, cells: [Str], style: Style) {
  var text = ""
  for at, width in widths(desk) {
    text.add(if at == 0 { cells[at].pad_end(width) } else { cells[at].pad_start(width) })
  }

  ui.label(text, style: style)
}
