// How to play, in the game's own words.
import extra/term_ui as ui
import extra/tui { Run }
import ./cases { Rank }
import ./styles { accent }
import ./wording { theft_range }

const keys: List<(Str, Str, Str, Str)> = [
  ("arrows", "move (or h j k l)", "w", "weigh the selected sacks"),
  ("space", "tick a name", "1 2 3 4", "select a weighed group"),
  ("c", "clear the ticks", "d", "read the drying table"),
  ("tab", "names or stacks", "x", "strike out a name"),
  ("enter", "open a stack or sack", "a", "accuse a name"),
  ("escape", "go back up", "q", "leave the case"),
]

pub fn premise() {
  ui.column(gap: 1, () => {
    ui.text(
      "The depot's books say one weight, and its scales say another. One shed, supplier, season or cart is to blame: each of its sacks is {theft_range()} short."
    )
    ui.text(
      "But honest grain gets lighter too, as it dries, so old stacks look guilty. Reading the books is free. Weighings are few. Name the source."
    )
  })
}

fn usual_year() {
  ui.text(
    "One name in the books is the source, and each of its sacks is {theft_range()} short. Every other sack has only dried, exactly as the table says."
  )
  ui.text(
    "Tick names to select a group. More ticks in one column widen it, and ticks in another column narrow it. Weigh it, and take off the drying. If nothing is missing, every name in the group is innocent. If 20 kg is missing, the source has 10 to 20 sacks in the group. Compare weighings too: what the depot lacks, less what one shed lacks, is missing from the other sheds."
  )
}

fn damp_year() {
  ui.text(
    "One name in the books is the source, and each of its sacks is {theft_range()} short. It's a damp year, so the table gives drying only as a range. Old grain's range is wide enough to hide a theft, even in a big group. Young grain's is narrow, so weigh young grain."
  )
  ui.text(
    "Tick names to select a group. More ticks in one column widen it, and ticks in another column narrow it. If it's 8 to 20 kg short, the source has 4 to 20 sacks in it. If it's 0 to 8 kg short, drying could explain it all, but that only clears names with over 8 sacks in it. Compare weighings too: a sack that's in two of them dried the same in both."
  )
}

pub fn show(rank: Rank) {
  ui.column(gap: 1, () => {
    match rank.year {
      :usual => usual_year()
      :damp => damp_year()
    }

    ui.column(() => {
      for (key, action, second_key, second_action) in keys {
        ui.styled_text([
          Run { text: key.pad_end(8), style: accent },
          Run { text: action.pad_end(24) },
          Run { text: second_key.pad_end(9), style: accent },
          Run { text: second_action },
        ])
      }

      // An Assessor's rules leave room for only one more line.
      if rank.is_warning_given {
        ui.text("The clerk warns you before a weighing that's sure to clear nobody.")
      }
    })
  })
}
