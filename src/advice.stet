// The two lines under the notebook, which say what has just happened or what to do next.
import extra/term_ui as ui
import ./books { Year }
import ./desk { Desk, Remark }
import ./sources { Source }
import ./styles { accent, faint }
import ./weighing { Weighing }
import ./wording { exact_kilos, full_name, kilo_range, sack_range, theft_range }

type Advice = remark(Remark) | last_suspect(Source) | reading(Weighing) | next_step(Stage)

// Where the player has got to, when there's nothing more particular to say.
type Stage =
  | case_closed
  | allowance_spent
  | empty_list
  | open_sack
  | open_list
  | first_weighing
  | clerk_strikes
  | player_strikes

// There's room for one piece of advice, so the first of these that applies is the one that's given.
fn most_pressing(desk: Desk) -> Advice {
  if desk.remark is some(remark) { return :remark(remark) }
  if desk.rank.are_names_struck and not desk.is_closed() and desk.audit.suspects_left() is [name] {
    return :last_suspect(name)
  }

  if desk.find_selection() is some(at) { return :reading(desk.weighings()[at]) }
  if desk.is_closed() { return :next_step(:case_closed) }
  if desk.audit.weighings_left() == 0 { return :next_step(:allowance_spent) }
  if desk.is_at_receipts {
    if desk.books().group(desk.filter).is_empty() { return :next_step(:empty_list) }
    return :next_step(if desk.filter.scope is :sack(_, _) { :open_sack } else { :open_list })
  }

  if desk.audit.weighings.is_empty() { return :next_step(:first_weighing) }
  :next_step(if desk.rank.are_names_struck { :clerk_strikes } else { :player_strikes })
}

pub fn show(desk: Desk) {
  match most_pressing(desk) {
    :remark(remark) => ui.text(remark_text(remark), style: accent)
    :last_suspect(name) => ui.text(
      "Only {full_name(name)} is left. Put the cursor on that name, and press a to accuse it.",
      style: accent,
    )
    :reading(weighing) => ui.text(reading(desk, weighing))
    :next_step(stage) => ui.text(next_step(stage, desk.books().year), style: faint)
  }
}

fn remark_text(remark: Remark) -> Text {
  claim not result.is_empty()

  match remark {
    :refusal(:no_sacks) => "Those ticks select no sacks, so there's nothing to weigh."
    :refusal(:case_closed) => "The case is closed."
    :refusal(:already_weighed(at)) =>
      "You weighed exactly these sacks in weighing {at + 1}, and they haven't changed."
    :refusal(:no_weighings_left) => "You have no weighings left. The books are still free to read."
    :warning => "This weighing would clear nobody. Press w again to weigh it anyway."
    :clerk_is_striking => "The clerk is striking out the names for you."
  }
}

// What the clerk makes of a weighing. Without a clerk, it says how to work that out.
fn reading(desk: Desk, weighing: Weighing) -> Text {
  figures = weighing.figures(desk.books())
  lost = exact_kilos(figures.lost)
  short = kilo_range(figures.short)
  robbed = weighing.robbed(desk.books())
  if not desk.is_drying_worked_out() {
    "These sacks have lost {lost} kg. Take off their drying. Whatever remains was stolen, at {theft_range()} from each of the source's sacks."
  } else if robbed.most == 0 {
    drying = if desk.books().year is :damp {
      "drying could explain it all. No theft fits"
    } else {
      "all of that is drying"
    }

    "These sacks have lost {lost} kg, and {drying}. Every name that has a sack here is innocent."
  } else if robbed.least == 0 {
    "These sacks are {short} kg short, so drying could explain it all. It could also hide a theft: the source is a name that has {sack_range(robbed)} here."
  } else {
    "These sacks are {short} kg short after drying. At {theft_range()} a sack, the source is a name that has {sack_range(robbed)} here."
  }
}

fn next_step(stage: Stage, year: Year) -> Text {
  match stage {
    :case_closed => {
      shown = if year is :damp { "true drying and theft" } else { "group" }
      "The case is closed. Press s to switch between your weighings and a model solution, and a weighing's number to see its {shown}."
    }
    :allowance_spent => "That was your last weighing. Read the books for as long as you like, and then put the cursor on a name and press a to accuse it."
    :empty_list => "Those ticks select no sacks. Press Tab to change them, or c to clear them."
    :open_sack => "A weighing takes just this sack. Press Escape to go back to its stack."
    :open_list => "A weighing takes everything in this list. To weigh only the line at the cursor, press Enter first."
    :first_weighing => match year {
      :usual => "Tick some names to select a group of sacks, and weigh it. Each number says how many of the selected sacks came through that name."
      :damp => "Tick names to select a group. Each number counts a name's selected sacks. Old grain's drying can hide a theft, so weigh young grain, where it shows."
    }
    :clerk_strikes => "Pick a group in which the names that aren't struck out have very different numbers of sacks. A weighing's number selects its group again."
    :player_strikes => "Press x to strike out a name that you've cleared. A weighing's number selects its group again."
  }
}
