// The verdict on a closed case.
import extra/term_ui as ui
import ./audit { Audit, most_stars }
import ./books { Filter }
import ./sources { Facet, Source }
import ./styles { bad, good }
import ./wording { full_name }

table story(facet: Facet) -> Str {
  :shed     => "Behind the stacks you find a loose board, a tin scoop, and a path worn through the nettles."
  :supplier => "Under the pan of the farm's scales, someone has soldered a neat slab of lead."
  :season   => "Every receipt from that season is in one hand, and its owner keeps remarkably fat hens."
  :cart     => "The cart has a false floor, and its driver a hollow spike that leaves no mark on a sack."
}

pub fn show(audit: Audit) {
  verdict = audit.verdict() else panic("only a closed case has a verdict")
  culprit = full_name(verdict.culprit)
  robbed = audit.books().count(Filter {}, verdict.culprit)
  ui.column(gap: 1, () => {
    if verdict.is_won {
      ui.text("You're right. It was {culprit}.", style: good)
    } else {
      ui.text("You've wronged {full_name(verdict.accused)}. It was {culprit}.", style: bad)
    }

    ui.text("{story(verdict.culprit.facet())} In all, {robbed} sacks were short.")
    ui.text(appraisal(audit, verdict.accused))
  })
}

fn appraisal(audit: Audit, accused: Source) -> Text {
  stars = audit.stars()
  left = audit.suspects_left()
  remark: Text = match stars {
    0 if not left.has(accused) => {
      match audit.weighings.find_where(weighing => not weighing.fits(audit.books(), accused)) {
        some(at) => "Your own weighing {at + 1} had cleared {full_name(accused)}."
        none => "Taken together, your own weighings had cleared {full_name(accused)}."
      }
    }
    0 => "An unlucky guess: your weighings left {left.size} suspects."
    1 => "A lucky guess: your weighings left {left.size} suspects."
    2 => "Proved beyond doubt, with no weighings to spare."
    else => "Proved beyond doubt, with {audit.weighings_left().with_noun("weighing", "weighings")} to spare."
  }

  "{"★".repeat(stars)}{"☆".repeat(most_stars - stars)}  {remark}"
}
