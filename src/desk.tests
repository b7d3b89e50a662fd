// Which weighings the desk makes and which it refuses. The made-up desks that other tests use are
// here too, since only this module can build one.
import ./books { Weight }
import ./depot { Depot, Theft }
import ./playing { advice_of, at_case, case_1_after, weigh }
import ./samples { audit_of, dried_depot, mixed_books, ticking }
import ./walkthrough { move_to }

pub type Percent = Int where 0 <= it <= 100

// The same books and allowance, with another culprit. `taken` says what each sack would lack, and
// `dried` how much each has dried beyond the least that it could.
pub fn robbed_by(desk: Desk, culprit: Source, taken: [Theft], dried: [Weight]) -> Desk {
  robbed = dried_depot(desk.books(), culprit, taken, dried)
  Desk { ..desk, audit: audit_of(robbed, desk.audit.method(), desk.audit.allowance) }
}

// Each of the culprit's sacks lacks `theft`, and every sack has dried this far along its range.
pub fn evenly_robbed_by(desk: Desk, culprit: Source, theft: Theft, dried: Percent) -> Desk {
  books = desk.books()
  dryings = books.sacks.map(sack => sack.leeway(books.year) * dried / 100)
  robbed_by(desk, culprit, List.filled(books.sacks.size, theft), dryings)
}

// An Assessor's desk with the sample's 20 sacks. They've dried by 28.50 kg, and Abbot has taken
// 1.50 kg from each of his 8.
pub fn mixed_desk() -> Desk {
  dried = List.filled_by(20, at => if at < 4 { 1_25 } else if at < 10 { 25 } else { 0 })
  mixed_desk_of(dried_depot(mixed_books(), :supplier(:abbot), [1_50; 20], dried))
}

pub fn mixed_desk_of(take robbed: Depot) -> Desk {
  method = [
    ticking([:season(:winter)]),
    ticking([:season(:autumn), :supplier(:abbot)]),
    ticking([:season(:autumn), :supplier(:birch)]),
  ]
  Desk { rank: :assessor, number: 1, audit: audit_of(robbed, method) }
}

test "a single sack can be weighed" {
  screen = case_1_after("j \t\r\rw")
  expect screen.contains("1▸Stack 7, sack 1") and screen.contains("has 1 sack here")
}

test "an empty group isn't weighed" {
  screen = case_1_after("l ll w")  // Abbot never used the Red cart.
  expect screen.contains("nothing to weigh") and screen.contains("4 weighings left")
  expect not case_1_after("l ll wh").contains("nothing to weigh")
}

test "the same sacks aren't weighed twice, even under other ticks" {
  screen = case_1_after("w j j w")
  expect screen.contains("in weighing 1") and screen.contains("3 weighings left")
}

test "a fifth weighing is refused" {
  expect case_1_after("w wj wwc wwcj w").contains("You have no weighings left")
}

test "a closed case allows no more weighings or accusations" {
  expect case_1_after("ay\rw").contains("The case is closed.")
  expect not case_1_after("ay\rjay").contains("You're right")
}

test "the refusals go in order: no sacks, a closed case, the same sacks, and no weighings left" {
  var game = at_case(:apprentice, 2)
  for title in ["North", "River"] { expect weigh(edit game, title).contains("▸{title}") }
  for title in ["Abbot", "Birch"] {
    expect weigh(edit game, title).contains("Press w again")
    expect game.press("w").contains("▸{title}")
  }

  no_sacks = "Those ticks select no sacks, so there's nothing to weigh."
  expect game.press("").contains("0 weighings left")
  expect weigh(edit game, "River Winter").contains(no_sacks)
  expect weigh(edit game, "North")
    .contains("You weighed exactly these sacks in weighing 1, and they haven't changed.")
  expect weigh(edit game, "Crane")
    .contains("You have no weighings left. The books are still free to read.")

  move_to(edit game.state, :shed(:mill))
  expect game.press("ay").contains("★★☆")
  _ = game.press("\r")
  expect weigh(edit game, "River Winter").contains(no_sacks)
  for title in ["North", "Crane"] {
    expect advice_of(weigh(edit game, title)) == "The case is closed."
  }
}
