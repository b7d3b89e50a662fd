// Whatever keys are pressed, browsing is free, and the screen gives away nothing that the scales
// haven't.
import extra/tui { Run }
import ./books { Weight }
import ./cases { Rank }
import ./depot { Theft }
import ./desk { Desk, Percent, evenly_robbed_by, robbed_by }
import ./playing { Game, at_case }
import ./sources { Source }

// Every key that the desk listens for.
table Press  | bytes: Str {
  down       | "j"
  right      | "l"
  tick       | " "
  open       | "\r"
  weigh      | "w"
  turn_page  | "\t"
  back       | "\x1b"
  up         | "k"
  left       | "h"
  arrow_down | "\x1b[B"
  last_row   | "\x1b[F"
  clear      | "c"
  strike     | "x"
  drying     | "d"
  help       | "?"
  first      | "1"
  second     | "2"
  third      | "3"
  fourth     | "4"
  solution   | "s"
  leave      | "q"
  no         | "n"
  accuse     | "a"
  yes        | "y"
}

type Presses = List<Press> where it.size <= 60

test "only w spends a weighing, and only y closes the case" (presses: Presses, is_closed: Bool) {
  set_time_limit(120s)
  var game = at_case(:apprentice, 2)
  if is_closed { _ = game.press(" way\r") }
  for key in presses {
    before = copy game.state.audit
    _ = game.press(key.bytes)
    after = game.state.audit
    spent = before.weighings_left() - after.weighings_left()
    match key {
      :weigh => expect after == before or (spent == 1 and after.accused is none)
      :yes => expect spent == 0
      else => expect after == before
    }
  }
}

// Everything that the player can see, with its colors and the terminal's cursor.
fn look(edit game: Game<Desk>, keys: Str) -> (List<List<Run>>, (Int, Int)?) {
  frame = game.frame_after(keys)
  (frame.runs(), frame.cursor)
}

fn Desk.after_w(take self) -> Desk {
  @weigh()
  self
}

test "until the scales differ, the screen is the same whoever is guilty and however the grain dried" (
  rank: Rank,
  culprit: u8,
  theft: Theft,
  dried: Percent,
  presses: Presses,
) {
  set_time_limit(120s)
  dealt = Desk.new(rank, 1)
  suspects = dealt.books().suspects
  robbed = evenly_robbed_by(dealt, suspects[culprit % suspects.size], theft, dried)
  var game = Game { state: dealt }, other = Game { state: robbed }
  for key in presses {
    if key is :weigh {
      (after, other_after) = (game.state.after_w(), other.state.after_w())
      expect after.is_warning() == other_after.is_warning()
      if after.audit.weighings != other_after.audit.weighings { continue }
    }

    if key is :yes and game.state.dialog is some(:accusing(_)) { continue }
    expect look(edit game, key.bytes) == look(edit other, key.bytes)
  }
}

// Thefts and drying by which this suspect would give the same readings. The groups mustn't share
// any sacks.
fn Desk.matching_losses(self, suspect: Source) -> (List<Theft>, List<Weight>) {
  var thefts = @books().sacks.map(_ => Theft(1_00)), dried = @books().sacks.map(_ => 0)
  for weighing in @audit.weighings {
    var rest = weighing.shortage(@books()) - 1_00 * @books().count(weighing.filter, suspect)
    for at, sack in @books().sacks {
      if not weighing.filter.selects(sack) { continue }
      dried[at] = min(rest, sack.leeway(@books().year))
      rest -= dried[at]
      if sack.receipt.names(suspect) {
        thefts[at] = Theft(1_00 + min(rest, 1_00))
        rest -= thefts[at] - 1_00
      }
    }
  }

  (thefts, dried)
}

// Visits each page and box that an open case has, and tries a refused weighing and the solution.
const tour = ["", "w", "d", "d1", "x", "s", "\t", "\r", "\r", "\ta", "n?", "?q", "nc"]

fn Desk.screens(take self, keys: Str) -> List<(List<List<Run>>, (Int, Int)?)> {
  var game = Game { state: self }
  _ = game.press(keys)
  tour.map(step => look(edit game, step))
}

// Random keys seldom give two culprits the same shortage, so here the thefts are made to match.
test "the screen is the same for every suspect that the weighings leave" {
  set_time_limit(120s)
  dealt = Desk.new(each(Rank.all), 12)
  keys = each(
    "w",                                            // the whole depot
    "l w",                                          // a supplier
    "ll wcj w",                                     // two seasons
    "\t\r\rw\x1bj\rww\x1b\x1bj\r\rww\x1bj\rwwc\t",  // single sacks, until the allowance is spent
  )

  var game = Game { state: dealt }
  _ = game.press(keys)
  weighed = game.state
  left = weighed.audit.suspects_left()
  expect not weighed.audit.weighings.is_empty() and left.size > 1
  screens = dealt.screens(keys)
  for suspect in left {
    (thefts, dried) = weighed.matching_losses(suspect)
    expect robbed_by(dealt, suspect, thefts, dried).screens(keys) == screens
  }
}
