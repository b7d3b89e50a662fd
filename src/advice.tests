import random
import ./books { Filter }
import ./cases { Rank }
import ./desk { mixed_desk }
import ./playing { Game, advice_of, at_case, case_1_after, weigh_past_warning }

test "a weighing is written down, and the clerk says what it means" {
  honest = case_1_after(" w")
  expect honest.contains("3 weighings left") and honest.contains("all of that is drying")
  expect honest.contains("2,494  2,394.30    99.70  4.0%   99.70    none")
  short = case_1_after("l w")
  expect short.contains("2,076  1,990.36    85.64  4.1%   77.83    7.81")
  expect short.contains("4 to 7 sacks here")
}

test "the clerk never counts more robbed sacks than the group holds" {
  var game = at_case(:apprentice, 350)
  screen = game.press("wlljj w")
  expect screen.contains("6,086.69") and screen.contains("1,465.90")
  expect screen.count("59.91 │") == 2 and screen.contains("32 sacks, booked")
  expect game.press("ay").contains("★★★")
  expect game.press("\r").contains("30 to 32 sacks here")
}

test "an Inspector isn't told how much is drying" {
  var game = at_case(:inspector, 1)
  screen = game.press("w")
  expect screen.contains("668.27") and screen.contains("Take off their drying")
  expect not screen.contains(wording.kilo_range(game.state.books().drying(game.state.filter)))
}

test "the clerk says when drying could explain a loss, and calls names innocent only if no theft fits" {
  (weight, short, sacks) = each(
    (959_50, "7.50 to 18.50 kg short", "4 to 18 sacks"),
    (970_00, "0.00 to 8.00 kg short", "0 to 8 sacks"),
    (967_00, "0.00 to 11.00 kg short", "0 to 11 sacks"),
    (966_99, "0.01 to 11.01 kg short", "1 to 11 sacks"),
    (950_00, "17.00 to 28.00 kg short", "9 to 20 sacks"),
    (977_00, "0.00 to 1.00 kg short", "0 to 1 sack"),
    (977_01, "lost 22.99 kg", "No theft fits"),
    (978_00, "lost 22.00 kg", "No theft fits"),
  )

  said = reading(mixed_desk(), Weighing { filter: Filter {}, weight })
  expect said.contains(short) and said.contains(sacks)
  expect said.contains("drying could explain it all") == (weight >= 967_00)
  expect said.contains("Every name that has a sack here is innocent") == (weight > 977_00)
}

test "the clerk says when one suspect is left" {
  expect case_1_after(" wcj w").contains("Only the River shed is left")
  expect not case_1_after(" w").contains("is left")
}

test "without a clerk to strike out names, nobody points out the last suspect" {
  var game = at_case(each(:auditor, :inspector, :assessor), 1)
  for filter in copy game.state.audit.method() { weigh_past_warning(edit game.state, filter) }
  expect game.state.audit.suspects_left().size == 1
  expect not game.press("").contains("is left")
}

test "among the names, the advice goes by whether there's been a weighing, and who strikes out names" {
  (rank, number, keys, opening): (Rank, Int, Str, Str) = each(
    (:apprentice, 2, "", "Tick some names to select a group of sacks, and weigh it."),
    (
      :apprentice,
      2,
      " wc",
      "Pick a group in which the names that aren't struck out have very different numbers of sacks.",
    ),
    (:auditor, 1, " wc", "Press x to strike out a name that you've cleared."),
  )

  expect advice_of(at_case(rank, number).press(keys)).starts_with(opening)
}

test "the list of stacks says what a weighing would take" {
  expect case_1_after("\t").contains("A weighing takes everything in this list")
}

const enter_advice = "To weigh only the line at the cursor, press Enter first."
const sack_advice = "A weighing takes just this sack. Press Escape to go back to its stack."
const empty_advice = "Those ticks select no sacks. Press Tab to change them, or c to clear them."

test "an open sack has its own advice, until the clerk has a reading of it" {
  var game = at_case(:apprentice, 2)
  expect game.words_after("\t\r").contains(enter_advice)
  sack = game.words_after("\r")
  expect sack.contains(sack_advice) and not sack.contains(enter_advice)
  weighed = game.press("w")
  expect weighed.contains("43.24") and weighed.contains("These sacks")
  expect not weighed.contains(sack_advice)
}

test "an empty list has its own advice, and c brings back the stacks" {
  var game = at_case(:apprentice, 2)
  empty = game.words_after("j lljj \t")
  expect empty.contains("Selected: River, Winter no sacks")
  expect empty.contains(empty_advice) and not empty.contains(enter_advice)
  cleared = game.words_after("c")
  expect cleared.contains("Booked kg") and cleared.contains(enter_advice)
}

test "more pressing advice takes the place of a sack's or an empty list's" {
  (before, after, expected) = each(
    ("", "w", "nothing to weigh"),
    (" wcj wck", "", "Only the River shed is left"),
    ("\t\r\rw\x1bj\rww\x1b\x1bj\r\rww\x1bj\rwwc\t", "", "That was your last weighing."),
    ("ay\r", "", "The case is closed."),
  )

  expect case_1_after("{before}l ll \t{after}").contains(expected)
  if after.is_empty() { expect case_1_after("{before}\tjjj\r\r").contains(expected) }
}

// The keys that the two lines of advice tell the player to press.
fn advised_keys(screen: Str) -> List<Text> {
  words = advice_of(screen).words().map(word => "{word}")
  var keys = List<Text>()
  for at in 1..words.size {
    is_key = words[at - 1] is "Press" | "press" or (words[at - 1] == "or" and words[at].size == 1)
    if not is_key { continue }
    keys.push(match words[at] {
      "Enter" => "\r"
      "Tab" => "\t"
      "Escape" => "\x1b"
      letter if letter.size == 1 => letter
      other => panic("{other} isn't a key")
    })
  }

  keys
}

// A refusal doesn't count as a change.
fn Desk.after_key(take self, key: Str) -> Desk {
  var game = Game { state: self }
  _ = game.press(key)
  if not game.state.is_warning() { game.state.drop_remark() }
  game.state
}

test "every key that the advice names does something" {
  set_time_limit(120s)
  dealt = Desk.new(each(Rank.all), 2)

  // A tick in every column often selects no sacks.
  moves = ["j", "l", " ", " l l l l", "c", "\r", "\r\r", "\t", "\x1b", "w", "ww", "1"]
  var rng = random.new(1)
  for walk in 0..20 {
    var game = Game { state: dealt }
    if walk == 0 { _ = game.press("ay\r") }
    for _ in 0..15 {
      screen = game.press(moves[rng.below(moves.size)])
      for key in advised_keys(screen) {
        expect game.state.after_key(key) != game.state.after_key("z")
      }
    }
  }
}
