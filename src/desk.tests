// These press keys at random, and check the rules that have to hold whatever the player does.
import random
import extra/tui { Run }
import ./books { Weight }
import ./depot { Depot, Theft }
import ./notebook
import ./playing { Game, at_case }
import ./samples { audit_of, dried_depot, mixed_books, robbed_depot, ticking, words_of }
import ./walkthrough { move_to }

// Every key that the desk listens for.
table Press  | bytes: Str {
  down       | "j"
  right      | "l"
  tick       | " "
  open       | "\r"
  weigh      | "w"
  turn_page  | "\t"
  back       | "\x1b"
  up         | "k"
  left       | "h"
  arrow_down | "\x1b[B"
  last_row   | "\x1b[F"
  clear      | "c"
  strike     | "x"
  drying     | "d"
  help       | "?"
  first      | "1"
  second     | "2"
  third      | "3"
  fourth     | "4"
  solution   | "s"
  leave      | "q"
  no         | "n"
  accuse     | "a"
  yes        | "y"
}

type Presses = List<Press> where it.size <= 60

type Percent = Int where 0 <= it <= 100

// The same books and allowance, with another culprit. `taken` says what each sack would lack, and
// `dried` how much each has dried beyond the least that it could.
fn Desk.robbed_by(self, culprit: Source, taken: [Theft], dried: [Weight]) -> Desk {
  robbed = dried_depot(@books(), culprit, taken, dried)
  Desk { ..self, audit: audit_of(robbed, @audit.method(), @audit.allowance) }
}

// Each of the culprit's sacks lacks `theft`, and every sack has dried this far along its range.
fn Desk.evenly_robbed_by(self, culprit: Source, theft: Theft, dried: Percent) -> Desk {
  sacks = @books().sacks
  dryings = sacks.map(sack => sack.leeway(@books().year) * dried / 100)
  @robbed_by(culprit, List.filled(sacks.size, theft), dryings)
}

test "only w spends a weighing, and only y closes the case" (presses: Presses, is_closed: Bool) {
  set_time_limit(120s)
  var game = at_case(:apprentice, 2)
  if is_closed { _ = game.press(" way\r") }
  for key in presses {
    before = copy game.state.audit
    _ = game.press(key.bytes)
    after = game.state.audit
    spent = before.weighings_left() - after.weighings_left()
    match key {
      :weigh => expect after == before or (spent == 1 and after.accused is none)
      :yes => expect spent == 0
      else => expect after == before
    }
  }
}

// The keys that the two lines of advice tell the player to press.
fn advised_keys(screen: Str) -> List<Text> {
  words = words_of(screen.lines()[21..23].join(" ")).words().map(word => "{word}")
  var keys = List<Text>()
  for at in 1..words.size {
    is_key = words[at - 1] is "Press" | "press" or (words[at - 1] == "or" and words[at].size == 1)
    if not is_key { continue }
    keys.push(match words[at] {
      "Enter" => "\r"
      "Tab" => "\t"
      "Escape" => "\x1b"
      letter if letter.size == 1 => letter
      other => panic("{other} isn't a key")
    })
  }

  keys
}

// A refusal doesn't count as a change.
fn Desk.after_key(take self, key: Str) -> Desk {
  var game = Game { state: self }
  _ = game.press(key)
  game.state.notice.clear()
  game.state
}

test "every key that the advice names does something" {
  set_time_limit(120s)
  dealt = Desk.new(each(Rank.all), 2)

  // A tick in every column often selects no sacks.
  moves = ["j", "l", " ", " l l l l", "c", "\r", "\r\r", "\t", "\x1b", "w", "ww", "1"]
  var rng = random.new(1)
  for walk in 0..20 {
    var game = Game { state: dealt }
    if walk == 0 { _ = game.press("ay\r") }
    for _ in 0..15 {
      screen = game.press(moves[rng.below(moves.size)])
      for key in advised_keys(screen) {
        expect game.state.after_key(key) != game.state.after_key("z")
      }
    }
  }
}

// Everything that the player can see, with its colors and the terminal's cursor.
fn look(edit game: Game<Desk>, keys: Str) -> (List<List<Run>>, (Int, Int)?) {
  frame = game.frame_after(keys)
  (frame.runs(), frame.cursor)
}

fn Desk.after_w(take self) -> Desk {
  @weigh()
  self
}

test "until the scales differ, the screen is the same whoever is guilty and however the grain dried" (
  rank: Rank,
  culprit: u8,
  theft: Theft,
  dried: Percent,
  presses: Presses,
) {
  set_time_limit(120s)
  dealt = Desk.new(rank, 1)
  suspects = dealt.books().suspects
  robbed = dealt.evenly_robbed_by(suspects[culprit % suspects.size], theft, dried)
  var game = Game { state: dealt }, other = Game { state: robbed }
  for key in presses {
    if key is :weigh {
      (after, other_after) = (game.state.after_w(), other.state.after_w())
      expect after.is_warning == other_after.is_warning
      if after.audit.weighings != other_after.audit.weighings { continue }
    }

    if key is :yes and game.state.dialog is some(:accusing(_)) { continue }
    expect look(edit game, key.bytes) == look(edit other, key.bytes)
  }
}

// Thefts and drying by which this suspect would give the same readings. The groups mustn't share
// any sacks.
fn Desk.matching_losses(self, suspect: Source) -> (List<Theft>, List<Weight>) {
  var thefts = @books().sacks.map(_ => Theft(1_00)), dried = @books().sacks.map(_ => 0)
  for weighing in @audit.weighings {
    var rest = weighing.shortage(@books()) - 1_00 * @books().count(weighing.filter, suspect)
    for at, sack in @books().sacks {
      if not weighing.filter.selects(sack) { continue }
      dried[at] = min(rest, sack.leeway(@books().year))
      rest -= dried[at]
      if sack.receipt.names(suspect) {
        thefts[at] = Theft(1_00 + min(rest, 1_00))
        rest -= thefts[at] - 1_00
      }
    }
  }

  (thefts, dried)
}

// Visits each page and box that an open case has, and tries a refused weighing and the solution.
const tour = ["", "w", "d", "d1", "x", "s", "\t", "\r", "\r", "\ta", "n?", "?q", "nc"]

fn Desk.screens(take self, keys: Str) -> List<(List<List<Run>>, (Int, Int)?)> {
  var game = Game { state: self }
  _ = game.press(keys)
  tour.map(step => look(edit game, step))
}

// Random keys seldom give two culprits the same shortage, so here the thefts are made to match.
test "the screen is the same for every suspect that the weighings leave" {
  set_time_limit(120s)
  dealt = Desk.new(each(Rank.all), 12)
  keys = each(
    "w",                                            // the whole depot
    "l w",                                          // a supplier
    "ll wcj w",                                     // two seasons
    "\t\r\rw\x1bj\rww\x1b\x1bj\r\rww\x1bj\rwwc\t",  // single sacks, until the allowance is spent
  )

  var game = Game { state: dealt }
  _ = game.press(keys)
  weighed = game.state
  left = weighed.audit.suspects_left()
  expect not weighed.audit.weighings.is_empty() and left.size > 1
  screens = dealt.screens(keys)
  for suspect in left {
    (thefts, dried) = weighed.matching_losses(suspect)
    expect dealt.robbed_by(suspect, thefts, dried).screens(keys) == screens
  }
}

test "the model solution can be ticked and weighed, and it wins whoever is guilty" {
  set_time_limit(120s)
  dealt = Desk.new(each(Rank.all), 3)
  var closed = copy dealt.audit
  closed.accuse(:cart(:red))
  steps = (closed.verdict() else panic("it's closed")).solution
  for culprit in dealt.books().suspects {
    var game = Game { state: dealt.evenly_robbed_by(culprit, 1_50, 50) }
    for step in steps {
      for name in step.filter.ticked {
        move_to(edit game.state, name)
        game.state.toggle_tick()
      }

      _ = game.press("wwc")
    }

    expect suspects_left(game.state.books(), game.state.audit.weighings) == [culprit]
    move_to(edit game.state, culprit)
    expect game.press("ay").contains("Proved beyond doubt")
  }
}

// A weighing that only turns out to clear nobody gets no warning, so it stays.
test "the model solution is the method, without just the weighings that the clerk warns against" {
  set_time_limit(120s)
  var desk = Desk.new(each(:apprentice, :auditor, :assessor), each(1..=20)), closed = copy desk
  for filter in closed.audit.method() {
    desk.filter = filter
    desk.is_warning = false
    desk.weigh()
  }

  closed.accuse(:cart(:red))
  closed.toggle_solution()
  expect closed.weighings() == desk.audit.weighings
}

test "an Assessor's method leaves just the source, at the extremes of theft and drying" {
  set_time_limit(120s)
  dealt = Desk.new(:assessor, each(1..=5))
  for culprit in dealt.books().suspects {
    for (theft, dried) in [(1_00, 0), (1_00, 100), (2_00, 0), (2_00, 100)] {
      var audit = dealt.evenly_robbed_by(culprit, theft, dried).audit
      for filter in dealt.audit.method() { audit.weigh(filter) }
      expect audit.suspects_left() == [culprit]
    }
  }
}

// An Assessor's desk with the sample's 20 sacks. They've dried by 28.50 kg, and Abbot has taken
// 1.50 kg from each of his 8.
fn mixed_desk() -> Desk {
  dried = List.filled_by(20, at => if at < 4 { 1_25 } else if at < 10 { 25 } else { 0 })
  mixed_desk_of(dried_depot(mixed_books(), :supplier(:abbot), [1_50; 20], dried))
}

fn mixed_desk_of(take robbed: Depot) -> Desk {
  method = [
    ticking([:season(:winter)]),
    ticking([:season(:autumn), :supplier(:abbot)]),
    ticking([:season(:autumn), :supplier(:birch)]),
  ]
  Desk { rank: :assessor, number: 1, audit: audit_of(robbed, method) }
}

test "the clerk says when drying could explain a loss, and calls names innocent only if no theft fits" {
  (weight, short, sacks) = each(
    (959_50, "7.50 to 18.50 kg short", "4 to 18 sacks"),
    (970_00, "0.00 to 8.00 kg short", "0 to 8 sacks"),
    (967_00, "0.00 to 11.00 kg short", "0 to 11 sacks"),
    (966_99, "0.01 to 11.01 kg short", "1 to 11 sacks"),
    (950_00, "17.00 to 28.00 kg short", "9 to 20 sacks"),
    (977_00, "0.00 to 1.00 kg short", "0 to 1 sack"),
    (977_01, "lost 22.99 kg", "No theft fits"),
    (978_00, "lost 22.00 kg", "No theft fits"),
  )

  reading = notebook.reading(mixed_desk(), Weighing { filter: Filter {}, weight })
  expect reading.contains(short) and reading.contains(sacks)
  expect reading.contains("drying could explain it all") == (weight >= 967_00)
  expect reading.contains("Every name that has a sack here is innocent") == (weight > 977_00)
}

test "an Assessor sees for free what a selection's drying could hide, in all and by season" {
  var game = Game { state: mixed_desk() }
  screen = game.press("")
  expect screen.contains("22.00 to 33.00 kg, which could hide 11 robbed sacks")
  drying_table = game.words_after("d")
  expect drying_table.contains("Spring 10 months 4 to 8% 200 8.00 to 16.00 4 of 4")
  expect drying_table.contains("Autumn 4 months 3 to 4% 300 9.00 to 12.00 3 of 6")
  expect drying_table.contains("Winter 1 month 1% 500 5.00 0 of 10")
  expect drying_table.contains("In all 1,000 22.00 to 33.00 11 of 20")
  winter = game.press("dllj ")
  expect winter.contains(" 5.00 kg, which could hide no robbed sacks")
  spring = game.press("c\t\r")
  expect spring.contains("2.00 to 4.00 kg, which could hide 1 robbed sack.")
  expect game.state.audit.weighings_left() == 4
}

test "after the verdict, and not before, an Assessor sees a weighing's true drying and theft" {
  var game = Game { state: mixed_desk() }
  weighed = game.press("w")
  expect words_of(weighed).contains("1,000 959.50 40.50 22.00–33.00 7.50–18.50")
  expect weighed.contains("4 to 18 sacks here")
  for keys in ["", "d", "ds", "a"] {
    screen = game.press(keys)
    expect not screen.contains("28.50") and not screen.contains("In truth")
  }

  closed = game.press("y\r")
  expect closed.contains("weighing 1 lost 28.50 kg to drying and 12.00 kg to theft.")
  expect closed.contains("22.00–33.00") and closed.contains("7.50–18.50")

  // The model solution weighs Winter, and then Birch's 2 sacks from Autumn.
  expect game.press("s").contains("1 lost 5.00 kg to drying and 0.00 kg to")
  expect game.press("2").contains("2 lost 3.50 kg to drying and 0.00 kg to")
  expect game.press("c").contains("number to see its true drying")
}

// No dealt depot has wider figures than this one, of 280 sacks.
test "an Assessor's widest figures fit the smallest screen" {
  var books = mixed_books()
  books.sacks = List.filled(14, books.sacks).join([])
  for at in 0..280 { books.sacks[at].receipt.stack = at + 1 }
  var game = Game { state: mixed_desk_of(robbed_depot(books, :shed(:north), [2_00; 280])) }
  (keys, expected) = each(
    ("", "308.00 to 462.00 kg, which could hide 154 robbed sacks."),
    ("w", "The whole depot 14,000 13,132.00 868.00 308.00–462.00 406.00–560.00"),
    ("w", "the source is a name that has 203 to 280 sacks here."),
    ("wd", "In all 14,000 308.00 to 462.00 154 of 280"),
    ("way\r", "lost 308.00 kg to drying and 560.00 kg to theft."),
    ("\t\x1b[F\r\rw", "1▸Stack 280, sack 1 50"),
  )

  screen = game.press(keys)
  expect words_of(screen).contains(expected) and not screen.contains("…")
}

// If the clerk went by the true reading, the warning would be a free weighing.
test "there's no warning if another reading would clear a name, whatever the true one does" {
  // North leaves River, Mill and Autumn, who have 17, 21 and 17 of Abbot's sacks.
  (theft, left) = each((1_50, 3), (2_00, 1))
  dealt = Desk.new(:apprentice, 2)
  var game = Game { state: dealt.evenly_robbed_by(:shed(:mill), theft, 0) }
  expect game.press(" wcl w").contains("2 weighings left")
  expect game.state.audit.suspects_left().size == left
}

test "a warning is free, only holds up a weighing that clears nobody, and yields to a second w" (
  rank: Rank,
  groups: [[u8; 2]; 5],
) {
  set_time_limit(120s)
  var desk = Desk.new(rank, 2)
  suspects = copy desk.books().suspects
  for ticks in groups {
    desk.clear_ticks()
    for tick in ticks {
      move_to(edit desk, suspects[tick % suspects.size])
      desk.toggle_tick()
    }

    before = copy desk
    desk.weigh()
    if not desk.is_warning { continue }
    expect rank is not :inspector and desk.audit == before.audit
    desk.weigh()
    expect desk.audit.weighings_left() == before.audit.weighings_left() - 1 and not desk.is_warning
    expect desk.audit.weighings.last()?.filter == before.filter
    expect desk.audit.suspects_left() == before.audit.suspects_left()
  }
}
