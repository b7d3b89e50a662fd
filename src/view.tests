// These play with no terminal, mostly in Apprentice case 1. Its source is the River shed.
import ./cases
import ./playing { Game, at_case, case_1_after, weigh, weigh_past_warning }
import ./walkthrough { move_to }

test "a weighing is written down, and the clerk says what it means" {
  honest = case_1_after(" w")
  expect honest.contains("3 weighings left") and honest.contains("all of that is drying")
  expect honest.contains("2,494  2,394.30    99.70  4.0%   99.70    none")
  short = case_1_after("l w")
  expect short.contains("2,076  1,990.36    85.64  4.1%   77.83    7.81")
  expect short.contains("4 to 7 sacks here")
}

test "the clerk never counts more robbed sacks than the group holds" {
  var game = at_case(:apprentice, 350)
  screen = game.press("wlljj w")
  expect screen.contains("6,086.69") and screen.contains("1,465.90")
  expect screen.count("59.91 │") == 2 and screen.contains("32 sacks, booked")
  expect game.press("ay").contains("★★★")
  expect game.press("\r").contains("30 to 32 sacks here")
}

test "an Inspector isn't told how much is drying" {
  var game = at_case(:inspector, 1)
  screen = game.press("w")
  expect screen.contains("668.27") and screen.contains("Take off their drying")
  expect not screen.contains(wording.kilo_range(game.state.books().drying(game.state.filter)))
}

test "an empty group isn't weighed" {
  screen = case_1_after("l ll w")  // Abbot never used the Red cart.
  expect screen.contains("nothing to weigh") and screen.contains("4 weighings left")
  expect not case_1_after("l ll wh").contains("nothing to weigh")
}

test "the same sacks aren't weighed twice, even under other ticks" {
  screen = case_1_after("w j j w")
  expect screen.contains("in weighing 1") and screen.contains("3 weighings left")
}

test "a fifth weighing is refused" {
  expect case_1_after("w wj wwc wwcj w").contains("You have no weighings left")
}

test "a weighing's number selects its group again" {
  expect case_1_after("l wc1").contains("Selected: Abbot")
  expect case_1_after("l wc2").contains("Selected: The whole depot")
}

test "a single sack can be weighed" {
  screen = case_1_after("j \t\r\rw")
  expect screen.contains("1▸Stack 7, sack 1") and screen.contains("has 1 sack here")
}

test "a closed case allows no more weighings or accusations" {
  expect case_1_after("ay\rw").contains("The case is closed.")
  expect not case_1_after("ay\rjay").contains("You're right")
}

test "the model solution is shown only once the case is closed" {
  expect case_1_after("s") == case_1_after("")
  solved = case_1_after("ay\rs")
  expect solved.contains("A model solution")
    and solved.count("×") == 12
    and solved.contains("] River")
  expect case_1_after("ay\rss").contains("Your weighings")
}

test "the keys fit on one line among a closed case's stacks" {
  keys = case_1_after("ay\r\t").lines()[23]
  expect keys.contains("enter open") and keys.contains("q leave")
}

fn notebook_row(screen: Str) -> Size? {
  screen.lines().find_where(line => line.contains(", in kg"))
}

test "on the smallest screen, no page moves the notebook or cuts off the advice" {
  var game = at_case(each(cases.Rank.all), 1)
  row = notebook_row(game.press(""))
  _ = game.press(each("", " w", "w wwj wwj wwc", "ay\r", "ay\rs"))

  // These are the names, a weighing or a warning, a refusal, the stacks, a stack, a sack, and the
  // names again.
  for keys in ["", "w", "ww", "\t", "\r", "\r", "\t"] {
    screen = game.press(keys)
    expect row is not none and notebook_row(screen) == row
    expect not screen.lines().last_items(3).any(line => line.contains("…"))
  }
}

test "the clerk says when one suspect is left" {
  expect case_1_after(" wcj w").contains("Only the River shed is left")
  expect not case_1_after(" w").contains("is left")
}

test "the list of stacks says what a weighing would take" {
  expect case_1_after("\t").contains("A weighing takes everything in this list")
}

const enter_advice = "To weigh only the line at the cursor, press Enter first."
const sack_advice = "A weighing takes just this sack. Press Escape to go back to its stack."
const empty_advice = "Those ticks select no sacks. Press Tab to change them, or c to clear them."

test "an open sack has its own advice, until the clerk has a reading of it" {
  var game = at_case(:apprentice, 2)
  expect game.words_after("\t\r").contains(enter_advice)
  sack = game.words_after("\r")
  expect sack.contains(sack_advice) and not sack.contains(enter_advice)
  weighed = game.press("w")
  expect weighed.contains("43.24") and weighed.contains("These sacks")
  expect not weighed.contains(sack_advice)
}

test "an empty list has its own advice, and c brings back the stacks" {
  var game = at_case(:apprentice, 2)
  empty = game.words_after("j lljj \t")
  expect empty.contains("Selected: River, Winter no sacks")
  expect empty.contains(empty_advice) and not empty.contains(enter_advice)
  cleared = game.words_after("c")
  expect cleared.contains("Booked kg") and cleared.contains(enter_advice)
}

test "more pressing advice takes the place of a sack's or an empty list's" {
  (before, after, expected) = each(
    ("", "w", "nothing to weigh"),
    (" wcj wck", "", "Only the River shed is left"),
    ("\t\r\rw\x1bj\rww\x1b\x1bj\r\rww\x1bj\rwwc\t", "", "That was your last weighing."),
    ("ay\r", "", "The case is closed."),
  )

  expect case_1_after("{before}l ll \t{after}").contains(expected)
  if after.is_empty() { expect case_1_after("{before}\tjjj\r\r").contains(expected) }
}

test "a weighing's number selects a stack or a sack again" {
  expect case_1_after("\t\rwc1").contains("Selected: Stack 1 ")
  expect case_1_after("\t\r\rwc1").contains("Selected: Stack 1, sack 1 ")
}

test "without a clerk to strike out names, nobody points out the last suspect" {
  var game = at_case(each(:auditor, :inspector, :assessor), 1)
  for filter in copy game.state.audit.method() { weigh_past_warning(edit game.state, filter) }
  expect game.state.audit.suspects_left().size == 1
  expect not game.press("").contains("is left")
}

test "once the case is closed, an Inspector has the clerk too" {
  var game = at_case(:inspector, 1)
  screen = game.press(" l way\r")
  expect screen.contains("29.39  6.8%   13.02   16.37") and screen.contains("×River")
}

test "an Assessor's model solution can be played again, with the same weights" {
  var first = at_case(:assessor, 7), second = copy first
  expect first.state.books().stacks(first.state.filter).size == 24
    and first.state.books().suspects.size == 16
  expect first.press("").contains("4 weighings left")
  expect first.press("ay\rs").contains("A model solution")
  for step in first.state.weighings() {
    second.state.select(step.filter)
    _ = second.press("w")
  }

  expect second.state.weighings() == first.state.weighings()
  second.state.accuse((first.state.audit.verdict() else panic("it's closed")).culprit)
  expect second.press("").contains("★★")
}

const warning = "This weighing would clear nobody. Press w again to weigh it anyway."

fn names_left(game: Game<Desk>) -> List<Str> {
  game.state.audit.suspects_left().map(name => name.title())
}

// None of the names that North leaves has a sack from Winter.
fn warned_about_winter() -> Game<Desk> {
  var game = at_case(:apprentice, 2)
  expect weigh(edit game, "North").contains("2,756.18")
  expect names_left(game) == ["River", "Mill", "Autumn"]
  screen = weigh(edit game, "Winter")
  expect screen.contains(warning) and screen.contains("3 weighings left")
  expect game.state.weighings().size == 1
  game
}

test "the clerk warns of a group in which no suspect has a sack, and a second w weighs it" {
  var game = warned_about_winter()
  screen = game.press("w")
  expect screen.contains("2▸Winter") and screen.contains("2,147.31")
  expect screen.contains("2 weighings left") and not screen.contains(warning)
}

test "another key drops the warning and does its usual job" {
  var game = warned_about_winter()
  expect not game.press("j").contains(warning)
  expect game.state.name_at_cursor() == :season(:spring)
  screen = game.press("w")
  expect screen.contains(warning) and screen.contains("3 weighings left")
  expect weigh(edit game, "River").contains("1,983.73") and names_left(game) == ["Mill"]
}

test "w starts afresh after a key that does nothing, or a box that takes the next w" {
  var game = warned_about_winter()
  keys = each("z", "W", "\x17", "\x1b", "\x1b[15~", "\t", "dwd", "?w?", "awn", "qwn")
  expect not game.press(keys).contains(warning)
  screen = game.press("w")
  expect screen.contains(warning) and screen.contains("3 weighings left")
}

test "the clerk warns of a group in which the suspects have as many sacks as each other" {
  var game = at_case(:apprentice, 1)
  _ = weigh(edit game, "North")
  expect names_left(game) == ["River", "Mill"]
  expect weigh(edit game, "Summer Winter").contains(warning)
  expect game.press("w").contains("3,144.85")
}

test "there's no warning if the readings together could clear a name" {
  var game = at_case(:apprentice, 8)
  _ = weigh(edit game, "North")
  expect names_left(game) == ["North", "Spring"]
  screen = weigh(edit game, "Abbot")
  expect screen.contains("2,127.73") and not screen.contains(warning)
  expect names_left(game) == ["North"]
}

test "an Assessor is warned of a group whose weight follows from the others" {
  var game = at_case(:assessor, 7)
  expect weigh(edit game, "").contains("6,685.99")
  expect weigh(edit game, "Spring").contains("1,632.13")
  screen = weigh(edit game, "Summer Autumn Winter")
  expect screen.contains(warning) and screen.contains("2 weighings left")
  expect game.press("w").contains("5,053.86")
}

test "a warning makes no difference to the stars, and doesn't replace a refusal" {
  var game = at_case(:apprentice, 350)
  _ = weigh(edit game, "")
  _ = weigh(edit game, "Autumn")
  expect names_left(game) == ["Autumn"]
  for _ in 0..2 {
    expect game.press("w").contains("You weighed exactly these sacks in weighing 2")
  }

  expect weigh(edit game, "North").contains(warning)
  expect game.press("lljjay").contains("★★★  Proved beyond doubt, with 2 weighings to")
}

test "each refusal comes before the warning, and a second w doesn't override it" {
  // In each of these, the selected group would clear nobody.
  (keys, refusal) = each(
    ("l ll ", "nothing to weigh"),
    (" w", "You weighed exactly these sacks in weighing 1"),
    ("w wj wwc wwcj ", "You have no weighings left"),
    (" wcj way\rc", "The case is closed."),
  )

  var game = at_case(:apprentice, 1)
  _ = game.press(keys)
  before = copy game.state.audit
  for _ in 0..2 {
    screen = game.press("w")
    expect screen.contains(refusal) and not screen.contains(warning) and game.state.audit == before
  }
}

test "names that are struck out by hand make no difference to the warning" {
  var game = at_case(:auditor, 3)
  for name in copy game.state.books().suspects[1..] {
    move_to(edit game.state, name)
    _ = game.press("x")
  }

  expect game.state.struck_names().size == 18 and not game.state.struck_names().has(:shed(:north))
  expect weigh(edit game, "").contains("9,785.95")
  expect weigh(edit game, "Spring Summer").contains("6,194.08")
  expect weigh(edit game, "Autumn Winter").contains(warning)
  expect game.press("w").contains("3,591.87")
}

test "an Inspector gets no warning" {
  var game = at_case(:inspector, 12)
  _ = weigh(edit game, "")
  _ = weigh(edit game, "Spring Summer")
  screen = weigh(edit game, "Autumn Winter")
  expect screen.contains("8,514.39") and screen.contains("0 weighings left")
  expect not screen.contains(warning)
}

// Accuses the first name, closes the verdict, and turns to the model solution.
fn solved(rank: cases.Rank, number: cases.CaseNumber) -> Game<Desk> {
  var game = at_case(rank, number)
  _ = game.press("ay\rs")
  game
}

test "case 8's model solution is two weighings, which earn three stars" {
  var closed = solved(:apprentice, 8)
  expect closed.state.weighings().map(step => step.weight) == [2251_52, 851_18]
  expect closed.press("").contains("Selected: North/River, Abbot/Birch, Blue/Green ")
  second = closed.press("2")
  expect second.contains("Selected: Birch, Green ") and second.contains("2▸Birch, Green ")

  var game = at_case(:apprentice, 8)
  expect weigh(edit game, "North River Abbot Birch Blue Green").contains("2,251.52")
  expect weigh(edit game, "Birch Green").contains("851.18")
  move_to(edit game.state, :shed(:north))
  expect game.press("ay").contains("★★★  Proved beyond doubt, with 2 weighings to")
}

test "at every rank, the model solution leaves out what's sure to clear nobody" {
  (rank, number, weights, source): (cases.Rank, Int, List<Int>, Str) = each(
    (:apprentice, 8653, [2003_62, 1398_40], "Green"),
    (:auditor, 4423, [3847_16, 3606_15], "Black"),
    (:assessor, 42, [984_14, 810_21], "North"),
    (:inspector, 56, [3387_98, 2751_21], "Autumn"),
    (:inspector, 12, [3225_49, 1515_43, 3224_64], "Black"),
  )

  var game = solved(rank, number)
  expect game.state.weighings().map(step => step.weight) == weights
  screen = game.press("")
  expect weights.all(weight => screen.contains(wording.exact_kilos(weight)))
  expect screen.count("×") == game.state.books().suspects.size - 1 and screen.contains("] {source}")
}
