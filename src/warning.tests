// The clerk's warning before a weighing that's sure to clear nobody.
import ./cases { Rank }
import ./desk { Desk, evenly_robbed_by }
import ./playing { Game, at_case, weigh }
import ./walkthrough { move_to }

const warning = "This weighing would clear nobody. Press w again to weigh it anyway."

fn names_left(game: Game<Desk>) -> List<Str> {
  game.state.audit.suspects_left().map(name => name.title())
}

// None of the names that North leaves has a sack from Winter.
fn warned_about_winter() -> Game<Desk> {
  var game = at_case(:apprentice, 2)
  expect weigh(edit game, "North").contains("2,756.18")
  expect names_left(game) == ["River", "Mill", "Autumn"]
  screen = weigh(edit game, "Winter")
  expect screen.contains(warning) and screen.contains("3 weighings left")
  expect game.state.weighings().size == 1
  game
}

test "the clerk warns of a group in which no suspect has a sack, and a second w weighs it" {
  var game = warned_about_winter()
  screen = game.press("w")
  expect screen.contains("2▸Winter") and screen.contains("2,147.31")
  expect screen.contains("2 weighings left") and not screen.contains(warning)
}

test "another key drops the warning and does its usual job" {
  var game = warned_about_winter()
  expect not game.press("j").contains(warning)
  expect game.state.name_at_cursor() == :season(:spring)
  screen = game.press("w")
  expect screen.contains(warning) and screen.contains("3 weighings left")
  expect weigh(edit game, "River").contains("1,983.73") and names_left(game) == ["Mill"]
}

test "w starts afresh after a key that does nothing, or a box that takes the next w" {
  var game = warned_about_winter()
  keys = each("z", "W", "\x17", "\x1b", "\x1b[15~", "\t", "dwd", "?w?", "awn", "qwn")
  expect not game.press(keys).contains(warning)
  screen = game.press("w")
  expect screen.contains(warning) and screen.contains("3 weighings left")
}

test "the clerk warns of a group in which the suspects have as many sacks as each other" {
  var game = at_case(:apprentice, 1)
  _ = weigh(edit game, "North")
  expect names_left(game) == ["River", "Mill"]
  expect weigh(edit game, "Summer Winter").contains(warning)
  expect game.press("w").contains("3,144.85")
}

test "there's no warning if the readings together could clear a name" {
  var game = at_case(:apprentice, 8)
  _ = weigh(edit game, "North")
  expect names_left(game) == ["North", "Spring"]
  screen = weigh(edit game, "Abbot")
  expect screen.contains("2,127.73") and not screen.contains(warning)
  expect names_left(game) == ["North"]
}

test "an Assessor is warned of a group whose weight follows from the others" {
  var game = at_case(:assessor, 7)
  expect weigh(edit game, "").contains("6,685.99")
  expect weigh(edit game, "Spring").contains("1,632.13")
  screen = weigh(edit game, "Summer Autumn Winter")
  expect screen.contains(warning) and screen.contains("2 weighings left")
  expect game.press("w").contains("5,053.86")
}

test "a warning makes no difference to the stars, and doesn't replace a refusal" {
  var game = at_case(:apprentice, 350)
  _ = weigh(edit game, "")
  _ = weigh(edit game, "Autumn")
  expect names_left(game) == ["Autumn"]
  for _ in 0..2 {
    expect game.press("w").contains("You weighed exactly these sacks in weighing 2")
  }

  expect weigh(edit game, "North").contains(warning)
  expect game.press("lljjay").contains("★★★  Proved beyond doubt, with 2 weighings to")
}

test "each refusal comes before the warning, and a second w doesn't override it" {
  // In each of these, the selected group would clear nobody.
  (keys, refusal) = each(
    ("l ll ", "nothing to weigh"),
    (" w", "You weighed exactly these sacks in weighing 1"),
    ("w wj wwc wwcj ", "You have no weighings left"),
    (" wcj way\rc", "The case is closed."),
  )

  var game = at_case(:apprentice, 1)
  _ = game.press(keys)
  before = copy game.state.audit
  for _ in 0..2 {
    screen = game.press("w")
    expect screen.contains(refusal) and not screen.contains(warning) and game.state.audit == before
  }
}

test "names that are struck out by hand make no difference to the warning" {
  var game = at_case(:auditor, 3)
  for name in copy game.state.books().suspects[1..] {
    move_to(edit game.state, name)
    _ = game.press("x")
  }

  expect game.state.struck_names().size == 18 and not game.state.struck_names().has(:shed(:north))
  expect weigh(edit game, "").contains("9,785.95")
  expect weigh(edit game, "Spring Summer").contains("6,194.08")
  expect weigh(edit game, "Autumn Winter").contains(warning)
  expect game.press("w").contains("3,591.87")
}

test "an Inspector gets no warning" {
  var game = at_case(:inspector, 12)
  _ = weigh(edit game, "")
  _ = weigh(edit game, "Spring Summer")
  screen = weigh(edit game, "Autumn Winter")
  expect screen.contains("8,514.39") and screen.contains("0 weighings left")
  expect not screen.contains(warning)
}

// If the clerk went by the true reading, the warning would be a free weighing.
test "there's no warning if another reading would clear a name, whatever the true one does" {
  // North leaves River, Mill and Autumn, who have 17, 21 and 17 of Abbot's sacks.
  (theft, left) = each((1_50, 3), (2_00, 1))
  dealt = Desk.new(:apprentice, 2)
  var game = Game { state: evenly_robbed_by(dealt, :shed(:mill), theft, 0) }
  expect game.press(" wcl w").contains("2 weighings left")
  expect game.state.audit.suspects_left().size == left
}

test "a warning is free, only holds up a weighing that clears nobody, and yields to a second w" (
  rank: Rank,
  groups: [[u8; 2]; 5],
) {
  set_time_limit(120s)
  var desk = Desk.new(rank, 2)
  suspects = copy desk.books().suspects
  for ticks in groups {
    desk.clear_ticks()
    for tick in ticks {
      move_to(edit desk, suspects[tick % suspects.size])
      desk.toggle_tick()
    }

    before = copy desk
    desk.weigh()
    if not desk.is_warning() { continue }
    expect rank is not :inspector and desk.audit == before.audit
    desk.weigh()
    expect desk.audit.weighings_left() == before.audit.weighings_left() - 1
      and not desk.is_warning()
    expect desk.audit.weighings.last()?.filter == before.filter
    expect desk.audit.suspects_left() == before.audit.suspects_left()
  }
}
