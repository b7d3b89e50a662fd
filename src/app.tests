import ./playing { Game, advice_of, at_title }
import ./samples { words_of }

test "the title screen starts a case at the chosen rank" {
  expect at_title().press("\r").contains("Apprentice, case")
  expect at_title().press("{each("j", "\x1b[B", "jjjjkk")}\r").contains("Auditor, case")
  expect at_title().press("jjj\r").contains("Assessor, case")
}

test "leaving an open case asks first, and leaving a closed one doesn't" {
  expect at_title().press("\rq").contains("Give up this case?")
  expect at_title().press("\rwqn").contains("3 weighings left")
  expect at_title().press("\rqy").contains("Choose your rank")
  expect at_title().press("\ray\rq").contains("Choose your rank")
}

test "n deals a new case only once this one is closed" {
  expect at_title().press("\rwn").contains("3 weighings left")
  expect at_title().press("\rway\rn").contains("4 weighings left")
}

test "the rules fit on the screen" {
  screen = at_title().press("\r?")
  expect screen.contains("One name in the books") and screen.contains("leave the case")
  expect screen.contains("Compare weighings too") and screen.contains("│ escape close")
}

test "an Assessor's rules and advice say why to weigh young grain, and other ranks' don't" {
  expect at_title().press("jjj\r").contains("weigh young grain, where it shows.")
  rules = at_title().press("jjj\r?")
  expect rules.contains("One name in the books") and rules.contains("leave the case")
  expect rules.contains("│ escape close") and not rules.contains("…")
  expect rules.contains("wide enough to hide a theft") and not rules.contains("exactly")
  expect not at_title().press("{each("", "j", "jj")}\r{each("", "?", "d")}").contains("oung grain")
}

test "the rules mention the warning at the ranks that have it, and still fit" {
  (rank_keys, is_warned) = each(("", true), ("j", true), ("jj", false), ("jjj", true))
  rules = at_title().press("{rank_keys}\r{each("", "ay\r")}?")
  expect rules.contains("warns you before a weighing that's sure to clear nobody.") == is_warned
  expect rules.contains("╭ How to play") and rules.contains("leave the case")
  expect rules.contains("│ escape close") and rules.contains("╰{"─".repeat(70)}╯")
  expect not rules.contains("…")
}

test "the title screen shows all four ranks, with the Assessor last" {
  screen = at_title().press("")
  expect words_of(screen).contains("Bring a pencil. Assessor 4 sheds, 4 weighings.")
  expect screen.contains("It's a damp year.") and screen.contains("q quit")
}

test "a terminal that's too small takes no keys, and the case waits" {
  var game = at_title()
  before = game.press("\rw")
  game.session.resize(each((79, 24), (80, 23)))
  expect game.press(" way").contains("needs a terminal of 80 by 24")
  game.session.resize((80, 24))
  expect game.press("") == before
}

fn at_apprentice_case(number: CaseNumber) -> Game<App> {
  var game = at_title()
  game.state.start_case(:apprentice, number)
  game
}

const question = "Give up this case? It isn't saved."

test "on a terminal that's too small, q asks first, and n leaves the case with its warning" {
  var game = at_apprentice_case(2)
  warned = game.words_after(" wcllk w")
  expect warned.contains("Press w again") and warned.contains("3 weighings left")
  _ = game.resize(70)
  expect game.words_after("jq").contains("{question} Press y to quit, or n or Escape to keep it.")
  expect game.words_after(each("", "q", "w", "j", "\r", "Y")).contains(question)
  expect game.words_after(each("n", "\x1b")).contains("needs a terminal")
  expect game.resize(80) == warned and game.words_after("w").contains("2,147.31")

  _ = game.resize(70)
  expect game.words_after("q").contains(question) and not game.session.has_quit()
  _ = game.press("y")
  expect game.session.has_quit()
}

test "enlarging the terminal drops the question, and leaves an open box as it was" {
  var game = at_apprentice_case(2)
  accusing = game.words_after("a")
  expect accusing.contains("Do you accuse the North shed?")
    and accusing.contains("4 weighings left")
  too_small = game.resize(70)
  expect game.words_after("y") == too_small and game.words_after("q").contains(question)
  expect game.resize(79).contains(question)
  expect game.resize(80) == accusing and game.resize(70) == too_small
  _ = game.resize(80)
  expect game.words_after("y").contains("The verdict") and not game.session.has_quit()

  _ = game.resize(70)
  _ = game.press("q")
  expect game.session.has_quit()
}

test "a y doesn't answer a question that the small terminal hides" {
  var game = at_apprentice_case(2)
  leaving = game.words_after("q")
  expect not game.resize(80, 23).contains(question)
  _ = game.press(each("y", "qny"))
  expect game.resize(80) == leaving and not game.session.has_quit()
}

test "on a terminal that's too small, q quits the title screen at once" {
  var game = at_title()
  _ = game.resize(70)
  _ = game.press("q")
  expect game.session.has_quit()
}

// There are few keys, so that they often make a question and its answer.
table Press | bytes: Str {
  leave     | "q"
  yes       | "y"
  no        | "n"
  back      | "\x1b"
  open      | "\r"
  weigh     | "w"
  help      | "?"
}

table Window | columns: Int | rows: Int {
  least      | 80           | 24
  narrow     | 79           | 24
  low        | 80           | 23
  tiny       | 20           | 6
  large      | 120          | 40
}

type Step = press(Press) | resize(Window)

test "at any size, an open case is given up exactly by a y to the question" (
  start: Window,
  steps: List<Step>,
) {
  set_time_limit(120s)
  var game = at_apprentice_case(2)
  var screen = game.resize(start.columns, start.rows)
  for step in steps {
    is_agreed = step is :press(:yes) and screen.contains(question)
    screen = match step {
      :press(key) => game.words_after(key.bytes)
      :resize(window) => game.resize(window.columns, window.rows)
    }

    expect (game.session.has_quit() or game.state.desk is none) == is_agreed
    if is_agreed { return }
  }
}

test "the next case is at the same rank" {
  expect at_title().press("j\ray\rn").contains("Auditor, case")
}

test "README.md's first game runs as it's shown" {
  var game = at_apprentice_case(1)
  expect game.press("").count("[ ] ") == 13
  north = game.press(" w")
  expect north.contains("49 sacks, booked") and north.count("×") == 11
  expect north.contains("] River") and north.contains("] Mill")
  expect advice_of(north)
    == "These sacks have lost 99.70 kg, and all of that is drying. Every name that has a sack here is innocent."

  river = game.press("cj w")
  expect river.contains(
    "  Group                       Books    Scales     Lost        Drying   Short"
  )
  expect river.contains(
    "1 North                       2,494  2,394.30    99.70  4.0%   99.70    none"
  )
  expect river.contains(
    "2▸River                       1,377  1,278.60    98.40  7.1%   61.43   36.97"
  )
  expect advice_of(river)
    == "Only the River shed is left. Put the cursor on that name, and press a to accuse it."

  verdict = game.press("ay")
  expect verdict.contains("You're right. It was the River shed.")
  expect verdict.contains("★★★  Proved beyond doubt, with 2 weighings to spare.")
  expect game.press("\rq").contains("Choose your rank") and not game.session.has_quit()
  _ = game.press("q")
  expect game.session.has_quit()
}
