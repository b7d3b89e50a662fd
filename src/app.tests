import extra/tui { Frame }
import ./samples { words_of }

fn render(edit session: ui.Session, edit game: App) -> Frame {
  session.render((edit provider) => with ui.View = edit provider { show(edit game) })
}

fn screen_after(keys: Str) -> Text {
  var game = App.new(), session = ui.Session.new((80, 24))
  session.send_keys(keys, uses_alt: false)
  render(edit session, edit game).text()
}

test "the title screen starts a case at the chosen rank" {
  expect screen_after("\r").contains("Apprentice, case")
  expect screen_after("{each("j", "\x1b[B", "jjjjkk")}\r").contains("Auditor, case")
  expect screen_after("jjj\r").contains("Assessor, case")
}

test "leaving an open case asks first, and leaving a closed one doesn't" {
  expect screen_after("\rq").contains("Give up this case?")
  expect screen_after("\rwqn").contains("3 weighings left")
  expect screen_after("\rqy").contains("Choose your rank")
  expect screen_after("\ray\rq").contains("Choose your rank")
}

test "n deals a new case only once this one is closed" {
  expect screen_after("\rwn").contains("3 weighings left")
  expect screen_after("\rway\rn").contains("4 weighings left")
}

test "the rules fit on the screen" {
  screen = screen_after("\r?")
  expect screen.contains("One name in the books") and screen.contains("leave the case")
  expect screen.contains("Compare weighings too") and screen.contains("│ escape close")
}

test "an Assessor's rules and advice say why to weigh young grain, and other ranks' don't" {
  expect screen_after("jjj\r").contains("weigh young grain, where it shows.")
  rules = screen_after("jjj\r?")
  expect rules.contains("One name in the books") and rules.contains("leave the case")
  expect rules.contains("│ escape close") and not rules.contains("…")
  expect rules.contains("wide enough to hide a theft") and not rules.contains("exactly")
  expect not screen_after("{each("", "j", "jj")}\r{each("", "?", "d")}").contains("oung grain")
}

test "the rules mention the warning at the ranks that have it, and still fit" {
  (rank_keys, is_warned) = each(("", true), ("j", true), ("jj", false), ("jjj", true))
  rules = screen_after("{rank_keys}\r{each("", "ay\r")}?")
  expect rules.contains("warns you before a weighing that's sure to clear nobody.") == is_warned
  expect rules.contains("╭ How to play") and rules.contains("leave the case")
  expect rules.contains("│ escape close") and rules.contains("╰{"─".repeat(70)}╯")
  expect not rules.contains("…")
}

test "the title screen shows all four ranks, with the Assessor last" {
  screen = screen_after("")
  expect words_of(screen).contains("Bring a pencil. Assessor 4 sheds, 4 weighings.")
  expect screen.contains("It's a damp year.") and screen.contains("q quit")
}

test "a terminal that's too small takes no keys, and the case waits" {
  var game = App.new(), session = ui.Session.new((80, 24))
  session.send_keys("\rw")
  before = render(edit session, edit game).text()
  session.resize(each((79, 24), (80, 23)))
  session.send_keys(" way")
  expect render(edit session, edit game).text().contains("needs a terminal of 80 by 24")
  session.resize((80, 24))
  expect render(edit session, edit game).text() == before
}

type Game { app: App = App.new(), session: ui.Session = ui.Session.new((80, 24)) }

fn Game.at_case_2() -> Game {
  var game = Game {}
  game.app.start_case(:apprentice, 2)
  game
}

fn Game.press(edit self, keys: Str) -> Text {
  @session.send_keys(keys, uses_alt: false)
  words_of(render(edit @session, edit @app).text())
}

fn Game.resize(edit self, columns: Int, rows: Int = 24) -> Text {
  @session.resize((columns, rows))
  @press("")
}

const question = "Give up this case? It isn't saved."

test "on a terminal that's too small, q asks first, and n leaves the case with its warning" {
  var game = Game.at_case_2()
  warned = game.press(" wcllk w")
  expect warned.contains("Press w again") and warned.contains("3 weighings left")
  _ = game.resize(70)
  expect game.press("jq").contains("{question} Press y to quit, or n or Escape to keep it.")
  expect game.press(each("", "q", "w", "j", "\r", "Y")).contains(question)
  expect game.press(each("n", "\x1b")).contains("needs a terminal")
  expect game.resize(80) == warned and game.press("w").contains("2,147.31")

  _ = game.resize(70)
  expect game.press("q").contains(question) and not game.session.has_quit()
  _ = game.press("y")
  expect game.session.has_quit()
}

test "enlarging the terminal drops the question, and leaves an open box as it was" {
  var game = Game.at_case_2()
  accusing = game.press("a")
  expect accusing.contains("Do you accuse the North shed?")
    and accusing.contains("4 weighings left")
  too_small = game.resize(70)
  expect game.press("y") == too_small and game.press("q").contains(question)
  expect game.resize(79).contains(question)
  expect game.resize(80) == accusing and game.resize(70) == too_small
  _ = game.resize(80)
  expect game.press("y").contains("The verdict") and not game.session.has_quit()

  _ = game.resize(70)
  _ = game.press("q")
  expect game.session.has_quit()
}

test "a y doesn't answer a question that the small terminal hides" {
  var game = Game.at_case_2()
  leaving = game.press("q")
  expect not game.resize(80, 23).contains(question)
  _ = game.press(each("y", "qny"))
  expect game.resize(80) == leaving and not game.session.has_quit()
}

test "on a terminal that's too small, q quits the title screen at once" {
  var game = Game {}
  _ = game.resize(70)
  _ = game.press("q")
  expect game.session.has_quit()
}

// There are few keys, so that they often make a question and its answer.
table Press | bytes: Str {
  leave     | "q"
  yes       | "y"
  no        | "n"
  back      | "\x1b"
  open      | "\r"
  weigh     | "w"
  help      | "?"
}

table Window | columns: Int | rows: Int {
  least      | 80           | 24
  narrow     | 79           | 24
  low        | 80           | 23
  tiny       | 20           | 6
  large      | 120          | 40
}

type Step = press(Press) | resize(Window)

test "at any size, an open case is given up exactly by a y to the question" (
  start: Window,
  steps: List<Step>,
) {
  set_time_limit(120s)
  var game = Game.at_case_2()
  var screen = game.resize(start.columns, start.rows)
  for step in steps {
    is_agreed = step is :press(:yes) and screen.contains(question)
    screen = match step {
      :press(key) => game.press(key.bytes)
      :resize(window) => game.resize(window.columns, window.rows)
    }

    expect (game.session.has_quit() or game.app.desk is none) == is_agreed
    if is_agreed { return }
  }
}

test "the next case is at the same rank" {
  expect screen_after("j\ray\rn").contains("Auditor, case")
}
