import extra/tui { Frame }
import ./samples { words_of }

fn render(edit session: ui.Session, edit game: App) -> Frame {
  session.render((edit provider) => with ui.View = edit provider { show(edit game) })
}

fn screen_after(keys: Str) -> Text {
  var game = App.new(), session = ui.Session.new((80, 24))
  session.send_keys(keys, uses_alt: false)
  render(edit session, edit game).text()
}

test "the title screen starts a case at the chosen rank" {
  expect screen_after("\r").contains("Apprentice, case")
  expect screen_after("{each("j", "\x1b[B", "jjjjkk")}\r").contains("Auditor, case")
  expect screen_after("jjj\r").contains("Assessor, case")
}

test "leaving an open case asks first, and leaving a closed one doesn't" {
  expect screen_after("\rq").contains("Give up this case?")
  expect screen_after("\rwqn").contains("3 weighings left")
  expect screen_after("\rqy").contains("Choose your rank")
  expect screen_after("\ray\rq").contains("Choose your rank")
}

test "n deals a new case only once this one is closed" {
  expect screen_after("\rwn").contains("3 weighings left")
  expect screen_after("\rway\rn").contains("4 weighings left")
}

test "the rules fit on the screen" {
  screen = screen_after("\r?")
  expect screen.contains("One name in the books") and screen.contains("leave the case")
  expect screen.contains("Compare weighings too") and screen.contains("│ escape close")
}

test "an Assessor's rules and advice say why to weigh young grain, and other ranks' don't" {
  expect screen_after("jjj\r").contains("weigh young grain, where it shows.")
  rules = screen_after("jjj\r?")
  expect rules.contains("One name in the books") and rules.contains("leave the case")
  expect rules.contains("│ escape close") and not rules.contains("…")
  expect rules.contains("wide enough to hide a theft") and not rules.contains("exactly")
  expect not screen_after("{each("", "j", "jj")}\r{each("", "?", "d")}").contains("oung grain")
}

test "the rules mention the warning at the ranks that have it, and still fit" {
  (rank_keys, is_warned) = each(("", true), ("j", true), ("jj", false), ("jjj", true))
  rules = screen_after("{rank_keys}\r{each("", "ay\r")}?")
  expect rules.contains("warns you before a weighing that's sure to clear nobody.") == is_warned
  expect rules.contains("╭ How to play") and rules.contains("leave the case")
  expect rules.contains("│ escape close") and rules.contains("╰{"─".repeat(70)}╯")
  expect not rules.contains("…")
}

test "the title screen shows all four ranks, with the Assessor last" {
  screen = screen_after("")
  expect words_of(screen).contains("Bring a pencil. Assessor 4 sheds, 4 weighings.")
  expect screen.contains("It's a damp year.") and screen.contains("q quit")
}

test "a terminal that's too small takes no keys, and the case waits" {
  var game = App.new(), session = ui.Session.new((80, 24))
  session.send_keys("\rw")
  before = render(edit session, edit game).text()
  session.resize(each((79, 24), (80, 23)))
  session.send_keys(" way")
  expect render(edit session, edit game).text().contains("needs a terminal of 80 by 24")
  session.resize((80, 24))
  expect render(edit session, edit game).text() == before
}

test "on a terminal that's too small, q quits even an open case" {
  var game = App.new(), session = ui.Session.new((80, 24))
  session.send_keys("\r")
  _ = render(edit session, edit game)
  session.resize((79, 24))
  session.send_keys("q")
  _ = render(edit session, edit game)
  expect session.has_quit()
}

test "the next case is at the same rank" {
  expect screen_after("j\ray\rn").contains("Auditor, case")
}
