// These press keys at random, and check the rules that have to hold whatever the player does.
import extra/term_ui as ui
import ./depot { Depot }
import ./evidence { check_method, check_playable }
import ./view

// Every key that the desk listens for.
table Press  | bytes: Str {
  down       | "j"
  right      | "l"
  tick       | " "
  open       | "\r"
  weigh      | "w"
  turn_page  | "\t"
  back       | "\x1b"
  up         | "k"
  left       | "h"
  arrow_down | "\x1b[B"
  last_row   | "\x1b[F"
  clear      | "c"
  strike     | "x"
  drying     | "d"
  help       | "?"
  first      | "1"
  second     | "2"
  third      | "3"
  fourth     | "4"
  solution   | "s"
  leave      | "q"
  no         | "n"
  accuse     | "a"
  yes        | "y"
}

type Presses = List<Press> where it.size <= 60

fn press(edit session: ui.Session, edit desk: Desk, keys: Str) -> Text {
  session.send_keys(keys, uses_alt: false)
  session
    .render((edit provider) => with ui.View = edit provider { _ = view.show(edit desk) })
    .text()
}

// The same books and allowance, with another culprit.
fn Desk.robbed_by(self, culprit: Source) -> Desk {
  var closed = copy @audit
  closed.accuse(culprit)
  method = (closed.verdict() else panic("it's closed")).solution.map(step => step.filter)
  robbed = Depot.new(@books(), culprit, List.filled(@books().sacks.size, depot.Theft(1_50)))
  if not check_method(robbed.books, method) { panic("a method depends only on the books") }
  if not check_playable(robbed.books, method) { panic("a method depends only on the books") }
  if method.size > @audit.allowance { panic("a method fits its allowance") }
  Desk { ..self, audit: Audit.new(robbed, method, @audit.allowance) }
}

test "only w spends a weighing, and only y closes the case" (presses: Presses, is_closed: Bool) {
  set_time_limit(120s)
  var desk = Desk.new(:apprentice, 2), session = ui.Session.new((80, 24))
  if is_closed { _ = press(edit session, edit desk, " way\r") }
  for key in presses {
    before = copy desk.audit
    _ = press(edit session, edit desk, key.bytes)
    spent = before.weighings_left() - desk.audit.weighings_left()
    match key {
      :weigh => expect desk.audit == before or (spent == 1 and desk.audit.accused is none)
      :yes => expect spent == 0
      else => expect desk.audit == before
    }
  }
}

test "until something is weighed, the screen is the same whoever is guilty" (presses: Presses) {
  set_time_limit(120s)
  var desk = Desk.new(:apprentice, 1), session = ui.Session.new((80, 24))
  var other = desk.robbed_by(:cart(:blue)), other_session = ui.Session.new((80, 24))
  for key in presses.filter(key => key is not :weigh | :yes) {
    expect press(edit session, edit desk, key.bytes)
      == press(edit other_session, edit other, key.bytes)
  }
}

fn Desk.move_to(edit self, name: Source) {
  while @name_at_cursor().facet() != name.facet() { @move_cursor(1, 0) }
  while @name_at_cursor() != name { @move_cursor(0, 1) }
}

test "the model solution can be ticked and weighed, and it wins whoever is guilty" {
  set_time_limit(120s)
  dealt = Desk.new(each(Rank.all), 3)
  var closed = copy dealt.audit
  closed.accuse(:cart(:red))
  steps = (closed.verdict() else panic("it's closed")).solution
  for culprit in dealt.books().suspects {
    var desk = dealt.robbed_by(culprit), session = ui.Session.new((80, 24))
    for step in steps {
      for name in step.filter.ticked {
        desk.move_to(name)
        desk.toggle_tick()
      }

      _ = press(edit session, edit desk, "wc")
    }

    expect suspects_left(desk.books(), desk.audit.weighings) == [culprit]
    desk.move_to(culprit)
    expect press(edit session, edit desk, "ay").contains("Proved beyond doubt")
  }
}
