// These play Apprentice case 1 with no terminal.
import extra/tui { Frame }

const down = "\x1b[B"
const left = "\x1b[D"

fn play(edit desk: Desk, keys: Str) -> Frame {
  var session = ui.Session.new((80, 24))
  session.send_keys(keys, uses_alt: false)
  session.render((edit provider) => with ui.View = edit provider { show(edit desk) })
}

fn screen_after(keys: Str) -> Text {
  var desk = Desk.new(:apprentice, 1)
  play(edit desk, keys).text()
}

test "ticks select a group, and c clears them" {
  expect screen_after("").contains("Selected: The whole depot")
  expect screen_after(" {down} {left} ").contains("Selected: North/River, Blue")
  expect screen_after(" j c").contains("Selected: The whole depot")
}

test "the cursor wraps around, and stays on a name in a shorter column" {
  expect screen_after("llk ").contains("Selected: Winter")
  expect screen_after("llkl ").contains("Selected: Green")
}
