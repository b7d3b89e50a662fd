import random
import ./books { Filter }
import ./cases { Rank }
import ./playing { Game, at_case, case_1_after, weigh, weigh_past_warning }

// The notebook's column of names, with the spaces that fill it.
fn name_cells(desk: Desk, columns: Int) -> List<Text> {
  var game = Game { state: desk }
  game.session.resize((columns, 24))
  lines = game.press("").lines().map(line => "{line}")
  top = lines.find_where(line => line.contains(" Group ")) else panic("there's no notebook")
  end = lines[top].cut_text("  Books").0.char_count()
  lines[top + 1..][..desk.weighings().size].map(line => {
    line.char_list()[4..end].map(char => "{char}").join("")
  })
}

fn shown_names(desk: Desk, columns: Int = 80) -> List<Text> {
  name_cells(desk, columns).map(cell => "{cell.trim()}")
}

test "lines that would read the same start at the last name that they share" {
  var game = at_case(:assessor, 7)
  _ = weigh(edit game, "North River Mill Summer", anyway: true)
  expect shown_names(game.state) == ["North/River/Mill,…"]
  _ = weigh(edit game, "North River Mill Autumn", anyway: true)
  expect shown_names(game.state) == ["…Mill, Summer", "…Mill, Autumn"]
  _ = weigh(edit game, "North River Tithe Winter", anyway: true)
  expect shown_names(game.state) == ["…Mill, Summer", "…Mill, Autumn", "North/River/Tithe…"]
  expect game.state.weighings().map(weighing => weighing.weight) == [1078_28, 2042_28, 966_41]
  expect shown_names(game.state, 100)
    == ["North/River/Mill, Summer", "North/River/Mill, Autumn", "North/River/Tithe, Winter"]
}

test "a shortened line goes by whole names, and by the most similar line" {
  (groups, expected): (List<Str>, List<Text>) = each(
    (["Spring", "Summer"], ["…Mill, Spring", "…Mill, Summer"]),
    (["Autumn", "Autumn Red"], ["…Autumn", "…Autumn, Red"]),
    (["Autumn Red", "Summer", "Autumn Blue"], ["…Autumn, Red", "…Mill, Summer", "…Autumn, Blue"]),
    (["Spring Summer Autumn", "Winter"], ["…Mill, Spring/Sum…", "…Mill, Winter"]),
  )

  var game = at_case(:assessor, 7)
  for titles in groups {
    _ = weigh(edit game, "North River Mill {titles}", anyway: true)
  }

  expect shown_names(game.state) == expected
}

test "two pairs of lines that end alike still read alike, and a number shows a line's ticks" {
  var game = at_case(:assessor, 7)
  for sheds in ["North River Mill", "North River Tithe"] {
    for season in ["Summer", "Autumn"] {
      _ = weigh(edit game, "{sheds} Abbot Birch Crane {season}", anyway: true)
    }
  }

  expect shown_names(game.state)
    == ["…Crane, Summer", "…Crane, Autumn", "…Crane, Summer", "…Crane, Autumn"]
  expect game.press("1").contains("Selected: North/River/Mill, Abbot/Birch/Crane, ")
}

test "the model solution's lines are told apart too" {
  var desk = Desk.new(:assessor, 113)
  desk.accuse(:cart(:red))
  desk.dialog = none
  desk.toggle_solution()
  expect shown_names(desk) == ["…Tithe, Abbot/Cra…", "…Tithe, Crane/Dun…", "River/Mill/Tithe,…"]
}

fn cut_off(text: Str, width: Size) -> Text {
  chars = text.char_list().map(char => "{char}")
  if chars.size <= width { text } else { chars[..width - 1].join("") + "…" }
}

// The slow model goes by the text alone. It tries each name in the line, from the last to the
// first.
fn expected_name(whole: Str, others: [Text], width: Size) -> Text {
  twins = others.filter(other => cut_off(other, width) == cut_off(whole, width))
  for title in whole.replace("/", " ").replace(",", "").words().map(word => "{word}").reversed() {
    start = whole.cut_text(title).0.size
    if twins.any(twin => twin.starts_with(whole[..start + title.size])) {
      return cut_off("…{whole[start..]}", width)
    }
  }

  cut_off(whole, width)
}

// Weighs groups that differ by a tick each, and reads the notebook after each weighing.
fn check_similar_groups(take desk: Desk, columns: Int, edit rng: random.Rng) {
  suspects = copy desk.books().suspects
  var filter = Filter { ticked: suspects.filter(_ => rng.below(4) > 0) }
  for _ in 0..desk.rank.allowance {
    filter.toggle(suspects[rng.below(suspects.size)])
    weigh_past_warning(edit desk, filter)
    whole = desk.weighings().map(weighing => wording.group_name(desk.books(), weighing.filter))
    cells = name_cells(desk, columns)
    for at, cell in cells {
      others = whole[..at] + whole[at + 1..]
      expect cell.trim() == expected_name(whole[at], others, cell.char_count())
    }

    // It takes two pairs of lines for the rule to leave any alike.
    if cells.count(cell => cell.starts_with("…")) < 4 { expect Set.of(cells).size == cells.size }
  }
}

test "long names that begin alike are told apart, and other lines are only cut off" {
  set_time_limit(120s)
  dealt = Desk.new(each(Rank.all), 7)
  var rng = random.new(1)
  for columns in 80..=120 { check_similar_groups(dealt, columns, edit rng) }
}

test "a weighing's number selects its group again" {
  expect case_1_after("l wc1").contains("Selected: Abbot")
  expect case_1_after("l wc2").contains("Selected: The whole depot")
}

test "a weighing's number selects a stack or a sack again" {
  expect case_1_after("\t\rwc1").contains("Selected: Stack 1 ")
  expect case_1_after("\t\r\rwc1").contains("Selected: Stack 1, sack 1 ")
}

test "once the case is closed, an Inspector has the clerk too" {
  var game = at_case(:inspector, 1)
  screen = game.press(" l way\r")
  expect screen.contains("29.39  6.8%   13.02   16.37") and screen.contains("×River")
}
