import ./books { Filter }
import ./view

fn screen_of(take desk: Desk, columns: Int) -> Text {
  var session = ui.Session.new((columns, 24))
  session
    .render((edit provider) => with ui.View = edit provider { _ = view.show(edit desk) })
    .text()
}

// The notebook's column of names, with the spaces that fill it.
fn name_cells(desk: Desk, columns: Int) -> List<Text> {
  lines = screen_of(desk, columns).lines().map(line => "{line}")
  top = lines.find_where(line => line.contains(" Group ")) else panic("there's no notebook")
  end = lines[top].cut_text("  Books").0.char_count()
  lines[top + 1..][..desk.weighings().size].map(line => {
    line.char_list()[4..end].map(char => "{char}").join("")
  })
}

fn shown_names(desk: Desk, columns: Int = 80) -> List<Text> {
  name_cells(desk, columns).map(cell => "{cell.trim()}")
}

// Weighs the group past any warning.
fn weigh_group(edit desk: Desk, filter: Filter) {
  desk.recall(Weighing { filter, weight: 0 })  // This only selects the group.
  desk.weigh()
  if desk.is_warning { desk.weigh() }
}

fn weigh_names(edit desk: Desk, titles: Str) {
  ticked = desk.books().suspects.filter(name => titles.words().has(name.title()))
  weigh_group(edit desk, Filter { ticked })
}

test "lines that would read the same start at the last name that they share" {
  var desk = Desk.new(:assessor, 7)
  weigh_names(edit desk, "North River Mill Summer")
  expect shown_names(desk) == ["North/River/Mill,…"]
  weigh_names(edit desk, "North River Mill Autumn")
  expect shown_names(desk) == ["…Mill, Summer", "…Mill, Autumn"]
  weigh_names(edit desk, "North River Tithe Winter")
  expect shown_names(desk) == ["…Mill, Summer", "…Mill, Autumn", "North/River/Tithe…"]
  expect desk.weighings().map(weighing => weighing.weight) == [1078_28, 2042_28, 966_41]
  expect shown_names(desk, 100)
    == ["North/River/Mill, Summer", "North/River/Mill, Autumn", "North/River/Tithe, Winter"]
}

test "a shortened line goes by whole names, and by the most similar line" {
  (groups, expected): (List<Str>, List<Text>) = each(
    (["Spring", "Summer"], ["…Mill, Spring", "…Mill, Summer"]),
    (["Autumn", "Autumn Red"], ["…Autumn", "…Autumn, Red"]),
    (["Autumn Red", "Summer", "Autumn Blue"], ["…Autumn, Red", "…Mill, Summer", "…Autumn, Blue"]),
    (["Spring Summer Autumn", "Winter"], ["…Mill, Spring/Sum…", "…Mill, Winter"]),
  )

  var desk = Desk.new(:assessor, 7)
  for titles in groups { weigh_names(edit desk, "North River Mill {titles}") }
  expect shown_names(desk) == expected
}

test "the model solution's lines are told apart too" {
  var desk = Desk.new(:assessor, 113)
  desk.accuse(:cart(:red))
  desk.dialog = none
  desk.toggle_solution()
  expect shown_names(desk) == ["…Tithe, Abbot/Cra…", "…Tithe, Crane/Dun…", "River/Mill/Tithe,…"]
}
