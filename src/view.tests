// The screen as a whole, and the lines that have no module of their own.
import ./cases
import ./desk { mixed_desk, mixed_desk_of }
import ./playing { Game, at_case, case_1_after }
import ./samples { mixed_books, robbed_depot, words_of }

test "the heading has a dot for each weighing, which is hollow once it's spent" {
  (keys, dots) = each(("", " ●●●●"), (" w", " ●●●○"))
  expect at_case(:apprentice, 2).press(keys).lines()[0].trim_end().ends_with(dots)
}

test "the keys fit on one line among a closed case's stacks" {
  keys = case_1_after("ay\r\t").lines()[23]
  expect keys.contains("enter open") and keys.contains("q leave")
}

fn notebook_row(screen: Str) -> Size? {
  screen.lines().find_where(line => line.contains(", in kg"))
}

test "on the smallest screen, no page moves the notebook or cuts off the advice" {
  var game = at_case(each(cases.Rank.all), 1)
  row = notebook_row(game.press(""))
  _ = game.press(each("", " w", "w wwj wwj wwc", "ay\r", "ay\rs"))

  // These are the names, a weighing or a warning, a refusal, the stacks, a stack, a sack, and the
  // names again.
  for keys in ["", "w", "ww", "\t", "\r", "\r", "\t"] {
    screen = game.press(keys)
    expect row is not none and notebook_row(screen) == row
    expect not screen.lines().last_items(3).any(line => line.contains("…"))
  }
}

test "after the verdict, and not before, an Assessor sees a weighing's true drying and theft" {
  var game = Game { state: mixed_desk() }
  weighed = game.press("w")
  expect words_of(weighed).contains("1,000 959.50 40.50 22.00–33.00 7.50–18.50")
  expect weighed.contains("4 to 18 sacks here")
  for keys in ["", "d", "ds", "a"] {
    screen = game.press(keys)
    expect not screen.contains("28.50") and not screen.contains("In truth")
  }

  closed = game.press("y\r")
  expect closed.contains("weighing 1 lost 28.50 kg to drying and 12.00 kg to theft.")
  expect closed.contains("22.00–33.00") and closed.contains("7.50–18.50")

  // The model solution weighs Winter, and then Birch's 2 sacks from Autumn.
  expect game.press("s").contains("1 lost 5.00 kg to drying and 0.00 kg to")
  expect game.press("2").contains("2 lost 3.50 kg to drying and 0.00 kg to")
  expect game.press("c").contains("number to see its true drying")
}

// No dealt depot has wider figures than this one, of 280 sacks.
test "an Assessor's widest figures fit the smallest screen" {
  var books = mixed_books()
  books.sacks = List.filled(14, books.sacks).join([])
  for at in 0..280 { books.sacks[at].receipt.stack = at + 1 }
  var game = Game { state: mixed_desk_of(robbed_depot(books, :shed(:north), [2_00; 280])) }
  (keys, expected) = each(
    ("", "308.00 to 462.00 kg, which could hide 154 robbed sacks."),
    ("w", "The whole depot 14,000 13,132.00 868.00 308.00–462.00 406.00–560.00"),
    ("w", "the source is a name that has 203 to 280 sacks here."),
    ("wd", "In all 14,000 308.00 to 462.00 154 of 280"),
    ("way\r", "lost 308.00 kg to drying and 560.00 kg to theft."),
    ("\t\x1b[F\r\rw", "1▸Stack 280, sack 1 50"),
  )

  screen = game.press(keys)
  expect words_of(screen).contains(expected) and not screen.contains("…")
}
