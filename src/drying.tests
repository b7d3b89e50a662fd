import ./desk { mixed_desk }
import ./playing { Game, at_case, case_1_after }

test "the drying table works out the selected sacks, for free" {
  screen = case_1_after(" d")
  expect screen.contains("Spring   10 months      6%") and screen.contains("99.70")
  expect screen.contains("4 weighings left")
  expect case_1_after(" wd").contains("these sacks had lost 99.70 kg")
}

test "the drying table works out each season, and the whole group" {
  lines = case_1_after("d").lines().map(line => line.words().list().join(" "))
  books = copy Desk.new(:apprentice, 1).books()
  var total = 0
  for (season, rate) in [("Spring", 6), ("Summer", 5), ("Autumn", 3), ("Winter", 1)] {
    sacks = books.sacks.filter(sack => sack.receipt.season.title == season)
    kilos = sacks.sum(sack => Int(sack.kilos))
    figures = "{rate}% {kilos.with_commas()} {wording.exact_kilos(kilos * rate)}"
    expect lines.any(line => line.contains(season) and line.contains(figures))
    total += kilos * rate
  }

  expect lines.any(line => line.contains("In all 6,509 {wording.exact_kilos(total)}"))
}

test "an Inspector's drying table has only the rates and the booked weights" {
  var game = at_case(:inspector, 1)
  screen = game.press("d")
  expect screen.contains("6%") and not screen.contains("Drying kg")
  expect not screen.contains(wording.kilo_range(game.state.books().drying(game.state.filter)))
}

test "an Assessor's notebook and drying table give ranges" {
  var game = at_case(:assessor, 7)
  expect game.words_after("w")
    .contains("1▸The whole depot 7,081 6,685.99 395.01 221.60–350.64 44.37–173.41")
  drying_table = game.words_after("d")
  expect drying_table.contains("Spring 10 months 4 to 8% 1,781 71.24 to 142.48")
  expect drying_table.contains("Summer 7 months 4 to 6% 1,824 72.96 to 109.44")
  expect drying_table.contains("Autumn 4 months 3 to 4% 2,132 63.96 to 85.28")
  expect drying_table.contains("Winter 1 month 1% 1,344 13.44")
  expect drying_table.contains("In all 7,081 221.60 to 350.64")
  expect not drying_table.contains("exactly this share")
}

test "an Assessor sees for free what a selection's drying could hide, in all and by season" {
  var game = Game { state: mixed_desk() }
  screen = game.press("")
  expect screen.contains("22.00 to 33.00 kg, which could hide 11 robbed sacks")
  drying_table = game.words_after("d")
  expect drying_table.contains("Spring 10 months 4 to 8% 200 8.00 to 16.00 4 of 4")
  expect drying_table.contains("Autumn 4 months 3 to 4% 300 9.00 to 12.00 3 of 6")
  expect drying_table.contains("Winter 1 month 1% 500 5.00 0 of 10")
  expect drying_table.contains("In all 1,000 22.00 to 33.00 11 of 20")
  winter = game.press("dllj ")
  expect winter.contains(" 5.00 kg, which could hide no robbed sacks")
  spring = game.press("c\t\r")
  expect spring.contains("2.00 to 4.00 kg, which could hide 1 robbed sack.")
  expect game.state.audit.weighings_left() == 4
}
