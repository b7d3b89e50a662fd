// The model solution, which the player can see once the case is closed.
import ./books { Filter }
import ./cases { Rank }
import ./desk { Desk, evenly_robbed_by }
import ./evidence { suspects_left }
import ./methods { follow }
import ./playing { Game, at_case, case_1_after, weigh }
import ./samples { robbed_depot, small_books, small_method, ticking }
import ./sources { Source }
import ./walkthrough { move_to, select }
import ./wording

test "the model solution is shown only once the case is closed" {
  expect case_1_after("s") == case_1_after("")
  solved = case_1_after("ay\rs")
  expect solved.contains("A model solution")
    and solved.count("×") == 12
    and solved.contains("] River")
  expect case_1_after("ay\rss").contains("Your weighings")
}

const case_8_selection = "Selected: North/River, Abbot/Birch, Blue/Green "

fn unstruck_names(game: Game<Desk>, screen: Str) -> List<Str> {
  game.state.books().suspects
    .map(name => name.title())
    .filter(title => not screen.contains("×{title}"))
}

test "s switches the selection and the struck names between the model's weighings and the player's" {
  var game = at_case(:apprentice, 8)
  closed = game.press(" wcay\r")
  expect unstruck_names(game, closed) == ["North", "Spring"]
  model = game.press("s")
  expect model.contains(case_8_selection) and unstruck_names(game, model) == ["North"]
  own = game.press("s")
  expect own.contains("Selected: North ") and unstruck_names(game, own) == ["North", "Spring"]
}

test "if the player made no weighings, a second s leaves the model's group selected" {
  screen = at_case(:apprentice, 8).press("ay\rss")
  expect screen.contains(case_8_selection) and not screen.contains("×")
}

// Accuses the first name, closes the verdict, and turns to the model solution.
fn solved(rank: cases.Rank, number: cases.CaseNumber) -> Game<Desk> {
  var game = at_case(rank, number)
  _ = game.press("ay\rs")
  game
}

test "case 8's model solution is two weighings, which earn three stars" {
  var closed = solved(:apprentice, 8)
  expect closed.state.weighings().map(step => step.weight) == [2251_52, 851_18]
  expect closed.press("").contains(case_8_selection)
  second = closed.press("2")
  expect second.contains("Selected: Birch, Green ") and second.contains("2▸Birch, Green ")

  var game = at_case(:apprentice, 8)
  expect weigh(edit game, "North River Abbot Birch Blue Green").contains("2,251.52")
  expect weigh(edit game, "Birch Green").contains("851.18")
  move_to(edit game.state, :shed(:north))
  expect game.press("ay").contains("★★★  Proved beyond doubt, with 2 weighings to")
}

test "at every rank, the model solution leaves out what's sure to clear nobody" {
  (rank, number, weights, source): (cases.Rank, Int, List<Int>, Str) = each(
    (:apprentice, 8653, [2003_62, 1398_40], "Green"),
    (:auditor, 4423, [3847_16, 3606_15], "Black"),
    (:assessor, 42, [984_14, 810_21], "North"),
    (:inspector, 56, [3387_98, 2751_21], "Autumn"),
    (:inspector, 12, [3225_49, 1515_43, 3224_64], "Black"),
  )

  var game = solved(rank, number)
  expect game.state.weighings().map(step => step.weight) == weights
  screen = game.press("")
  expect weights.all(weight => screen.contains(wording.exact_kilos(weight)))
  expect screen.count("×") == game.state.books().suspects.size - 1 and screen.contains("] {source}")
}

test "an Assessor's model solution can be played again, with the same weights" {
  var first = at_case(:assessor, 7), second = copy first
  expect first.state.books().stacks(first.state.filter).size == 24
    and first.state.books().suspects.size == 16
  expect first.press("").contains("4 weighings left")
  expect first.press("ay\rs").contains("A model solution")
  for step in first.state.weighings() {
    second.state.select(step.filter)
    _ = second.press("w")
  }

  expect second.state.weighings() == first.state.weighings()
  second.state.accuse((first.state.audit.verdict() else panic("it's closed")).culprit)
  expect second.press("").contains("★★")
}

// A weighing that only turns out to clear nobody gets no warning, so it stays.
test "the model solution is the method, without just the weighings that the clerk warns against" {
  set_time_limit(120s)
  var desk = Desk.new(each(:apprentice, :auditor, :assessor), each(1..=20)), closed = copy desk
  for filter in closed.audit.method() {
    desk.select(filter)
    desk.drop_remark()
    desk.weigh()
  }

  closed.accuse(:cart(:red))
  closed.toggle_solution()
  expect closed.weighings() == desk.audit.weighings
}

test "the model solution can be ticked and weighed with no warning, and it wins whoever is guilty" {
  set_time_limit(120s)
  dealt = Desk.new(each(Rank.all), 3)
  for culprit in dealt.books().suspects {
    var game = Game { state: evenly_robbed_by(dealt, culprit, 1_50, 50) }, closed = copy game
    expect closed.press("ay\rs").contains("A model solution")
    for step in closed.state.weighings() {
      select(edit game.state, step.filter)
      _ = game.press("wc")
    }

    expect game.state.audit.weighings == closed.state.weighings()
    expect game.state.audit.suspects_left() == [culprit]
    move_to(edit game.state, culprit)
    expect game.press("ay").contains("Proved beyond doubt")
  }
}

test "a model solution stops at the weighing that leaves one suspect" {
  (culprit, needed) =
    each((Source.season(:winter), 4), (Source.supplier(:birch), 3), (Source.shed(:north), 2))
  weighings = follow(small_method(), robbed_depot(small_books(), culprit, [1_50; 7]))
  expect without_waste(small_books(), weighings) == weighings[..needed]
}

test "a model solution keeps a weighing that only turns out to clear nobody" {
  var books = small_books()
  books.suspects = [:supplier(:abbot), :supplier(:birch)]
  method = [ticking([:shed(:north)]), Filter { scope: :stack(1) }]
  weighings = follow(method, robbed_depot(books, :supplier(:birch), [2_00; 7]))
  expect suspects_left(books, weighings[..1]) == books.suspects
  expect without_waste(books, weighings) == weighings
}
