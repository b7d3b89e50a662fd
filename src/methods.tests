import ./cases { Rank }
import ./depot { Theft }
import ./desk { Desk, evenly_robbed_by }
import ./evidence { suspects_left }
import ./playing { Game }
import ./samples { robbed_depot, small_books, small_method, ticking }
import ./walkthrough { move_to, select }

fn each_stack() -> List<Filter> { List.filled_by(4, at => Filter { scope: :stack(at + 1) }) }

test "one heavily robbed sack can pass for two lightly robbed ones, but not for three" {
  expect not are_far_apart(1, 2, 0) and are_far_apart(1, 3, 0) and are_far_apart(3, 1, 0)
  expect are_far_apart(0, 1, 0) and not are_far_apart(0, 0, 0)
}

test "a kilogram of leeway in the drying can pass for a robbed sack" {
  expect are_far_apart(0, 1, 99) and not are_far_apart(0, 1, 1_00)
  expect are_far_apart(5, 1, 2_99) and not are_far_apart(5, 1, 3_00)
}

test "a method that could leave two suspects is rejected" {
  expect check_complete(small_books(), each_stack())
  expect not check_complete(small_books(), each_stack()[..2])
  expect not check_complete(small_books(), [])
}

test "a method that relies on old grain is rejected in a damp year" {
  // Only the whole depot tells Birch's 2 sacks from Winter's 5, and Spring's drying could hide
  // that.
  method = [Filter {}] + each_stack()[..2] + each_stack()[3..]
  expect check_complete(small_books(), method) and not check_complete(small_books(:damp), method)
}

test "a method that the player couldn't tick or weigh is rejected" {
  expect check_playable(small_books(), small_method())
  bad_step = each(
    ticking([:shed(:north), :shed(:mill)]),      // These books have no Mill shed.
    ticking([:shed(:north), :shed(:north)]),     // A second tick takes the first away.
    ticking([:shed(:river), :season(:spring)]),  // There are no such sacks.
    ticking([:season(:spring)]),                 // These are the first step's sacks again.
    Filter { scope: :sack(1, 1) },
  )

  expect not check_playable(small_books(), small_method() + [bad_step])
}

test "a complete method finds any culprit, whatever was taken" (thefts: [Theft; 7]) {
  culprit = small_books().suspects[each(0..8)]
  robbed = robbed_depot(small_books(), culprit, thefts)
  expect suspects_left(small_books(), follow(each_stack(), robbed)) == [culprit]
}

test "the method can be ticked and weighed past any warning, and it wins whoever is guilty" {
  set_time_limit(120s)
  dealt = Desk.new(each(Rank.all), 3)
  for culprit in dealt.books().suspects {
    var game = Game { state: evenly_robbed_by(dealt, culprit, 1_50, 50) }
    for filter in dealt.audit.method() {
      select(edit game.state, filter)
      _ = game.press("wwc")
    }

    expect suspects_left(game.state.books(), game.state.audit.weighings) == [culprit]
    move_to(edit game.state, culprit)
    expect game.press("ay").contains("Proved beyond doubt")
  }
}

test "an Assessor's method leaves just the source, at the extremes of theft and drying" {
  set_time_limit(120s)
  dealt = Desk.new(:assessor, each(1..=5))
  for culprit in dealt.books().suspects {
    for (theft, dried) in [(1_00, 0), (1_00, 100), (2_00, 0), (2_00, 100)] {
      var audit = evenly_robbed_by(dealt, culprit, theft, dried).audit
      for filter in dealt.audit.method() { audit.weigh(filter) }
      expect audit.suspects_left() == [culprit]
    }
  }
}
