import ./cases { Rank }
import ./desk { Desk, evenly_robbed_by }
import ./evidence { suspects_left }
import ./playing { Game, tick }
import ./walkthrough { move_to }

test "the method can be ticked and weighed past any warning, and it wins whoever is guilty" {
  set_time_limit(120s)
  dealt = Desk.new(each(Rank.all), 3)
  for culprit in dealt.books().suspects {
    var game = Game { state: evenly_robbed_by(dealt, culprit, 1_50, 50) }
    for filter in dealt.audit.method() {
      tick(edit game.state, filter)
      _ = game.press("wwc")
    }

    expect suspects_left(game.state.books(), game.state.audit.weighings) == [culprit]
    move_to(edit game.state, culprit)
    expect game.press("ay").contains("Proved beyond doubt")
  }
}

test "an Assessor's method leaves just the source, at the extremes of theft and drying" {
  set_time_limit(120s)
  dealt = Desk.new(:assessor, each(1..=5))
  for culprit in dealt.books().suspects {
    for (theft, dried) in [(1_00, 0), (1_00, 100), (2_00, 0), (2_00, 100)] {
      var audit = evenly_robbed_by(dealt, culprit, theft, dried).audit
      for filter in dealt.audit.method() { audit.weigh(filter) }
      expect audit.suspects_left() == [culprit]
    }
  }
}
