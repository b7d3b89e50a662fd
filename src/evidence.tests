import ./depot { Theft }
import ./samples { small_books, small_method, ticking }

fn left_after(take filter: Filter, weight: Weight) -> List<Str> {
  suspects_left(small_books(), [Weighing { filter, weight }]).map(suspect => suspect.title())
}

fn each_stack() -> List<Filter> { List.filled_by(4, at => Filter { scope: :stack(at + 1) }) }

test "everyone is a suspect at first" {
  expect suspects_left(small_books(), []) == small_books().suspects
}

test "a group that has only dried clears everyone who handled it" {
  expect left_after(Filter { scope: :stack(1) }, 94_00) == ["River", "Birch", "Winter", "Blue"]
}

test "a short group clears everyone who didn't handle it" {
  expect left_after(Filter { scope: :stack(1) }, 91_00) == ["North", "Abbot", "Spring", "Red"]
}

test "the size of a shortage says how many sacks were robbed" {
  // After drying, the North shed's three sacks should weigh 138.55 kg.
  north = ticking([:shed(:north)])
  expect left_after(north, 138_55 - 1_00) == ["Birch", "Winter", "Blue"]
  expect left_after(north, 138_55 - 2_00) == ["Abbot", "Birch", "Spring", "Winter", "Red", "Blue"]
  expect left_after(north, 138_55 - 2_01) == ["Abbot", "Spring", "Red"]
  expect left_after(north, 138_55 - 6_00) == ["North"]
}

test "a loss is split into drying and shortage" {
  weighing = Weighing { filter: ticking([:shed(:north)]), weight: 137_05 }
  expect weighing.figures(small_books())
    == Figures { booked: 145_00, scales: 137_05, lost: 7_95, drying: 6_45, short: 1_50 }
}

test "one heavily robbed sack can pass for two lightly robbed ones, but not for three" {
  expect not are_far_apart(1, 2) and are_far_apart(1, 3) and are_far_apart(3, 1)
  expect are_far_apart(0, 1) and not are_far_apart(0, 0)
}

test "a method that could leave two suspects is rejected" {
  expect check_method(small_books(), each_stack())
  expect not check_method(small_books(), each_stack()[..2])
  expect not check_method(small_books(), [])
}

test "a method that the player couldn't tick or weigh is rejected" {
  expect check_playable(small_books(), small_method())
  bad_step = each(
    ticking([:shed(:north), :shed(:mill)]),      // These books have no Mill shed.
    ticking([:shed(:north), :shed(:north)]),     // A second tick takes the first away.
    ticking([:shed(:river), :season(:spring)]),  // There are no such sacks.
    ticking([:season(:spring)]),                 // These are the first step's sacks again.
    Filter { scope: :sack(1, 1) },
  )

  expect not check_playable(small_books(), small_method() + [bad_step])
}

test "a complete method finds any culprit, whatever was taken" (thefts: [Theft; 7]) {
  culprit = small_books().suspects[each(0..8)]
  robbed = Depot.new(small_books(), culprit, thefts)
  expect suspects_left(small_books(), follow(each_stack(), robbed)) == [culprit]
}

test "a solution stops at the weighing that leaves one suspect" {
  (culprit, needed) =
    each((Source.season(:winter), 4), (Source.supplier(:birch), 3), (Source.shed(:north), 2))
  weighings = follow(small_method(), Depot.new(small_books(), culprit, [1_50; 7]))
  expect until_solved(small_books(), weighings) == weighings[..needed]
}
