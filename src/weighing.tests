import ./evidence { suspects_left }
import ./samples { mixed_books, small_books, ticking }

fn exactly(weight: Weight) -> Range { Range { least: weight, most: weight } }

test "a loss is split into drying and shortage" {
  weighing = Weighing { filter: ticking([:shed(:north)]), weight: 137_05 }
  expect weighing.figures(small_books()) == Figures {
    booked: 145_00,
    scales: 137_05,
    lost: 7_95,
    drying: exactly(6_45),
    short: exactly(1_50),
  }
}

test "a shortage gives the fewest and the most robbed sacks" {
  (short, sacks, least, most) = each(
    (1_99, 20, 1, 1),
    (2_00, 20, 1, 2),
    (2_01, 20, 2, 2),
    (18_40, 20, 10, 18),
    (2_00, 1, 1, 1),
    (18_40, 12, 10, 12),
  )

  expect robbed_range(exactly(short), sacks) == Range { least, most }
}

test "in a damp year, a shortage is a range, and a name is cleared by a count that doesn't fit it" {
  (weight, least_short, most_short, fewest, most) = each(
    (959_50, 7_50, 18_50, 4, 18),
    (970_00, 0, 8_00, 0, 8),
    (978_00, 0, 0, 0, 0),
    (977_01, 0, 99, 0, 0),
    (967_00, 0, 11_00, 0, 11),
    (966_99, 1, 11_01, 1, 11),
    (950_00, 17_00, 28_00, 9, 20),
  )

  weighing = Weighing { filter: Filter {}, weight }
  figures = weighing.figures(mixed_books())
  expect figures.lost == 1000_00 - weight and figures.drying == Range { least: 22_00, most: 33_00 }
  expect figures.short == Range { least: least_short, most: most_short }
  expect weighing.robbed(mixed_books()) == Range { least: fewest, most }
  for abbots in 0..=20 {
    left = suspects_left(mixed_books(abbots), [weighing])
    expect left.has(:supplier(:abbot)) == (fewest <= abbots <= most)
  }
}

test "drying could hide a robbed sack for each whole kilogram of leeway, if the group has so many" {
  (filter, hidden) = each(
    (Filter {}, 11),
    (ticking([:season(:winter)]), 0),
    (ticking([:season(:spring)]), 4),
    (Filter { scope: :stack(5) }, 0),  // One of Autumn's sacks leaves half a kilogram.
    (ticking([:shed(:mill)]), 0),
  )

  expect could_hide(mixed_books().group(filter), :damp) == hidden
  expect could_hide(mixed_books().group(filter), :usual) == 0
}
