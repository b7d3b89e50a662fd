import ./samples { robbed_depot, small_books, ticking }

fn robbed_by(culprit: Source) -> Depot {
  robbed_depot(small_books(), culprit, [1_00, 1_10, 1_20, 1_30, 1_40, 1_50, 2_00])
}

test "an honest old stack loses more than a robbed new one" {
  depot = robbed_by(:supplier(:birch))
  expect depot.weigh(Filter { scope: :stack(1) }) == 94_00  // 6% of 100 kg
  expect depot.weigh(Filter { scope: :stack(4) }) == 47_50  // 1% of 50 kg, and 2 kg
}

test "a group with no sacks weighs nothing" {
  expect robbed_by(:cart(:red)).weigh(ticking([:shed(:mill)])) == 0
}

test "a group weighs what its sacks do, one at a time" (filter: Filter) {
  depot = robbed_by(small_books().suspects[each(0..8)])
  one_at_a_time = depot.books.group(filter).sum(sack => {
    depot.weigh(Filter { scope: :sack(sack.receipt.stack, sack.number) })
  })

  expect depot.weigh(filter) == one_at_a_time
}
