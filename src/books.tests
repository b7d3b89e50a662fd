import ./samples { mixed_books, small_books, ticking }

fn stack_numbers(filter: Filter) -> List<Size> {
  small_books().stacks(filter).map(stack => stack.receipt.stack)
}

test "no ticks select the whole depot" { expect stack_numbers(Filter {}) == [1, 2, 3, 4] }

test "ticks in one facet widen the group, and ticks in another narrow it" {
  expect stack_numbers(ticking([:shed(:north)])) == [1, 2]
  expect stack_numbers(ticking([:shed(:north), :shed(:river)])) == [1, 2, 3, 4]
  expect stack_numbers(ticking([:shed(:north), :shed(:river), :cart(:blue)])) == [2, 3]
  expect stack_numbers(ticking([:shed(:river), :season(:spring)])).is_empty()
}

test "drilling narrows the group to a stack, and then to a sack" {
  expect small_books().booked(Filter { scope: :stack(3) }) == 155_00
  expect small_books().booked(Filter { scope: :sack(3, 1) }) == 55_00
}

test "a second toggle takes the tick away" {
  var filter = Filter {}
  filter.toggle(:cart(:red))
  expect stack_numbers(filter) == [1, 4]
  filter.toggle(:cart(:red))
  expect filter == Filter {}
}

test "each sack dries at the rate of its own season" {
  north = ticking([:shed(:north)])
  expect small_books().booked(north) == 145_00
  expect small_books().drying(north) == Range { least: 6_45, most: 6_45 }
}

test "in a damp year, a group's drying is a range" {
  (filter, least, most) = each(
    (Filter {}, 22_00, 33_00),
    (ticking([:season(:spring)]), 8_00, 16_00),
    (ticking([:season(:autumn)]), 9_00, 12_00),
    (ticking([:season(:winter)]), 5_00, 5_00),
  )

  expect mixed_books().drying(filter) == Range { least, most }
}

test "a source is counted only inside the group" {
  expect small_books().count(Filter {}, :supplier(:abbot)) == 5
  expect small_books().count(ticking([:shed(:river)]), :supplier(:abbot)) == 3
}

test "the ticks mean what four separate filters would" (ticked: List<Source>, receipt: Receipt) {
  passes_each = Facet.all.all(facet => {
    wanted = ticked.filter(tick => tick.facet() == facet)
    wanted.is_empty() or wanted.any(tick => receipt.names(tick))
  })

  expect ticking(ticked).admits(receipt) == passes_each
}

test "no two sources share a title" (one: Source, other: Source) {
  expect (one.title() == other.title()) == (one == other)
}
