// Why comparing weighings is sound.
part of comparisons

// No comparison of true weighings clears the culprit.
pub proof fn culprit_explains(depot: Depot, weighings: [Weighing]) {
  require every weighing in weighings { weighing.weight == depot.sum_of_sacks(weighing.filter) }
  claim explains_together(depot.books, weighings, depot.culprit)

  prove every factors: Comparison { explains(depot.books, weighings, factors, depot.culprit) } by {
    bound_total_before(depot, weighings, factors, depot.books.sacks.size)
  }
}

// What a weighing's sacks lack after their least drying, among the first `end` in the books.
spec fn lacking_before(depot: Depot, weighings: [Weighing], at: Int, end: Int) -> Int {
  if not 0 <= at < weighings.size or not 0 <= end <= depot.books.sacks.size { return 0 }
  filter = weighings[at].filter
  depot.books.sacks[..end].sum(sack => if filter.selects(sack) {
    sack.heaviest(depot.books.year)
  } else {
    0
  }) - depot.sum_before(filter, end)
}

spec fn total_before(depot: Depot, weighings: [Weighing], factors: Comparison, end: Int) -> Int {
  factors[0] * lacking_before(depot, weighings, 0, end)
    + factors[1] * lacking_before(depot, weighings, 1, end)
    + factors[2] * lacking_before(depot, weighings, 2, end)
    + factors[3] * lacking_before(depot, weighings, 3, end)
}

// Each sack in turn adds what it lacks to the total, as many times as the comparison counts it.
proof fn bound_total_before(depot: Depot, weighings: [Weighing], factors: Comparison, end: Int) {
  require 0 <= end <= depot.books.sacks.size
  decreases end
  claim least_total(depot.books.sacks[..end], depot.books.year, weighings, factors, depot.culprit)
    <= total_before(depot, weighings, factors, end)
    <= most_total(depot.books.sacks[..end], depot.books.year, weighings, factors, depot.culprit)

  if end > 0 {
    bound_total_before(depot, weighings, factors, end - 1)
    sack = depot.books.sacks[end - 1]
    groups = groups_of(sack, weighings)
    lacking = sack.heaviest(depot.books.year) - depot.weight_of(end - 1)
    share = times_counted(factors, groups) * lacking
    prove every at in 0..4 {
      lacking_before(depot, weighings, at, end)
        == lacking_before(depot, weighings, at, end - 1) + if groups[at] { lacking } else { 0 }
    }

    lack = could_lack(sack, depot.books.year, depot.culprit)
    prove lack.least <= lacking <= lack.most
    prove least_share(factors, groups, lack) <= share <= most_share(factors, groups, lack)
    prove total_before(depot, weighings, factors, end)
      == total_before(depot, weighings, factors, end - 1) + share
  }
}

// Later weighings never bring a suspect back.
pub proof fn explains_fewer(books: Books, weighings: [Weighing], suspect: Source, count: Int) {
  require 0 <= count <= weighings.size, explains_together(books, weighings, suspect)
  claim explains_together(books, weighings[..count], suspect)

  fewer = weighings[..count]
  prove every factors: Comparison {
    if is_among(factors, count) { explains(books, fewer, factors, suspect) }
  } by {
    prove is_among(factors, weighings.size)
    prove explains(books, weighings, factors, suspect)
    prove every sack in books.sacks {
      times_counted(factors, groups_of(sack, fewer))
        == times_counted(factors, groups_of(sack, weighings))
    }

    prove least_total(books.sacks, books.year, fewer, factors, suspect)
      == least_total(books.sacks, books.year, weighings, factors, suspect)
    prove most_total(books.sacks, books.year, fewer, factors, suspect)
      == most_total(books.sacks, books.year, weighings, factors, suspect)
    prove every at in 0..4 {
      factors[at] * shortage_at(books, fewer, at) == factors[at] * shortage_at(books, weighings, at)
    }
  }
}

// Leaving out a weighing clears nobody, since a comparison could have given it a factor of zero.
pub proof fn explains_without(books: Books, weighings: [Weighing], suspect: Source, gap: Int) {
  require 0 <= gap < weighings.size <= most_weighings, explains_together(books, weighings, suspect)
  claim explains_together(books, weighings[..gap] + weighings[gap + 1..], suspect)

  fewer = weighings[..gap] + weighings[gap + 1..]
  prove every factors: Comparison {
    if is_among(factors, fewer.size) { explains(books, fewer, factors, suspect) }
  } by {
    spread: Comparison = match gap {
      0 => [0, factors[0], factors[1], factors[2]]
      1 => [factors[0], 0, factors[1], factors[2]]
      2 => [factors[0], factors[1], 0, factors[2]]
      else => [factors[0], factors[1], factors[2], 0]
    }

    prove is_among(spread, weighings.size)
    prove explains(books, weighings, spread, suspect)
    prove every sack in books.sacks {
      times_counted(factors, groups_of(sack, fewer))
        == times_counted(spread, groups_of(sack, weighings))
    }

    prove least_total(books.sacks, books.year, fewer, factors, suspect)
      == least_total(books.sacks, books.year, weighings, spread, suspect)
    prove most_total(books.sacks, books.year, fewer, factors, suspect)
      == most_total(books.sacks, books.year, weighings, spread, suspect)
    prove every at in 0..4 {
      shortage_at(books, fewer, at)
        == shortage_at(books, weighings, if at < gap { at } else { at + 1 })
    }
  }
}

// A further weighing adds its shortage to the total. Its weight doesn't move the total's bounds.
proof fn explains_further(
  books: Books,
  weighings: [Weighing],
  further: Weighing,
  factors: Comparison,
  suspect: Source,
) {
  require weighings.size < most_weighings

  spec planned = weighings + [Weighing { filter: further.filter, weight: 0 }]
  spec made = weighings + [further]
  spec shortage = shortage_of(books, further.filter, further.weight)
  claim explains(books, made, factors, suspect)
    == (least_total(books.sacks, books.year, planned, factors, suspect)
      <= factors[0] * shortage_at(books, weighings, 0)
        + factors[1] * shortage_at(books, weighings, 1)
        + factors[2] * shortage_at(books, weighings, 2)
        + factors[3] * shortage_at(books, weighings, 3)
        + factors[weighings.size] * shortage
      <= most_total(books.sacks, books.year, planned, factors, suspect))

  prove least_total(books.sacks, books.year, made, factors, suspect)
    == least_total(books.sacks, books.year, planned, factors, suspect)
  prove most_total(books.sacks, books.year, made, factors, suspect)
    == most_total(books.sacks, books.year, planned, factors, suspect)
}
