// What the weighings show together. A group weighs the sum of its sacks, so one shortage can be
// taken from another: what the depot lacks, less what one shed lacks, is missing from the others.
// Shortages here are what's left after the least drying, so any further drying is part of them.
part proofs/comparisons

import ./books { Books, Filter, Range, Sack, Weight, Year, most_leeway }
import ./depot { Depot, least_theft, most_theft }
import ./sources { Source }
import ./weighing { Weighing, explains_each }

pub const most_weighings = 4

// A comparison adds up the weighings' shortages, each times its factor, so [1, -1, 0, 0] takes the
// second from the first. Among four weighings, larger factors would show nothing more: those that
// matter are determinants of 3 by 3 tables of 0s and 1s, and none of them is above 2.
type Factor = Int where -2 <= it <= 2
type Comparison = [Factor; most_weighings]

// Which of the weighings a sack was in.
type Groups = [Bool; most_weighings]

fn groups_of(sack: Sack, weighings: [Weighing]) -> Groups {
  [
    weighings.size > 0 and weighings[0].filter.selects(sack),
    weighings.size > 1 and weighings[1].filter.selects(sack),
    weighings.size > 2 and weighings[2].filter.selects(sack),
    weighings.size > 3 and weighings[3].filter.selects(sack),
  ]
}

// How many times the comparison counts what a sack lacks.
fn times_counted(factors: Comparison, groups: Groups) -> Int {
  (if groups[0] { factors[0] } else { 0 })
    + (if groups[1] { factors[1] } else { 0 })
    + (if groups[2] { factors[2] } else { 0 })
    + (if groups[3] { factors[3] } else { 0 })
}

const most_lack = most_theft + most_leeway

type Amount = Weight where 0 <= it <= most_lack
data Lack { least: Amount, most: Amount }

// What a sack could lack after its least drying, if the suspect is guilty.
fn could_lack(sack: Sack, year: Year, suspect: Source) -> Lack {
  claim result.least == if sack.receipt.names(suspect) { 1_00 } else { 0 }
  claim result.most == 2 * result.least + sack.leeway(year)

  leeway = sack.leeway(year)
  if sack.receipt.names(suspect) {
    Lack { least: least_theft, most: most_theft + leeway }
  } else {
    Lack { least: 0, most: leeway }
  }
}

// A sack is counted up to twice in each of the four weighings.
type Share = Weight where -8 * most_lack <= it <= 8 * most_lack

// The least and the most that a sack can add to the comparison's total. The spec below calls these
// too, so they claim that they're exact.
fn least_share(factors: Comparison, groups: Groups, lack: Lack) -> Share {
  claim every amount in lack.least..=lack.most { result <= times_counted(factors, groups) * amount }
  claim [lack.least, lack.most].any(amount => result == times_counted(factors, groups) * amount)

  times = times_counted(factors, groups)
  min(times * lack.least, times * lack.most)
}

fn most_share(factors: Comparison, groups: Groups, lack: Lack) -> Share {
  claim every amount in lack.least..=lack.most { result >= times_counted(factors, groups) * amount }
  claim [lack.least, lack.most].any(amount => result == times_counted(factors, groups) * amount)

  times = times_counted(factors, groups)
  max(times * lack.least, times * lack.most)
}

// In every comparison, drying and thefts from the suspect's sacks could add up to the total.
pub spec fn explains_together(books: Books, weighings: [Weighing], suspect: Source) -> Bool {
  opaque
  every factors: Comparison {
    if is_among(factors, weighings.size) { explains(books, weighings, factors, suspect) }
  }
}

spec fn is_among(factors: Comparison, weighing_count: Int) -> Bool {
  every at in 0..most_weighings { at < weighing_count or factors[at] == 0 }
}

spec fn explains(
  books: Books,
  weighings: [Weighing],
  factors: Comparison,
  suspect: Source,
) -> Bool {
  opaque
  total = factors[0] * shortage_at(books, weighings, 0)
    + factors[1] * shortage_at(books, weighings, 1)
    + factors[2] * shortage_at(books, weighings, 2)
    + factors[3] * shortage_at(books, weighings, 3)
  least_total(books.sacks, books.year, weighings, factors, suspect)
    <= total
    <= most_total(books.sacks, books.year, weighings, factors, suspect)
}

pub spec fn shortage_of(books: Books, filter: Filter, weight: Int) -> Int {
  books.sacks.sum(sack => if filter.selects(sack) { sack.heaviest(books.year) } else { 0 }) - weight
}

spec fn shortage_at(books: Books, weighings: [Weighing], at: Int) -> Int {
  if not 0 <= at < weighings.size { return 0 }
  shortage_of(books, weighings[at].filter, weighings[at].weight)
}

spec fn least_total(
  sacks: [Sack],
  year: Year,
  weighings: [Weighing],
  factors: Comparison,
  suspect: Source,
) -> Int {
  sacks.sum(
    sack => least_share(factors, groups_of(sack, weighings), could_lack(sack, year, suspect))
  )
}

spec fn most_total(
  sacks: [Sack],
  year: Year,
  weighings: [Weighing],
  factors: Comparison,
  suspect: Source,
) -> Int {
  sacks.sum(
    sack => most_share(factors, groups_of(sack, weighings), could_lack(sack, year, suspect))
  )
}

// There are up to 625 comparisons, so this reads the books once for all of them.
pub fn fit_together(books: Books, weighings: [Weighing], suspect: Source) -> Bool {
  proved require explains_each(books, weighings, suspect)
  claim never panics
  claim result == explains_together(books, weighings, suspect)

  shortages = shortages_of(books, weighings, suspect)
  lacking = lacking_sacks(books, weighings, suspect)
  for factors in comparisons(weighings.size) {
    total = total_of(factors, shortages)
    Range { least, most } = total_range(factors, lacking)
    prove least == least_total(books.sacks, books.year, weighings, factors, suspect)
    prove most == most_total(books.sacks, books.year, weighings, factors, suspect)
    if not least <= total <= most { return false }
  }

  true
}

pub spec fn is_in(range: Range?, amount: Int) -> Bool {
  range is some(ends) and ends.least <= amount <= ends.most
}

// Of the shortages in `range`, those that a further weighing could show and still fit together with
// the others. Returns none if there aren't any.
pub fn shortages_that_fit(
  books: Books,
  weighings: [Weighing],
  filter: Filter,
  suspect: Source,
  range: Range,
) -> Range? {
  proved require weighings.size < most_weighings and explains_each(books, weighings, suspect)
  proved require range.least <= range.most
  claim never panics
  claim if result is some(fitting) { range.least <= fitting.least <= fitting.most <= range.most }
  claim every weight: Weight {
    is_in(result, shortage_of(books, filter, weight))
      == (is_in(range, shortage_of(books, filter, weight))
        and explains_together(books, weighings + [Weighing { filter, weight }], suspect))
  }

  shortages = shortages_of(books, weighings, suspect)

  // What the sacks could lack depends only on which groups they're in, so any weight will do.
  planned = weighings + [Weighing { filter, weight: 0 }]
  lacking = lacking_sacks(books, planned, suspect)
  all = comparisons(planned.size)
  var fitting = range
  for done, factors in all {
    invariant range.least <= fitting.least <= fitting.most <= range.most
    invariant every weight: Weight {
      is_in(fitting, shortage_of(books, filter, weight))
        == (is_in(range, shortage_of(books, filter, weight)) and every earlier in all[..done] {
          explains(books, weighings + [Weighing { filter, weight }], earlier, suspect)
        })
    }

    known = total_of(factors, shortages)
    factor = factors[weighings.size]
    Range { least, most } = total_range(factors, lacking)
    prove least == least_total(books.sacks, books.year, planned, factors, suspect)
    prove most == most_total(books.sacks, books.year, planned, factors, suspect)
    prove every weight: Weight {
      explains(books, weighings + [Weighing { filter, weight }], factors, suspect)
        == (least <= known + factor * shortage_of(books, filter, weight) <= most)
    } by {
      explains_further(books, weighings, Weighing { filter, weight }, factors, suspect)
    }

    fitting = try narrowed(fitting, factor, least - known, most - known)
  }

  fitting
}

// The amounts that come to between `least` and `most` when they're counted `factor` times.
fn narrowed(amounts: Range, factor: Factor, least: Int, most: Int) -> Range? {
  claim every amount: Int {
    is_in(result, amount) == (is_in(amounts, amount) and least <= factor * amount <= most)
  }

  if factor == 0 {
    return if least <= 0 <= most { amounts } else { none }
  }

  (low, high) = if factor > 0 { (least, most) } else { (-most, -least) }
  first = max(amounts.least, low.ceil_div(factor.abs()))
  last = min(amounts.most, high.floor_div(factor.abs()))
  if first <= last { Range { least: first, most: last } } else { none }
}

// A weighing that hasn't been made counts as zero.
fn shortages_of(books: Books, weighings: [Weighing], suspect: Source) -> List<Weight> {
  proved require explains_each(books, weighings, suspect)
  claim never panics
  claim result.size == most_weighings
  claim every at in 0..4 { result[at] == shortage_at(books, weighings, at) }
  claim every at in 0..4 { 0 <= result[at] <= most_lack * books.sacks.size }

  List.filled_by(most_weighings, at => if at < weighings.size {
    weighings[at].shortage(books)
  } else {
    0
  })
}

// The sacks that could lack anything if the suspect is guilty, each with its weighings.
fn lacking_sacks(books: Books, weighings: [Weighing], suspect: Source) -> List<(Groups, Lack)> {
  claim result.size <= books.sacks.size
  claim every factors: Comparison {
    result.sum(((groups, lack)) => least_share(factors, groups, lack))
      == least_total(books.sacks, books.year, weighings, factors, suspect)
  }

  claim every factors: Comparison {
    result.sum(((groups, lack)) => most_share(factors, groups, lack))
      == most_total(books.sacks, books.year, weighings, factors, suspect)
  }

  books.sacks
    .filter(sack => could_lack(sack, books.year, suspect).most > 0)
    .map(sack => (groups_of(sack, weighings), could_lack(sack, books.year, suspect)))
}

fn total_of(factors: Comparison, shortages: [Weight]) -> Weight {
  factors[0] * shortages[0]
    + factors[1] * shortages[1]
    + factors[2] * shortages[2]
    + factors[3] * shortages[3]
}

// What these sacks could add up to in the comparison.
fn total_range(factors: Comparison, lacking: [(Groups, Lack)]) -> Range {
  claim -8 * most_lack * lacking.size <= result.least <= 8 * most_lack * lacking.size
  claim -8 * most_lack * lacking.size <= result.most <= 8 * most_lack * lacking.size

  Range {
    least: lacking.sum(((groups, lack)) => least_share(factors, groups, lack)),
    most: lacking.sum(((groups, lack)) => most_share(factors, groups, lack)),
  }
}

// Every comparison that leaves out the weighings that haven't been made.
fn comparisons(weighing_count: Size) -> List<Comparison> {
  claim every factors: Comparison { result.has(factors) == is_among(factors, weighing_count) }

  all = List.filled_by(625, number => numbered(number))
  prove every factors: Comparison { all.has(factors) } by {
    number = factors[0] + 2 + 5 * (factors[1] + 2) + 25 * (factors[2] + 2) + 125 * (factors[3] + 2)
    prove all[number] == factors
  }

  all.filter(factors => factors[min(weighing_count, most_weighings)..].all(factor => factor == 0))
}

// The factors are the number's digits in base 5.
fn numbered(number: Size) -> Comparison {
  [number % 5 - 2, number / 5 % 5 - 2, number / 25 % 5 - 2, number / 125 % 5 - 2]
}
