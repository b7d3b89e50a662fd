// What's really in the sacks, and who is to blame. No method changes a Depot.
import ./books { Books, Filter, Sack, Weight }
import ./sources { Source }

// The player is told that every sack from the source lacks this much, beyond its drying.
pub const least_theft: Weight = 1_00
pub const most_theft: Weight = 2_00

pub type Theft = Weight where least_theft <= it <= most_theft

pub type Depot {
  pub readonly books: Books,
  pub readonly culprit: Source,
  weights: List<Weight>,
  dryings: List<Weight>,
}
  claim @books.suspects.has(@culprit)
  claim @weights.size == @books.sacks.size and are_within_table(@dryings, @books)
  claim every at, sack in @books.sacks {
    is_true_weight(@weights[at], @dryings[at], sack, @culprit)
  }

// Each sack has dried by an amount that's within its season's range.
pub spec fn are_within_table(dryings: [Weight], books: Books) -> Bool {
  dryings.size == books.sacks.size and every at, sack in books.sacks {
    sack.drying(books.year).least <= dryings[at] <= sack.drying(books.year).most
  }
}

// Every sack from the culprit is short, and every other sack has only dried.
spec fn is_true_weight(weight: Int, drying: Int, sack: Sack, culprit: Source) -> Bool {
  missing = sack.booked() - drying - weight
  if sack.receipt.names(culprit) { least_theft <= missing <= most_theft } else { missing == 0 }
}

pub spec fn Depot.weight_of(self, at: Int) -> Int { @weights.get(at) else 0 }

pub spec fn Depot.taken_from(self, at: Int) -> Int {
  if 0 <= at < @weights.size { @books.sacks[at].booked() - @dryings[at] - @weights[at] } else { 0 }
}

// No robbed sack lacks over `limit` more than another.
pub spec fn Depot.are_thefts_within(self, limit: Int) -> Bool {
  every i, one in @books.sacks {
    every j, other in @books.sacks {
      if one.receipt.names(@culprit) and other.receipt.names(@culprit) {
        @taken_from(i) - @taken_from(j) <= limit
      }
    }
  }
}

// `thefts` says what would be taken from each sack, if it came through the culprit.
pub fn Depot.new(
  take books: Books,
  culprit: Source,
  thefts: [Theft],
  take dryings: List<Weight>,
) -> Depot {
  proved require are_within_table(dryings, books)
  require books.suspects.has(culprit), thefts.size == books.sacks.size
  claim result.books == books and result.culprit == culprit
  claim every at, sack in result.books.sacks {
    if sack.receipt.names(culprit) { result.taken_from(at) == thefts[at] }
  }

  var weights = List<Weight>()
  for at, sack in books.sacks {
    taken = if sack.receipt.names(culprit) { thefts[at] } else { 0 }
    weights.push(sack.booked() - dryings[at] - taken)
  }

  Depot { books, culprit, weights, dryings }
}

// The sum of the group's sacks, among the first `end` in the books.
pub spec fn Depot.sum_before(self, filter: Filter, end: Int) -> Int {
  if end <= 0 or end > @books.sacks.size { return 0 }
  last = if filter.selects(@books.sacks[end - 1]) { @weights[end - 1] } else { 0 }
  @sum_before(filter, end - 1) + last
}

pub spec fn Depot.sum_of_sacks(self, filter: Filter) -> Int {
  @sum_before(filter, @books.sacks.size)
}

// After some drying that the table allows, the group lacks one theft for each of its sacks that
// came through `source`.
pub spec fn is_explained(books: Books, filter: Filter, source: Source, weight: Int) -> Bool {
  sacks = books.sacks
  heaviest = sacks.sum(sack => if filter.selects(sack) { sack.heaviest(books.year) } else { 0 })
  leeway = sacks.sum(sack => if filter.selects(sack) { sack.leeway(books.year) } else { 0 })
  count = sacks.count(sack => filter.selects(sack) and sack.receipt.names(source))
  least_theft * count <= heaviest - weight <= most_theft * count + leeway
}

pub fn Depot.weigh(self, filter: Filter) -> Weight {
  claim result == @sum_of_sacks(filter)

  // Drying never frames anyone: the culprit's guilt always explains the weight.
  claim is_explained(@books, filter, @culprit, result)

  var total = 0
  for at, sack in @books.sacks {
    if filter.selects(sack) { total += @weights[at] }
  }

  total
}

// What was taken from the group's sacks, among the first `end` in the books.
spec fn Depot.taken_before(self, filter: Filter, end: Int) -> Int {
  if end <= 0 or end > @books.sacks.size { return 0 }
  last = if filter.selects(@books.sacks[end - 1]) { @taken_from(end - 1) } else { 0 }
  @taken_before(filter, end - 1) + last
}

pub spec fn Depot.sum_of_thefts(self, filter: Filter) -> Int {
  @taken_before(filter, @books.sacks.size)
}

// What a group's loss really was.
pub data Losses { drying: Weight, theft: Weight }

pub fn Depot.losses(self, filter: Filter) -> Losses {
  claim result.drying + result.theft == @books.booked(filter) - @sum_of_sacks(filter)
  claim result.theft == @sum_of_thefts(filter)
  claim @books.drying(filter).least <= result.drying <= @books.drying(filter).most
  claim 1_00 * @books.count(filter, @culprit)
    <= result.theft
    <= 2_00 * @books.count(filter, @culprit)

  var drying = 0, theft = 0
  for at, sack in @books.sacks {
    if filter.selects(sack) {
      drying += @dryings[at]
      theft += sack.booked() - @dryings[at] - @weights[at]
    }
  }

  Losses { drying, theft }
}
