// What's really in the sacks, and who is to blame. No method changes a Depot.
import ./books { Books, Filter, Sack, Weight }
import ./sources { Source }

// The player is told that every sack from the source lacks this much, beyond its drying.
pub const least_theft: Weight = 1_00
pub const most_theft: Weight = 2_00

pub type Theft = Weight where least_theft <= it <= most_theft

pub type Depot { pub readonly books: Books, pub readonly culprit: Source, weights: List<Weight> }
  claim @books.suspects.has(@culprit)
  claim @weights.size == @books.sacks.size
  claim every at, sack in @books.sacks { is_true_weight(@weights[at], sack, @culprit) }

// Every sack from the culprit is short, and every other sack has only dried.
spec fn is_true_weight(weight: Int, sack: Sack, culprit: Source) -> Bool {
  missing = sack.honest_weight() - weight
  if sack.receipt.names(culprit) { least_theft <= missing <= most_theft } else { missing == 0 }
}

pub spec fn Depot.taken_from(self, at: Int) -> Int {
  if 0 <= at < @weights.size { @books.sacks[at].honest_weight() - @weights[at] } else { 0 }
}

// No robbed sack lacks over `limit` more than another.
pub spec fn Depot.are_thefts_within(self, limit: Int) -> Bool {
  every i, one in @books.sacks {
    every j, other in @books.sacks {
      if one.receipt.names(@culprit) and other.receipt.names(@culprit) {
        @taken_from(i) - @taken_from(j) <= limit
      }
    }
  }
}

// `thefts` says what would be taken from each sack, if it came through the culprit.
pub fn Depot.new(take books: Books, culprit: Source, thefts: [Theft]) -> Depot {
  require books.suspects.has(culprit), thefts.size == books.sacks.size
  claim result.books == books and result.culprit == culprit
  claim every at, sack in result.books.sacks {
    if sack.receipt.names(culprit) { result.taken_from(at) == thefts[at] }
  }

  var weights = List<Weight>()
  for at, sack in books.sacks {
    invariant weights.size == at

    taken = if sack.receipt.names(culprit) { thefts[at] } else { 0 }
    weights.push(sack.honest_weight() - taken)
  }

  Depot { books, culprit, weights }
}

// The sum of the group's sacks, among the first `end` in the books.
pub spec fn Depot.sum_before(self, filter: Filter, end: Int) -> Int {
  if end <= 0 or end > @books.sacks.size { return 0 }
  last = if filter.selects(@books.sacks[end - 1]) { @weights[end - 1] } else { 0 }
  @sum_before(filter, end - 1) + last
}

pub spec fn Depot.sum_of_sacks(self, filter: Filter) -> Int {
  @sum_before(filter, @books.sacks.size)
}

// After drying, the group lacks one theft for each of its sacks that came through `source`.
pub spec fn is_explained(sacks: [Sack], filter: Filter, source: Source, weight: Int) -> Bool {
  honest = sacks.sum(sack => if filter.selects(sack) { sack.honest_weight() } else { 0 })
  count = sacks.count(sack => filter.selects(sack) and sack.receipt.names(source))
  least_theft * count <= honest - weight <= most_theft * count
}

pub fn Depot.weigh(self, filter: Filter) -> Weight {
  claim result == @sum_of_sacks(filter)

  // Drying never looks like theft, and never hides it.
  claim is_explained(@books.sacks, filter, @culprit, result)

  var total = 0
  for at, sack in @books.sacks {
    if filter.selects(sack) { total += @weights[at] }
  }

  total
}
