import ./audit { Verdict }
import ./books { Filter, Range }
import ./evidence { suspects_left }

fn peek(take audit: Audit) -> Verdict {
  audit.accuse(:season(:spring))
  audit.verdict() else panic("an accusation closes the case")
}

test "a case can be dealt again, and the next one differs" {
  rank = each(Rank.all)
  expect deal(rank, 7) == deal(rank, 7)
  expect deal(rank, 7).books() != deal(rank, 8).books()
}

// Players pass these numbers to each other, so a change to the dealing mustn't go unnoticed.
test "a case's number means the same case in every version" {
  (rank, number, sacks, booked, culprit, first_weight) = each(
    (Rank.apprentice, 12, 142, 7059_00, "Birch", 2496_98),
    (Rank.auditor, 1, 230, 11_424_00, "Summer", 1372_05),
    (Rank.inspector, 12, 310, 15_525_00, "Black", 3225_49),
    (Rank.assessor, 7, 142, 7081_00, "River", 1075_61),
  )

  var audit = deal(rank, number)
  expect audit.books().sacks.size == sacks and audit.books().booked(Filter {}) == booked
  audit.weigh(audit.method()[0])
  expect peek(audit).culprit.title() == culprit and audit.weighings[0].weight == first_weight
}

test "each rank has the suspects and the weighings that README.md gives" {
  (rank, suspects, weighings) = each(
    (Rank.apprentice, 13, 4),
    (Rank.auditor, 19, 4),
    (Rank.inspector, 25, 3),
    (Rank.assessor, 16, 4),
  )
  audit = deal(rank, 1)
  expect audit.books().suspects.size == suspects and audit.weighings_left() == weighings
}

test "a case is won by making its method's weighings, and naming who is left" {
  set_time_limit(120s)
  var audit = deal(each(Rank.all), each(1, 2, 3, 4, 5, 6, 7, 8, 9999, Int.max_value()))
  var groups = List<List<Sack>>()
  for filter in copy audit.method() {
    group = audit.books().group(filter)
    expect not group.is_empty() and not groups.has(group)
    groups.push(group)
    audit.weigh(filter)
  }

  [culprit] = suspects_left(audit.books(), audit.weighings) else { panic("one suspect is left") }
  audit.accuse(culprit)
  expect audit.verdict()?.is_won == true
}

test "every suspect has sacks, and every receipt names only suspects" (seed: Int) {
  var rng = random.new(seed)
  books = write_books(each(Rank.all).breadth, :usual, edit rng)
  expect books.suspects.all(suspect => books.count(Filter {}, suspect) > 0)
  for sack in books.sacks {
    expect books.suspects.count(suspect => sack.receipt.names(suspect)) == 4
  }
}

test "any suspect may turn out to be guilty" {
  set_time_limit(120s)
  culprits = Set.of(List.filled_by(80, at => peek(deal(:apprentice, at + 1)).culprit))
  expect culprits == Set.of(deal(:apprentice, 1).books().suspects)
}

test "a stack's sacks share one receipt, and are numbered from 1" (seed: Int) {
  var rng = random.new(seed)
  books = write_books(each(Rank.all).breadth, :usual, edit rng)
  for stack in books.stacks(Filter {}) {
    sacks = books.group(Filter { scope: :stack(stack.receipt.stack) })
    expect sacks.all(sack => sack.receipt == stack.receipt)
    expect sacks.map(sack => sack.number) == List.filled_by(stack.sacks, at => at + 1)
  }
}

test "every suspect is about as likely as another to be the source" {
  var rng = random.new(1), times_guilty = Map<Source, Int>()
  books = write_books(each(Rank.all).breadth, :usual, edit rng)
  for _ in 0..200 * books.suspects.size { times_guilty.increment(rob(books, edit rng).culprit) }

  // That's within four standard deviations of 200.
  expect books.suspects.all(suspect => 145 <= (times_guilty.get(suspect) else 0) <= 255)
}

test "over many cases, the thefts take the whole range from 1 to 2 kg" {
  var rng = random.new(1), thefts = List<Theft>()
  for _ in 0..1000 { thefts.append(draw_thefts(20, edit rng)) }
  expect thefts.min() == 1_00 and thefts.max() == 2_00
}

// How far along its season's range each of the season's sacks dried, from 0 to 100.
fn places_in_range(books: Books, dryings: [Weight], season: Season) -> List<F64> {
  var places = List<F64>()
  for at, sack in books.sacks {
    if sack.receipt.season != season { continue }
    Range { least, most } = sack.drying(:damp)
    places.push(100.0 * F64(dryings[at] - least) / F64(most - least))
  }

  places.sorted_by(place => place)
}

test "in a damp year a season's sacks differ but lean one way, anywhere from low to high" {
  var rng = random.new(1), lowest = 100.0, highest = 0.0
  season = each(Season.spring, Season.summer, Season.autumn)
  books = write_books(4, :damp, edit rng)
  for _ in 0..500 {
    [low, .., high] = places_in_range(books, draw_dryings(books, edit rng), season) else {
      panic("a season has six stacks")
    }

    expect 0.0 < high - low < 23.0  // That's a fifth of the range, and rounding.
    (lowest, highest) = (min(lowest, low), max(highest, high))
  }

  expect lowest == 0.0 and highest == 100.0
}

test "a season's lean has nothing to do with who is guilty" {
  var rng = random.new(1), high_leans = Map<Source, Int>()
  books = write_books(4, :damp, edit rng)
  spring = Filter { ticked: [:season(:spring)] }
  Range { least, most } = books.drying(spring)
  for _ in 0..400 * books.suspects.size {
    depot = rob(books, edit rng)
    if depot.losses(spring).drying > (least + most) / 2 { high_leans.increment(depot.culprit) }
  }

  // That's within four standard deviations of 200.
  expect books.suspects.all(suspect => 145 <= (high_leans.get(suspect) else 0) <= 255)
}

test "over 200 cases, Spring's true drying is always in its range, and often near each end" {
  set_time_limit(120s)
  var low = 0, high = 0
  spring = Filter { ticked: [:season(:spring)] }
  for number in 1..=200 {
    var audit = deal(:assessor, number)
    audit.weigh(spring)
    expect audit.true_losses(spring) is none
    audit.accuse(:cart(:red))
    truth = audit.true_losses(spring) else panic("the case is closed")
    booked = audit.books().booked(spring)
    expect truth.drying + truth.theft == booked - audit.weighings[0].weight
    expect 4 * booked <= 100 * truth.drying <= 8 * booked
    if 100 * truth.drying < 5 * booked { low += 1 }
    if 100 * truth.drying > 7 * booked { high += 1 }
  }

  expect low >= 20 and high >= 20
}
