// Deals the cases. A rank and a number always give the same one.
import random { Rng }
import ./audit { Audit }
import ./books { Books, Receipt, Sack, SackKilos, Weight, Year }
import ./comparisons { most_weighings }
import ./depot { Depot, Theft, are_within_table, least_theft, most_theft }
import ./planner
import ./sources { Cart, Season, Shed, Source, Supplier }

// `breadth` is the number of sheds, of suppliers and of carts.
// A rank's place in this table seeds its cases, so a new one goes last.
pub table Rank | title: Str | breadth: Size | allowance: Size | year: Year
    | is_drying_worked_out: Bool | are_names_struck: Bool | is_warning_given: Bool {
  apprentice | "Apprentice" | 3 | 4 | :usual | true  | true  | true
  auditor    | "Auditor"    | 5 | 4 | :usual | true  | false | true
  inspector  | "Inspector"  | 7 | 3 | :usual | false | false | false
  assessor   | "Assessor"   | 4 | 4 | :damp  | true  | false | true
}

// comparisons.stet only compares the first `most_weighings` weighings of a case. With a larger
// allowance, the clerk, the warning and the stars would miss what the later ones show together with
// the rest. So this stops a rank from being given more, until the comparisons can take more too.
claim every rank: Rank { rank.allowance <= most_weighings }

pub type CaseNumber = Int where it >= 1

pub const stacks_per_shed = 6
pub const most_sacks_in_stack = 12
const fewest_sacks_in_stack = 2

// How far one theft strays from the thief's habit.
const theft_spread = 10

// How far one sack's drying strays from its season's lean, as a percentage of the season's range.
const drying_spread = 10

// Returns `size` cards in a random order, with each choice about as common as the others.
fn deck<T: Copy>(choices: [T], size: Size, edit rng: Rng) -> List<T> {
  var cards = List.filled_by(size, at => choices[at % choices.size])
  rng.shuffle(edit cards)
  cards
}

// The stacks are numbered from 1, six to a shed, and each has 2 to 12 sacks.
spec fn is_stacked(sacks: [Sack], stack_count: Int) -> Bool {
  (every sack in sacks {
    1 <= sack.receipt.stack <= stack_count
      and Int(sack.receipt.shed) == (sack.receipt.stack - 1) / 6
  })
    and every stack in 1..=stack_count {
      2 <= sacks.count(sack => sack.receipt.stack == stack) <= 12
    }
}

fn write_stack(receipt: Receipt, edit rng: Rng) -> List<Sack> {
  claim 2 <= result.size <= 12
  claim every at, sack in result { sack.receipt == receipt and sack.number == at + 1 }

  var sacks = List<Sack>()
  for at in 0..rng.between(fewest_sacks_in_stack, most_sacks_in_stack) {
    sacks.push(Sack { receipt, number: at + 1, kilos: SackKilos(rng.between(45, 55)) })
  }

  sacks
}

fn write_books(breadth: Size, year: Year, edit rng: Rng) -> Books {
  require breadth > 0
  claim is_stacked(result.sacks, breadth * 6) and result.is_well_listed()
  claim result.year == year

  sheds = Shed.all[..breadth]
  suppliers = Supplier.all[..breadth]
  carts = Cart.all[..breadth]
  stack_count = breadth * stacks_per_shed
  supplier_deck = deck(suppliers, stack_count, edit rng)
  cart_deck = deck(carts, stack_count, edit rng)
  var season_deck = deck(Season.all, stack_count, edit rng)

  // A shed fills from its oldest stack to its newest.
  for first in 0..stack_count by stacks_per_shed {
    season_deck[first..first + stacks_per_shed].sort_by(season => Int(season))
  }

  var sacks = List<Sack>()
  for at in 0..stack_count {
    invariant is_stacked(sacks, at)

    receipt = Receipt {
      stack: at + 1,
      shed: sheds[at / stacks_per_shed],
      supplier: supplier_deck[at],
      season: season_deck[at],
      cart: cart_deck[at],
    }

    sacks.append(write_stack(receipt, edit rng))
  }

  suspects = sheds.map(shed => Source.shed(shed))
    + suppliers.map(supplier => Source.supplier(supplier))
    + Season.all.map(season => Source.season(season))
    + carts.map(cart => Source.cart(cart))
  Books { year, suspects, sacks }
}

// The thief has a habit. If each theft were drawn afresh they'd average out, and any shortage would
// give away almost exactly how many sacks were robbed.
fn draw_thefts(count: Size, edit rng: Rng) -> List<Theft> {
  claim every one in result {
    every other in result { one - other <= 20 }
  }

  habit = rng.between(least_theft + theft_spread, most_theft - theft_spread)
  var thefts = List<Theft>()
  for _ in 0..count {
    invariant every theft in thefts { habit - theft_spread <= theft <= habit + theft_spread }

    thefts.push(Theft(habit + rng.between(-theft_spread, theft_spread)))
  }

  thefts
}

// Each season leans one way. If each sack's drying were drawn afresh, a big group's would always be
// near the middle of its range.
fn draw_dryings(books: Books, edit rng: Rng) -> List<Weight> {
  claim are_within_table(result, books)

  leans = Season.all.map(_ => rng.between(drying_spread, 100 - drying_spread))
  books.sacks.map(sack => {
    percent = leans[Int(sack.receipt.season)] + rng.between(-drying_spread, drying_spread)
    sack.drying(books.year).least + sack.leeway(books.year) * percent / 100
  })
}

fn rob(take books: Books, edit rng: Rng) -> Depot {
  claim result.books == books and result.are_thefts_within(20)

  culprit = books.suspects[rng.below(books.suspects.size)]
  thefts = draw_thefts(books.sacks.size, edit rng)
  dryings = draw_dryings(books, edit rng)
  Depot.new(books, culprit, thefts, dryings)
}

pub fn deal(rank: Rank, number: CaseNumber) -> Audit {
  claim result.allowance == rank.allowance and result.books().year == rank.year
  claim result.weighings.is_empty() and result.accused is none
  claim is_stacked(result.books().sacks, rank.breadth * 6)
  claim result.are_thefts_within(20)  // 0.2 kg

  var rng = random.stream(number, Int(rank))
  loop {
    books = write_books(rank.breadth, rank.year, edit rng)
    method = planner.find_method(books, rank.allowance, edit rng) else continue

    // The culprit is drawn after the books are settled, so that they can't hint at it.
    return Audit.new(rob(books, edit rng), method, rank.allowance)
  }
}

// Four digits are easy to pass on to a friend.
pub fn random_number() -> CaseNumber {
  claim result <= 9999

  1 + Random.below(9999)
}
