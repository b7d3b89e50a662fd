// A depot that's small enough to work out by hand.
import ./audit { Audit }
import ./books { Books, Filter, Receipt, Sack, Weight, Year }
import ./depot { Depot, Theft }
import ./methods { check_complete, check_playable }
import ./sources { Source }

// Stack  Shed   Supplier  Season  Cart  Sacks
//     1  North  Abbot     Spring  Red   50, 50
//     2  North  Birch     Winter  Blue  45
//     3  River  Abbot     Winter  Blue  55, 50, 50
//     4  River  Birch     Winter  Red   50
pub fn small_books(year: Year = :usual) -> Books {
  first = Receipt { stack: 1, shed: :north, supplier: :abbot, season: :spring, cart: :red }
  second = Receipt { stack: 2, shed: :north, supplier: :birch, season: :winter, cart: :blue }
  third = Receipt { stack: 3, shed: :river, supplier: :abbot, season: :winter, cart: :blue }
  fourth = Receipt { stack: 4, shed: :river, supplier: :birch, season: :winter, cart: :red }
  Books {
    year,
    suspects: [
      :shed(:north),
      :shed(:river),
      :supplier(:abbot),
      :supplier(:birch),
      :season(:spring),
      :season(:winter),
      :cart(:red),
      :cart(:blue),
    ],
    sacks: [
      Sack { receipt: first, number: 1, kilos: 50 },
      Sack { receipt: first, number: 2, kilos: 50 },
      Sack { receipt: second, number: 1, kilos: 45 },
      Sack { receipt: third, number: 1, kilos: 55 },
      Sack { receipt: third, number: 2, kilos: 50 },
      Sack { receipt: third, number: 3, kilos: 50 },
      Sack { receipt: fourth, number: 1, kilos: 50 },
    ],
  }
}

pub fn ticking(take ticked: List<Source>) -> Filter { Filter { ticked } }

// Ticks that select each of the four stacks in turn.
pub fn small_method() -> List<Filter> {
  [
    ticking([:shed(:north), :supplier(:abbot)]),
    ticking([:shed(:north), :supplier(:birch)]),
    ticking([:shed(:river), :supplier(:abbot)]),
    ticking([:shed(:river), :supplier(:birch)]),
  ]
}

// `dried` says how much each sack has dried beyond the least that the table allows.
pub fn dried_depot(take books: Books, culprit: Source, thefts: [Theft], dried: [Weight]) -> Depot {
  dryings =
    List.filled_by(books.sacks.size, at => books.sacks[at].drying(books.year).least + dried[at])
  Depot.new(books, culprit, thefts, dryings)
}

pub fn robbed_depot(take books: Books, culprit: Source, thefts: [Theft]) -> Depot {
  dried_depot(books, culprit, thefts, List.filled(thefts.size, 0))
}

// A case can only be made from a method that solves it, so this checks the method as dealing does.
pub fn audit_of(take robbed: Depot, take method: List<Filter>, allowance: Size = 4) -> Audit {
  if not check_complete(robbed.books, method) { panic("the method isn't complete") }
  if not check_playable(robbed.books, method) { panic("the method isn't playable") }
  if method.size > allowance { panic("the method doesn't fit the allowance") }
  Audit.new(robbed, method, allowance)
}

// Sacks that are booked at 50 kg each.
pub fn stack_of(receipt: Receipt, count: Size) -> List<Sack> {
  List.filled_by(count, at => Sack { receipt, number: at + 1, kilos: 50 })
}

// A damp year's 4 sacks from Spring, 6 from Autumn and 10 from Winter, in stacks of one. Abbot
// supplied the first `abbots` of them, and Birch the rest. The Red cart brought the last one.
pub fn mixed_books(abbots: Size = 8) -> Books {
  sacks = List.filled_by(20, at => {
    receipt = Receipt {
      stack: at + 1,
      shed: :north,
      supplier: if at < abbots { :abbot } else { :birch },
      season: if at < 4 { :spring } else if at < 10 { :autumn } else { :winter },
      cart: if at < 19 { :blue } else { :red },
    }

    Sack { receipt, number: 1, kilos: 50 }
  })

  suspects: List<Source> = [
    :shed(:north),
    :supplier(:abbot),
    :supplier(:birch),
    :season(:autumn),
    :season(:winter),
    :cart(:red),
  ]
  Books { year: :damp, suspects, sacks }
}

// A screen's words in one line, without the frames.
pub fn words_of(screen: Str) -> Text { screen.replace("│", " ").words().list().join(" ") }
