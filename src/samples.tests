// A depot that's small enough to work out by hand.
import ./books { Books, Filter, Receipt, Sack }
import ./sources { Source }

// Stack  Shed   Supplier  Season  Cart  Sacks
//     1  North  Abbot     Spring  Red   50, 50
//     2  North  Birch     Winter  Blue  45
//     3  River  Abbot     Winter  Blue  55, 50, 50
//     4  River  Birch     Winter  Red   50
pub fn small_books() -> Books {
  first = Receipt { stack: 1, shed: :north, supplier: :abbot, season: :spring, cart: :red }
  second = Receipt { stack: 2, shed: :north, supplier: :birch, season: :winter, cart: :blue }
  third = Receipt { stack: 3, shed: :river, supplier: :abbot, season: :winter, cart: :blue }
  fourth = Receipt { stack: 4, shed: :river, supplier: :birch, season: :winter, cart: :red }
  Books {
    suspects: [
      :shed(:north),
      :shed(:river),
      :supplier(:abbot),
      :supplier(:birch),
      :season(:spring),
      :season(:winter),
      :cart(:red),
      :cart(:blue),
    ],
    sacks: [
      Sack { receipt: first, number: 1, kilos: 50 },
      Sack { receipt: first, number: 2, kilos: 50 },
      Sack { receipt: second, number: 1, kilos: 45 },
      Sack { receipt: third, number: 1, kilos: 55 },
      Sack { receipt: third, number: 2, kilos: 50 },
      Sack { receipt: third, number: 3, kilos: 50 },
      Sack { receipt: fourth, number: 1, kilos: 50 },
    ],
  }
}

pub fn ticking(take ticked: List<Source>) -> Filter { Filter { ticked } }

// Ticks that select each of the four stacks in turn.
pub fn small_method() -> List<Filter> {
  [
    ticking([:shed(:north), :supplier(:abbot)]),
    ticking([:shed(:north), :supplier(:birch)]),
    ticking([:shed(:river), :supplier(:abbot)]),
    ticking([:shed(:river), :supplier(:birch)]),
  ]
}
