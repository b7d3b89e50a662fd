import random
import ./books { Receipt, Sack, Year }
import ./depot { Depot, Theft }
import ./methods { follow }
import ./samples { dried_depot, robbed_depot, small_books, stack_of, ticking }
import ./sources { Cart, Season, Shed }

fn left_after(take filter: Filter, weight: Weight) -> List<Str> {
  suspects_left(small_books(), [Weighing { filter, weight }]).map(suspect => suspect.title())
}

test "everyone is a suspect at first" {
  expect suspects_left(small_books(), []) == small_books().suspects
}

test "a group that has only dried clears everyone who handled it" {
  expect left_after(Filter { scope: :stack(1) }, 94_00) == ["River", "Birch", "Winter", "Blue"]
}

test "a short group clears everyone who didn't handle it" {
  expect left_after(Filter { scope: :stack(1) }, 91_00) == ["North", "Abbot", "Spring", "Red"]
}

test "the size of a shortage says how many sacks were robbed" {
  // After drying, the North shed's three sacks should weigh 138.55 kg.
  north = ticking([:shed(:north)])
  expect left_after(north, 138_55 - 1_00) == ["Birch", "Winter", "Blue"]
  expect left_after(north, 138_55 - 2_00) == ["Abbot", "Birch", "Spring", "Winter", "Red", "Blue"]
  expect left_after(north, 138_55 - 2_01) == ["Abbot", "Spring", "Red"]
  expect left_after(north, 138_55 - 6_00) == ["North"]
}

test "a sack that's in two weighings dried the same in both" {
  spring = Receipt { stack: 1, shed: :north, supplier: :abbot, season: :spring, cart: :red }
  winter = Receipt { ..spring, stack: 2, supplier: :birch, season: :winter }
  sacks = stack_of(spring, 10) + stack_of(winter, 5)
  books = Books { year: :damp, suspects: [:supplier(:abbot), :supplier(:birch)], sacks }
  alone = Weighing { filter: Filter { scope: :stack(1) }, weight: 470_00 }
  both = Weighing { filter: Filter {}, weight: 717_50 }
  expect suspects_left(books, [each(alone, both)]) == books.suspects
  expect suspects_left(books, [alone, both]) == [:supplier(:abbot)]
}

// Which of four weighings a sack is in.
type Groups = [Bool; 4]

// Each sack is in a shed of its own, so that ticks can select any of them.
fn ticks_for(sacks: [Groups], group: Size) -> Filter {
  var filter = ticking([:shed(:long)])  // It's empty, but no ticks would select everything.
  for at, sack in sacks {
    if sack[group] { filter.toggle(:shed(Shed.all[at])) }
  }

  filter
}

// Whether the Red cart is still a suspect, if it brought these sacks and the weighings lack this
// many kilograms.
fn is_red_left(sacks: [Groups], shortages: [Int]) -> Bool {
  var books = Books { year: :usual, suspects: [:cart(:red)], sacks: [] }
  var weighings = List<Weighing>()
  for at in 0..sacks.size {
    receipt = Receipt {
      stack: at + 1,
      shed: Shed.all[at],
      supplier: :abbot,
      season: :spring,
      cart: :red,
    }

    books.sacks.push(Sack { receipt, number: 1, kilos: 50 })
  }

  for group, shortage in shortages {
    filter = ticks_for(sacks, group)
    weighings.push(Weighing { filter, weight: 47_00 * books.group(filter).size - 1_00 * shortage })
  }

  not suspects_left(books, weighings).is_empty()
}

// The slow model tries every theft from every sack, in sixths of a kilogram. That's fine enough,
// since solving for the thefts in four weighings only ever divides by 2 or 3.
fn can_be_stolen(sacks: [Groups], sixths: [Int]) -> Bool {
  sack = sacks.first() else return sixths.all(shortage => shortage == 0)
  for theft in 6..=12 {
    rest = List.filled_by(sixths.size, at => if sack[at] { sixths[at] - theft } else { sixths[at] })
    if rest.all(shortage => shortage >= 0) and can_be_stolen(sacks[1..], rest) { return true }
  }

  false
}

fn draw_groups(edit rng: random.Rng) -> Groups {
  var groups = [false; 4]
  for edit is_in in groups { is_in = rng.below(2) == 0 }
  groups
}

test "a suspect is left exactly when its thefts could give all the readings" (seed: Int) {
  var rng = random.new(seed)
  for _ in 0..20 {
    sacks = List.filled_by(rng.between(0, 5), _ => draw_groups(edit rng))

    // Most of the shortages are possible by themselves.
    shortages = List.filled_by(rng.between(0, 4), group => {
      count = sacks.count(sack => sack[group])
      margin = if rng.below(4) == 0 { 1 } else { 0 }
      rng.between(max(count - margin, 0), 2 * count + margin)
    })

    expect is_red_left(sacks, shortages) == can_be_stolen(sacks, shortages.map(kilos => 6 * kilos))
  }
}

test "it can take three weighings to clear a suspect, or four with one counted twice" {
  (sacks, shortages): (List<Groups>, List<Int>) = each(
    // The first group is the other two together, but lacks more than they do.
    (
      [
        [true, true, false, false],
        [true, false, true, false],
        [true, true, false, false],
        [true, false, true, false],
      ],
      [6, 2, 3],
    ),
    // The last three groups hold each of the first one's sacks twice, but don't lack twice as much.
    (
      [[true, true, true, false], [true, true, false, true], [true, false, true, true]],
      [4, 3, 3, 3],
    ),
  )

  expect not can_be_stolen(sacks, shortages.map(kilos => 6 * kilos))
  expect not is_red_left(sacks, shortages)
}

// A sack of 50 kg in a damp year, and whether the Red cart brought it.
data DampSack { groups: Groups, season: Season, is_red: Bool }

// What it could have lost if the Red cart is guilty, in half kilograms.
fn DampSack.could_lose(self) -> (Int, Int) {
  (least, most) = match @season {
    :spring => (4, 8)
    :summer => (4, 6)
    :autumn => (3, 4)
    :winter => (1, 1)
  }

  if @is_red { (least + 2, most + 4) } else { (least, most) }
}

// The slow model tries every loss from every sack, in sixths of a half kilogram.
fn can_be_lost(sacks: [DampSack], sixths: [Int]) -> Bool {
  for group, lost in sixths {
    (least, most) = total_loss(sacks, group)
    if not 6 * least <= lost <= 6 * most { return false }
  }

  sack = sacks.first() else return true
  (least, most) = sack.could_lose()
  for loss in 6 * least..=6 * most {
    rest = List.filled_by(sixths.size, at => if sack.groups[at] {
      sixths[at] - loss
    } else {
      sixths[at]
    })

    if can_be_lost(sacks[1..], rest) { return true }
  }

  false
}

fn total_loss(sacks: [DampSack], group: Size) -> (Int, Int) {
  weighed = sacks.filter(sack => sack.groups[group])
  (weighed.sum(sack => sack.could_lose().0), weighed.sum(sack => sack.could_lose().1))
}

fn is_red_left_in_damp(sacks: [DampSack], halves: [Int]) -> Bool {
  var books = Books { year: :damp, suspects: [:cart(:red)], sacks: [] }
  for at, sack in sacks {
    cart: Cart = if sack.is_red { :red } else { :blue }
    receipt = Receipt {
      stack: at + 1,
      shed: Shed.all[at],
      supplier: :abbot,
      season: sack.season,
      cart,
    }

    books.sacks.append(stack_of(receipt, 1))
  }

  weighings = List.filled_by(halves.size, group => {
    filter = ticks_for(sacks.map(sack => sack.groups), group)
    Weighing { filter, weight: books.booked(filter) - 50 * halves[group] }
  })

  not suspects_left(books, weighings).is_empty()
}

test "in a damp year, a suspect is left exactly when some drying and thefts give the readings" (
  seed: Int,
) {
  set_time_limit(120s)
  var rng = random.new(seed)
  for _ in 0..10 {
    sacks = List.filled_by(rng.between(0, 5), _ => {
      DampSack {
        groups: draw_groups(edit rng),
        season: Season.all[rng.below(4)],
        is_red: rng.below(2) == 0,
      }
    })

    // Most of the losses are possible by themselves.
    halves = List.filled_by(rng.between(0, 4), group => {
      (least, most) = total_loss(sacks, group)
      margin = if rng.below(4) == 0 { 1 } else { 0 }
      rng.between(max(least - margin, 0), most + margin)
    })

    expect is_red_left_in_damp(sacks, halves) == can_be_lost(sacks, halves.map(lost => 6 * lost))
  }
}

test "a weighing is sure to clear nobody if the suspects have as many sacks as each other in it" {
  // Stack 1 has only dried, which leaves River, Birch, Winter and Blue.
  weighings = [Weighing { filter: Filter { scope: :stack(1) }, weight: 94_00 }]
  expect is_sure_to_clear_nobody(small_books(), weighings, Filter { scope: :sack(1, 2) })
  expect not is_sure_to_clear_nobody(small_books(), weighings, Filter { scope: :stack(2) })

  var books = small_books()
  books.suspects = [:supplier(:birch), :cart(:red)]
  expect is_sure_to_clear_nobody(books, [], ticking([:shed(:river)]))
  expect not is_sure_to_clear_nobody(books, [], ticking([:shed(:north)]))
}

test "a weighing whose reading follows from the others is sure to clear nobody" {
  books = small_books(each(Year.all))
  halves = [Filter {}, ticking([:shed(:north)])]
  weighings = follow(halves, robbed_depot(books, :supplier(:birch), [2_00; 7]))
  expect suspects_left(books, weighings).size > 1
  expect is_sure_to_clear_nobody(books, weighings, ticking([:shed(:river)]))
  expect not is_sure_to_clear_nobody(books, weighings[..1], ticking([:shed(:river)]))
}

test "a weighing that could clear a name isn't sure to clear nobody, even if this reading doesn't" {
  var books = small_books()
  books.suspects = [:supplier(:abbot), :supplier(:birch)]
  north = ticking([:shed(:north)])
  expect suspects_left(books, [Weighing { filter: north, weight: 138_55 - 2_00 }]) == books.suspects
  expect not is_sure_to_clear_nobody(books, [], north)
}

// Some of the sacks, each of which is in a shed of its own.
fn draw_ticks(sack_count: Size, edit rng: random.Rng) -> Filter {
  ticks_for(List.filled_by(sack_count, _ => draw_groups(edit rng)), 0)
}

// Up to six sacks, each in a shed of its own, and three suspects.
fn draw_depot(year: Year, edit rng: random.Rng) -> Depot {
  suspects: List<Source> = [:supplier(:abbot), :cart(:red), :cart(:blue)]
  sacks = List.filled_by(rng.between(1, 6), at => {
    receipt = Receipt {
      stack: at + 1,
      shed: Shed.all[at],
      supplier: if rng.below(2) == 0 { :abbot } else { :birch },
      season: Season.all[rng.below(4)],
      cart: Cart.all[rng.below(2)],
    }

    Sack { receipt, number: 1, kilos: 45 }
  })

  thefts = sacks.map(_ => Theft(rng.between(1_00, 2_00)))
  dried = sacks.map(sack => rng.between(0, sack.leeway(year)))
  dried_depot(Books { year, suspects, sacks }, suspects[rng.below(3)], thefts, dried)
}

// The slow model tries every reading, up to a loss of 8% and 2 kg from each sack.
test "a weighing is sure to clear nobody exactly when no possible reading clears a name" (
  year: Year,
  seed: Int,
) {
  set_time_limit(120s)
  var rng = random.new(seed)
  robbed = draw_depot(year, edit rng)
  books = robbed.books
  earlier = List.filled_by(rng.between(0, 3), _ => draw_ticks(books.sacks.size, edit rng))
  weighings = follow(earlier, robbed)
  filter = draw_ticks(books.sacks.size, edit rng)
  before = suspects_left(books, weighings)
  ranges = before.map(suspect => possible_shortages(books, weighings, filter, suspect))
  var could_clear = false
  for lost in 0..=5_60 * books.group(filter).size {
    further = Weighing { filter, weight: books.booked(filter) - lost }
    after = suspects_left(books, weighings + [further])
    if not after.is_empty() and after != before { could_clear = true }
    for at, suspect in before {
      expect after.has(suspect)
        == (ranges[at] is some(range) and range.least <= further.shortage(books) <= range.most)
    }
  }

  expect is_sure_to_clear_nobody(books, weighings, filter) == not could_clear
}
