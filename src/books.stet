// The depot's books, and the filters that select a group of sacks from them. The player may see all
// of this for free, so nothing here knows what a sack really weighs.
import ./sources { Cart, Facet, Season, Shed, Source, Supplier }

// A weight in hundredths of a kilogram. A whole percent of whole kilograms is exact in this unit,
// so nothing is ever rounded.
pub type Weight = Int

pub const kilogram: Weight = 100

pub type SackKilos = Int where 45 <= it <= 55

// Both ends are included.
pub data Range { least: Int, most: Int }

pub type Year = usual | damp

// The drying table: the percentage of its booked weight that a sack has lost.
pub table drying_percent(year: Year, season: Season) -> Range {
  :usual | :spring => Range { least: 6, most: 6 }
  :usual | :summer => Range { least: 5, most: 5 }
  :usual | :autumn => Range { least: 3, most: 3 }
  :damp  | :spring => Range { least: 4, most: 8 }
  :damp  | :summer => Range { least: 4, most: 6 }
  :damp  | :autumn => Range { least: 3, most: 4 }
  _      | :winter => Range { least: 1, most: 1 }
}

// One delivery, which is kept together as one stack.
pub data Receipt { stack: Size, shed: Shed, supplier: Supplier, season: Season, cart: Cart }

// `number` counts from 1 within the stack, and `kilos` is the weight that was written down.
pub data Sack { receipt: Receipt, number: Size, kilos: SackKilos }

pub data Books { year: Year, suspects: List<Source>, sacks: List<Sack> }

// How far the player has drilled down among the stacks that the ticks select.
pub type Scope = depot | stack(Size) | sack(stack: Size, number: Size)

pub data Filter { ticked: List<Source> = [], scope: Scope = :depot }

pub fn Receipt.source(self, facet: Facet) -> Source {
  match facet {
    :shed => :shed(@shed)
    :supplier => :supplier(@supplier)
    :season => :season(@season)
    :cart => :cart(@cart)
  }
}

// Other modules' claims are stated by `names`, `heaviest`, `leeway` and `selects`, which their code
// calls too. So each has a claim here that spells out its rule, and shares no helper or table with
// it.
pub fn Receipt.names(self, source: Source) -> Bool {
  claim result == match source {
    :shed(shed) => shed == @shed
    :supplier(supplier) => supplier == @supplier
    :season(season) => season == @season
    :cart(cart) => cart == @cart
  }

  @source(source.facet()) == source
}

pub fn Sack.booked(self) -> Weight {
  claim result == @kilos * 100

  @kilos * kilogram
}

pub fn Sack.drying(self, year: Year) -> Range {
  // The table that the player reads is exact.
  claim result.least * 100 == @booked() * drying_percent(year, @receipt.season).least
  claim result.most * 100 == @booked() * drying_percent(year, @receipt.season).most

  percent = drying_percent(year, @receipt.season)
  Range { least: @kilos * percent.least, most: @kilos * percent.most }
}

// The most that the sack can weigh today, if nobody has taken anything from it.
pub fn Sack.heaviest(self, year: Year) -> Weight {
  claim result == match @receipt.season {
    :spring => if year is :damp { @kilos * 96 } else { @kilos * 94 }
    :summer => if year is :damp { @kilos * 96 } else { @kilos * 95 }
    :autumn => @kilos * 97
    :winter => @kilos * 99
  }

  @booked() - @drying(year).least
}

// The widest range is spring's in a damp year, which spans 4% of up to 55 kg.
pub const most_leeway: Weight = 2_20

pub type Leeway = Weight where 0 <= it <= most_leeway

// How much lighter than that it can be, by drying alone.
pub fn Sack.leeway(self, year: Year) -> Leeway {
  claim result == match @receipt.season {
    :spring if year is :damp => @kilos * 4
    :summer if year is :damp => @kilos * 2
    :autumn if year is :damp => @kilos
    else => 0
  }

  drying = @drying(year)
  drying.most - drying.least
}

pub fn Filter.toggle(edit self, source: Source) {
  if @ticked.find(source) is some(at) { _ = @ticked.remove(at) } else { @ticked.push(source) }
}

// A receipt has to match one tick in each facet that has any.
pub fn Filter.admits(self, receipt: Receipt) -> Bool {
  @ticked.all(tick => @ticked.has(receipt.source(tick.facet())))
}

// In each of the four columns, either the receipt's name is ticked or no name is.
spec fn matches_ticks(receipt: Receipt, ticked: [Source]) -> Bool {
  (ticked.has(:shed(receipt.shed)) or not ticked.any(tick => tick is :shed(_)))
    and (ticked.has(:supplier(receipt.supplier)) or not ticked.any(tick => tick is :supplier(_)))
    and (ticked.has(:season(receipt.season)) or not ticked.any(tick => tick is :season(_)))
    and (ticked.has(:cart(receipt.cart)) or not ticked.any(tick => tick is :cart(_)))
}

spec fn is_within(sack: Sack, scope: Scope) -> Bool {
  scope is :depot
    or scope == :stack(sack.receipt.stack)
    or scope == :sack(sack.receipt.stack, sack.number)
}

pub fn Filter.selects(self, sack: Sack) -> Bool {
  claim result == (matches_ticks(sack.receipt, @ticked) and is_within(sack, @scope))

  is_in_scope = match @scope {
    :depot => true
    :stack(stack) => sack.receipt.stack == stack
    :sack(stack, number) => sack.receipt.stack == stack and sack.number == number
  }

  is_in_scope and @admits(sack.receipt)
}

pub spec fn Books.has_sacks_in(self, filter: Filter) -> Bool {
  any sack in @sacks { filter.selects(sack) }
}

pub spec fn Books.is_same_group(self, one: Filter, other: Filter) -> Bool {
  every sack in @sacks { one.selects(sack) == other.selects(sack) }
}

pub fn Books.group(self, filter: Filter) -> List<Sack> {
  claim result.is_empty() == not @has_sacks_in(filter)

  @sacks.filter(sack => filter.selects(sack))
}

// Whether two filters select exactly the same sacks, by whatever ticks.
pub fn Books.selects_same(self, one: Filter, other: Filter) -> Bool {
  claim result == @is_same_group(one, other)

  @sacks.all(sack => one.selects(sack) == other.selects(sack))
}

// How many of the group's sacks came through this source.
pub fn Books.count(self, filter: Filter, source: Source) -> Size {
  @sacks.count(sack => filter.selects(sack) and sack.receipt.names(source))
}

pub fn Books.booked(self, filter: Filter) -> Weight { @group(filter).sum(sack => sack.booked()) }

pub fn total_drying(sacks: [Sack], year: Year) -> Range {
  Range {
    least: sacks.sum(sack => sack.drying(year).least),
    most: sacks.sum(sack => sack.drying(year).most),
  }
}

pub fn Books.drying(self, filter: Filter) -> Range { total_drying(@group(filter), @year) }

// How much of the group's loss could be either drying or theft.
pub fn Books.leeway(self, filter: Filter) -> Weight {
  claim result == @sacks.sum(sack => if filter.selects(sack) { sack.leeway(@year) } else { 0 })

  // The clerk asks this for every name on every redraw, so don't read the books needlessly.
  if @year is :usual { return 0 }
  @sacks.sum(sack => if filter.selects(sack) { sack.leeway(@year) } else { 0 })
}

pub data Stack { receipt: Receipt, sacks: Size, booked: Weight, leeway: Weight }

// The stacks that the group's sacks are in, counting only those sacks.
pub fn Books.stacks(self, filter: Filter) -> List<Stack> {
  var stacks = Map<Size, Stack>()
  for sack in @group(filter) {
    receipt = sack.receipt
    edit stack =
      stacks.get_or_insert(receipt.stack, Stack { receipt, sacks: 0, booked: 0, leeway: 0 })
    stack.sacks += 1
    stack.booked += sack.booked()
    stack.leeway += sack.leeway(@year)
  }

  stacks.values()
}

pub fn Books.suspects_in(self, facet: Facet) -> List<Source> {
  @suspects.filter(suspect => suspect.facet() == facet)
}

pub spec fn are_distinct(names: [Source]) -> Bool {
  every i, one in names {
    every j, other in names { i == j or one != other }
  }
}

// No name is listed twice, and no column of names is empty.
pub spec fn Books.is_well_listed(self) -> Bool {
  are_distinct(@suspects) and every facet: Facet {
    any suspect in @suspects { suspect.facet() == facet }
  }
}
