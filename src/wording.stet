// Puts weights and groups into words.
import ./books { Books, Filter, Range, Weight, kilogram }
import ./depot { least_theft, most_theft }
import ./sources { Facet, Source }

// Kilograms with both decimal places, which is every digit that a Weight has.
pub fn exact_kilos(weight: Weight) -> Text {
  require weight >= 0

  "{(weight / kilogram).with_commas()}.{(weight % kilogram).zero_pad(2)}"
}

// Leaves off ".00", as the books do.
pub fn kilos(weight: Weight) -> Text { exact_kilos(weight).trim_suffix(".00") }

// A range whose ends are equal is just one figure.
pub fn kilo_range(range: Range, to: Str = " to ") -> Text {
  least = exact_kilos(range.least)
  if range.least == range.most { least } else { "{least}{to}{exact_kilos(range.most)}" }
}

pub fn group_name(books: Books, filter: Filter) -> Text {
  match filter.scope {
    :sack(stack, number) => "Stack {stack}, sack {number}"
    :stack(stack) => "Stack {stack}"
    :depot if filter.ticked.is_empty() => "The whole depot"
    :depot => Facet.all
      .map(facet => books.suspects_in(facet).filter(name => filter.ticked.has(name)))
      .filter(names => not names.is_empty())
      .map(names => names.map(name => name.title()).join("/"))
      .join(", ")
  }
}

// The group's name in a column that cuts off what's over `width`. If others in the column would
// read the same, it starts at the last ticked name in the longest opening that it shares with one.
pub fn name_in_column(books: Books, filter: Filter, column: [Filter], width: Size) -> Text {
  name = group_name(books, filter)
  ticks = ticks_in_order(books, filter)
  twins =
    column.filter(other => other != filter and are_cut_alike(name, group_name(books, other), width))
  for last in reverse 0..ticks.size {
    if twins.any(twin => ticks_in_order(books, twin).first_items(last + 1) == ticks[..=last]) {
      return "…{group_name(books, Filter { ticked: ticks[last..] })}"
    }
  }

  name
}

fn ticks_in_order(books: Books, filter: Filter) -> List<Source> {
  books.suspects.filter(name => filter.ticked.has(name))
}

// Names are ASCII, and one that's cut off gives its last place to an ellipsis.
fn are_cut_alike(one: Str, other: Str, width: Size) -> Bool {
  0 < width < min(one.size, other.size) and one[..width - 1] == other[..width - 1]
}

pub fn group_size(books: Books, filter: Filter) -> Text {
  sacks = books.group(filter).size
  if sacks == 0 { return "no sacks" }
  "{sacks.with_noun("sack", "sacks")}, booked at {kilos(books.booked(filter))} kg"
}

// Rounded to the nearest tenth of a percent.
pub fn percent(part: Weight, whole: Weight) -> Text {
  require part >= 0, whole > 0

  tenths = (part * 1000 + whole / 2) / whole
  "{tenths / 10}.{tenths % 10}%"
}

pub fn theft_range() -> Text { "{kilos(least_theft)} to {kilos(most_theft)} kg" }

pub fn percent_range(range: Range) -> Text {
  Range { least, most } = range
  if least == most { "{most}%" } else { "{least} to {most}%" }
}

pub fn sack_range(range: Range) -> Text {
  Range { least, most } = range
  if least == most { most.with_noun("sack", "sacks") } else { "{least} to {most} sacks" }
}

pub fn full_name(source: Source) -> Text {
  match source {
    :shed(shed) => "the {shed.title} shed"
    :supplier(supplier) => "Farmer {supplier.title}"
    :season(season) => "the {season.title} tallyman"
    :cart(cart) => "the {cart.title} cart"
  }
}
