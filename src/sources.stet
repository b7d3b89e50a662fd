// The places, people, seasons and carts that a receipt can name. Any one of them may be the source
// of the short sacks.

pub table Shed | title: Str {
  north        | "North"
  river        | "River"
  mill         | "Mill"
  tithe        | "Tithe"
  stone        | "Stone"
  gate         | "Gate"
  long         | "Long"
}

pub table Supplier | title: Str {
  abbot            | "Abbot"
  birch            | "Birch"
  crane            | "Crane"
  dunn             | "Dunn"
  ellis            | "Ellis"
  frost            | "Frost"
  hale             | "Hale"
}

// The audit is at the end of winter, so spring's grain is the oldest.
pub table Season | title: Str | months_stored: Int {
  spring         | "Spring"   | 10
  summer         | "Summer"   | 7
  autumn         | "Autumn"   | 4
  winter         | "Winter"   | 1
}

pub table Cart | title: Str {
  red          | "Red"
  blue         | "Blue"
  green        | "Green"
  black        | "Black"
  ox           | "Ox"
  mule         | "Mule"
  pony         | "Pony"
}

pub table Facet | heading: Str {
  shed          | "Sheds"
  supplier      | "Suppliers"
  season        | "Seasons"
  cart          | "Carts"
}

pub type Source = shed(Shed) | supplier(Supplier) | season(Season) | cart(Cart)

pub fn Source.facet(self) -> Facet {
  match self {
    :shed(_) => :shed
    :supplier(_) => :supplier
    :season(_) => :season
    :cart(_) => :cart
  }
}

// No two sources share a title, so one can be shown without its facet.
pub fn Source.title(self) -> Str {
  match self {
    :shed(shed) => shed.title
    :supplier(supplier) => supplier.title
    :season(season) => season.title
    :cart(cart) => cart.title
  }
}
