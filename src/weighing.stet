// The clerk's figures for one weighing, taken by itself.
import ./books { Books, Filter, Range, Sack, Weight, Year }
import ./depot { is_explained, least_theft, most_theft }
import ./sources { Source }

pub data Weighing { filter: Filter, weight: Weight }

// How many robbed sacks the drying of these ones could hide.
pub fn could_hide(sacks: [Sack], year: Year) -> Int {
  // That many of the least thefts fit between the least and the most drying, and no more do.
  claim every count in 0..=sacks.size {
    (count <= result) == (1_00 * count <= sacks.sum(sack => sack.leeway(year)))
  }

  claim 0 <= result <= sacks.size

  min(sacks.sum(sack => sack.leeway(year)) / least_theft, sacks.size)
}

// The part of the group's loss that the least drying doesn't account for.
pub fn Weighing.shortage(self, books: Books) -> Weight {
  books.sacks.sum(sack => if @filter.selects(sack) { sack.heaviest(books.year) } else { 0 })
    - @weight
}

// A weighing's line in the notebook.
pub data Figures { booked: Weight, scales: Weight, lost: Weight, drying: Range, short: Range }

pub fn Weighing.figures(self, books: Books) -> Figures {
  claim result.booked == books.booked(@filter) and result.scales == @weight
  claim result.drying == books.drying(@filter) and result.short.most == @shortage(books)

  // The line adds up, although its drying and its shortage are worked out separately.
  claim result.scales + result.lost == result.booked
  claim result.short.most == result.lost - result.drying.least
  claim result.short.least == max(result.lost - result.drying.most, 0)

  booked = books.booked(@filter)
  shortage = @shortage(books)
  Figures {
    booked,
    scales: @weight,
    lost: booked - @weight,
    drying: books.drying(@filter),
    short: Range { least: max(shortage - books.leeway(@filter), 0), most: shortage },
  }
}

// The fewest and the most robbed sacks that could leave a group of `sacks` this short.
pub fn robbed_range(short: Range, sacks: Size) -> Range {
  require 0 <= short.least <= short.most
  claim every count: Int {
    (result.least <= count <= result.most)
      == (count <= sacks and 1_00 * count <= short.most and short.least <= 2_00 * count)
  }

  Range { least: short.least.ceil_div(most_theft), most: min(short.most / least_theft, sacks) }
}

// How many of the group's sacks the clerk says were robbed.
pub fn Weighing.robbed(self, books: Books) -> Range {
  claim result.most <= books.group(@filter).size

  // The range takes in just the names that this weighing doesn't clear.
  claim every name: Source {
    (result.least <= books.count(@filter, name) <= result.most)
      == is_explained(books, @filter, name, @weight)
  }

  robbed_range(@figures(books).short, books.group(@filter).size)
}

// A suspect is cleared by having too many sacks in the group for its shortage, or too few.
pub fn Weighing.fits(self, books: Books, suspect: Source) -> Bool {
  claim result == is_explained(books, @filter, suspect, @weight)

  count = books.count(@filter, suspect)
  least_theft * count <= @shortage(books) <= most_theft * count + books.leeway(@filter)
}

// The suspect's guilt would explain the weighings one by one, though maybe not together.
pub spec fn explains_each(books: Books, weighings: [Weighing], suspect: Source) -> Bool {
  every weighing in weighings {
    is_explained(books, weighing.filter, suspect, weighing.weight)
  }
}
