// Who the weighings clear, and who a further one could, for someone who doesn't know the culprit.
part proofs/evidence

import ./books { Books, Filter, Range, Weight, are_distinct }
import ./comparisons {
  explains_together, fit_together, is_in, most_weighings, shortage_of, shortages_that_fit,
}
import ./depot { least_theft, most_theft }
import ./sources { Source }
import ./weighing { Weighing, explains_each }

// The suspect's guilt would explain the weighings, one by one and together.
pub spec fn explains_all(books: Books, weighings: [Weighing], suspect: Source) -> Bool {
  explains_each(books, weighings, suspect) and explains_together(books, weighings, suspect)
}

// The weighings clear everyone else.
pub spec fn singles_out(books: Books, weighings: [Weighing], culprit: Source) -> Bool {
  every suspect in books.suspects {
    explains_all(books, weighings, suspect) == (suspect == culprit)
  }
}

fn could_be_guilty(books: Books, weighings: [Weighing], suspect: Source) -> Bool {
  claim result == explains_all(books, weighings, suspect)

  weighings.all(weighing => weighing.fits(books, suspect))
    and fit_together(books, weighings, suspect)
}

pub fn suspects_left(books: Books, weighings: [Weighing]) -> List<Source> {
  claim every suspect: Source {
    result.has(suspect) == (books.suspects.has(suspect) and explains_all(books, weighings, suspect))
  }

  claim if books.is_well_listed() { are_distinct(result) }
  claim every suspect in books.suspects {
    if books.is_well_listed() and singles_out(books, weighings, suspect) { result == [suspect] }
  }

  left = books.suspects.filter(suspect => could_be_guilty(books, weighings, suspect))
  prove if books.is_well_listed() { are_distinct(left) }
  prove if books.is_well_listed() and left.size > 1 { left[0] != left[1] }
  left
}

// The shortages that a further weighing could show without clearing the suspect, if there are any.
fn possible_shortages(
  books: Books,
  weighings: [Weighing],
  filter: Filter,
  suspect: Source,
) -> Range? {
  proved require weighings.size < most_weighings and explains_each(books, weighings, suspect)
  claim never panics
  claim if result is some(range) { 0 <= range.least <= range.most }
  claim every weight: Weight {
    is_in(result, shortage_of(books, filter, weight))
      == explains_all(books, weighings + [Weighing { filter, weight }], suspect)
  }

  count = books.count(filter, suspect)
  by_itself = Range { least: least_theft * count, most: most_theft * count + books.leeway(filter) }
  shortages_that_fit(books, weighings, filter, suspect, by_itself)
}

// Any reading of the group that would leave one of the suspects would leave them all.
pub spec fn no_reading_clears(books: Books, weighings: [Weighing], filter: Filter) -> Bool {
  every weight: Weight {
    every one in books.suspects {
      every other in books.suspects {
        if explains_all(books, weighings, one) and explains_all(books, weighings, other) {
          explains_all(books, weighings + [Weighing { filter, weight }], one)
            == explains_all(books, weighings + [Weighing { filter, weight }], other)
        }
      }
    }
  }
}

// Whether a further weighing would clear nobody, whatever the scales said. That's when every
// suspect could give just the same readings. Going by the true one would give the source away.
pub fn is_sure_to_clear_nobody(books: Books, weighings: [Weighing], filter: Filter) -> Bool {
  proved require weighings.size < most_weighings
  proved require any suspect in books.suspects { explains_all(books, weighings, suspect) }
  claim never panics
  claim result == no_reading_clears(books, weighings, filter)

  left = suspects_left(books, weighings)
  ranges = left.map(suspect => possible_shortages(books, weighings, filter, suspect))

  // Each end of one suspect's range is some reading's shortage, so it has to be in the others' too.
  spec heaviest = shortage_of(books, filter, 0)
  prove 0 <= heaviest <= 55_00 * books.sacks.size
  prove every i, one in ranges {
    every j, other in ranges {
      if no_reading_clears(books, weighings, filter) and one is some(range) {
        is_in(other, range.least) and is_in(other, range.most)
      }
    }
  } by {
    if one is some(range) {
      keeps_both(books, weighings, filter, left[i], left[j], heaviest - range.least)
      keeps_both(books, weighings, filter, left[i], left[j], heaviest - range.most)
    }
  }

  ranges.all(one => ranges.all(other => one == other))
}
