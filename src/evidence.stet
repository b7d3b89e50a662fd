// What follows from the books and the weighings, for someone who doesn't know the culprit.
import ./books { Books, Filter, Range, Weight, are_distinct }
import ./comparisons {
  explains_together, fit_together, is_in, most_weighings, shortage_of, shortages_that_fit,
}
import ./depot { is_explained, least_theft, most_theft }
import ./methods { is_playable }
import ./sources { Source }
import ./weighing { Weighing, explains_each }

fn could_be_guilty(books: Books, weighings: [Weighing], suspect: Source) -> Bool {
  claim result == explains_all(books, weighings, suspect)

  weighings.all(weighing => weighing.fits(books, suspect))
    and fit_together(books, weighings, suspect)
}

pub fn suspects_left(books: Books, weighings: [Weighing]) -> List<Source> {
  claim every suspect: Source {
    result.has(suspect) == (books.suspects.has(suspect) and explains_all(books, weighings, suspect))
  }

  claim if books.is_well_listed() { are_distinct(result) }
  claim every suspect in books.suspects {
    if books.is_well_listed() and singles_out(books, weighings, suspect) { result == [suspect] }
  }

  left = books.suspects.filter(suspect => could_be_guilty(books, weighings, suspect))
  prove if books.is_well_listed() { are_distinct(left) }
  prove if books.is_well_listed() and left.size > 1 { left[0] != left[1] }
  left
}

// The shortages that a further weighing could show without clearing the suspect, if there are any.
fn possible_shortages(
  books: Books,
  weighings: [Weighing],
  filter: Filter,
  suspect: Source,
) -> Range? {
  proved require weighings.size < most_weighings and explains_each(books, weighings, suspect)
  claim never panics
  claim if result is some(range) { 0 <= range.least <= range.most }
  claim every weight: Weight {
    is_in(result, shortage_of(books, filter, weight))
      == explains_all(books, weighings + [Weighing { filter, weight }], suspect)
  }

  count = books.count(filter, suspect)
  by_itself = Range { least: least_theft * count, most: most_theft * count + books.leeway(filter) }
  shortages_that_fit(books, weighings, filter, suspect, by_itself)
}

// Any reading of the group that would leave one of the suspects would leave them all.
pub spec fn no_reading_clears(books: Books, weighings: [Weighing], filter: Filter) -> Bool {
  every weight: Weight {
    every one in books.suspects {
      every other in books.suspects {
        if explains_all(books, weighings, one) and explains_all(books, weighings, other) {
          explains_all(books, weighings + [Weighing { filter, weight }], one)
            == explains_all(books, weighings + [Weighing { filter, weight }], other)
        }
      }
    }
  }
}

// Whether a further weighing would clear nobody, whatever the scales said. That's when every
// suspect could give just the same readings. Going by the true one would give the source away.
pub fn is_sure_to_clear_nobody(books: Books, weighings: [Weighing], filter: Filter) -> Bool {
  proved require weighings.size < most_weighings
  proved require any suspect in books.suspects { explains_all(books, weighings, suspect) }
  claim never panics
  claim result == no_reading_clears(books, weighings, filter)

  left = suspects_left(books, weighings)
  ranges = left.map(suspect => possible_shortages(books, weighings, filter, suspect))

  // Each end of one suspect's range is some reading's shortage, so it has to be in the others' too.
  spec heaviest = shortage_of(books, filter, 0)
  prove 0 <= heaviest <= 55_00 * books.sacks.size
  prove every i, one in ranges {
    every j, other in ranges {
      if no_reading_clears(books, weighings, filter) and one is some(range) {
        is_in(other, range.least) and is_in(other, range.most)
      }
    }
  } by {
    if one is some(range) {
      keeps_both(books, weighings, filter, left[i], left[j], heaviest - range.least)
      keeps_both(books, weighings, filter, left[i], left[j], heaviest - range.most)
    }
  }

  ranges.all(one => ranges.all(other => one == other))
}

// What no_reading_clears says of one reading and two suspects.
pub proof fn keeps_both(
  books: Books,
  weighings: [Weighing],
  filter: Filter,
  one: Source,
  other: Source,
  weight: Weight,
) {
  require weighings.size < most_weighings, Int.min_value() <= weight <= Int.max_value()
  require books.suspects.has(one), books.suspects.has(other)
  require explains_all(books, weighings, one), explains_all(books, weighings, other)
  claim shortage_of(books, filter, weight) == shortage_of(books, filter, 0) - weight
  claim if no_reading_clears(books, weighings, filter) {
    explains_all(books, weighings + [Weighing { filter, weight }], one)
      == explains_all(books, weighings + [Weighing { filter, weight }], other)
  }
}

// Each weighing could have cleared a name, given those before it.
pub spec fn wastes_none(books: Books, weighings: [Weighing]) -> Bool {
  every at, weighing in weighings {
    not no_reading_clears(books, weighings[..at], weighing.filter)
  }
}

// The weighings clear everyone else.
pub spec fn singles_out(books: Books, weighings: [Weighing], culprit: Source) -> Bool {
  every suspect in books.suspects {
    explains_all(books, weighings, suspect) == (suspect == culprit)
  }
}

// The suspect's guilt would explain the weighings, one by one and together.
pub spec fn explains_all(books: Books, weighings: [Weighing], suspect: Source) -> Bool {
  explains_each(books, weighings, suspect) and explains_together(books, weighings, suspect)
}

// These weighings, without each that's sure to clear nobody after those that are kept. Once a
// single suspect is left, that's all the rest.
pub fn without_waste(books: Books, weighings: [Weighing]) -> List<Weighing> {
  proved require weighings.size <= most_weighings
  proved require any suspect in books.suspects { explains_all(books, weighings, suspect) }
  claim never panics
  claim result.size <= weighings.size and every step in result { weighings.has(step) }
  claim wastes_none(books, result)
  claim if is_playable(books, weighings.map(step => step.filter)) {
    is_playable(books, result.map(step => step.filter))
  }

  // It clears nobody new, and still clears each name that one of the weighings does by itself.
  claim every suspect in books.suspects {
    if explains_all(books, weighings, suspect) { explains_all(books, result, suspect) }
  }

  claim every suspect in books.suspects {
    if explains_all(books, result, suspect) { explains_each(books, weighings, suspect) }
  }

  var kept = List<Weighing>()
  for at, weighing in weighings {
    invariant kept.size <= at and every step in kept { weighings[..at].has(step) }
    invariant wastes_none(books, kept)
    invariant if is_playable(books, weighings.map(step => step.filter)) {
      is_playable(books, kept.map(step => step.filter))
    }

    invariant every suspect in books.suspects {
      if explains_all(books, weighings, suspect) {
        explains_all(books, kept + weighings[at..], suspect)
      }
    }

    invariant every suspect in books.suspects {
      if explains_all(books, kept, suspect) { explains_each(books, weighings[..at], suspect) }
    }

    proof keep_or_leave(books, kept, weighings[at..])
    prove weighings[at..][1..] == weighings[at + 1..]
    if not is_sure_to_clear_nobody(books, kept, weighing.filter) { kept.push(weighing) }
  }

  kept
}

// What follows for the suspects, whether the first of the remaining weighings is kept or left out.
proof fn keep_or_leave(books: Books, kept: [Weighing], rest: [Weighing]) {
  require not rest.is_empty(), kept.size + rest.size <= most_weighings

  spec all = kept + rest
  spec next = rest[0]
  claim every suspect in books.suspects {
    if explains_all(books, all, suspect) {
      explains_all(books, kept, suspect)
        and explains_all(books, kept + [next], suspect)
        and explains_all(books, kept + rest[1..], suspect)
    }
  } by {
    if explains_all(books, all, suspect) {
      comparisons.explains_fewer(books, all, suspect, kept.size)
      comparisons.explains_fewer(books, all, suspect, kept.size + 1)
      comparisons.explains_without(books, all, suspect, kept.size)
    }
  }

  claim every suspect in books.suspects {
    if explains_all(books, kept + [next], suspect) { explains_all(books, kept, suspect) }
  } by {
    if explains_all(books, kept + [next], suspect) {
      comparisons.explains_fewer(books, kept + [next], suspect, kept.size)
    }
  }

  // If it's sure to clear nobody, and it fits one suspect, then it fits them all.
  claim every one in books.suspects {
    every other in books.suspects {
      if no_reading_clears(books, kept, next.filter)
          and explains_all(books, all, one)
          and explains_all(books, kept, other) {
        is_explained(books, next.filter, other, next.weight)
      }
    }
  } by {
    if explains_all(books, all, one) and explains_all(books, kept, other) {
      keeps_both(books, kept, next.filter, one, other, next.weight)
    }
  }
}
