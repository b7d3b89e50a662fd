// What follows from the books and the weighings, for someone who doesn't know the culprit.
import ./books { Books, Filter, Range, Weight, are_distinct }
import ./comparisons {
  explains_together, fit_together, is_in, most_weighings, shortage_of, shortages_that_fit,
}
import ./depot { Depot, is_explained, least_theft, most_theft }
import ./sources { Source }
import ./weighing { Weighing, explains_each }

fn could_be_guilty(books: Books, weighings: [Weighing], suspect: Source) -> Bool {
  claim result == explains_all(books, weighings, suspect)

  weighings.all(weighing => weighing.fits(books, suspect))
    and fit_together(books, weighings, suspect)
}

pub fn suspects_left(books: Books, weighings: [Weighing]) -> List<Source> {
  claim every suspect: Source {
    result.has(suspect) == (books.suspects.has(suspect) and explains_all(books, weighings, suspect))
  }

  claim if books.is_well_listed() { are_distinct(result) }
  claim every suspect in books.suspects {
    if books.is_well_listed() and singles_out(books, weighings, suspect) { result == [suspect] }
  }

  left = books.suspects.filter(suspect => could_be_guilty(books, weighings, suspect))
  prove if books.is_well_listed() { are_distinct(left) }
  prove if books.is_well_listed() and left.size > 1 { left[0] != left[1] }
  left
}

// The shortages that a further weighing could show without clearing the suspect, if there are any.
fn possible_shortages(
  books: Books,
  weighings: [Weighing],
  filter: Filter,
  suspect: Source,
) -> Range? {
  proved require weighings.size < most_weighings and explains_each(books, weighings, suspect)
  claim never panics
  claim if result is some(range) { 0 <= range.least <= range.most }
  claim every weight: Weight {
    is_in(result, shortage_of(books, filter, weight))
      == explains_all(books, weighings + [Weighing { filter, weight }], suspect)
  }

  count = books.count(filter, suspect)
  by_itself = Range { least: least_theft * count, most: most_theft * count + books.leeway(filter) }
  shortages_that_fit(books, weighings, filter, suspect, by_itself)
}

// Any reading of the group that would leave one of the suspects would leave them all.
pub spec fn no_reading_clears(books: Books, weighings: [Weighing], filter: Filter) -> Bool {
  every weight: Weight {
    every one in books.suspects {
      every other in books.suspects {
        if explains_all(books, weighings, one) and explains_all(books, weighings, other) {
          explains_all(books, weighings + [Weighing { filter, weight }], one)
            == explains_all(books, weighings + [Weighing { filter, weight }], other)
        }
      }
    }
  }
}

// Whether a further weighing would clear nobody, whatever the scales said. That's when every
// suspect could give just the same readings. Going by the true one would give the source away.
pub fn is_sure_to_clear_nobody(books: Books, weighings: [Weighing], filter: Filter) -> Bool {
  proved require weighings.size < most_weighings
  proved require any suspect in books.suspects { explains_all(books, weighings, suspect) }
  claim never panics
  claim result == no_reading_clears(books, weighings, filter)

  left = suspects_left(books, weighings)
  ranges = left.map(suspect => possible_shortages(books, weighings, filter, suspect))

  // Each end of one suspect's range is some reading's shortage, so it has to be in the others' too.
  spec heaviest = shortage_of(books, filter, 0)
  prove 0 <= heaviest <= 55_00 * books.sacks.size
  prove every i, one in ranges {
    every j, other in ranges {
      if no_reading_clears(books, weighings, filter) and one is some(range) {
        is_in(other, range.least) and is_in(other, range.most)
      }
    }
  } by {
    if one is some(range) {
      keeps_both(books, weighings, filter, left[i], left[j], heaviest - range.least)
      keeps_both(books, weighings, filter, left[i], left[j], heaviest - range.most)
    }
  }

  ranges.all(one => ranges.all(other => one == other))
}

// What no_reading_clears says of one reading and two suspects.
pub proof fn keeps_both(
  books: Books,
  weighings: [Weighing],
  filter: Filter,
  one: Source,
  other: Source,
  weight: Weight,
) {
  require weighings.size < most_weighings, Int.min_value() <= weight <= Int.max_value()
  require books.suspects.has(one), books.suspects.has(other)
  require explains_all(books, weighings, one), explains_all(books, weighings, other)
  claim shortage_of(books, filter, weight) == shortage_of(books, filter, 0) - weight
  claim if no_reading_clears(books, weighings, filter) {
    explains_all(books, weighings + [Weighing { filter, weight }], one)
      == explains_all(books, weighings + [Weighing { filter, weight }], other)
  }
}

// Each weighing could have cleared a name, given those before it.
pub spec fn wastes_none(books: Books, weighings: [Weighing]) -> Bool {
  every at, weighing in weighings {
    not no_reading_clears(books, weighings[..at], weighing.filter)
  }
}

// The weighings clear everyone else.
pub spec fn singles_out(books: Books, weighings: [Weighing], culprit: Source) -> Bool {
  every suspect in books.suspects {
    explains_all(books, weighings, suspect) == (suspect == culprit)
  }
}

// The suspect's guilt would explain the weighings, one by one and together.
pub spec fn explains_all(books: Books, weighings: [Weighing], suspect: Source) -> Bool {
  explains_each(books, weighings, suspect) and explains_together(books, weighings, suspect)
}

// Whether some reading could be caused by either number of robbed sacks, in a group whose drying
// has this much leeway.
spec fn can_be_confused(count: Int, other: Int, leeway: Int) -> Bool {
  least_theft * max(count, other) <= most_theft * min(count, other) + leeway
}

pub fn are_far_apart(count: Int, other: Int, leeway: Weight) -> Bool {
  claim if count >= 0 and other >= 0 and leeway >= 0 {
    result == not can_be_confused(count, other, leeway)
  }

  most_theft * count + leeway < least_theft * other
    or most_theft * other + leeway < least_theft * count
}

// A method is a list of groups to weigh. It's complete if, for any two suspects, one of its
// weighings is sure to clear one when the other is guilty.
pub spec fn is_complete(books: Books, method: [Filter]) -> Bool {
  every one in books.suspects {
    every other in books.suspects {
      one == other or any filter in method {
        not can_be_confused(
          books.count(filter, one),
          books.count(filter, other),
          books.leeway(filter),
        )
      }
    }
  }
}

pub fn check_method(books: Books, method: [Filter]) -> Bool {
  claim result == is_complete(books, method)

  counts: List<List<Int>> =
    books.suspects.map(suspect => method.map(filter => books.count(filter, suspect)))
  leeways = method.map(filter => books.leeway(filter))
  for i, one in books.suspects {
    for j, other in books.suspects {
      if one != other and not are_told_apart(counts[i], counts[j], leeways) { return false }
    }
  }

  true
}

fn are_told_apart(counts: [Int], others: [Int], leeways: [Weight]) -> Bool {
  for at, count in counts {
    if are_far_apart(count, others[at], leeways[at]) { return true }
  }

  false
}

// The player can tick each of the method's groups, and the desk will weigh them one after another.
pub spec fn is_playable(books: Books, method: [Filter]) -> Bool {
  every at, filter in method {
    is_tickable(books, filter)
      and books.has_sacks_in(filter)
      and every earlier in 0..at { not books.is_same_group(method[earlier], filter) }
  }
}

// The filter is just ticks, each beside a different name in the books.
pub spec fn is_tickable(books: Books, filter: Filter) -> Bool {
  filter.scope is :depot and every at, tick in filter.ticked {
    books.suspects.has(tick) and not filter.ticked[..at].has(tick)
  }
}

pub fn check_playable(books: Books, method: [Filter]) -> Bool {
  claim result == is_playable(books, method)

  for at, filter in method {
    if not check_tickable(books, filter) or books.group(filter).is_empty() { return false }
    if method[..at].any(earlier => books.selects_same(earlier, filter)) { return false }
  }

  true
}

fn check_tickable(books: Books, filter: Filter) -> Bool {
  claim result == is_tickable(books, filter)

  for at, tick in filter.ticked {
    if not books.suspects.has(tick) or filter.ticked[..at].has(tick) { return false }
  }

  filter.scope is :depot
}

// Whoever makes a complete method's weighings is left with just the culprit.
pub proof fn method_singles_out(
  books: Books,
  method: [Filter],
  weighings: [Weighing],
  culprit: Source,
) {
  require books.suspects.has(culprit),
    is_complete(books, method),
    explains_all(books, weighings, culprit)
  claim if are_weighings_of(weighings, method) { singles_out(books, weighings, culprit) }
}

pub spec fn are_weighings_of(weighings: [Weighing], method: [Filter]) -> Bool {
  weighings.size == method.size and every at, filter in method { weighings[at].filter == filter }
}

pub fn follow(method: [Filter], depot: Depot) -> List<Weighing> {
  claim result.size == method.size
  claim every at, filter in method {
    result[at].filter == filter and result[at].weight == depot.sum_of_sacks(filter)
  }

  // A complete method leaves the culprit, and nobody else.
  claim if is_complete(depot.books, method) {
    every suspect in depot.books.suspects {
      explains_all(depot.books, result, suspect) == (suspect == depot.culprit)
    }
  }

  // Each of the others is cleared by a single weighing.
  claim if is_complete(depot.books, method) {
    every suspect in depot.books.suspects {
      explains_each(depot.books, result, suspect) == (suspect == depot.culprit)
    }
  }

  weighings = method.map(filter => Weighing { filter, weight: depot.weigh(filter) })
  proof comparisons.culprit_explains(depot, weighings)
  weighings
}

// These weighings, without each that's sure to clear nobody after those that are kept. Once a
// single suspect is left, that's all the rest.
pub fn without_waste(books: Books, weighings: [Weighing]) -> List<Weighing> {
  proved require weighings.size <= most_weighings
  proved require any suspect in books.suspects { explains_all(books, weighings, suspect) }
  claim never panics
  claim result.size <= weighings.size and every step in result { weighings.has(step) }
  claim wastes_none(books, result)
  claim if is_playable(books, weighings.map(step => step.filter)) {
    is_playable(books, result.map(step => step.filter))
  }

  // It clears nobody new, and still clears each name that one of the weighings does by itself.
  claim every suspect in books.suspects {
    if explains_all(books, weighings, suspect) { explains_all(books, result, suspect) }
  }

  claim every suspect in books.suspects {
    if explains_all(books, result, suspect) { explains_each(books, weighings, suspect) }
  }

  var kept = List<Weighing>()
  for at, weighing in weighings {
    invariant kept.size <= at and every step in kept { weighings[..at].has(step) }
    invariant wastes_none(books, kept)
    invariant if is_playable(books, weighings.map(step => step.filter)) {
      is_playable(books, kept.map(step => step.filter))
    }

    invariant every suspect in books.suspects {
      if explains_all(books, weighings, suspect) {
        explains_all(books, kept + weighings[at..], suspect)
      }
    }

    invariant every suspect in books.suspects {
      if explains_all(books, kept, suspect) { explains_each(books, weighings[..at], suspect) }
    }

    proof keep_or_leave(books, kept, weighings[at..])
    prove weighings[at..][1..] == weighings[at + 1..]
    if not is_sure_to_clear_nobody(books, kept, weighing.filter) { kept.push(weighing) }
  }

  kept
}

// What follows for the suspects, whether the first of the remaining weighings is kept or left out.
proof fn keep_or_leave(books: Books, kept: [Weighing], rest: [Weighing]) {
  require not rest.is_empty(), kept.size + rest.size <= most_weighings

  spec all = kept + rest
  spec next = rest[0]
  claim every suspect in books.suspects {
    if explains_all(books, all, suspect) {
      explains_all(books, kept, suspect)
        and explains_all(books, kept + [next], suspect)
        and explains_all(books, kept + rest[1..], suspect)
    }
  } by {
    if explains_all(books, all, suspect) {
      comparisons.explains_fewer(books, all, suspect, kept.size)
      comparisons.explains_fewer(books, all, suspect, kept.size + 1)
      comparisons.explains_without(books, all, suspect, kept.size)
    }
  }

  claim every suspect in books.suspects {
    if explains_all(books, kept + [next], suspect) { explains_all(books, kept, suspect) }
  } by {
    if explains_all(books, kept + [next], suspect) {
      comparisons.explains_fewer(books, kept + [next], suspect, kept.size)
    }
  }

  // If it's sure to clear nobody, and it fits one suspect, then it fits them all.
  claim every one in books.suspects {
    every other in books.suspects {
      if no_reading_clears(books, kept, next.filter)
          and explains_all(books, all, one)
          and explains_all(books, kept, other) {
        is_explained(books, next.filter, other, next.weight)
      }
    }
  } by {
    if explains_all(books, all, one) and explains_all(books, kept, other) {
      keeps_both(books, kept, next.filter, one, other, next.weight)
    }
  }
}
