// A method is a list of groups to weigh, chosen from the books alone. A case is only dealt with one
// that's complete and playable. Claims state those rules by the spec functions `is_complete` and
// `is_playable`, and the game decides them by `check_complete` and `check_playable`. Each pair is
// written separately, so that one slip can't change both.
part proofs/methods

import ./books { Books, Filter, Weight }
import ./comparisons
import ./depot { Depot, least_theft, most_theft }
import ./evidence { explains_all, singles_out }
import ./sources { Source }
import ./weighing { Weighing, explains_each }

// For any two suspects, one of the weighings is sure to clear one when the other is guilty.
pub spec fn is_complete(books: Books, method: [Filter]) -> Bool {
  every one in books.suspects {
    every other in books.suspects {
      one == other or any filter in method {
        not can_be_confused(
          books.count(filter, one),
          books.count(filter, other),
          books.leeway(filter),
        )
      }
    }
  }
}

pub fn check_complete(books: Books, method: [Filter]) -> Bool {
  claim result == is_complete(books, method)

  counts: List<List<Int>> =
    books.suspects.map(suspect => method.map(filter => books.count(filter, suspect)))
  leeways = method.map(filter => books.leeway(filter))
  for i, one in books.suspects {
    for j, other in books.suspects {
      if one != other and not are_told_apart(counts[i], counts[j], leeways) { return false }
    }
  }

  true
}

fn are_told_apart(counts: [Int], others: [Int], leeways: [Weight]) -> Bool {
  for at, count in counts {
    if are_far_apart(count, others[at], leeways[at]) { return true }
  }

  false
}

// Whether some reading could be caused by either number of robbed sacks, in a group whose drying
// has this much leeway.
spec fn can_be_confused(count: Int, other: Int, leeway: Int) -> Bool {
  least_theft * max(count, other) <= most_theft * min(count, other) + leeway
}

pub fn are_far_apart(count: Int, other: Int, leeway: Weight) -> Bool {
  claim if count >= 0 and other >= 0 and leeway >= 0 {
    result == not can_be_confused(count, other, leeway)
  }

  most_theft * count + leeway < least_theft * other
    or most_theft * other + leeway < least_theft * count
}

// The player can tick each of the method's groups, and the desk will weigh them one after another.
pub spec fn is_playable(books: Books, method: [Filter]) -> Bool {
  every at, filter in method {
    is_tickable(books, filter)
      and books.has_sacks_in(filter)
      and every earlier in 0..at { not books.is_same_group(method[earlier], filter) }
  }
}

pub fn check_playable(books: Books, method: [Filter]) -> Bool {
  claim result == is_playable(books, method)

  for at, filter in method {
    if not check_tickable(books, filter) or books.group(filter).is_empty() { return false }
    if method[..at].any(earlier => books.selects_same(earlier, filter)) { return false }
  }

  true
}

// The filter is just ticks, each beside a different name in the books.
pub spec fn is_tickable(books: Books, filter: Filter) -> Bool {
  filter.scope is :depot and every at, tick in filter.ticked {
    books.suspects.has(tick) and not filter.ticked[..at].has(tick)
  }
}

fn check_tickable(books: Books, filter: Filter) -> Bool {
  claim result == is_tickable(books, filter)

  for at, tick in filter.ticked {
    if not books.suspects.has(tick) or filter.ticked[..at].has(tick) { return false }
  }

  filter.scope is :depot
}

pub spec fn are_weighings_of(weighings: [Weighing], method: [Filter]) -> Bool {
  weighings.size == method.size and every at, filter in method { weighings[at].filter == filter }
}

// Weighs each of the method's groups.
pub fn follow(method: [Filter], depot: Depot) -> List<Weighing> {
  claim result.size == method.size
  claim every at, filter in method {
    result[at].filter == filter and result[at].weight == depot.sum_of_sacks(filter)
  }

  // A complete method leaves the culprit, and nobody else.
  claim if is_complete(depot.books, method) {
    every suspect in depot.books.suspects {
      explains_all(depot.books, result, suspect) == (suspect == depot.culprit)
    }
  }

  // Each of the others is cleared by a single weighing.
  claim if is_complete(depot.books, method) {
    every suspect in depot.books.suspects {
      explains_each(depot.books, result, suspect) == (suspect == depot.culprit)
    }
  }

  weighings = method.map(filter => Weighing { filter, weight: depot.weigh(filter) })
  proof comparisons.culprit_explains(depot, weighings)
  weighings
}
