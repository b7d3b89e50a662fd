// Searches for a complete method, from the books alone. It changes one tick at a time, and keeps
// each change that leaves no more pairs of suspects confused than before.
import random { Rng }
import ./books { Books, Filter, Stack, Weight }
import ./methods { are_far_apart, check_complete, check_playable, is_complete, is_playable }
import ./sources { Facet, Source }

// Dealing new books is quicker than searching for longer than this.
const attempts = 3000

// A group, how many of its sacks came through each suspect, and how much its drying could hide.
type Trial { filter: Filter, counts: List<Int>, leeway: Weight }

fn Trial.new(take filter: Filter, suspects: [Source], stacks: [Stack]) -> Trial {
  group = stacks.filter(stack => filter.admits(stack.receipt))
  counts = suspects.map(suspect => {
    group.sum(stack => if stack.receipt.names(suspect) { stack.sacks } else { 0 })
  })

  Trial { filter, counts, leeway: group.sum(stack => stack.leeway) }
}

fn confused_pairs(trials: [Trial], suspect_count: Size) -> Int {
  var pairs = 0
  for one in 0..suspect_count {
    for other in 0..one {
      if not trials.any(
        trial => are_far_apart(trial.counts[one], trial.counts[other], trial.leeway)
      ) {
        pairs += 1
      }
    }
  }

  pairs
}

// Puts the ticks in the order of the books, and drops those that change nothing.
fn tidied(filter: Filter, books: Books) -> Filter {
  var ticked = List<Source>()
  group = books.group(filter)
  for facet in Facet.all {
    later = filter.ticked.filter(tick => Int(tick.facet()) > Int(facet))
    others = Filter { ticked: later + copy ticked }
    if books.group(others) != group {
      ticked.append(books.suspects_in(facet).filter(suspect => books.count(filter, suspect) > 0))
    }
  }

  Filter { ticked }
}

fn search(books: Books, size: Size, edit rng: Rng) -> List<Filter> {
  stacks = books.stacks(Filter {})
  everything = Trial.new(Filter { ticked: books.suspects }, books.suspects, stacks)
  var trials = List.filled(size, everything)
  var confused = confused_pairs(trials, books.suspects.size)
  for _ in 0..attempts {
    if confused == 0 { break }
    at = rng.below(size)
    var filter = copy trials[at].filter
    filter.toggle(books.suspects[rng.below(books.suspects.size)])
    before = replace(edit trials[at], Trial.new(filter, books.suspects, stacks))
    now_confused = confused_pairs(trials, books.suspects.size)
    if now_confused <= confused { confused = now_confused } else { trials[at] = before }
  }

  var method = List<Filter>()
  for trial in trials {
    // The player can't weigh an empty group, or the same one twice, and would learn nothing by it.
    group = books.group(trial.filter)
    is_new = not group.is_empty() and method.all(earlier => books.group(earlier) != group)
    if is_new { method.push(tidied(trial.filter, books)) }
  }

  method
}

// Returns none if the search gives up.
pub fn find_method(books: Books, allowance: Size, edit rng: Rng) -> List<Filter>? {
  require allowance > 0, not books.suspects.is_empty()
  claim if result is some(method) {
    method.size <= allowance and is_complete(books, method) and is_playable(books, method)
  }

  method = search(books, allowance, edit rng)
  if method.size > allowance or not check_complete(books, method) { return none }
  if check_playable(books, method) { method } else { none }
}
