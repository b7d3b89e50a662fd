// The model solution that the player can see once a case is closed. It's the method's weighings,
// trimmed of those that this culprit makes pointless.
part proofs/solution

import ./audit { Audit }
import ./books { Books }
import ./comparisons { most_weighings }
import ./depot { is_explained }
import ./evidence { explains_all, is_sure_to_clear_nobody, no_reading_clears, singles_out }
import ./methods { is_playable }
import ./weighing { Weighing, explains_each }

// They're true weighings that stop as soon as just the culprit is left. Whoever copies them can
// tick and weigh each group, and could learn from each.
pub spec fn is_model_of(steps: [Weighing], audit: Audit) -> Bool {
  steps.size <= audit.allowance
    and (every step in steps { step.weight == audit.sum_of_sacks(step.filter) })
    and singles_out(audit.books(), steps, audit.culprit())
    and (steps.is_empty()
      or not singles_out(audit.books(), steps[..steps.size - 1], audit.culprit()))
    and is_playable(audit.books(), steps.map(step => step.filter))
    and wastes_none(audit.books(), steps)
}

// Each weighing could have cleared a name, given those before it.
spec fn wastes_none(books: Books, weighings: [Weighing]) -> Bool {
  every at, weighing in weighings {
    not no_reading_clears(books, weighings[..at], weighing.filter)
  }
}

// Returns none while the case is open.
pub fn model_of(audit: Audit) -> List<Weighing>? {
  proved require audit.allowance <= most_weighings
  claim (result is none) == (audit.accused is none)
  claim if result is some(steps) { is_model_of(steps, audit) }

  without_waste(audit.books(), try audit.method_weighings())
}

// These weighings, without each that's sure to clear nobody after those that are kept. Once a
// single suspect is left, that's all the rest.
fn without_waste(books: Books, weighings: [Weighing]) -> List<Weighing> {
  proved require weighings.size <= most_weighings
  proved require any suspect in books.suspects { explains_all(books, weighings, suspect) }
  claim never panics
  claim result.size <= weighings.size and every step in result { weighings.has(step) }
  claim wastes_none(books, result)
  claim if is_playable(books, weighings.map(step => step.filter)) {
    is_playable(books, result.map(step => step.filter))
  }

  // It clears nobody new, and still clears each name that one of the weighings does by itself.
  claim every suspect in books.suspects {
    if explains_all(books, weighings, suspect) { explains_all(books, result, suspect) }
  }

  claim every suspect in books.suspects {
    if explains_all(books, result, suspect) { explains_each(books, weighings, suspect) }
  }

  var kept = List<Weighing>()
  for at, weighing in weighings {
    invariant kept.size <= at and every step in kept { weighings[..at].has(step) }
    invariant wastes_none(books, kept)
    invariant if is_playable(books, weighings.map(step => step.filter)) {
      is_playable(books, kept.map(step => step.filter))
    }

    invariant every suspect in books.suspects {
      if explains_all(books, weighings, suspect) {
        explains_all(books, kept + weighings[at..], suspect)
      }
    }

    invariant every suspect in books.suspects {
      if explains_all(books, kept, suspect) { explains_each(books, weighings[..at], suspect) }
    }

    proof keep_or_leave(books, kept, weighings[at..])
    prove weighings[at..][1..] == weighings[at + 1..]
    if not is_sure_to_clear_nobody(books, kept, weighing.filter) { kept.push(weighing) }
  }

  kept
}
