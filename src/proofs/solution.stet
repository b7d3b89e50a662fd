// Why trimming a method's weighings loses nothing.
part of solution

// What follows for the suspects, whether the first of the remaining weighings is kept or left out.
proof fn keep_or_leave(books: Books, kept: [Weighing], rest: [Weighing]) {
  require not rest.is_empty(), kept.size + rest.size <= most_weighings

  spec all = kept + rest
  spec next = rest[0]
  claim every suspect in books.suspects {
    if explains_all(books, all, suspect) {
      explains_all(books, kept, suspect)
        and explains_all(books, kept + [next], suspect)
        and explains_all(books, kept + rest[1..], suspect)
    }
  } by {
    if explains_all(books, all, suspect) {
      comparisons.explains_fewer(books, all, suspect, kept.size)
      comparisons.explains_fewer(books, all, suspect, kept.size + 1)
      comparisons.explains_without(books, all, suspect, kept.size)
    }
  }

  claim every suspect in books.suspects {
    if explains_all(books, kept + [next], suspect) { explains_all(books, kept, suspect) }
  } by {
    if explains_all(books, kept + [next], suspect) {
      comparisons.explains_fewer(books, kept + [next], suspect, kept.size)
    }
  }

  // If it's sure to clear nobody, and it fits one suspect, then it fits them all.
  claim every one in books.suspects {
    every other in books.suspects {
      if no_reading_clears(books, kept, next.filter)
          and explains_all(books, all, one)
          and explains_all(books, kept, other) {
        is_explained(books, next.filter, other, next.weight)
      }
    }
  } by {
    if explains_all(books, all, one) and explains_all(books, kept, other) {
      evidence.keeps_both(books, kept, next.filter, one, other, next.weight)
    }
  }
}
