// Why a complete method solves its case.
part of methods

// Whoever makes a complete method's weighings is left with just the culprit.
pub proof fn method_singles_out(
  books: Books,
  method: [Filter],
  weighings: [Weighing],
  culprit: Source,
) {
  require books.suspects.has(culprit),
    is_complete(books, method),
    explains_all(books, weighings, culprit)
  claim if are_weighings_of(weighings, method) { singles_out(books, weighings, culprit) }
}
