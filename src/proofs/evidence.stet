// A step in proving when a further weighing is sure to clear nobody.
part of evidence

// What no_reading_clears says of one reading and two suspects.
pub proof fn keeps_both(
  books: Books,
  weighings: [Weighing],
  filter: Filter,
  one: Source,
  other: Source,
  weight: Weight,
) {
  require weighings.size < most_weighings, Int.min_value() <= weight <= Int.max_value()
  require books.suspects.has(one), books.suspects.has(other)
  require explains_all(books, weighings, one), explains_all(books, weighings, other)
  claim shortage_of(books, filter, weight) == shortage_of(books, filter, 0) - weight
  claim if no_reading_clears(books, weighings, filter) {
    explains_all(books, weighings + [Weighing { filter, weight }], one)
      == explains_all(books, weighings + [Weighing { filter, weight }], other)
  }
}
