import ./samples { small_books, ticking }

test "it finds a method when there are enough weighings" {
  var rng = random.new(each(0..10))
  expect find_method(small_books(), 3, edit rng) is not none
}

test "it finds a method in a damp year too" {
  var rng = random.new(each(0..10))
  expect find_method(small_books(:damp), 4, edit rng) is not none
}

test "it gives up when there are too few" {
  var rng = random.new(1)
  expect find_method(small_books(), 1, edit rng) is none
}

test "it gives up when two suspects handled exactly the same sacks" {
  var rng = random.new(1), twins = small_books()
  twins.sacks.retain(sack => sack.receipt.stack != 2)  // North now holds just spring's grain.
  expect find_method(twins, 5, edit rng) is none
}

test "tidying drops ticks that change nothing" {
  untidy = ticking([:shed(:river), :season(:spring), :shed(:north)])
  expect tidied(untidy, small_books()) == ticking([:season(:spring)])
}

test "tidying keeps a group that has any sacks" (choices: [Bool; 8]) {
  var filter = Filter {}
  for at, suspect in small_books().suspects {
    if choices[at] { filter.toggle(suspect) }
  }

  group = small_books().group(filter)
  expect group.is_empty() or small_books().group(tidied(filter, small_books())) == group
}
