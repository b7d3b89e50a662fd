import ./samples { audit_of, robbed_depot, small_books, small_method }

fn stack(number: Size) -> Filter { Filter { scope: :stack(number) } }

// Birch takes 1.5 kg from each sack, and there are four weighings.
fn small_audit() -> Audit {
  audit_of(robbed_depot(small_books(), :supplier(:birch), [1_50; 7]), small_method())
}

test "the whole allowance can be spent, and no more" {
  var audit = small_audit()
  for number in 1..=4 { audit.weigh(stack(number)) }
  expect audit.weighings.map(weighing => weighing.weight) == [94_00, 43_05, 153_45, 48_00]
  expect audit.weigh(Filter {}) fails :no_weighings_left
}

test "no sacks, or the same ones again, are refused and cost nothing" {
  var audit = small_audit()
  for number in 1..=2 { audit.weigh(stack(number)) }
  expect audit.weigh(stack(5)) fails :no_sacks
  expect audit.weigh(small_method()[1]) fails :already_weighed(1)
  expect audit.weighings_left() == 2
}

test "the case can still be won after the last weighing" {
  var audit = small_audit()
  for number in 1..=4 { audit.weigh(stack(number)) }
  expect audit.verdict() is none
  audit.accuse(:supplier(:birch))
  expect audit.verdict()?.is_won == true
}

test "a wrong accusation closes the case for good" {
  var audit = small_audit()
  audit.accuse(:season(:spring))
  audit.accuse(:supplier(:birch))
  expect audit.weigh(Filter {}) fails :case_closed
  verdict = audit.verdict() else panic("the case is closed")
  expect not verdict.is_won and verdict.culprit == :supplier(:birch)
  steps = audit.method_weighings() else panic("the case is closed")
  expect suspects_left(audit.books(), steps) == [verdict.culprit]
}

test "the stars go by what was proved, and what was left to spare" {
  // Stacks 2 and 4 are short, and only Birch and Winter handled both. Stack 3 then clears Winter.
  (weighed, accused, stars) = each(
    (0, Source.supplier(:birch), 1),
    (2, Source.supplier(:birch), 1),
    (3, Source.supplier(:birch), 3),
    (4, Source.supplier(:birch), 2),
    (2, Source.season(:winter), 0),
    (3, Source.season(:winter), 0),
  )

  var audit = small_audit()
  for number in [2, 4, 3, 1][..weighed] { audit.weigh(stack(number)) }
  expect audit.stars() == 0
  audit.accuse(accused)
  expect audit.stars() == stars
}
