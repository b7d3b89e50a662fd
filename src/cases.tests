import ./audit { Verdict }
import ./books { Filter }
import ./evidence { suspects_left }

fn peek(take audit: Audit) -> Verdict {
  audit.accuse(:season(:spring))
  audit.verdict() else panic("an accusation closes the case")
}

test "a case can be dealt again, and the next one differs" {
  rank = each(Rank.all)
  expect deal(rank, 7) == deal(rank, 7)
  expect deal(rank, 7).books() != deal(rank, 8).books()
}

test "a case is won by making its method's weighings, and naming who is left" {
  set_time_limit(120s)
  var audit = deal(each(Rank.all), each(1, 2, 3, 4, 5, 6, 7, 8, 9999, Int.max_value()))
  var groups = List<List<Sack>>()
  for step in peek(audit).solution {
    group = audit.books().group(step.filter)
    expect not group.is_empty() and not groups.has(group)
    groups.push(group)
    audit.weigh(step.filter)
  }

  [culprit] = suspects_left(audit.books(), audit.weighings) else { panic("one suspect is left") }
  audit.accuse(culprit)
  expect audit.verdict()?.is_won == true
}

test "every suspect has sacks, and every receipt names only suspects" (seed: Int) {
  var rng = random.new(seed)
  books = write_books(each(Rank.all).breadth, edit rng)
  expect books.suspects.all(suspect => books.count(Filter {}, suspect) > 0)
  for sack in books.sacks {
    expect books.suspects.count(suspect => sack.receipt.names(suspect)) == 4
  }
}

test "any suspect may turn out to be guilty" {
  set_time_limit(120s)
  culprits = Set.of(List.filled_by(80, at => peek(deal(:apprentice, at + 1)).culprit))
  expect culprits == Set.of(deal(:apprentice, 1).books().suspects)
}
