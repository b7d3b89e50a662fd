import ./cases { Rank }

test "the walkthrough wins a dealt case" (number: cases.CaseNumber) {
  set_time_limit(120s)
  var desk = Desk.new(:apprentice, number)
  play(edit desk)
  expect desk.audit.verdict()?.is_won == true
}

test "the cursor reaches every name, at every rank" {
  var desk = Desk.new(each(Rank.all), 3)
  for name in desk.books().suspects.reversed() {
    move_to(edit desk, name)
    expect desk.name_at_cursor() == name
  }
}
