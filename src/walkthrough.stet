// Solves any case with only the moves that the keys make. The game never calls this. It's here to
// be proved, since a case that's solvable on paper might not be at the desk.
import ./books { Filter }
import ./desk { Desk }
import ./methods { is_tickable }
import ./sources { Facet, Source }

// How many steps forward it is from one place to another, wrapping around at `size`.
spec fn distance(from: Int, to: Int, size: Int) -> Int {
  if from <= to { to - from } else { to + size - from }
}

// Presses Right and then Down, until the cursor is on the name.
pub fn move_to(edit desk: Desk, name: Source) {
  require desk.books().suspects.has(name)
  claim terminates
  claim never panics
  claim desk.name_at_cursor() == name
  claim desk.audit == old desk.audit and desk.filter == old desk.filter

  column = Int(name.facet())
  while desk.column != column {
    decreases distance(desk.column, column, Facet.all.size)

    desk.move_cursor(1, 0)
  }

  row = desk.names_in_column().find(name) else panic("a suspect is in its facet's column")
  while desk.row != row {
    invariant desk.column == column
    decreases distance(desk.row, row, desk.names_in_column().size)

    desk.move_cursor(0, 1)
  }
}

// Clears the ticks, and then ticks each of the filter's names.
pub fn select(edit desk: Desk, filter: Filter) {
  proved require is_tickable(desk.books(), filter)
  claim desk.filter == filter and desk.audit == old desk.audit

  desk.clear_ticks()
  for at, name in filter.ticked {
    invariant desk.filter.ticked == filter.ticked[..at] and desk.filter.scope is :depot

    move_to(edit desk, name)
    desk.toggle_tick()
  }
}

// Weighs each group of the method, warning or not, and accuses the one name that the weighings
// haven't cleared.
pub fn play(edit desk: Desk) {
  require desk.audit.weighings.is_empty() and not desk.is_closed()
  claim terminates
  claim never panics
  claim desk.audit.accused == (old desk.audit).culprit()

  method = copy desk.audit.method()
  for at, filter in method {
    invariant desk.audit.weighings.size == at
    invariant every done in 0..at { desk.audit.weighings[done].filter == method[done] }

    select(edit desk, filter)
    desk.weigh()
    if desk.is_warning() { desk.weigh() }
  }

  [name] = desk.audit.suspects_left() else { panic("one suspect is left") }
  move_to(edit desk, name)
  desk.accuse(desk.name_at_cursor())
}

// Copies a closed case's model solution in a fresh game of that case. There's only one w for each
// weighing, so a warning or a refusal would leave that weighing out of the notebook.
pub fn replay(edit desk: Desk, closed: Desk) {
  proved require closed.is_showing_solution() and desk.audit.is_same_case(closed.audit)
  require desk.audit.weighings.is_empty() and not desk.is_closed() and not desk.is_warning()
  claim never panics
  claim desk.audit.weighings == closed.weighings()
  claim desk.audit.suspects_left() == [closed.audit.culprit()]

  steps = closed.weighings()
  for at, step in steps {
    invariant desk.audit.weighings == steps[..at]

    select(edit desk, step.filter)
    desk.weigh()
  }
}
