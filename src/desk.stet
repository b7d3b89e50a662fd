// The auditor's desk: a case, what's selected in its books, and what the player can do there.
import ./audit { Audit, Refusal }
import ./books { Books, Filter }
import ./cases { CaseNumber, Rank }
import ./evidence { explains_all, is_sure_to_clear_nobody, no_reading_clears, suspects_left }
import ./solution { is_model_of, model_of }
import ./sources { Facet, Source }
import ./weighing { Weighing }

pub type Dialog = rules | drying_table | accusing(Source) | verdict | leaving

// Why the last key didn't do its job.
pub type Remark = refusal(Refusal) | warning | clerk_is_striking

pub type Desk {
  pub readonly rank: Rank,
  pub readonly number: CaseNumber,
  pub readonly audit: Audit,
  pub readonly filter: Filter = Filter {},
  pub dialog: Dialog? = none,
  pub readonly remark: Remark? = none,
  // The model solution, while the notebook has it. It's too slow to work out on every redraw.
  solution: List<Weighing>? = none,
  // The names that the player has struck out by hand.
  pencilled: List<Source> = [],
  // Whether the books are open at the receipts, and not at the names.
  pub readonly is_at_receipts: Bool = false,
  // The cursor's place among the stacks, or among the sacks of one stack.
  pub receipt_row: Size = 0,
  // The cursor's place among the names.
  pub readonly column: Size = 0,
  pub readonly row: Size = 0,
}
  // The cursor is always on a name.
  claim @column < Facet.all.size and @row < @audit.books().suspects_in(Facet.all[@column]).size
  claim @audit.allowance == @rank.allowance
  claim if @solution is some(steps) { @audit.accused is not none and is_model_of(steps, @audit) }
  // Whatever the player does, it's the same case, and no weighing or accusation is taken back.
  claim every method { @audit.carries_on(old @audit) }

pub fn Desk.new(rank: Rank, number: CaseNumber) -> Desk {
  claim result.rank == rank and result.number == number
  claim result.audit.weighings.is_empty() and result.audit.accused is none

  Desk { rank, number, audit: cases.deal(rank, number) }
}

pub fn Desk.books(self) -> read Books { @audit.books() }

pub fn Desk.is_closed(self) -> Bool { @audit.accused is not none }

// Once the case is closed, there's a clerk at every rank.
pub fn Desk.is_drying_worked_out(self) -> Bool { @rank.is_drying_worked_out or @is_closed() }

pub fn Desk.are_names_struck(self) -> Bool { @rank.are_names_struck or @is_closed() }

pub fn Desk.is_showing_solution(self) -> Bool { @solution is not none }

// The weighings in the notebook.
pub fn Desk.weighings(self) -> List<Weighing> {
  claim never panics
  claim if @is_showing_solution() {
    is_model_of(result, @audit)
  } else {
    result == @audit.weighings
  }

  claim result.size <= @audit.allowance and explains_all(@books(), result, @audit.culprit())
  claim every weighing in result { weighing.weight == @audit.sum_of_sacks(weighing.filter) }

  @solution else @audit.weighings
}

pub fn Desk.names_in_column(self) -> List<Source> { @books().suspects_in(Facet.all[@column]) }

pub fn Desk.name_at_cursor(self) -> Source {
  claim never panics
  claim @books().suspects.has(result)

  @names_in_column()[@row]
}

// The cursor wraps around at the edges.
pub fn Desk.move_cursor(edit self, columns: Int, rows: Int) {
  claim @audit == old @audit

  column = (@column + columns).floor_mod(Facet.all.size)
  height = @books().suspects_in(Facet.all[column]).size
  @column = column
  @row = (min(@row, height - 1) + rows).floor_mod(height)
}

pub fn Desk.toggle_tick(edit self) {
  claim @audit == old @audit

  @filter.toggle(@name_at_cursor())
  @filter.scope = :depot
  @receipt_row = 0
}

pub fn Desk.clear_ticks(edit self) {
  claim @audit == old @audit

  @filter = Filter {}
  @receipt_row = 0
}

pub fn Desk.turn_page(edit self) {
  claim @audit == old @audit

  @is_at_receipts = not @is_at_receipts
}

// Narrows the group to the stack or the sack at the cursor.
pub fn Desk.drill_in(edit self) {
  claim @audit == old @audit

  if @filter.scope is :depot {
    stack = @books().stacks(@filter).get(@receipt_row) else return
    @filter.scope = :stack(stack.receipt.stack)
  } else {
    sack = @books().group(@filter).get(@receipt_row) else return
    @filter.scope = :sack(sack.receipt.stack, sack.number)
  }

  @receipt_row = 0
}

// Widens the group by one level, and leaves the cursor on what was open.
pub fn Desk.drill_out(edit self) {
  claim @audit == old @audit

  match @filter.scope {
    :depot => @is_at_receipts = false
    :stack(number) => {
      @filter.scope = :depot
      row = @books().stacks(@filter).find_where(stack => stack.receipt.stack == number)
      @receipt_row = row else panic("an open stack is one that the ticks select")
    }
    :sack(stack, number) => {
      @filter.scope = :stack(stack)
      @receipt_row = number - 1
    }
  }
}

// Where the selected sacks are in the notebook, by whatever ticks they were selected then.
pub fn Desk.find_selection(self) -> Size? {
  @weighings().find_where(weighing => @books().selects_same(weighing.filter, @filter))
}

// Whether the clerk has just held up a weighing, which the next w makes anyway.
pub fn Desk.is_warning(self) -> Bool { @remark is some(:warning) }

pub fn Desk.drop_remark(edit self) {
  claim @audit == old @audit

  @remark = none
}

// The clerk warns once, and then gives way.
fn Desk.is_warning_due(self) -> Bool {
  proved require @audit.can_weigh(@filter)

  @rank.is_warning_given
    and not @is_warning()
    and is_sure_to_clear_nobody(@books(), @audit.weighings, @filter)
}

pub fn Desk.weigh(edit self) {
  // It weighs just what's selected, or else it costs nothing and the player is told why.
  claim if @is_warning() {
    @audit == old @audit
  } else if (old @audit).can_weigh(@filter) {
    @audit.weighings.size == old @audit.weighings.size + 1
      and @audit.weighings.last() is some(newest)
      and newest.filter == @filter
      and newest.weight == @audit.sum_of_sacks(@filter)
  } else {
    @audit == old @audit and @remark is some(:refusal(_))
  }

  // The warning goes by the books and the notebook alone, so it tells the player nothing new.
  claim @is_warning()
    == ((old @audit).can_weigh(@filter)
      and @rank is not :inspector
      and not (old self).is_warning()
      and no_reading_clears(@books(), old @audit.weighings, @filter))

  // A weighing that would clear a name is never held up.
  claim every held_up: Weighing {
    every name in @books().suspects {
      if @is_warning()
          and held_up.filter == @filter
          and held_up.weight == @audit.sum_of_sacks(@filter)
          and explains_all(@books(), @audit.weighings, name) {
        explains_all(@books(), @audit.weighings + [held_up], name)
      }
    }
  } by {
    audit.keeps_suspect(@audit, held_up, name)
  }

  claim @filter == old @filter
  claim @audit.allowance == old @audit.allowance and @audit.accused == old @audit.accused
  claim @audit == old @audit or @audit.weighings.size == old @audit.weighings.size + 1

  if @audit.refusal(@filter) is some(refusal) {
    @remark = :refusal(refusal)
  } else if @is_warning_due() {
    @remark = :warning
  } else {
    @remark = none
    @audit.weigh(@filter) catch _ { panic("the audit had no reason to refuse") }
  }
}

// Selects a group at one stroke, as when the player goes back to an earlier weighing.
pub fn Desk.select(edit self, take filter: Filter) {
  claim @audit == old @audit

  @filter = filter
  @receipt_row = 0
}

// The clerk strikes out every name that the weighings clear. Without a clerk, the player does it.
pub fn Desk.struck_names(self) -> List<Source> {
  claim if @are_names_struck() { not result.has(@audit.culprit()) }
  claim if @are_names_struck() {
    every name in @books().suspects {
      result.has(name) == not explains_all(@books(), @weighings(), name)
    }
  }

  if not @are_names_struck() { return @pencilled }
  left = suspects_left(@books(), @weighings())
  @books().suspects.filter(name => not left.has(name))
}

pub fn Desk.toggle_strike(edit self) {
  claim @audit == old @audit

  name = @name_at_cursor()
  if @are_names_struck() {
    @remark = :clerk_is_striking
  } else if @pencilled.find(name) is some(at) {
    _ = @pencilled.remove(at)
  } else {
    @pencilled.push(name)
  }
}

pub fn Desk.accuse(edit self, suspect: Source) {
  claim @audit.accused == (old @audit.accused else suspect) and @dialog == :verdict
  claim @audit.weighings == old @audit.weighings

  @audit.accuse(suspect)
  @dialog = :verdict
}

pub fn Desk.toggle_solution(edit self) {
  claim @audit == old @audit

  @solution = if @solution is none { model_of(@audit) } else { none }
  if @weighings().first() is some(first) { @select(first.filter) }
}
