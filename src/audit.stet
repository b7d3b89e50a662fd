// One case as it's played: the weighings that have been spent, and the accusation that ends it.
// The depot is private, so the rest of the program can only learn about it from the scales.
part proofs/audit

import ./books { Books, Filter }
import ./comparisons
import ./depot { Depot, Losses }
import ./evidence { explains_all, singles_out, suspects_left }
import ./methods { follow, is_complete, is_playable }
import ./sources { Source }
import ./weighing { Weighing, explains_each }

pub type Audit {
  depot: Depot,
  method: List<Filter>,
  pub readonly allowance: Size,
  pub readonly weighings: List<Weighing> = [],
  pub readonly accused: Source? = none,
}
  claim @depot.books.is_well_listed()
  // The case can be solved within its allowance.
  claim @method.size <= @allowance and is_complete(@depot.books, @method)
  claim is_playable(@depot.books, @method)
  claim @weighings.size <= @allowance
  claim every weighing in @weighings { weighing.weight == @depot.sum_of_sacks(weighing.filter) }
  // The evidence never clears the culprit.
  claim explains_all(@depot.books, @weighings, @depot.culprit)
  // The sacks, the culprit, the method and the allowance never change.
  claim every method { @is_same_case(old self) }

// `already_weighed` has the earlier weighing's place in the list, from 0.
pub type Refusal = no_sacks | case_closed | already_weighed(Size) | no_weighings_left

// What the player is told once the case is closed.
pub data Verdict { accused: Source, culprit: Source, is_won: Bool }

pub fn Audit.new(take depot: Depot, take method: List<Filter>, allowance: Size) -> Audit {
  proved require method.size <= allowance and is_complete(depot.books, method)
  proved require is_playable(depot.books, method) and depot.books.is_well_listed()
  claim result.allowance == allowance and result.weighings.is_empty() and result.accused is none

  proof comparisons.culprit_explains(depot, [])
  Audit { depot, method, allowance }
}

// Claims in other modules can speak of the depot through these, but code can't call them.
pub spec fn Audit.is_same_case(self, other: Audit) -> Bool {
  @depot == other.depot and @method == other.method and @allowance == other.allowance
}

// It's the same case, and no weighing or accusation has been taken back.
pub spec fn Audit.carries_on(self, earlier: Audit) -> Bool {
  @is_same_case(earlier)
    and earlier.weighings.is_prefix_of(@weighings)
    and (earlier.accused is none or @accused == earlier.accused)
}

pub spec fn Audit.culprit(self) -> Source { @depot.culprit }

pub spec fn Audit.sum_of_sacks(self, filter: Filter) -> Int { @depot.sum_of_sacks(filter) }

pub spec fn Audit.are_thefts_within(self, limit: Int) -> Bool { @depot.are_thefts_within(limit) }

pub fn Audit.books(self) -> read Books { @depot.books }

// This says nothing about the culprit, since it's found from the books alone.
pub fn Audit.method(self) -> [Filter] { @method }

// The names that the player's own weighings haven't cleared.
pub fn Audit.suspects_left(self) -> List<Source> {
  claim never panics
  claim result.has(@depot.culprit)
  claim if methods.are_weighings_of(@weighings, @method) { result == [@depot.culprit] }

  proof methods.method_singles_out(@depot.books, @method, @weighings, @depot.culprit)
  suspects_left(@depot.books, @weighings)
}

pub fn Audit.weighings_left(self) -> Size { @allowance - @weighings.size }

// Weighing no sacks, or the same ones again, is refused too, so that a slip doesn't cost a
// weighing.
pub spec fn Audit.can_weigh(self, filter: Filter) -> Bool {
  @accused is none
    and @weighings.size < @allowance
    and @books().has_sacks_in(filter)
    and every earlier in @weighings { not @books().is_same_group(earlier.filter, filter) }
}

// Why the group can't be weighed, if it can't. Where there are several reasons, the player is told
// the first.
pub fn Audit.refusal(self, filter: Filter) -> Refusal? {
  claim (result is none) == @can_weigh(filter)

  if @books().group(filter).is_empty() { return :no_sacks }
  if @accused is not none { return :case_closed }
  same = @weighings.find_where(earlier => @books().selects_same(earlier.filter, filter))
  if same is some(at) { return :already_weighed(at) }
  if @weighings_left() == 0 { return :no_weighings_left }
  none
}

pub fn Audit.weigh(edit self, take filter: Filter) {
  claim succeeds == (old self).can_weigh(old filter)
  claim if fails {
    self == old self
  } else {
    @weighings.size == old @weighings.size + 1
      and @weighings[..@weighings.size - 1] == old @weighings
      and @weighings[@weighings.size - 1].filter == old filter
  }

  claim @accused == old @accused

  if @refusal(filter) is some(refusal) { fail refusal }
  @weighings.push(Weighing { filter, weight: @depot.weigh(filter) })
  proof comparisons.culprit_explains(@depot, @weighings)
}

// Only the first accusation counts.
pub fn Audit.accuse(edit self, suspect: Source) {
  claim @accused == (old @accused else suspect)
  claim @weighings == old @weighings

  if @accused is none { @accused = suspect }
}

pub fn Audit.verdict(self) -> Verdict? {
  claim (result is none) == (@accused is none)
  claim if result is some(verdict) {
    verdict.is_won == (@accused == @depot.culprit)
      and verdict.accused == @accused
      and verdict.culprit == @depot.culprit
  }

  accused = try @accused
  culprit = @depot.culprit
  Verdict { accused, culprit, is_won: accused == culprit }
}

// What the scales would say of each of the method's groups, once the case is closed. Some of these
// weighings may be wasted on this culprit, so they aren't yet the model solution.
pub fn Audit.method_weighings(self) -> List<Weighing>? {
  claim (result is none) == (@accused is none)
  claim if result is some(steps) {
    steps.size <= @allowance
      and singles_out(@depot.books, steps, @depot.culprit)
      and every step in steps { step.weight == @depot.sum_of_sacks(step.filter) }
  }

  // The player could make those weighings, and each innocent name is cleared by a single one.
  claim if result is some(steps) {
    is_playable(@depot.books, steps.map(step => step.filter))
      and every name in @depot.books.suspects {
        explains_each(@depot.books, steps, name) == (name == @depot.culprit)
      }
  }

  if @accused is none { none } else { follow(@method, @depot) }
}

// How much of a group's loss was drying and how much was theft, once the case is closed.
pub fn Audit.true_losses(self, filter: Filter) -> Losses? {
  claim (result is none) == (@accused is none)
  claim if result is some(truth) {
    truth.theft == @depot.sum_of_thefts(filter)
      and truth.drying + truth.theft == @depot.books.booked(filter) - @depot.sum_of_sacks(filter)
  }

  // Damp never frames anyone: whenever the group is weighed, the truth is within the clerk's
  // ranges.
  claim every weighing: Weighing {
    if result is some(truth)
        and weighing.filter == filter
        and weighing.weight == @depot.sum_of_sacks(filter) {
      figures = weighing.figures(@depot.books)
      figures.short.least <= truth.theft <= figures.short.most
        and figures.drying.least <= truth.drying <= figures.drying.most
    }
  }

  if @accused is none { none } else { @depot.losses(filter) }
}

pub const most_stars = 3

// Tells a proof from a guess, by what the player's own weighings showed.
pub fn Audit.stars(self) -> Int {
  claim 0 <= result <= 3
  claim (result >= 1) == (@accused == @depot.culprit)
  claim (result >= 2) == (result >= 1 and singles_out(@depot.books, @weighings, @depot.culprit))
  claim (result == 3) == (result >= 2 and @weighings.size < @allowance)

  if @accused != @depot.culprit { return 0 }
  if @suspects_left().size > 1 { return 1 }
  if @weighings_left() == 0 { 2 } else { most_stars }
}
