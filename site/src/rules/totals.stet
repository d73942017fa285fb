// Adds a budget's errors upward.
//
// Groups never add up their own subtotals. Every figure is worked out afresh from the contributions
// beneath it, so how they're grouped can't matter, and a cause's errors meet wherever they are.
import ./budget { Budget }
import ./combining { Source, Tally, Term }
import ./corrections { Remainder }
import ./meaning
import ./proofs/sums
import ./units { Amount, Id, Nm }

// A contribution as it's seen from somewhere above it, with the part that the stages between leave.
pub data Feed { id: Id, source: Source, size: Amount, remainder: Remainder }

pub fn Feed.term(self) -> Term { @term_at(@size) }

pub fn Feed.is_corrected(self) -> Bool { @remainder < corrections.untouched }

// What would arrive if the contribution had another size.
pub fn Feed.term_at(self, size: Amount) -> Term {
  claim result == meaning.term(self, size)

  // A correction never makes an error larger, or changes its kind or its sign.
  claim result.source == @source and result.size <= size.units * 1000
  claim if @remainder == corrections.untouched { result.size == size.units * 1000 }

  Term { source: @source, size: size.units * @remainder / 1_000_000 }
}

// The contributions that make up a row's error, after its own correction and those inside it.
// A `top` of none is the whole machine.
pub fn feeds(budget: Budget, top: Id?) -> List<Feed> {
  claim result == meaning.feeds(budget, top)

  budget.rows.keys().filter_map(id => feed(budget, id, top))
}

pub fn feed(budget: Budget, id: Id, top: Id?) -> Feed? {
  claim result == meaning.feed(budget, id, top)

  row = try budget.rows.get(id)
  :contribution(it) = row.kind else return none
  stages = budget.corrections_in(try groups_passed(budget, id, top))
  remainder = corrections.remainder_after(stages, id, it.source)

  Feed { id, source: it.source, size: it.size, remainder }
}

// What's set aside for the groups in `top`.
pub fn feeds_beside(budget: Budget, set_aside: Map<Id, Amount>, top: Id?) -> List<Feed> {
  claim result == meaning.feeds_beside(budget, set_aside, top)

  set_aside.keys().filter_map(group => feed_beside(budget, group, set_aside[group], top))
}

// Nobody knows which error a group will spend this on. So it counts as a fixed one, which adds the
// most, and the stages above leave as much of it as they would of the least corrected.
pub fn feed_beside(budget: Budget, group: Id, size: Amount, top: Id?) -> Feed? {
  claim result == meaning.feed_beside(budget, group, size, top)

  if top == group { return none }
  stages = budget.corrections_in(try groups_passed(budget, group, top))
  var remainder = corrections.remainder_after(stages, group, :fixed)
  if remainder < corrections.untouched {
    for (id, source) in possible_errors(budget, group) {
      remainder = max(remainder, corrections.remainder_after(stages, id, source))
    }
  }

  Feed { id: group, source: :fixed, size, remainder }
}

// A group that has no contributions yet could come to have any kind of error.
fn possible_errors(budget: Budget, group: Id) -> List<(Id, Source)> {
  claim result == meaning.possible_errors(budget, group)

  own = feeds(budget, group).map(it => (it.id, it.source))

  if own.is_empty() { budget.sources(:plus).map(source => (group, source)) } else { own }
}

// The groups that a row's error passes through on its way out of `top`, if it's in there.
pub fn groups_passed(budget: Budget, id: Id, top: Id?) -> List<Id>? {
  if top == id { return List<Id>() }
  groups = budget.groups_above(id)
  last = top else return groups

  groups[..(try groups.find(last)) + 1]
}

pub fn tally(budget: Budget, top: Id?) -> Tally {
  claim meaning.is_tally(result, :signed, meaning.terms(budget, top), budget.causes.keys())

  terms = feeds(budget, top).map(it => it.term())
  prove terms == meaning.terms(budget, top)

  combining.tally(terms, budget.causes.keys())
}

// The error that a row hands upward.
pub fn error_of(budget: Budget, top: Id?) -> Nm {
  claim result.units == meaning.error(budget, top).ceil_div(1000)

  units.rounded_up(femtometers_of(budget, top))
}

pub fn femtometers_of(budget: Budget, top: Id?) -> Int {
  claim result == meaning.error(budget, top)

  whole = tally(budget, top)
  proof sums.tally_gives_error(whole, :signed, meaning.terms(budget, top), budget.causes.keys())

  whole.error()
}

pub fn overall_error(budget: Budget) -> Nm { error_of(budget, none) }
