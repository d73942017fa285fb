// What each figure means, for claims to refer to. None of this runs, and it calls none of the code
// that it judges, so that a slip there can't change both.
import ./allowances { Outlook }
import ./budget { Budget, Row }
import ./combining { Source, Tally, Term, is_root, max_magnitude, pushes }
import ./corrections { Correction }
import ./totals { Feed }
import ./units { Amount, Id }

// `start`, its parent, and so on outward, for at most this many steps.
pub spec fn chain(rows: Map<Id, Row>, start: Id?, steps: Int) -> [Id] {
  if steps > 0 and start is some(id) and rows.get(id) is some(row) and is_holder(row) {
    [id] + chain(rows, row.parent, steps - 1)
  } else {
    []
  }
}

pub spec fn is_holder(row: Row) -> Bool { row.kind is :group | :stage(_) }

pub spec fn groups_above(budget: Budget, id: Id) -> [Id] {
  chain(budget.rows, budget.rows.get(id)?.parent, budget.rows.size)
}

pub spec fn is_within(budget: Budget, id: Id, group: Id) -> Bool {
  id == group or groups_above(budget, id).has(group)
}

// Whether a row could have this parent. With none, it's at the top.
pub spec fn is_place(rows: Map<Id, Row>, parent: Id?) -> Bool {
  if parent is some(id) { rows.get(id) is some(row) and is_holder(row) }
}

// Whether these groups lead from `start` all the way to the top.
pub spec fn is_path(rows: Map<Id, Row>, start: Id?, groups: [Id]) -> Bool {
  id = start else return groups.is_empty()

  row = rows.get(id) else return false

  groups.size > 0 and groups[0] == id and is_holder(row) and is_path(rows, row.parent, groups[1..])
}

// No row is lost or in a loop, and `groups_above` has every group that a row is in.
pub spec fn is_tree(budget: Budget) -> Bool {
  every id, row in budget.rows { is_path(budget.rows, row.parent, groups_above(budget, id)) }
}

// The next row to be added won't take the place of one that's there.
pub spec fn is_numbered(budget: Budget) -> Bool {
  every id, _ in budget.rows { id < budget.next_id }
}

pub spec fn knows_its_causes(budget: Budget) -> Bool {
  every _, row in budget.rows {
    if row.kind is :contribution(own) and own.source is :shared(cause, _) {
      budget.causes.has(cause)
    }
  }
}

// The groups that a row's error passes through on its way out of `top`, or none if it isn't in
// there. A `top` of none is the whole machine.
pub spec fn groups_passed(budget: Budget, id: Id, top: Id?) -> [Id]? {
  groups = groups_above(budget, id)
  outermost = top else return groups
  if outermost == id { return groups[..0] }

  groups[..(try groups.find(outermost)) + 1]
}

pub spec fn stages_above(budget: Budget, id: Id) -> [Correction] {
  stages_in(budget.rows, groups_above(budget, id))
}

pub spec fn has_only_plain_groups_above(budget: Budget, id: Id) -> Bool {
  every group in groups_above(budget, id) { budget.rows.get(group)?.kind == :group }
}

pub spec fn stages_in(rows: Map<Id, Row>, groups: [Id]) -> [Correction] {
  groups.filter_map(id => stage_at(rows, id))
}

pub spec fn stage_at(rows: Map<Id, Row>, id: Id) -> Correction? {
  if rows.get(id) is some(row) and row.kind is :stage(correction) { correction } else { none }
}

// The thousandths that a stage removes from a contribution.
pub spec fn share_removed(stage: Correction, id: Id, source: Source) -> Int {
  claim 0 <= result <= 1000

  if stage.shares.get(:contribution(id)) is some(named) { return named.units }
  for_its_kind = match source {
    :fixed => stage.shares.get(:fixed)
    :random => stage.shares.get(:random)
    :shared(cause, _) => stage.shares.get(:cause(cause))
  }

  if for_its_kind is some(share) { share.units } else { 0 }
}

// The billionths of a contribution that are left after these stages, from the innermost on.
pub spec fn remainder(stages: [Correction], id: Id, source: Source) -> Int {
  claim 0 <= result <= 1_000_000_000

  outermost = stages.last() else return 1_000_000_000
  left = remainder(stages[..stages.size - 1], id, source)

  left * (1000 - share_removed(outermost, id, source)) / 1000
}

// A row as it arrives at `top`, if it's a contribution in there.
pub spec fn feed(budget: Budget, id: Id, top: Id?) -> Feed? {
  :contribution(own) = (try budget.rows.get(id)).kind else return none
  stages = stages_in(budget.rows, try groups_passed(budget, id, top))

  Feed { id, source: own.source, size: own.size, remainder: remainder(stages, id, own.source) }
}

// Each contribution in `top`, once.
pub spec fn feeds(budget: Budget, top: Id?) -> [Feed] {
  budget.rows.keys().filter_map(id => feed(budget, id, top))
}

// What arrives from a contribution of this size, in whole femtometers.
pub spec fn term(from: Feed, size: Amount) -> Term {
  Term { source: from.source, size: size.units * from.remainder / 1_000_000 }
}

pub spec fn fixed_sum(terms: [Term]) -> Int {
  terms.sum(it => if it.source is :fixed { it.size } else { 0 })
}

pub spec fn random_squares(terms: [Term]) -> Int {
  terms.sum(it => if it.source is :random { it.size * it.size } else { 0 })
}

pub spec fn net(outlook: Outlook, terms: [Term], cause: Id) -> Int {
  (up, down) = (pushes(terms, cause, :plus), pushes(terms, cause, :minus))

  if outlook is :signed { up - down } else { max(up, down) }
}

pub spec fn net_squares(outlook: Outlook, terms: [Term], causes: [Id]) -> Int {
  causes.sum(cause => net(outlook, terms, cause) * net(outlook, terms, cause))
}

pub spec fn is_tally(it: Tally, outlook: Outlook, terms: [Term], causes: [Id]) -> Bool {
  it.fixed == fixed_sum(terms)
    and it.random_squared == random_squares(terms)
    and it.nets == causes.map(cause => net(outlook, terms, cause))
}

// The brief's formula, in femtometers.
pub spec fn combined(outlook: Outlook, terms: [Term], causes: [Id]) -> Int {
  opaque

  fixed_sum(terms) + root(random_squares(terms) + net_squares(outlook, terms, causes))
}

// The square root, rounded up.
pub spec fn root(n: Int) -> Int {
  opaque

  claim is_root(result, n)

  if n <= 0 { return 0 }
  below = root(n - 1)

  if below * below >= n { below } else { below + 1 }
}

pub spec fn terms(budget: Budget, top: Id?) -> [Term] {
  feeds(budget, top).map(it => term(it, it.size))
}

// The same if each contribution used its allowance. One that has none counts as it is today.
pub spec fn promised_terms(budget: Budget, top: Id?) -> [Term] {
  feeds(budget, top).map(it => term(it, allowance_of(budget, it.id) else it.size))
}

// The errors that a group has, or one of each kind if it has none yet.
pub spec fn possible_errors(budget: Budget, group: Id) -> [(Id, Source)] {
  own = feeds(budget, group).map(it => (it.id, it.source))
  kinds = [Source.fixed, Source.random] + budget.causes.keys().map(id => Source.shared(id, :plus))

  if own.is_empty() { kinds.map(source => (group, source)) } else { own }
}

// The most that these stages leave of a fixed error beside a group, or of any of `errors`.
pub spec fn most_left(stages: [Correction], group: Id, errors: [(Id, Source)]) -> Int {
  claim remainder(stages, group, :fixed) <= result <= 1_000_000_000
  claim every it in errors { remainder(stages, it.0, it.1) <= result }

  (id, source) = errors.last() else return remainder(stages, group, :fixed)

  max(most_left(stages, group, errors[..errors.size - 1]), remainder(stages, id, source))
}

// What's set aside for a group counts as a fixed error beside that group, and is corrected no more
// than any error that the group could spend it on.
pub spec fn feed_beside(budget: Budget, group: Id, size: Amount, top: Id?) -> Feed? {
  if top == group { return none }
  stages = stages_in(budget.rows, try groups_passed(budget, group, top))
  left = most_left(stages, group, possible_errors(budget, group))

  Feed { id: group, source: :fixed, size, remainder: left }
}

pub spec fn feeds_beside(budget: Budget, set_aside: Map<Id, Amount>, top: Id?) -> [Feed] {
  set_aside.keys().filter_map(id => feed_beside(budget, id, set_aside.get(id) else 0, top))
}

pub spec fn terms_beside(budget: Budget, set_aside: Map<Id, Amount>, top: Id?) -> [Term] {
  feeds_beside(budget, set_aside, top).map(it => term(it, it.size))
}

// The femtometers that `top` hands upward if every allowance in it is used, with all that's set
// aside for it and for the groups in it.
pub spec fn committed(
  budget: Budget,
  set_aside: Map<Id, Amount>,
  top: Id?,
  outlook: Outlook,
) -> Int {
  inside = promised_terms(budget, top) + terms_beside(budget, set_aside, top)

  combined(outlook, inside, budget.causes.keys()) + own_set_aside(set_aside, top)
}

pub spec fn own_set_aside(set_aside: Map<Id, Amount>, top: Id?) -> Int {
  if top is some(id) and set_aside.get(id) is some(kept) { kept.units * 1000 } else { 0 }
}

pub spec fn allowance_of(budget: Budget, id: Id) -> Amount? {
  match (try budget.rows.get(id)).allowance {
    :unset => none
    :open(amount) | :locked(amount) => amount
  }
}

// The femtometers that a row hands upward. For a `top` of none, that's the overall error.
pub spec fn error(budget: Budget, top: Id?) -> Int {
  combined(:signed, terms(budget, top), budget.causes.keys())
}

pub spec fn fits(budget: Budget) -> Bool { error(budget, none) <= budget.limit.units * 1000 }

// The contributions in a row, and those outside it, as the whole machine sees them.
pub spec fn feeds_inside(budget: Budget, id: Id) -> [Feed] {
  feeds(budget, none).filter(it => is_within(budget, it.id, id))
}

pub spec fn terms_outside(budget: Budget, id: Id) -> [Term] {
  feeds(budget, none).filter(it => not is_within(budget, it.id, id)).map(it => term(it, it.size))
}

// The overall error if a contribution had another size.
pub spec fn error_if_resized(budget: Budget, id: Id, size: Amount) -> Int {
  inside = feeds_inside(budget, id).map(it => term(it, size))

  combined(:signed, terms_outside(budget, id) + inside, budget.causes.keys())
}

// The overall error if this much were set aside for a group and used, on top of today's errors.
pub spec fn error_if_used(budget: Budget, group: Id, size: Amount) -> Int {
  beside = feed_beside(budget, group, size, none) else return error(budget, none)

  combined(:signed, terms(budget, none) + [term(beside, size)], budget.causes.keys())
}

// The overall error if a row's own error changed by this many picometers, with all that's in it
// scaled alike.
pub spec fn error_if_grown(budget: Budget, id: Id, change: Int) -> Int {
  error_if_scaled(budget, id, max(error(budget, id) + change * 1000, 0))
}

// The same if its own error were this many femtometers.
pub spec fn error_if_scaled(budget: Budget, id: Id, own: Int) -> Int {
  if own == error(budget, id) { return error(budget, none) }
  inside = scaled_terms(budget, id, own)

  combined(:signed, terms_outside(budget, id) + inside, budget.causes.keys())
}

// What arrives from a scaled row, with each kind of error cut to whole femtometers. Once one of
// them is too large for any machine to fit, they all count as the largest there is.
pub spec fn scaled_terms(budget: Budget, id: Id, own: Int) -> [Term] {
  sources = sources_in(budget, id)
  is_beyond = sources.any(it => arriving_at(rate(budget, id, it), own) > max_magnitude)

  sources.map(it => scaled_term(it, rate(budget, id, it), own, is_beyond))
}

pub spec fn scaled_term(source: Source, arrival_rate: Int, own: Int, is_beyond: Bool) -> Term {
  size = if is_beyond { max_magnitude } else { arriving_at(arrival_rate, own) }

  Term { source, size: min(max(size, 0), max_magnitude) }
}

// The femtometers that arrive from `own` femtometers of a row's error. `rate` gives the rate.
pub spec fn arriving_at(arrival_rate: Int, own: Int) -> Int {
  arrival_rate * own / 1_000_000_000_000_000_000
}

pub spec fn sources_in(budget: Budget, id: Id) -> [Source] {
  if feed(budget, id, none) is some(own) { return [own.source] }

  [Source.fixed] + independent_sources_in(budget, id)
}

pub spec fn independent_sources_in(budget: Budget, group: Id) -> [Source] {
  causes = budget.causes.keys()
  all = [Source.random]
    + causes.map(it => Source.shared(it, :plus))
    + causes.map(it => Source.shared(it, :minus))

  all.filter(source => feeds(budget, group).any(it => it.source == source))
}

// The quectometers of one kind of error that reach the whole machine, for each picometer of a row's
// own error. A quectometer is a billionth of a billionth of a picometer.
pub spec fn rate(budget: Budget, id: Id, source: Source) -> Int {
  if feed(budget, id, none) is some(own) { return own.remainder * 1_000_000_000 }
  if not has_error(budget, id) { return 0 }

  fine_part(budget, feeds(budget, id), none, source) * 1_000_000_000_000_000_000
    / fine_error(budget, id)
}

// Whether a group hands up a femtometer or more, both with its rows cut to those and without.
pub spec fn has_error(budget: Budget, group: Id) -> Bool {
  error(budget, group) > 0 and fine_error(budget, group) >= 1_000_000_000_000_000
}

// A group's own error in quectometers.
pub spec fn fine_error(budget: Budget, group: Id) -> Int {
  members = feeds(budget, group)
  independent =
    independent_sources_in(budget, group).map(it => fine_part(budget, members, group, it))

  fine_part(budget, members, group, :fixed) + fine_root(independent)
}

// The root sum of squares, to fifteen digits.
pub spec fn fine_root(lengths: [Int]) -> Int {
  unit = max(lengths.sum(), 0) / 1_000_000_000_000_000 + 1

  unit * root(lengths.sum(it => (it / unit) * (it / unit)))
}

// The quectometers that a group's errors of one kind come to, as they leave `top`. A cause's net
// counts under its own sign.
pub spec fn fine_part(budget: Budget, members: [Feed], top: Id?, source: Source) -> Int {
  match source {
    :fixed => fine_sizes(budget, members, top, source).sum()
    :random => fine_root(fine_sizes(budget, members, top, source))
    :shared(cause, sign) => {
      up = fine_sizes(budget, members, top, :shared(cause, :plus)).sum()
      down = fine_sizes(budget, members, top, :shared(cause, :minus)).sum()
      max(if sign is :plus { up - down } else { down - up }, 0)
    }
  }
}

pub spec fn fine_sizes(budget: Budget, members: [Feed], top: Id?, source: Source) -> [Int] {
  members.filter(it => it.source == source).map(it => fine_size(budget, it, top))
}

pub spec fn fine_size(budget: Budget, it: Feed, top: Id?) -> Int {
  groups = groups_passed(budget, it.id, top) else return 0

  left_after(stages_in(budget.rows, groups), it)
}

// The quectometers of a contribution that are left after these stages, from the innermost on.
pub spec fn left_after(stages: [Correction], it: Feed) -> Int {
  outermost = stages.last() else return it.size.units * 1_000_000_000_000_000_000
  left = left_after(stages[..stages.size - 1], it)

  left * (1000 - share_removed(outermost, it.id, it.source)) / 1000
}
