// What has to be true of the draft for any budget, tried on generated ones.
import ./allowances { Outlook, promised_error }
import ./budget { Basis, Budget, Policy, Row }
import ./builders {
  Sketch, allowed, budget_of, corrected_by, fixed, heat, inside, minus, plus, random, sketched,
  stage,
}
import ./corrections
import ./drafting { Draft, draft }
import ./drafts { applied, figures, locking }
import ./editing
import ./files
import ./model
import ./totals
import ./units { Amount, Id, Nm, Share }

// Each contribution is at its allowance, or at zero if its bit is set in `absent`.
fn as_delivered(take it: Budget, absent: u8) -> Budget {
  for id, edit row in it.rows {
    :contribution(own) = row.kind else continue
    size: Amount = if ((absent >> (id % 8)) & 1) == 1 {
      0
    } else {
      row.allowance.amount() else own.size
    }

    row.kind = :contribution(budget.Contribution { source: own.source, size })
  }

  it
}

// Each group spends what's set aside for it in one way.
fn late_parts(made: Draft, pick: Size) -> List<model.Part> {
  made.set_aside.map((id, unused) => {
    ways = ways_to_grow(made.revised, id)
    more = model.Part { ..ways[pick % ways.size], nm: model.as_float(unused) }
    model.arriving(made.revised, id, more)
  })
}

// A group's own errors, or one of each kind if it has none yet.
fn ways_to_grow(it: Budget, id: Id) -> List<model.Part> {
  own = model.parts_of(it, id)
  if not own.is_empty() { return own }

  it.sources(:plus).map(source => model.Part { id, source, nm: 0.0 })
}

// What `top` hands upward if every allowance is used, with what's set aside for the groups in it.
fn with_set_aside(made: Draft, top: Id?, outlook: Outlook) -> Nm {
  var it = copy made.revised
  for group, unused in made.set_aside {
    above = it.groups_above(group)
    passed = if top is some(id) { above[..(above.find(id) else continue) + 1] } else { above[..] }
    stages = it.corrections_in(passed)
    ways = [model.Part { id: group, source: :fixed, nm: 0.0 }] + ways_to_grow(made.revised, group)
    worst = ways.max_by(way => corrections.remainder_after(stages, way.id, way.source))
      else panic("there's always the fixed one")

    // A fixed error stands in for it, and each stage treats that as it does the least corrected.
    it.rows[-group] = Row { ..fixed(unused), parent: it.rows[group].parent }
    for id in passed {
      if edit it.rows[id].kind is :stage(correction) {
        correction.shares[:contribution(-group)] = correction.share_of(worst.id, worst.source)
      }
    }
  }

  promised_error(it, top, outlook)
}

fn expect_fits(made: Draft, policy: Policy) {
  expect with_set_aside(made, none, policy.outlook) <= policy.available(made.revised.limit)
  for id, row in made.revised.rows {
    :locked(lock) = row.allowance else continue
    expect with_set_aside(made, id, policy.outlook) + (made.set_aside.get(id) else 0) == lock
  }
}

fn nearest_lock(it: Budget, id: Id) -> Id? {
  it.groups_above(id).first_where(above => it.rows[above].allowance is :locked(_))
}

fn picometers(it: Budget, id: Id) -> Int {
  (it.rows[id].allowance.amount() else panic("every contribution is drafted")).units
}

fn weight(it: Budget, id: Id, basis: Basis) -> Int {
  :contribution(own) = it.rows[id].kind else panic("only contributions have weights")
  chosen: Nm = match basis {
    :errors => own.size
    :allowances => it.rows[id].allowance.amount() else own.size
    :equal => 1
  }

  max(chosen.units, 1)
}

// With only a few lengths, errors often cancel exactly, or meet a lock in more than one way.
fn in_round_numbers(take it: Budget) -> Budget {
  for _, edit row in it.rows {
    if edit row.kind is :contribution(own) { own.size = round_length(own.size) }
    row.allowance = match row.allowance {
      :unset => :unset
      :open(amount) => :open(round_length(amount))
      :locked(amount) => :locked(round_length(amount))
    }
  }

  it
}

fn round_length(length: Amount) -> Amount { Nm.units(length.units % 4 * 1000) }

test "with nothing locked, there's always a draft" (sketches: List<Sketch>, policy: Policy) {
  var it = sketched(3, sketches)
  for _, edit row in it.rows {
    if row.allowance is :locked(amount) { row.allowance = :open(amount) }
  }

  revised = applied(it, policy: policy)
  for id, row in revised.rows {
    expect (row.allowance is :open(_)) == (promised_error(revised, id, policy.outlook) <= 10_000)
  }
}

// The stages leave as little as a hundred-thousandth, so that many sizes arrive as the same error.
test "free rows of one sign can always cancel a locked error, and then stay as they're locked" (
  floor: Amount,
  needed: Amount,
  first: Amount,
  others: List<Amount>,
  basis: Basis,
) {
  shares: List<(Share, Share)> = [(0, 0), (50, 0), (99.9, 0), (99.9, 99)]
  for (outer, inner) in shares {
    stages = [stage([(:cause(heat), outer)]), inside(1, stage([(:cause(heat), inner)]))]
    locks = [allowed(:locked(floor), fixed(1)), inside(2, allowed(:locked(needed), plus(heat, 1)))]
    free = ([first] + others[..min(others.size, 5)]).map(size => inside(2, minus(heat, size)))
    it = applied(budget_of(floor, stages[..] + locks + free), policy: Policy { basis })
    expect promised_error(it, none, :signed) == floor
    expect figures(applied(locking(it, [5]), policy: Policy { basis })) == figures(it)
  }
}

test "if teams deliver their drafts, every group and the machine fit" (
  sketches: List<Sketch>,
  policy: Policy,
  shortfall: u8,
) {
  made = draft(Budget { ..sketched(6, sketches), policy }) catch _ { return }

  // A cautious draft also has to hold when some teams deliver nothing at all.
  built = as_delivered(made.revised, if policy.outlook is :cautious { shortfall } else { 0 })
  expect model.combined(model.parts_of(built, none)) < model.as_float(policy.available(6)) + 0.0001
  for id, row in built.rows {
    expect match row.allowance.amount() {
      some(amount) => totals.error_of(built, id) <= amount
      none => with_set_aside(made, id, policy.outlook) > 10_000
    }
  }
}

test "the machine still fits if locked groups go on to use what's set aside for them" (
  sketches: List<Sketch>,
  policy: Policy,
  shares: (Share, Share, Share),
) {
  it = corrected_by(sketched(6, sketches), shares)
  made = draft(Budget { ..it, policy }) catch _ { return }
  delivered = model.parts_of(as_delivered(made.revised, 0), none)
  for pick in 0..4 {
    expect model.combined(delivered + late_parts(made, pick))
      < model.as_float(policy.available(6)) + 0.0001
  }
}

test "all of a group's lock goes to its rows or is set aside, and the whole still fits" (
  sketches: List<Sketch>,
  policy: Policy,
) {
  made = draft(Budget { ..sketched(6, sketches), policy }) catch _ { return }
  expect_fits(made, policy)
}

test "unless it stops short, a draft uses up the limit, in the chosen proportions" (
  sketches: List<Sketch>,
  policy: Policy,
) {
  it = sketched(6, sketches)
  made = draft(Budget { ..it, policy }) catch _ { return }
  if made.revised.drafted_from is not none { return }

  free = it.order.filter(
    id => not it.rows[id].can_hold_rows() and it.rows[id].allowance is not :locked(_)
  )
  if free.any(id => nearest_lock(it, id) is none) {
    expect with_set_aside(made, none, policy.outlook) == policy.available(6)
  }

  for one in free {
    for other in free.filter(id => nearest_lock(it, id) == nearest_lock(it, one)) {
      (larger, smaller) = (picometers(made.revised, one) - 1, picometers(made.revised, other) + 1)
      expect larger * weight(it, other, policy.basis) <= smaller * weight(it, one, policy.basis)
    }
  }
}

test "a draft only stops short at the largest size, or if its free rows come to nothing" (
  sketches: List<Sketch>,
  free_size: Amount,
  share: Share,
) {
  // All is locked but one row, which a strong correction keeps from using up the limit.
  var locks = sketched(70, sketches)
  for _, edit row in locks.rows {
    row.allowance = if row.kind is :contribution(own) { :locked(own.size) } else { :unset }
  }

  for free in [fixed(free_size), random(free_size), plus(heat, free_size), minus(heat, free_size)] {
    var it = copy locks
    outer = editing.add_row(edit it, stage([(:fixed, 99.9), (:random, 99.9), (:cause(heat), 99.9)]))
    inner = editing.add_row(edit it, inside(outer, stage([])))
    id = editing.add_row(edit it, inside(inner, free))
    editing.set_share(edit it, inner, :contribution(id), share)
    revised = draft(it).revised
    expect promised_error(revised, none, :signed) == 70
      or revised.rows[id].allowance == :open(if share == 100 { free_size } else { 10_000 })
  }
}

test "an applied draft stays as it is, whichever rows are then locked, in any order" (
  sketches: List<Sketch>,
  policy: Policy,
  is_round: Bool,
  picks: List<u8>,
) {
  before = if is_round { in_round_numbers(sketched(6, sketches)) } else { sketched(6, sketches) }
  made = draft(Budget { ..before, policy }) catch _ { return }
  var it = files.read(files.write(made.revised))
  expect draft(it) == made
  for pick in picks + List.filled(it.rows.size, u8(0)) {
    open = it.order.filter(id => it.rows[id].allowance is :open(_))
    if open.is_empty() { break }
    editing.set_locked(edit it, open[pick % open.size], true)
    expect draft(it) == Draft { revised: it, set_aside: made.set_aside }
  }
}
