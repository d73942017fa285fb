import ./budget { Basis, Row }
import ./builders {
  Sketch, allowed, budget_of, corrected_by, fixed, group, heat, inside, minus, plus, pressure,
  random, sketched, stage,
}
import ./corrections
import ./editing
import ./files
import ./model
import ./totals
import ./units { Share }

fn drafted(it: Budget, policy: Policy = Policy {}) -> List<Allowance> {
  draft(Budget { ..it, policy }).revised.rows.values().map(row => row.allowance)
}

fn applied(it: Budget, policy: Policy = Policy {}) -> Budget {
  draft(Budget { ..it, policy }).revised
}

fn locking(take it: Budget, ids: [Id]) -> Budget {
  for id in ids { editing.set_locked(edit it, id, true) }

  it
}

fn figures(it: Budget) -> List<Amount?> { it.rows.values().map(row => row.allowance.amount()) }

test "free rows grow in proportion until the limit is reached, or shrink to it" {
  expect drafted(budget_of(12, [fixed(1), random(3), random(4)])) == [:open(2), :open(6), :open(8)]
  expect drafted(budget_of(3, [fixed(1), random(3), random(4)]))
    == [:open(0.5), :open(1.5), :open(2)]
}

test "a locked contribution counts at its allowance, and the others share what's left" {
  it = budget_of(5, [allowed(:locked(3), random(1)), allowed(:open(9), random(1))])
  expect drafted(it) == [:locked(3), :open(4)]
}

test "a locked group is shared among its own rows, and an open one gets what its rows come to" {
  it = budget_of(13, [
    allowed(:locked(5), group()),
    inside(1, random(0.3)),
    inside(1, random(0.4)),
    stage([(:random, 50)]),
    inside(4, random(1)),
  ])
  expect drafted(it) == [:locked(5), :open(3), :open(4), :open(12), :open(24)]
}

test "the inner of two locked groups is settled first" {
  it = budget_of(9, [
    allowed(:locked(5), group()),
    inside(1, allowed(:locked(1), group())),
    inside(2, fixed(1)),
    inside(1, fixed(1)),
  ])
  expect drafted(it) == [:locked(5), :locked(1), :open(1), :open(4)]
}

test "what a locked group's rows can't take up isn't given to others" {
  it = budget_of(10, [
    allowed(:locked(3), group()),
    allowed(:locked(4), group()),
    inside(2, allowed(:locked(1), fixed(1))),
    fixed(1),
  ])
  expect drafted(it) == [:locked(3), :locked(4), :locked(1), :open(3)]
  expect draft(it).set_aside.values() == [3, 3]
}

test "what's set aside gets no credit from a stage that wouldn't correct the group's errors" {
  rows = [stage([(:fixed, 100)]), inside(1, allowed(:locked(4), group())), fixed(1)]
  expect figures(applied(budget_of(5, rows))) == [4, 4, 1]
  expect figures(applied(budget_of(5, rows + [inside(2, allowed(:locked(1), random(1)))])))
    == [4, 4, 1, 1]
  expect drafted(budget_of(3, rows)) fails Conflict { group: none, needed: 4, available: 3 }
}

test "what's set aside keeps its credit from a stage that would" {
  rows = [stage([(:fixed, 75)]), inside(1, allowed(:locked(4), group())), fixed(1)]
  expect figures(applied(budget_of(5, rows + [inside(2, allowed(:locked(1), fixed(1)))])))
    == [1, 4, 4, 1]

  every_kind = stage([(:fixed, 75), (:random, 75), (:cause(heat), 50), (:cause(pressure), 100)])
  expect figures(applied(budget_of(5, [every_kind] + rows[1..]))) == [2, 4, 3]
}

test "the policy sets the proportions and the reserve" {
  it = budget_of(10, [allowed(:open(4), fixed(3)), fixed(1)])
  expect drafted(it, policy: Policy { basis: :allowances }) == [:open(8), :open(2)]
  expect drafted(it, policy: Policy { basis: :equal }) == [:open(5), :open(5)]
  expect drafted(it, policy: Policy { reserve: 20 }) == [:open(6), :open(2)]
}

test "a cautious draft takes no credit for cancellation" {
  it = budget_of(6, [plus(heat, 3), minus(heat, 1)])
  expect drafted(it) == [:open(9), :open(3)]
  expect drafted(it, policy: Policy { outlook: :cautious }) == [:open(6), :open(2)]
}

test "a free row may have to cancel a locked one" {
  it = budget_of(2, [allowed(:locked(3), plus(heat, 3)), minus(heat, 1)])
  expect drafted(it) == [:locked(3), :open(5)]
  expect drafted(it, policy: Policy { outlook: :cautious }) fails Conflict { group: none, .. }
}

test "locks don't clash if a free row can cancel exactly what's over" {
  locks = [allowed(:locked(5), random(5)), allowed(:locked(1), plus(heat, 1))]
  expect figures(applied(budget_of(5, locks + [minus(heat, 3)]))) == [5, 1, 1]
}

test "nor do they if several free rows can, with only some of those rounded up" {
  locks = [allowed(:locked(5), random(5)), allowed(:locked(1.005), plus(heat, 1))]
  expect figures(applied(budget_of(5, locks + [minus(heat, 1), minus(heat, 1)])))
    == [5, 1.005, 0.503, 0.502]
}

// The stages leave as little as a hundred-thousandth, so that many sizes arrive as the same error.
test "free rows of one sign can always cancel a locked error, and then stay as they're locked" (
  floor: Amount,
  needed: Amount,
  first: Amount,
  others: List<Amount>,
  basis: Basis,
) {
  shares: List<(Share, Share)> = [(0, 0), (50, 0), (99.9, 0), (99.9, 99)]
  for (outer, inner) in shares {
    stages = [stage([(:cause(heat), outer)]), inside(1, stage([(:cause(heat), inner)]))]
    locks = [allowed(:locked(floor), fixed(1)), inside(2, allowed(:locked(needed), plus(heat, 1)))]
    free = ([first] + others[..min(others.size, 5)]).map(size => inside(2, minus(heat, size)))
    it = applied(budget_of(floor, stages[..] + locks + free), policy: Policy { basis })
    expect promised_error(it, none, :signed) == floor
    expect figures(applied(locking(it, [5]), policy: Policy { basis })) == figures(it)
  }
}

test "rows keep allowances that meet their group's lock, and otherwise get the largest that do" {
  for (today, expected) in [(1, 1), (5, 5), (2, 5), (0, 5)] {
    it = budget_of(9, [
      allowed(:locked(2), group()),
      inside(1, allowed(:locked(3), plus(heat, 3))),
      inside(1, allowed(:open(Nm.units(today * 1000)), minus(heat, 1))),
    ])
    expect drafted(it)[2] == :open(Nm.units(expected * 1000))
  }
}

test "allowances that meet a lock in other proportions are drafted again" {
  it = budget_of(9, [
    allowed(:locked(4), group()),
    inside(1, allowed(:open(2.998), fixed(3))),
    inside(1, allowed(:open(1.002), fixed(1))),
  ])
  expect figures(applied(it)) == [4, 3, 1]
  expect figures(applied(it, policy: Policy { basis: :equal })) == [4, 2, 2]
  policy = Policy { basis: :allowances }
  expect applied(it, policy: policy) == Budget { ..it, policy }
}

test "allowances count as in proportion if each is a picometer off, and no further" {
  rows = [allowed(:open(2.001), fixed(1)), allowed(:open(1.999), fixed(1))]
  expect figures(applied(budget_of(4, rows))) == [2.001, 1.999]
  expect figures(applied(budget_of(4.001, [allowed(:open(2.002), fixed(1)), rows[1]])))
    == [2.001, 2]
}

test "rows that cancel but for rounding stay as they are" {
  expect figures(applied(budget_of(1, [plus(heat, 3), minus(heat, 1), minus(heat, 2)])))
    == [3, 1, 2]
}

test "an applied draft follows a change of one picometer, and other groups keep their figures" {
  var it = locking(
    applied(budget_of(4, [
      group(),
      inside(1, allowed(:locked(3), plus(heat, 3))),
      inside(1, minus(heat, 1)),
      fixed(2),
    ])),
    [1],
  )
  expect figures(it) == [2, 3, 1, 2]
  it.limit = 4.001
  expect figures(applied(it)) == [2, 3, 1, 2.001]
}

test "locks that don't fit are reported where they clash" {
  expect drafted(budget_of(2, [allowed(:locked(3), fixed(1)), fixed(1)])) fails Conflict {
    group: none,
    needed: 3,
    available: 2,
  }

  expect drafted(budget_of(9, [
    allowed(:locked(1), group()), inside(1, allowed(:locked(2), fixed(1))),
  ])) fails Conflict { group: some(1), needed: 2, available: 1 }
}

test "rows that nothing holds back stay as they are, and rows with no estimate share equally" {
  expect drafted(budget_of(1, [stage([(:fixed, 100)]), inside(1, fixed(7))]))
    == [:open(0), :open(7)]
  expect drafted(budget_of(4, [fixed(0), fixed(0)])) == [:open(2), :open(2)]
  expect drafted(budget_of(4, [])) == []
}

test "no allowance grows past the largest size there is" {
  it = budget_of(50, [stage([(:fixed, 99.9)]), inside(1, fixed(100)), fixed(0.1)])
  expect drafted(it) == [:open(10), :open(10_000), :open(10)]
}

test "a row that cancels a lock isn't taken for one that has no effect" {
  rows = [stage([(:cause(heat), 99.9)]), inside(1, allowed(:open(150), minus(heat, 100)))]
  for lock in [4, 5, 7] {
    it = budget_of(8, rows + [allowed(:locked(Nm.units(lock * 1000)), plus(heat, 1))])
    expect figures(applied(it))[1] == 10_000
  }
}

test "a group whose rows are drafted more than the largest size between them gets no allowance" {
  rows = [
    group(),
    inside(1, plus(heat, 0)),
    inside(1, plus(heat, 0)),
    minus(heat, 0),
    minus(heat, 4),
  ]
  expect figures(applied(budget_of(3, rows), policy: Policy { basis: :equal }))
    == [none, 10_000, 10_000, 10_000, 10_000]
}

test "what's set aside in a group counts toward its allowance, even past the largest size" {
  rows = [group(), inside(1, allowed(:locked(5), group())), inside(1, plus(heat, 1))]
  expect figures(applied(budget_of(6, rows))) == [6, 5, 1]
  expect figures(applied(budget_of(6, rows + [minus(heat, 3)]), policy: Policy { basis: :equal }))
    == [none, 5, 10_000, 10_000]
}

test "rows that cancel exactly stay as they were drafted when one of them is locked" {
  equal = Policy { basis: :equal }
  pair = [allowed(:locked(2.5), group()), inside(1, plus(heat, 3)), inside(1, minus(heat, 1))]
  it = applied(budget_of(5, pair + [minus(heat, 1)]), policy: equal)
  expect figures(it) == [2.5, 3, 1, 6.5]
  expect figures(applied(locking(it, [2, 4]), policy: equal)) == figures(it)
}

test "rows whose allowances canceled exactly stay as drafted, though their errors don't cancel" {
  by_allowances = Policy { basis: :allowances }
  rows = [allowed(:open(2), plus(heat, 3)), allowed(:open(2), minus(heat, 1))]
  it = applied(budget_of(4, rows), policy: by_allowances)
  expect figures(it) == [3, 1]
  expect figures(applied(locking(it, [1]), policy: by_allowances)) == [3, 1]
}

test "rows under a perfect correction stay as drafted when their group is locked" {
  equal = Policy { basis: :equal }
  rows = [stage([(:fixed, 100)]), inside(1, group()), inside(2, fixed(3)), inside(2, fixed(1))]
  it = applied(budget_of(1, rows), policy: equal)
  expect figures(applied(locking(it, [2]), policy: equal)) == [0, 4, 3, 1]
}

test "other rows stay as drafted when one that reached the largest size is locked" {
  it = applied(budget_of(50, [stage([(:fixed, 99.9)]), inside(1, fixed(100)), fixed(0.1)]))
  for id in [1, 2] {
    expect figures(applied(locking(it, [id]))) == [10, 10_000, 10]
  }
}

test "a draft that stopped short is made afresh once a number, a setting or an old lock changes" {
  it = locking(
    applied(budget_of(50, [
      stage([(:fixed, 99.9)]),
      inside(1, fixed(100)),
      fixed(0.1),
      allowed(:locked(5), fixed(0.1)),
    ])),
    [2],
  )
  expect figures(applied(it)) == [10, 10_000, 10, 5]
  expect figures(applied(Budget { ..it, limit: 20 })) == [10, 10_000, 5, 5]
  expect figures(applied(it, policy: Policy { basis: :equal })) == [10, 10_000, 35, 5]

  var entered = copy it, unlocked = copy it, added = copy it
  editing.set_allowance(edit entered, 3, 11)
  expect figures(applied(entered)) == [10, 10_000, 35, 5]
  editing.set_locked(edit unlocked, 4, false)
  expect figures(applied(unlocked)) == [10, 10_000, 20, 20]
  _ = editing.add_row(edit added, fixed(0.4))
  expect figures(applied(added)) == [10, 10_000, 7, 5, 28]
  expect applied(added).drafted_from is none
}

test "a draft that stopped short outlasts a move or a deletion only if it would be made again" {
  it = locking(
    applied(budget_of(50, [
      stage([(:fixed, 99.9)]),
      inside(1, fixed(100)),
      fixed(0.1),
      fixed(0.2),
      group(),
    ])),
    [2],
  )
  expect figures(it) == [10, 10_000, 10, 20, 0]

  var regrouped = copy it, corrected = copy it, without_row = copy it, without_stage = copy it
  editing.move_row(edit regrouped, 3, none, 1)
  expect applied(regrouped) == regrouped
  editing.move_row(edit corrected, 4, 1, none)
  expect figures(applied(corrected)) == [10.08, 10_000, 39.92, 79.841, 0]
  editing.remove_row(edit without_row, 4)
  expect applied(without_row) == without_row and without_row.drafted_from?.keys() == [1, 2, 3, 5]
  editing.remove_row(edit without_stage, 1)
  expect figures(applied(without_stage)) == [16.667, 33.333, 0]
  expect applied(without_stage).drafted_from is none
}

test "a record that was written by hand is ignored, unless it leads to the figures there are" {
  it = budget_of(4, [allowed(:open(9), fixed(3)), allowed(:locked(1), fixed(1))])
  records: List<List<Allowance>> = [[], [:open(9), :open(1)], [:locked(9), :locked(1)]]
  for record in records {
    drafted_from = Map.of(it.order[..record.size], id => (id, record[id - 1]))
    expect draft(Budget { ..it, drafted_from }) == draft(it)
  }
}

test "what rounding leaves over goes to the first rows, a picometer each" {
  rows = List.filled(3, fixed(1))
  expect drafted(budget_of(1, rows)) == [:open(0.334), :open(0.333), :open(0.333)]
  expect drafted(budget_of(2, rows)) == [:open(0.667), :open(0.667), :open(0.666)]
}

test "the last picometer of a locked group isn't promised twice" {
  it = applied(budget_of(2, [
    allowed(:locked(1.001), group()), inside(1, fixed(1)), inside(1, fixed(1)), fixed(1),
  ]))
  expect figures(applied(locking(it, [2, 3, 4]))) == figures(it)
  expect figures(it) == [1.001, 0.501, 0.5, 0.999]
}

test "with nothing locked, there's always a draft" (sketches: List<Sketch>, policy: Policy) {
  var it = sketched(3, sketches)
  for _, edit row in it.rows {
    if row.allowance is :locked(amount) { row.allowance = :open(amount) }
  }

  revised = applied(it, policy: policy)
  for id, row in revised.rows {
    expect (row.allowance is :open(_)) == (promised_error(revised, id, policy.outlook) <= 10_000)
  }
}

test "if teams deliver their drafts, every group and the machine fit" (
  sketches: List<Sketch>,
  policy: Policy,
  shortfall: u8,
) {
  made = draft(Budget { ..sketched(6, sketches), policy }) catch _ { return }

  // A cautious draft also has to hold when some teams deliver nothing at all.
  built = as_delivered(made.revised, if policy.outlook is :cautious { shortfall } else { 0 })
  expect model.combined(model.parts_of(built, none)) < model.as_float(policy.available(6)) + 0.0001
  for id, row in built.rows {
    expect match row.allowance.amount() {
      some(amount) => totals.error_of(built, id) <= amount
      none => with_set_aside(made, id, policy.outlook) > 10_000
    }
  }
}

test "the machine still fits if locked groups go on to use what's set aside for them" (
  sketches: List<Sketch>,
  policy: Policy,
  shares: (Share, Share, Share),
) {
  it = corrected_by(sketched(6, sketches), shares)
  made = draft(Budget { ..it, policy }) catch _ { return }
  delivered = model.parts_of(as_delivered(made.revised, 0), none)
  for pick in 0..4 {
    expect model.combined(delivered + late_parts(made, pick))
      < model.as_float(policy.available(6)) + 0.0001
  }
}

// Each group spends what's set aside for it in one way.
fn late_parts(made: Draft, pick: Size) -> List<model.Part> {
  made.set_aside.map((id, unused) => {
    ways = ways_to_grow(made.revised, id)
    more = model.Part { ..ways[pick % ways.size], nm: model.as_float(unused) }
    model.arriving(made.revised, id, more)
  })
}

// A group's own errors, or one of each kind if it has none yet.
fn ways_to_grow(it: Budget, id: Id) -> List<model.Part> {
  own = model.parts_of(it, id)
  if not own.is_empty() { return own }

  it.sources(:plus).map(source => model.Part { id, source, nm: 0.0 })
}

// Each contribution is at its allowance, or at zero if its bit is set in `absent`.
fn as_delivered(take it: Budget, absent: u8) -> Budget {
  for id, edit row in it.rows {
    :contribution(own) = row.kind else continue
    size: Amount = if ((absent >> (id % 8)) & 1) == 1 {
      0
    } else {
      row.allowance.amount() else own.size
    }

    row.kind = :contribution(budget.Contribution { source: own.source, size })
  }

  it
}

test "all of a group's lock goes to its rows or is set aside, and the whole still fits" (
  sketches: List<Sketch>,
  policy: Policy,
) {
  made = draft(Budget { ..sketched(6, sketches), policy }) catch _ { return }
  expect_fits(made, policy)
}

// What `top` hands upward if every allowance is used, with what's set aside for the groups in it.
fn with_set_aside(made: Draft, top: Id?, outlook: Outlook) -> Nm {
  var it = copy made.revised
  for group, unused in made.set_aside {
    above = it.groups_above(group)
    passed = if top is some(id) { above[..(above.find(id) else continue) + 1] } else { above[..] }
    stages = it.corrections_in(passed)
    ways = [model.Part { id: group, source: :fixed, nm: 0.0 }] + ways_to_grow(made.revised, group)
    worst = ways.max_by(way => corrections.remainder_after(stages, way.id, way.source))
      else panic("there's always the fixed one")

    // A fixed error stands in for it, and each stage treats that as it does the least corrected.
    it.rows[-group] = Row { ..fixed(unused), parent: it.rows[group].parent }
    for id in passed {
      if edit it.rows[id].kind is :stage(correction) {
        correction.shares[:contribution(-group)] = correction.share_of(worst.id, worst.source)
      }
    }
  }

  promised_error(it, top, outlook)
}

fn expect_fits(made: Draft, policy: Policy) {
  expect with_set_aside(made, none, policy.outlook) <= policy.available(made.revised.limit)
  for id, row in made.revised.rows {
    :locked(lock) = row.allowance else continue
    expect with_set_aside(made, id, policy.outlook) + (made.set_aside.get(id) else 0) == lock
  }
}

test "unless it stops short, a draft uses up the limit, in the chosen proportions" (
  sketches: List<Sketch>,
  policy: Policy,
) {
  it = sketched(6, sketches)
  made = draft(Budget { ..it, policy }) catch _ { return }
  if made.revised.drafted_from is not none { return }

  free = it.order.filter(
    id => not it.rows[id].can_hold_rows() and it.rows[id].allowance is not :locked(_)
  )
  if free.any(id => nearest_lock(it, id) is none) {
    expect with_set_aside(made, none, policy.outlook) == policy.available(6)
  }

  for one in free {
    for other in free.filter(id => nearest_lock(it, id) == nearest_lock(it, one)) {
      (larger, smaller) = (picometers(made.revised, one) - 1, picometers(made.revised, other) + 1)
      expect larger * weight(it, other, policy.basis) <= smaller * weight(it, one, policy.basis)
    }
  }
}

test "a draft only stops short at the largest size, or if its free rows come to nothing" (
  sketches: List<Sketch>,
  free_size: Amount,
  share: Share,
) {
  // All is locked but one row, which a strong correction keeps from using up the limit.
  var locks = sketched(70, sketches)
  for _, edit row in locks.rows {
    row.allowance = if row.kind is :contribution(own) { :locked(own.size) } else { :unset }
  }

  for free in [fixed(free_size), random(free_size), plus(heat, free_size), minus(heat, free_size)] {
    var it = copy locks
    outer = editing.add_row(edit it, stage([(:fixed, 99.9), (:random, 99.9), (:cause(heat), 99.9)]))
    inner = editing.add_row(edit it, inside(outer, stage([])))
    id = editing.add_row(edit it, inside(inner, free))
    editing.set_share(edit it, inner, :contribution(id), share)
    revised = draft(it).revised
    expect promised_error(revised, none, :signed) == 70
      or revised.rows[id].allowance == :open(if share == 100 { free_size } else { 10_000 })
  }
}

fn nearest_lock(it: Budget, id: Id) -> Id? {
  it.groups_above(id).first_where(above => it.rows[above].allowance is :locked(_))
}

fn picometers(it: Budget, id: Id) -> Int {
  (it.rows[id].allowance.amount() else panic("every contribution is drafted")).units
}

fn weight(it: Budget, id: Id, basis: Basis) -> Int {
  :contribution(own) = it.rows[id].kind else panic("only contributions have weights")
  chosen: Nm = match basis {
    :errors => own.size
    :allowances => it.rows[id].allowance.amount() else own.size
    :equal => 1
  }

  max(chosen.units, 1)
}

test "an applied draft stays as it is, whichever rows are then locked, in any order" (
  sketches: List<Sketch>,
  policy: Policy,
  is_round: Bool,
  picks: List<u8>,
) {
  before = if is_round { in_round_numbers(sketched(6, sketches)) } else { sketched(6, sketches) }
  made = draft(Budget { ..before, policy }) catch _ { return }
  var it = files.read(files.write(made.revised))
  expect draft(it) == made
  for pick in picks + List.filled(it.rows.size, u8(0)) {
    open = it.order.filter(id => it.rows[id].allowance is :open(_))
    if open.is_empty() { break }
    editing.set_locked(edit it, open[pick % open.size], true)
    expect draft(it) == Draft { revised: it, set_aside: made.set_aside }
  }
}

// With only a few lengths, errors often cancel exactly, or meet a lock in more than one way.
fn in_round_numbers(take it: Budget) -> Budget {
  for _, edit row in it.rows {
    if edit row.kind is :contribution(own) { own.size = round_length(own.size) }
    row.allowance = match row.allowance {
      :unset => :unset
      :open(amount) => :open(round_length(amount))
      :locked(amount) => :locked(round_length(amount))
    }
  }

  it
}

fn round_length(length: Amount) -> Amount { Nm.units(length.units % 4 * 1000) }
