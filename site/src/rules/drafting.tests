// Drafts that were worked out by hand. There are more tests in applied_drafts.tests and
// generated_drafts.tests.
import ./builders {
  allowed, budget_of, fixed, group, heat, inside, minus, plus, pressure, random, stage,
}
import ./drafts { applied, figures }

fn drafted(it: Budget, policy: Policy = Policy {}) -> List<Allowance> {
  draft(Budget { ..it, policy }).revised.rows.values().map(row => row.allowance)
}

test "free rows grow in proportion until the limit is reached, or shrink to it" {
  expect drafted(budget_of(12, [fixed(1), random(3), random(4)])) == [:open(2), :open(6), :open(8)]
  expect drafted(budget_of(3, [fixed(1), random(3), random(4)]))
    == [:open(0.5), :open(1.5), :open(2)]
}

test "a locked contribution counts at its allowance, and the others share what's left" {
  it = budget_of(5, [allowed(:locked(3), random(1)), allowed(:open(9), random(1))])
  expect drafted(it) == [:locked(3), :open(4)]
}

test "a locked group is shared among its own rows, and an open one gets what its rows come to" {
  it = budget_of(13, [
    allowed(:locked(5), group()),
    inside(1, random(0.3)),
    inside(1, random(0.4)),
    stage([(:random, 50)]),
    inside(4, random(1)),
  ])
  expect drafted(it) == [:locked(5), :open(3), :open(4), :open(12), :open(24)]
}

test "the inner of two locked groups is settled first" {
  it = budget_of(9, [
    allowed(:locked(5), group()),
    inside(1, allowed(:locked(1), group())),
    inside(2, fixed(1)),
    inside(1, fixed(1)),
  ])
  expect drafted(it) == [:locked(5), :locked(1), :open(1), :open(4)]
}

test "what a locked group's rows can't take up isn't given to others" {
  it = budget_of(10, [
    allowed(:locked(3), group()),
    allowed(:locked(4), group()),
    inside(2, allowed(:locked(1), fixed(1))),
    fixed(1),
  ])
  expect drafted(it) == [:locked(3), :locked(4), :locked(1), :open(3)]
  expect draft(it).set_aside.values() == [3, 3]
}

test "what's set aside gets no credit from a stage that wouldn't correct the group's errors" {
  rows = [stage([(:fixed, 100)]), inside(1, allowed(:locked(4), group())), fixed(1)]
  expect figures(applied(budget_of(5, rows))) == [4, 4, 1]
  expect figures(applied(budget_of(5, rows + [inside(2, allowed(:locked(1), random(1)))])))
    == [4, 4, 1, 1]
  expect drafted(budget_of(3, rows)) fails Conflict { group: none, needed: 4, available: 3 }
}

test "what's set aside keeps its credit from a stage that would" {
  rows = [stage([(:fixed, 75)]), inside(1, allowed(:locked(4), group())), fixed(1)]
  expect figures(applied(budget_of(5, rows + [inside(2, allowed(:locked(1), fixed(1)))])))
    == [1, 4, 4, 1]

  every_kind = stage([(:fixed, 75), (:random, 75), (:cause(heat), 50), (:cause(pressure), 100)])
  expect figures(applied(budget_of(5, [every_kind] + rows[1..]))) == [2, 4, 3]
}

test "the policy sets the proportions and the reserve" {
  it = budget_of(10, [allowed(:open(4), fixed(3)), fixed(1)])
  expect drafted(it, policy: Policy { basis: :allowances }) == [:open(8), :open(2)]
  expect drafted(it, policy: Policy { basis: :equal }) == [:open(5), :open(5)]
  expect drafted(it, policy: Policy { reserve: 20 }) == [:open(6), :open(2)]
}

test "a cautious draft takes no credit for cancellation" {
  it = budget_of(6, [plus(heat, 3), minus(heat, 1)])
  expect drafted(it) == [:open(9), :open(3)]
  expect drafted(it, policy: Policy { outlook: :cautious }) == [:open(6), :open(2)]
}

test "a free row may have to cancel a locked one" {
  it = budget_of(2, [allowed(:locked(3), plus(heat, 3)), minus(heat, 1)])
  expect drafted(it) == [:locked(3), :open(5)]
  expect drafted(it, policy: Policy { outlook: :cautious }) fails Conflict { group: none, .. }
}

test "locks don't clash if a free row can cancel exactly what's over" {
  locks = [allowed(:locked(5), random(5)), allowed(:locked(1), plus(heat, 1))]
  expect figures(applied(budget_of(5, locks + [minus(heat, 3)]))) == [5, 1, 1]
}

test "locks don't clash if several free rows can cancel what's over, with only some rounded up" {
  locks = [allowed(:locked(5), random(5)), allowed(:locked(1.005), plus(heat, 1))]
  expect figures(applied(budget_of(5, locks + [minus(heat, 1), minus(heat, 1)])))
    == [5, 1.005, 0.503, 0.502]
}

test "rows keep allowances that meet their group's lock, and otherwise get the largest that do" {
  for (today, expected) in [(1, 1), (5, 5), (2, 5), (0, 5)] {
    it = budget_of(9, [
      allowed(:locked(2), group()),
      inside(1, allowed(:locked(3), plus(heat, 3))),
      inside(1, allowed(:open(Nm.units(today * 1000)), minus(heat, 1))),
    ])
    expect drafted(it)[2] == :open(Nm.units(expected * 1000))
  }
}

test "allowances that meet a lock in other proportions are drafted again" {
  it = budget_of(9, [
    allowed(:locked(4), group()),
    inside(1, allowed(:open(2.998), fixed(3))),
    inside(1, allowed(:open(1.002), fixed(1))),
  ])
  expect figures(applied(it)) == [4, 3, 1]
  expect figures(applied(it, policy: Policy { basis: :equal })) == [4, 2, 2]
  policy = Policy { basis: :allowances }
  expect applied(it, policy: policy) == Budget { ..it, policy }
}

test "allowances count as in proportion if each is a picometer off, and no further" {
  rows = [allowed(:open(2.001), fixed(1)), allowed(:open(1.999), fixed(1))]
  expect figures(applied(budget_of(4, rows))) == [2.001, 1.999]
  expect figures(applied(budget_of(4.001, [allowed(:open(2.002), fixed(1)), rows[1]])))
    == [2.001, 2]
}

test "rows that cancel but for rounding stay as they are" {
  expect figures(applied(budget_of(1, [plus(heat, 3), minus(heat, 1), minus(heat, 2)])))
    == [3, 1, 2]
}

test "locks that don't fit are reported where they clash" {
  expect drafted(budget_of(2, [allowed(:locked(3), fixed(1)), fixed(1)])) fails Conflict {
    group: none,
    needed: 3,
    available: 2,
  }

  expect drafted(budget_of(9, [
    allowed(:locked(1), group()), inside(1, allowed(:locked(2), fixed(1))),
  ])) fails Conflict { group: some(1), needed: 2, available: 1 }
}

test "rows that nothing holds back stay as they are, and rows with no estimate share equally" {
  expect drafted(budget_of(1, [stage([(:fixed, 100)]), inside(1, fixed(7))]))
    == [:open(0), :open(7)]
  expect drafted(budget_of(4, [fixed(0), fixed(0)])) == [:open(2), :open(2)]
  expect drafted(budget_of(4, [])) == []
}

test "no allowance grows past the largest size there is" {
  it = budget_of(50, [stage([(:fixed, 99.9)]), inside(1, fixed(100)), fixed(0.1)])
  expect drafted(it) == [:open(10), :open(10_000), :open(10)]
}

test "a row that cancels a lock isn't taken for one that has no effect" {
  rows = [stage([(:cause(heat), 99.9)]), inside(1, allowed(:open(150), minus(heat, 100)))]
  for lock in [4, 5, 7] {
    it = budget_of(8, rows + [allowed(:locked(Nm.units(lock * 1000)), plus(heat, 1))])
    expect figures(applied(it))[1] == 10_000
  }
}

test "a group whose rows are drafted more than the largest size between them gets no allowance" {
  rows = [
    group(),
    inside(1, plus(heat, 0)),
    inside(1, plus(heat, 0)),
    minus(heat, 0),
    minus(heat, 4),
  ]
  expect figures(applied(budget_of(3, rows), policy: Policy { basis: :equal }))
    == [none, 10_000, 10_000, 10_000, 10_000]
}

test "what's set aside in a group counts toward its allowance, even past the largest size" {
  rows = [group(), inside(1, allowed(:locked(5), group())), inside(1, plus(heat, 1))]
  expect figures(applied(budget_of(6, rows))) == [6, 5, 1]
  expect figures(applied(budget_of(6, rows + [minus(heat, 3)]), policy: Policy { basis: :equal }))
    == [none, 5, 10_000, 10_000]
}

test "what rounding leaves over goes to the first rows, a picometer each" {
  rows = List.filled(3, fixed(1))
  expect drafted(budget_of(1, rows)) == [:open(0.334), :open(0.333), :open(0.333)]
  expect drafted(budget_of(2, rows)) == [:open(0.667), :open(0.667), :open(0.666)]
}
