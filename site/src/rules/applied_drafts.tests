// A draft that has been applied stays as it is, until a number or a setting changes.
import ./budget { Allowance, Budget, Policy }
import ./builders { allowed, budget_of, fixed, group, heat, inside, minus, plus, stage }
import ./drafting { draft }
import ./drafts { applied, figures, locking }
import ./editing

test "an applied draft follows a change of one picometer, and other groups keep their figures" {
  var it = locking(
    applied(budget_of(4, [
      group(),
      inside(1, allowed(:locked(3), plus(heat, 3))),
      inside(1, minus(heat, 1)),
      fixed(2),
    ])),
    [1],
  )
  expect figures(it) == [2, 3, 1, 2]
  it.limit = 4.001
  expect figures(applied(it)) == [2, 3, 1, 2.001]
}

test "the last picometer of a locked group isn't promised twice" {
  it = applied(budget_of(2, [
    allowed(:locked(1.001), group()), inside(1, fixed(1)), inside(1, fixed(1)), fixed(1),
  ]))
  expect figures(applied(locking(it, [2, 3, 4]))) == figures(it)
  expect figures(it) == [1.001, 0.501, 0.5, 0.999]
}

test "rows that cancel exactly stay as they were drafted when one of them is locked" {
  equal = Policy { basis: :equal }
  pair = [allowed(:locked(2.5), group()), inside(1, plus(heat, 3)), inside(1, minus(heat, 1))]
  it = applied(budget_of(5, pair + [minus(heat, 1)]), policy: equal)
  expect figures(it) == [2.5, 3, 1, 6.5]
  expect figures(applied(locking(it, [2, 4]), policy: equal)) == figures(it)
}

test "rows whose allowances canceled exactly stay as drafted, though their errors don't cancel" {
  by_allowances = Policy { basis: :allowances }
  rows = [allowed(:open(2), plus(heat, 3)), allowed(:open(2), minus(heat, 1))]
  it = applied(budget_of(4, rows), policy: by_allowances)
  expect figures(it) == [3, 1]
  expect figures(applied(locking(it, [1]), policy: by_allowances)) == [3, 1]
}

test "rows under a perfect correction stay as drafted when their group is locked" {
  equal = Policy { basis: :equal }
  rows = [stage([(:fixed, 100)]), inside(1, group()), inside(2, fixed(3)), inside(2, fixed(1))]
  it = applied(budget_of(1, rows), policy: equal)
  expect figures(applied(locking(it, [2]), policy: equal)) == [0, 4, 3, 1]
}

test "other rows stay as drafted when one that reached the largest size is locked" {
  it = applied(budget_of(50, [stage([(:fixed, 99.9)]), inside(1, fixed(100)), fixed(0.1)]))
  for id in [1, 2] {
    expect figures(applied(locking(it, [id]))) == [10, 10_000, 10]
  }
}

test "a draft that stopped short is made afresh once a number, a setting or an old lock changes" {
  it = locking(
    applied(budget_of(50, [
      stage([(:fixed, 99.9)]),
      inside(1, fixed(100)),
      fixed(0.1),
      allowed(:locked(5), fixed(0.1)),
    ])),
    [2],
  )
  expect figures(applied(it)) == [10, 10_000, 10, 5]
  expect figures(applied(Budget { ..it, limit: 20 })) == [10, 10_000, 5, 5]
  expect figures(applied(it, policy: Policy { basis: :equal })) == [10, 10_000, 35, 5]

  var entered = copy it, unlocked = copy it, added = copy it
  editing.set_allowance(edit entered, 3, 11)
  expect figures(applied(entered)) == [10, 10_000, 35, 5]
  editing.set_locked(edit unlocked, 4, false)
  expect figures(applied(unlocked)) == [10, 10_000, 20, 20]
  _ = editing.add_row(edit added, fixed(0.4))
  expect figures(applied(added)) == [10, 10_000, 7, 5, 28]
  expect applied(added).drafted_from is none
}

test "a draft that stopped short outlasts a move or a deletion only if it would be made again" {
  it = locking(
    applied(budget_of(50, [
      stage([(:fixed, 99.9)]),
      inside(1, fixed(100)),
      fixed(0.1),
      fixed(0.2),
      group(),
    ])),
    [2],
  )
  expect figures(it) == [10, 10_000, 10, 20, 0]

  var regrouped = copy it, corrected = copy it, without_row = copy it, without_stage = copy it
  editing.move_row(edit regrouped, 3, none, 1)
  expect applied(regrouped) == regrouped
  editing.move_row(edit corrected, 4, 1, none)
  expect figures(applied(corrected)) == [10.08, 10_000, 39.92, 79.841, 0]
  editing.remove_row(edit without_row, 4)
  expect applied(without_row) == without_row and without_row.drafted_from?.keys() == [1, 2, 3, 5]
  editing.remove_row(edit without_stage, 1)
  expect figures(applied(without_stage)) == [16.667, 33.333, 0]
  expect applied(without_stage).drafted_from is none
}

test "a record that was written by hand is ignored, unless it leads to the figures there are" {
  it = budget_of(4, [allowed(:open(9), fixed(3)), allowed(:locked(1), fixed(1))])
  records: List<List<Allowance>> = [[], [:open(9), :open(1)], [:locked(9), :locked(1)]]
  for record in records {
    drafted_from = Map.of(it.order[..record.size], id => (id, record[id - 1]))
    expect draft(Budget { ..it, drafted_from }) == draft(it)
  }
}
