import ./builders { allowed, budget_of, fixed, group, heat, inside, minus, plus, random, stage }

fn asking(row: Row) -> Request {
  :contribution(own) = row.kind else panic("that isn't a contribution")

  Request { own, allowance: row.allowance.amount() }
}

test "a plan lists each change, and the locked allowances that it keeps" {
  it = budget_of(9, [allowed(:locked(2), random(1)), random(4), allowed(:locked(5), fixed(1))])
  requests = [
    (1, asking(allowed(:open(3), minus(heat, 3)))),
    (2, Request { allowance: 5 }),
    (3, Request { allowance: 5 }),
  ]
  made = plan(it, Map.of(requests, pair => pair), [])

  expect made.changes
    == [(1, :kind(:random, :shared(heat, :minus))), (1, :error(1, -3)), (2, :allowance(none, 5))]
  expect made.kept == [Kept { id: 1, locked: 2, offered: 3 }] and made.error == 6
  expect made.after.rows.values().map(row => row.allowance) == [:locked(2), :open(5), :locked(5)]
}

test "a zero keeps its sign, and a correction stays one" {
  it = budget_of(9, [minus(heat, 0), stage([(:fixed, 50)])])
  made = plan(it, Map.of([1, 2], id => (id, asking(plus(heat, 0)))), [])
  expect made.is_empty() and made.after == it
}

test "a new row can be inside one that's added after it" {
  it = budget_of(9, [fixed(1)])
  made = plan(it, Map(), [
    NewRow { name: "Inner", kind: fixed(2).kind, parent: 1001, allowance: 3 },
    NewRow { name: "Outer", kind: :group },
  ])
  expect made.added == [1000, 1001] and made.error == 3 and not made.is_empty()
  expect made.after.rows[1000] == Row { ..inside(1001, allowed(:open(3), fixed(2))), name: "Inner" }
}

test "a plan can fill a budget, but not pass its limits" {
  new_row = NewRow { name: "New", kind: :group }
  it = budget_of(9, List.filled(299, group()))
  expect plan(it, Map(), [new_row]).after.rows.size == 300
  expect plan(it, Map(), [new_row, new_row]) fails Unfit {
    reason: "It would make 301 rows, and a budget holds 300 rows.",
  }

  deep = budget_of(9, [group()] + List.filled_by(12, i => inside(i + 1, group())))
  expect plan(deep, Map(), [NewRow { ..new_row, parent: 12 }]).added.size == 1
  expect plan(deep, Map(), [NewRow { ..new_row, parent: 13 }]) fails Unfit {
    reason: "“New” can't be more than 12 groups deep.",
  }
}

test "a plan is only applied to the budget that it was made for" {
  var it = budget_of(9, [fixed(1)]), other = budget_of(8, [fixed(1)])
  made = plan(it, Map.of([1], id => (id, asking(fixed(2)))), [])
  expect not made.apply(edit other) and other == budget_of(8, [fixed(1)])
  expect made.apply(edit it) and it == budget_of(9, [fixed(2)])
}
