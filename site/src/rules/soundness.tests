import ./budget { Allowance }
import ./builders { budget_of, fixed, group, inside, plus, stage }

test "each kind of damage is named" {
  expect fault(budget_of(1, [group(), inside(1, fixed(1))])) is none
  expect fault(budget_of(1, [inside(2, group()), inside(1, group())]))
    == "“Row 1” is inside itself."
  expect fault(budget_of(1, [fixed(1), inside(1, fixed(1))]))
    == "“Row 2” is in a group that doesn't exist."
  expect fault(budget_of(1, [plus(7, 1)])) == "“Row 1” comes from a cause that doesn't exist."
  expect fault(budget_of(1, [stage([(:cause(7), 5)])]))
    == "“Row 1” corrects something that doesn't exist."
  expect fault(Budget { ..budget_of(1, [fixed(1)]), order: [1, 1] })
    == "Its order doesn't list each row once."
  expect fault(Budget { ..budget_of(1, [fixed(1)]), next_id: 1 })
    == "Its rows and causes are numbered wrongly."
  expect fault(Budget { ..budget_of(1, [fixed(1)]), drafted_from: record_of([1, 1000]) })
    == "Its last draft names rows that it never had."
  expect fault(Budget { ..budget_of(1, []), drafted_from: record_of(List.filled_by(301, i => i)) })
    == "Its last draft names rows that it never had."
  expect fault(budget_of(1, List.filled(301, fixed(1)))) == "A budget can have up to 300 rows."
}

test "nesting and causes are accepted up to their limits, and no further" {
  nested = [group()] + List.filled_by(13, i => inside(i + 1, group()))
  expect fault(budget_of(1, nested[..13])) is none
  expect fault(budget_of(1, nested)) == "“Row 14” can't be more than 12 groups deep."
  expect fault(with_causes(List.filled_by(12, i => i))) is none
  expect fault(with_causes(List.filled_by(13, i => i)))
    == "A budget can have up to 12 shared causes."
  expect fault(with_causes([1000])) == "Its rows and causes are numbered wrongly."
}

fn with_causes(ids: [Id]) -> Budget {
  Budget { ..budget_of(1, []), causes: Map.of(ids, id => (id, "Cause {id}")) }
}

test "a stage can't name a group" {
  expect fault(budget_of(1, [stage([(:contribution(2), 5)]), inside(1, group())]))
    == "“Row 1” corrects something that doesn't exist."
}

test "a budget still opens if its last draft names a row that was deleted" {
  expect fault(Budget { ..budget_of(1, [fixed(1)]), drafted_from: record_of([1, 2]) }) is none
}

fn record_of(ids: [Id]) -> Map<Id, Allowance> { Map.of(ids, id => (id, Allowance.open(1))) }
