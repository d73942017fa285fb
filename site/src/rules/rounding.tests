import ./budget { Allowance }
import ./builders {
  Sketch, allowed, budget_of, fixed, group, heat, inside, minus, plus, sketched, stage,
}
import ./drafting
import ./report

fn rounded(take it: Budget) -> Budget {
  round_allowances(edit it)
  it
}

fn allowances(it: Budget) -> List<Allowance> { it.rows.values().map(row => row.allowance) }

// What an open allowance becomes on a contribution, and on a group.
fn down_and_up(amount: Amount) -> (Amount, Amount) {
  (rounded_for(fixed(1), amount), rounded_for(group(), amount))
}

test down_and_up {
  0        => (0, 0)
  0.001    => (0.001, 0.001)
  0.099    => (0.099, 0.099)
  0.1      => (0.1, 0.1)
  0.101    => (0.1, 0.11)
  0.473    => (0.47, 0.48)
  0.999    => (0.99, 1)
  1.001    => (1, 1.1)
  9.999    => (9.9, 10)
  10.001   => (10, 11)
  99.999   => (99, 100)
  135.428  => (130, 140)
  999.999  => (990, 1000)
  1000.001 => (1000, 1100)
  9900.001 => (9900, 10_000)
  10_000   => (10_000, 10_000)
}

test "only open allowances are rounded, each in its row's direction" {
  it = budget_of(9, [
    allowed(:open(0.945), stage([(:fixed, 50)])),
    inside(1, allowed(:open(2.099), minus(heat, 2))),
    inside(1, allowed(:locked(0.473), fixed(0.123))),
    allowed(:locked(0.945), group()),
    inside(4, allowed(:open(0.473), fixed(0.123))),
    allowed(:locked(0.2), fixed(0.123)),
    fixed(0.123),
  ])
  expect allowances(rounded(it))
    == [:open(0.95), :open(2), :locked(0.473), :locked(0.945), :open(0.47), :locked(0.2), :unset]
  expect count_to_round(it) == 3 and count_held_by_locks(it) == 2
}

test "the record of a draft that stopped short is left alone" {
  it = drafting.draft(budget_of(9, [plus(heat, 1.234), minus(heat, 1.234)])).revised
  expect it.drafted_from is not none and rounded(it).drafted_from == it.drafted_from
  expect allowances(rounded(it)) == [:open(1.2), :open(1.2)]
}

// This goes by the digits as they're written, and walks to the nearest figure that has few enough.
fn walked(amount: Amount, direction: Int) -> Amount {
  var picometers: Int = amount.units
  while picometers > 99 and "{picometers}".bytes[2..].any(it => it != '0') {
    picometers += direction
  }

  Nm.units(picometers)
}

test "a budget is rounded as a plain model rounds it, and once is enough" (sketches: List<Sketch>) {
  it = sketched(5, sketches)
  var expected = copy it
  for _, edit row in expected.rows {
    :open(amount) = row.allowance else continue
    row.allowance = :open(walked(amount, if row.kind is :contribution(_) { -1 } else { 1 }))
  }

  expect rounded(it) == expected and rounded(expected) == expected
  expect count_to_round(it) == it.rows.count((id, row) => row != expected.rows[id])
  expect report.lines(rounded(it)).map(line => line.error)
    == report.lines(it).map(line => line.error)
}
