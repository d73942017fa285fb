import ./builders { allowed, budget_of, fixed, heat, inside, minus, plus, random, stage }

test "allowances combine as errors do, and a row without one counts as it is" {
  it = budget_of(9, [
    stage([(:fixed, 50)]),
    inside(1, allowed(:open(4), fixed(1))),
    allowed(:locked(3), random(1)),
    random(4),
  ])
  expect promised_error(it, none, :signed) == 7 and promised_error(it, 1, :signed) == 2
}

test "the cautious outlook doesn't count on opposite errors canceling" {
  it = budget_of(9, [plus(heat, 2), plus(heat, 1), allowed(:open(4), minus(heat, 1))])
  expect promised_error(it, none, :signed) == 1 and promised_error(it, none, :cautious) == 4
}
