import ./builders { budget_of, fixed, heat, minus, plus, pressure, random }

test "the legs are the random errors and each cause's net, longest first" {
  it = of(budget_of(9, [fixed(2), random(3), plus(heat, 1), minus(heat, 5)]))
  expect it.legs == [
    Leg { source: :shared(heat, :minus), length: 4 },
    Leg { source: :random, length: 3 },
    Leg { source: :shared(pressure, :plus), length: 0 },
  ]
  expect it.independent == 5 and it.fixed == 2 and it.total == 7
}

test "the fan ends on the axis, at the root sum of squares" {
  legs = of(budget_of(9, [random(4), plus(heat, 3)])).legs
  expect fan(legs).map(edge => "{edge.to.x.to_fixed(3)} {edge.to.y.to_fixed(3)}")
    == ["3.200 2.400", "5.000 0.000"]
  expect fan(of(budget_of(9, [])).legs).is_empty()
}
