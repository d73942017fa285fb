import ./builders {
  Sketch, budget_of, fixed, group, heat, inside, minus, plus, pressure, random, sketched, stage,
}
import ./model

test "an empty budget and an empty group have no error" {
  expect overall_error(budget_of(1, [])) == 0
  expect error_of(budget_of(1, [group(), fixed(2)]), 1) == 0
}

test "a group's fixed and random parts stay apart on the way up" {
  it = budget_of(10, [group(), inside(1, fixed(1)), inside(1, random(3)), random(4)])
  expect error_of(it, 1) == 4
  expect overall_error(it) == 6
}

test "one cause's errors cancel across groups" {
  it = budget_of(10, [group(), group(), inside(1, plus(heat, 5)), inside(2, minus(heat, 3))])
  expect error_of(it, 1) == 5 and error_of(it, 2) == 3
  expect overall_error(it) == 2
}

test "a stage corrects only the errors that it aims at, and only beneath it" {
  it = budget_of(10, [
    stage([(:fixed, 75), (:cause(heat), 50)]),
    inside(1, fixed(4)),
    inside(1, plus(heat, 6)),
    inside(1, plus(pressure, 4)),
    fixed(4),
  ])
  expect error_of(it, 2) == 4
  expect error_of(it, 1) == 6
  expect overall_error(it) == 10
}

test "stages in a row each take their share of what's left" {
  it = budget_of(10, [
    stage([(:random, 50)]),
    inside(1, group()),
    inside(2, stage([(:random, 80)])),
    inside(3, random(10)),
  ])
  expect [4, 3, 2, 1].map(id => error_of(it, id)) == [10, 2, 2, 1]
}

test "a share for one contribution replaces the share for its kind" {
  correcting = stage([(:fixed, 50), (:contribution(2), 90)])
  expect overall_error(budget_of(10, [correcting, inside(1, fixed(10)), inside(1, fixed(4))])) == 3
}

test "a share of nothing for one contribution spares it the share for its kind" {
  sparing = stage([(:cause(heat), 50), (:contribution(2), 0)])
  it = budget_of(10, [sparing, inside(1, plus(heat, 10)), inside(1, minus(heat, 4))])
  expect overall_error(it) == 8
}

test "a stage that names a contribution outside it leaves that alone" {
  expect overall_error(budget_of(10, [stage([(:contribution(2), 90)]), fixed(10)])) == 10
}

test "correcting one side of a cancellation makes the total worse" {
  it = budget_of(10, [stage([(:cause(heat), 100)]), inside(1, minus(heat, 3)), plus(heat, 3)])
  expect overall_error(it) == 3
}

test "each row's error is the model's, rounded up to a picometer" (sketches: List<Sketch>) {
  it = sketched(1, sketches)
  tops: List<Id?> = [none]
  for top in tops + it.order.map(id => some(id)) {
    excess = model.as_float(error_of(it, top)) - model.combined(model.parts_of(it, top))
    expect -0.00002 < excess < 0.00102
  }
}
