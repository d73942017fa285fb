import ./builders { allowed, budget_of, fixed, group, heat, inside, minus, plus, random, stage }
import ./example

test "lines follow the tree, and a row takes the nearest team above it" {
  var it =
    budget_of(9, [group(), group(), inside(2, fixed(1)), inside(1, fixed(1)), inside(1, fixed(1))])
  it.rows[1].team = "Optics"
  it.rows[5].team = "Thermal"
  expect lines(it).map(line => "{line.id} {line.team}")
    == ["1 Optics", "4 Optics", "5 Thermal", "2 ", "3 "]
}

test "an allowance is compared with the error first, and then with the room" {
  it = budget_of(7, [
    fixed(1),
    allowed(:open(0.75), fixed(1)),
    allowed(:open(1), fixed(1)),
    allowed(:locked(3), fixed(1)),
    allowed(:open(3.5), fixed(1)),
  ])
  expect lines(it).map(line => line.standing)
    == [:no_allowance, :over(0.25), :within(0), :within(2), :beyond_room(0.5)]
}

test "no allowance is passed as sound while the machine is over its limit" {
  it = budget_of(4, [allowed(:open(6), fixed(5)), allowed(:open(0.75), fixed(0.5))])
  expect lines(it).map(line => line.standing) == [:beyond_room(2.5), :no_room(0.25)]
}

test "over the limit, a row that has to grow and a group with no error both have no room" {
  it = budget_of(3, [
    plus(heat, 6),
    allowed(:open(1.5), minus(heat, 1)),
    allowed(:open(2), group()),
  ])
  expect lines(it).map(line => line.standing) == [:no_allowance, :no_room(0.5), :no_room(2)]
}

test "a stage that removes all fixed errors makes no more room for an empty group" {
  cases: List<(Nm, Standing)> = [(2, :within(2)), (2.001, :beyond_room(0.001))]
  (allowance, expected) = cases[each(0..2)]
  it = budget_of(5, [
    random(3),
    stage([(:fixed, 100)]),
    inside(2, allowed(:open(allowance), group())),
  ])
  expect lines(it)[2].standing == expected
}

test "rows that are zero, cancel or are corrected away leave their group's allowance to be judged" {
  it = budget_of(5, [
    allowed(:open(2.5), group()),
    inside(1, random(0)),
    allowed(:locked(2.5), group()),
    inside(3, plus(heat, 1)),
    inside(3, minus(heat, 1)),
    allowed(:open(2.5), stage([(:fixed, 100)])),
    inside(6, fixed(9)),
    random(3),
  ])
  expect lines(it).filter(line => line.room is :nothing_to_scale).map(line => line.standing)
    == List.filled(3, Standing.beyond_room(0.5))
}

test "a stage above makes room for a group with no error, if it corrects all that the group has" {
  cases: List<(units.Share, Standing)> = [(75, :beyond_room(9992)), (100, :within(10_000))]
  for (share, expected) in cases {
    it = budget_of(5, [
      random(3),
      stage([(:fixed, share)]),
      inside(2, allowed(:open(10_000), group())),
      inside(3, fixed(0)),
    ])
    expect lines(it)[2].standing == expected
  }
}

test "a row that's corrected away doesn't make its stage's room ample" {
  var it = example.scanner()
  it.rows[14].kind = stage([(:fixed, 90), (:contribution(15), 100)]).kind
  it.rows[15].kind = random(each(120, 6000, 10_000)).kind
  expect totals.overall_error(it) == 1.416
  cases: List<(Amount, Standing)> = [
    (5, :beyond_room(4.606)), (0.394, :within(0.184)), (0.395, :beyond_room(0.001)),
  ]
  for (allowance, expected) in cases {
    it.rows[14].allowance = :open(allowance)
    line = lines(it)[13]
    expect line.error == 0.21 and line.room == :spare(0.184) and line.standing == expected
  }
}

test "large rows that all but cancel give their group ample room only if they're corrected away" {
  pair = [inside(1, plus(heat, 3000)), inside(1, minus(heat, 2999.8))]
  var it = budget_of(1, [allowed(:open(5), group())] + pair + [stage([(:cause(heat), 100)])])
  line = lines(it)[0]
  expect line.error == 0.2 and line.room == :spare(0.8) and line.standing == :beyond_room(4)
  it.rows[1].allowance = :open(1)
  expect lines(it)[0].standing == :within(0.8)
  it.rows[1].parent = 4
  expect lines(it)[1].room == :ample
}

// The group's error is 0.14142, and the machine has room for 0.95394.
test "rounding a group's error up doesn't pass an allowance that wouldn't fit" {
  cases: List<(Amount, Standing)> = [
    (0.953, :within(0.811)), (0.954, :beyond_room(0.001)), (1, :beyond_room(0.047)),
  ]
  for (allowance, expected) in cases {
    pair = List.filled(2, inside(1, random(0.1)))
    line = lines(budget_of(1, [allowed(:open(allowance), group())] + pair + [random(0.3)]))[0]
    expect line.error == 0.142 and line.room == :spare(0.812) and line.standing == expected
  }
}

// The stage leaves 1.5, 1.5 and −3 femtometers, which are cut to 1, 1 and −3.
test "a group whose only error comes from the cuts is judged as one with no error" {
  rows = [
    allowed(:open(5), stage([(:cause(heat), 99.9)])),
    inside(1, stage([(:cause(heat), 50)])),
    inside(2, plus(heat, 0.003)),
    inside(2, plus(heat, 0.003)),
    inside(2, minus(heat, 0.006)),
  ]
  line = lines(budget_of(1, rows))[0]
  expect line.error == 0.001 and line.room == :nothing_to_scale
  expect line.standing == :beyond_room(4.001)
}
