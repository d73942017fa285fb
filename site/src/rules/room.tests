import ./budget { Contribution }
import ./builders {
  Sketch, budget_of, corrected_by, fixed, group, heat, inside, minus, plus, random, sketched, stage,
}
import ./corrections
import ./curve
import ./model
import ./report
import ./units { Amount, Share }

fn room_in(it: Budget, id: Id) -> Room {
  room_of(it, id, growth_of(it, totals.feeds(it, none), id))
}

test "a small random error has more room than a fixed one" {
  it = budget_of(14, [fixed(1), random(3), random(12)])
  expect room_in(it, 1) == :spare(0.630)
  expect room_in(it, 2) == :spare(2)
}

test "a correction above a row gives it more room, and a full one gives it ample room" {
  expect room_in(budget_of(2, [stage([(:fixed, 75)]), inside(1, fixed(4))]), 2) == :spare(4)
  expect room_in(budget_of(2, [stage([(:fixed, 75)]), inside(1, fixed(4))]), 1) == :spare(1)
  expect room_in(budget_of(2, [stage([(:fixed, 100)]), inside(1, fixed(4))]), 2) == :ample
}

test "a shared error has room to pass through its cancellation and out the other side" {
  it = budget_of(3, [plus(heat, 4), minus(heat, 2)])
  expect room_in(it, 1) == :spare(1) and room_in(it, 2) == :spare(5)
}

test "a group grows by scaling all that's in it" {
  expect room_in(budget_of(11, [group(), inside(1, random(3)), inside(1, random(4)), fixed(1)]), 1)
    == :spare(5)
}

test "a contribution of zero has room, and an empty group has nothing to scale" {
  it = budget_of(5, [random(0), random(3), group()])
  expect room_in(it, 1) == :spare(4) and room_in(it, 3) == :nothing_to_scale
}

test "a budget that's exactly full leaves no room and needs no cut" {
  expect room_in(budget_of(5, [random(3), random(4)]), 1) == :spare(0)
}

test "over the limit, a row has to shrink, or has to grow, or can't help" {
  it = budget_of(3, [plus(heat, 6), minus(heat, 1), fixed(0.5)])
  expect room_in(it, 1) == :excess(2.5)
  expect room_in(it, 2) == :counterweight(7.5)
  expect room_in(it, 3) == :out_of_reach
}

test "a row can help even if only an exact cancellation fits" {
  it = budget_of(5, [random(3), random(4), plus(heat, 1), group(), inside(4, minus(heat, 3))])
  expect [3, 4, 5].map(id => room_in(it, id)) == [:counterweight(2), :excess(2), :excess(2)]
}

test "a corrected group can help too, though many of its sizes arrive as the same error" {
  it = budget_of(5, [
    stage([(:cause(heat), 99.9)]),
    inside(1, group()),
    inside(2, plus(heat, 1)),
    inside(2, plus(heat, 0.5)),
    inside(1, minus(heat, 1)),
    fixed(5),
  ])
  expect room_in(it, 2) == :excess(0.5)
}

// The stages leave as little as a hundred-thousandth, so that many sizes arrive as the same error.
test "if a size would cancel another error exactly, the room reaches that size" (
  floor: Amount,
  needed: Amount,
  today: Amount,
) {
  shares: List<(Share, Share)> = [(0, 0), (50, 0), (99.9, 0), (99.9, 99)]
  for (outer, inner) in shares {
    stages = [stage([(:cause(heat), outer)]), inside(1, stage([(:cause(heat), inner)]))]
    pair = [inside(2, plus(heat, needed)), inside(2, minus(heat, today))]
    room = room_in(budget_of(floor, stages[..] + pair + [random(floor)]), 4)
    expect room is :ample or (room.change() is some(change) and today + change >= needed)
  }
}

test "a contribution can use all of its room, and not a picometer more" (sketches: List<Sketch>) {
  before = sketched(4, sketches)
  for id, row in before.rows {
    :contribution(own) = row.kind else continue
    change = room_in(before, id).change() else continue
    expect totals.overall_error(resized(before, id, own, own.size + change)) <= 4
    next = Amount.of(own.size + change + 0.001) else continue
    expect totals.overall_error(resized(before, id, own, next)) > 4
  }
}

test "a row that has to grow may have room up to the largest size there is" {
  it = budget_of(4, [stage([(:cause(heat), 99.9)]), inside(1, minus(heat, 0)), plus(heat, 7)])
  expect room_in(it, 2) == :counterweight(10_000)
}

fn resized(take it: Budget, id: Id, own: Contribution, size: Amount) -> Budget {
  it.rows[id].kind = :contribution(Contribution { ..own, size })
  it
}

// The budget as it was drawn, with errors of a few picometers, with strong stages, and with both.
// Each comes with large rows that add nothing, too.
fn variations(drawn: Budget) -> List<Budget> {
  [drawn, made_tiny(drawn), made_strong(drawn), made_strong(made_tiny(drawn))].flat_map(it => [
    it,
    with_canceling_pairs(it),
  ])
}

// These have a cause to themselves, so that they cancel exactly in the model's floats too.
fn with_canceling_pairs(take it: Budget) -> Budget {
  floor = 903
  it.causes[floor] = "Floor"
  for id in it.order {
    if not it.rows[id].can_hold_rows() { continue }
    it.rows[id + 100] = inside(id, plus(floor, 10_000))
    it.rows[id + 200] = inside(id, minus(floor, 10_000))
  }

  it
}

fn made_tiny(take it: Budget) -> Budget {
  for _, edit row in it.rows {
    if edit row.kind is :contribution(own) { own.size = Nm.units(own.size.units % 5) }
  }

  it
}

fn made_strong(take it: Budget) -> Budget {
  for _, edit row in it.rows {
    if edit row.kind is :stage(correction) {
      for _, edit share in correction.shares { share = max(share, 99.9) }
    }
  }

  it
}

test "in the model, a row that uses its room takes the machine to its limit" (
  sketches: List<Sketch>,
  drawn_limit: Amount,
) {
  for it in variations(sketched(4, sketches)) + variations(sketched(drawn_limit, sketches)) {
    limit = model.as_float(it.limit)
    for id in it.order {
      change = model.as_float(room_in(it, id).change() else continue)
      own = model.combined(model.parts_of(it, id))
      if own == 0.0 { continue }

      // The model has none of the cuts to femtometers, which come to less than a tenth of a
      // picometer.
      expect model_after(it, id, (own + change) / own) < limit + 0.0001
      beyond = (own + change + 0.0011) / own
      expect model_after(it, id, beyond) > limit - 0.0001
        or outgrows_the_largest_size(it, id, beyond)
    }
  }
}

test "in the model, an allowance at the edge of a row's room is within just if it fits" (
  sketches: List<Sketch>,
  drawn_limit: Amount,
) {
  for varied in variations(sketched(drawn_limit, sketches)) {
    limit = model.as_float(varied.limit)
    for offset in [Nm(-0.001), 0, 0.001] {
      var it = copy varied
      for line in report.lines(varied) {
        edge = line.room.change().map(change => line.error + change) else 10_000
        it.rows[line.id].allowance = :open(Amount.of(edge + offset) else 10_000)
      }

      for line in report.lines(it) {
        own = model.combined(model.parts_of(it, line.id))
        if own == 0.0 or line.room is :nothing_to_scale { continue }

        all = model.as_float(line.row.allowance.amount() else panic("every row was given one"))
        after = model_after(it, line.id, all / own)
        if line.standing is :within(_) { expect after < limit + 0.0001 }
        if line.standing is :beyond_room(_) { expect after > limit - 0.0001 }
      }
    }
  }
}

// What isn't proved: that no size would help, and that a group fits at each size up to its room.
test "in the model, a row is out of reach only if no size fits, and ample only if all do" (
  sketches: List<Sketch>,
) {
  it = sketched(4, sketches)
  for varied in variations(it) { expect_reach_as_modeled(varied) }

  // Room is seldom ample without a strong correction over the whole machine.
  expect_reach_as_modeled(corrected_by(Budget { ..it, limit: 12 }, (99.9, 99.9, 99.9)))
}

fn expect_reach_as_modeled(it: Budget) {
  limit = model.as_float(it.limit)
  scales = List.filled_by(40, i => F64(i) / 10.0) + List.filled_by(30, i => 4.0 * 1.5.pow(F64(i)))
  for id in it.order {
    own = model.combined(model.parts_of(it, id))
    if own == 0.0 { continue }

    room = room_in(it, id)
    for scale in scales.filter(factor => not outgrows_the_largest_size(it, id, factor))
        + [10_000.0 / own] {
      if room is :out_of_reach { expect model_after(it, id, scale) > limit - 0.001 }
      if room is :ample and 1.0 <= scale <= 10_000.0 / own {
        expect model_after(it, id, scale) < limit + 0.001
      }
    }
  }
}

test "a group's room is ample if it fits with its own error at the largest allowance" {
  rows = [stage([(:fixed, 99.9)]), inside(1, group()), inside(2, fixed(1)), inside(2, fixed(4))]
  expect room_in(budget_of(10, rows), 2) == :ample
  expect room_in(budget_of(9.999, rows), 2) == :spare(9994)
}

test "a group that's past the largest allowance is judged there too, and can have to grow further" {
  pair = List.filled(2, inside(2, plus(heat, 6000)))
  rows = [stage([(:cause(heat), 99.9)]), inside(1, group())] + pair
  expect room_in(budget_of(12, rows), 2) == :ample
  expect room_in(budget_of(11, rows), 2) == :excess(1000)
  expect room_in(budget_of(1, rows + [minus(heat, 12)]), 2) == :spare(1000)
  expect room_in(budget_of(1, rows + [minus(heat, 20)]), 2) == :counterweight(9000)
}

test "a stage above can undo a group's cancellation, so that far more arrives than it hands up" {
  rows = [
    stage([(:contribution(4), 100)]),
    inside(1, group()),
    inside(2, plus(heat, 10_000)),
    inside(2, minus(heat, 9999.998)),
  ]
  expect room_in(budget_of(10_000, rows), 2) == :spare(0)
  expect room_in(budget_of(5000, rows), 2) == :excess(0.001)
}

// No group could hand up more than 300 of the largest contributions.
fn outgrows_the_largest_size(it: Budget, id: Id, scale: F64) -> Bool {
  largest = if it.rows[id].can_hold_rows() { 3_000_000.0 } else { 10_000.0 }

  model.combined(model.parts_of(it, id)) * scale > largest
}

fn model_after(it: Budget, id: Id, scale: F64) -> F64 {
  growing = model.parts_of(it, id).map(part => part.id)

  model.combined(model.parts_of(it, none).map(part => {
    if growing.has(part.id) { model.Part { ..part, nm: part.nm * max(scale, 0.0) } } else { part }
  }))
}

test "the largest sizes and the finest cancellation don't overflow" {
  it = budget_of(10_000, [
    group(),
    inside(1, plus(heat, 10_000)),
    inside(1, minus(heat, 9999.999)),
    random(10_000),
  ])
  expect room_in(it, 1) == :excess(0.001) and room_in(it, 4) == :excess(0.001)
}

test "a group with a tiny error has no more room than the machine does" {
  size: Amount = each(0.1, 0.01, 0.001)
  pair = List.filled(2, inside(1, random(size)))
  expect room_in(budget_of(1, [stage([(:random, 99.9)])] + pair), 1) == :spare(0.999)
  expect room_in(budget_of(10, [group()] + List.filled(2, inside(1, random(0.001)))), 1)
    == :spare(9.998)
}

test "the largest budget gives a group its true room, even one that hands up a femtometer" {
  set_time_limit(120s)
  full = budget_of(10_000, [group()] + List.filled(299, inside(1, random(10_000))))
  expect room_in(full, 1) == :excess(162_916.165)

  // The outer stage takes away one side of each pair, so a million nanometers arrive.
  pairs = List.filled_by(
    296,
    i => inside(2, if i < 148 { plus(heat, 10_000) } else { minus(heat, 10_000) }),
  )
  outer = stage(List.filled_by(148, i => (corrections.Target.contribution(i + 4), Share(100))))
  steep =
    budget_of(10_000, [outer, inside(1, stage([(:fixed, 99.9)])), inside(2, fixed(0.001))] + pairs)
  line = report.lines(steep)[1]
  expect line.error == 0.001 and line.room == :excess(0.001)
  expect curve.samples(steep, line)[0].overall == 0
}
