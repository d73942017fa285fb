import ./builders {
  Sketch, allowed, budget_of, fixed, group, heat, inside, plus, pressure, random, sketched, stage,
}
import ./soundness
import ./totals

test "a move changes the order in which rows are listed" {
  var it = budget_of(9, [fixed(1), fixed(2), fixed(3)])
  move_row(edit it, 3, none, 1)
  expect it.order == [3, 1, 2]
  move_row(edit it, 3, none, none)
  expect it.order == [1, 2, 3]
}

test "a row can't go inside itself or inside a contribution" {
  var it = budget_of(9, [group(), inside(1, group()), fixed(1)])
  expect move_row(edit it, 1, 1, none) fails Refusal.inside_itself
  expect move_row(edit it, 1, 2, none) fails Refusal.inside_itself
  expect move_row(edit it, 2, 3, none) fails Refusal.not_a_group
}

fn stage_ids_above(it: Budget, id: Id) -> List<Id> {
  it.groups_above(id).filter(group => it.rows[group].kind is :stage(_))
}

test "a row or a whole group can move anywhere under the same stages" (sketches: List<Sketch>) {
  before = sketched(1, sketches)
  for id in before.order {
    for parent in before.order.filter(other => before.rows[other].kind is :group) {
      var after = copy before
      move_row(edit after, id, parent, none) catch _ { continue }
      if stage_ids_above(after, id) == stage_ids_above(before, id) {
        expect totals.tally(after, none) == totals.tally(before, none)
      }
    }
  }
}

test "a contribution that leaves a stage loses its correction" {
  var it = budget_of(9, [stage([(:random, 50)]), inside(1, random(4))])
  expect totals.overall_error(it) == 2
  move_row(edit it, 2, none, none)
  expect totals.overall_error(it) == 4
}

test "removing a group removes what's in it, and the shares that named those" {
  var it = budget_of(9, [
    stage([(:contribution(3), 50), (:random, 10)]),
    inside(1, group()),
    inside(2, fixed(1)),
    fixed(2),
  ])
  remove_row(edit it, 2)
  expect it.order == [1, 4] and it.rows[1].kind == stage([(:random, 10)]).kind
}

test "taking one share off a stage, or deleting a row or a cause, leaves its other shares" {
  shares: List<(Target, Share)> = [
    (:contribution(2), 10),
    (:contribution(3), 20),
    (:cause(pressure), 30),
    (:fixed, 40),
  ]
  var it = budget_of(9, [stage(shares), inside(1, fixed(1)), inside(1, fixed(1))])
  set_share(edit it, 1, :fixed, none)
  expect it.rows[1].kind == stage(shares[..3]).kind
  remove_cause(edit it, pressure)
  expect it.rows[1].kind == stage(shares[..2]).kind
  remove_row(edit it, 3)
  expect it.rows[1].kind == stage(shares[..1]).kind
}

test "a locked allowance has to be unlocked before it's changed" {
  var it = budget_of(9, [allowed(:locked(2), fixed(1))])
  expect set_allowance(edit it, 1, 3) fails Refusal.locked
  set_locked(edit it, 1, false)
  set_allowance(edit it, 1, 3)
  expect it.rows[1].allowance == :open(3)
}

test "only a cause that nothing comes from can be removed" {
  var it = budget_of(9, [stage([(:cause(pressure), 50)]), plus(heat, 1)])
  expect remove_cause(edit it, heat) fails Refusal.cause_in_use
  remove_cause(edit it, pressure)
  expect it.causes.keys() == [heat] and soundness.fault(it) is none
}

test "a full budget takes no more rows or causes" {
  var it = budget_of(9, List.filled(max_rows, fixed(1)))
  expect add_row(edit it, group()) fails Refusal.too_many_rows
  for _ in it.causes.size..max_causes { _ = add_cause(edit it, "More") }
  expect add_cause(edit it, "More") fails Refusal.too_many_causes
}

// With few ids, the steps often name the same rows.
type Pick = Int where 1 <= it <= 6

type Step =
  | add(Pick?, is_stage: Bool)
  | add_shared(Pick?, cause: Pick)
  | remove(Pick)
  | move(Pick, Pick?, Pick?)
  | make_plain(Pick)
  | aim(Pick, Pick, Share)
  | add_cause
  | remove_cause(Pick)

fn take_step(edit it: Budget, step: Step) {
  match step {
    :add(parent, is_stage) => {
      _ = add_row(edit it, Row { ..(if is_stage { stage([]) } else { random(1) }), parent })
    }
    :add_shared(parent, cause) => _ = add_row(edit it, Row { ..plus(cause, 1), parent })
    :remove(id) => remove_row(edit it, id)
    :move(id, parent, before) => move_row(edit it, id, parent, before)
    :make_plain(id) => set_kind(edit it, id, :group)
    :aim(id, other, share) => {
      set_share(
        edit it,
        id,
        if it.causes.has(other) { :cause(other) } else { :contribution(other) },
        share,
      )
    }
    :add_cause => _ = add_cause(edit it, "Cause")
    :remove_cause(id) => remove_cause(edit it, id)
  }
}

test "edits keep a budget sound, and one that's refused changes nothing" (steps: List<Step>) {
  var it = Budget { title: "Test", limit: 1 }
  for step in steps {
    before = copy it
    take_step(edit it, step) catch _ { expect it == before }
    expect soundness.fault(it) is none
  }
}
