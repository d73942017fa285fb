// The brief's rules about moves and corrections. Each compares a budget before and after a change.
import ./budget { Budget, Row, climb, correction_of }
import ./editing { differs_only_at }
import ./totals { feed, feeds, overall_error }
import ./units { Id }

// Moving a contribution never changes the overall error, unless it enters or leaves a correction
// stage. `editing.move_row` claims to make just such a change.
pub proof fn moving_keeps_the_total(before: Budget, after: Budget, id: Id) {
  require differs_only_at(before, after, id)
  require not before.rows[id].can_hold_rows()
  require identical(after.rows[id].kind, before.rows[id].kind)
  require identical(
    before.corrections_in(before.groups_from(before.rows[id].parent)),
    before.corrections_in(before.groups_from(after.rows[id].parent)),
  )

  // A total can only be worked out at all if these calls return.
  require every other in before.rows.keys() {
    feed(before, other, none) returns _ and feed(after, other, none) returns _
  }

  claim overall_error(after) == overall_error(before)

  prove every other in before.rows.keys() {
    feed(after, other, none) == feed(before, other, none)
  } by {
    move_keeps_feed(before, after, id, other)
  }

  same_feeds(before, after, before.rows.keys())
}

// Plain groups make no corrections, so any two places that have only those above them will do.
pub proof fn plain_groups_correct_nothing(it: Budget, groups: [Id]) {
  require every id in groups { it.rows.get(id)?.kind == :group }

  claim it.corrections_in(groups).is_empty()
}

// Whatever is done to a stage's correction, a contribution that isn't beneath it arrives unchanged.
pub proof fn correction_stays_beneath(before: Budget, after: Budget, stage: Id, id: Id, top: Id?) {
  require differs_only_at(before, after, stage)
  require before.rows[stage].can_hold_rows() and after.rows[stage].can_hold_rows()
  require after.rows[stage].parent == before.rows[stage].parent
  require not before.is_within(id, stage)

  claim feed(after, id, top) == feed(before, id, top)

  if before.rows.get(id) is some(row) {
    same_climb(before.rows, after.rows, row.parent, before.rows.size)
    spec groups = before.groups_from(row.parent)
    same_corrections(before, after, groups)
    if top is some(last) and groups.find(last) is some(at) {
      same_corrections(before, after, groups[..at + 1])
    }
  }
}

// The rest of this file is the lemmas behind those. First, a move leaves each contribution as it
// was.
proof fn move_keeps_feed(before: Budget, after: Budget, id: Id, other: Id) {
  require differs_only_at(before, after, id)
  require not before.rows[id].can_hold_rows()
  require identical(after.rows[id].kind, before.rows[id].kind)
  require identical(
    before.corrections_in(before.groups_from(before.rows[id].parent)),
    before.corrections_in(before.groups_from(after.rows[id].parent)),
  )
  require before.rows.has(other)

  claim feed(after, other, none) == feed(before, other, none)

  spec parent = after.rows[other].parent
  same_climb(before.rows, after.rows, parent, before.rows.size)
  same_corrections(before, after, before.groups_from(parent))
}

// A group's parent, or none if `id` isn't a group. That's all that a climb reads.
spec fn group_link(rows: Map<Id, Row>, id: Id) -> Id?? {
  if rows.get(id) is some(row) and row.can_hold_rows() { some(row.parent) } else { none }
}

proof fn same_climb(before: Map<Id, Row>, after: Map<Id, Row>, start: Id?, steps: Size) {
  require every id: Id { group_link(after, id) == group_link(before, id) }

  claim climb(after, start, steps) == climb(before, start, steps)

  if steps > 0 and start is some(id) and before.get(id) is some(row) {
    same_climb(before, after, row.parent, steps - 1)
  }
}

proof fn same_corrections(before: Budget, after: Budget, groups: [Id]) {
  require every id in groups {
    identical(correction_of(after.rows, id), correction_of(before.rows, id))
  }

  claim identical(after.corrections_in(groups), before.corrections_in(groups))

  if groups.size > 0 { same_corrections(before, after, groups[..groups.size - 1]) }
}

proof fn same_feeds(before: Budget, after: Budget, ids: [Id]) {
  require every id in ids { feed(after, id, none) == feed(before, id, none) }

  claim ids.filter_map(id => feed(after, id, none)) == ids.filter_map(id => feed(before, id, none))

  if ids.size > 0 { same_feeds(before, after, ids[..ids.size - 1]) }
}
