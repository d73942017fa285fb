// The brief's rule about corrections, which compares a budget before and after a change.
import ./budget { Budget }
import ./editing { differs_only_at }
import ./meaning { feed, groups_above, is_holder }
import ./paths
import ./units { Id }

// Whatever is done to a stage's correction, a contribution that isn't beneath it arrives unchanged.
pub proof fn correction_stays_beneath(before: Budget, after: Budget, stage: Id, id: Id, top: Id?) {
  require differs_only_at(before, after, stage)
  require is_holder(before.rows[stage]) and is_holder(after.rows[stage])
  require after.rows[stage].parent == before.rows[stage].parent
  require not groups_above(before, id).has(stage)

  claim feed(after, id, top) == feed(before, id, top)

  if before.rows.get(id) is some(row) {
    paths.same_chain(before.rows, after.rows, row.parent, before.rows.size)
    if meaning.groups_passed(before, id, top) is some(groups) {
      paths.same_stages(before.rows, after.rows, groups)
    }
  }
}
