// The lemmas behind the rule that a correction affects only what's beneath it.
import ../budget { Budget }
import ../editing { changes_only_beneath, differs_only_at }
import ../meaning { feed, is_holder, is_within }
import ../units { Id }
import ./paths

pub proof fn change_stays_beneath(before: Budget, after: Budget, changed: Id) {
  require stays_in_place(before, after, changed)

  claim changes_only_beneath(before, after, changed)

  prove every id: Id {
    every top: Id? {
      is_within(before, id, changed) or feed(after, id, top) == feed(before, id, top)
    }
  } by {
    same_feed_outside(before, after, changed, id, top)
  }
}

pub spec fn stays_in_place(before: Budget, after: Budget, id: Id) -> Bool {
  differs_only_at(before, after, id)
    and is_holder(after.rows[id]) == is_holder(before.rows[id])
    and after.rows[id].parent == before.rows[id].parent
}

proof fn same_feed_outside(before: Budget, after: Budget, changed: Id, id: Id, top: Id?) {
  require stays_in_place(before, after, changed) and not is_within(before, id, changed)

  claim feed(after, id, top) == feed(before, id, top)

  if before.rows.get(id) is some(row) {
    if meaning.groups_passed(before, id, top) is some(groups) {
      paths.same_stages(before.rows, after.rows, groups)
    }
  }
}
