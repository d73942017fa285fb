// The lemmas behind `editing.move_row`'s claims.
import ../budget { Budget }
import ../editing { differs_only_at }
import ../meaning { chain, feed, groups_above, is_path, is_place, is_tree, stages_above, stages_in }
import ../units { Id }
import ./paths

// Only the row `id` has changed, and only its parent, which isn't inside it.
pub spec fn is_move(before: Budget, after: Budget, id: Id) -> Bool {
  differs_only_at(before, after, id)
    and identical(after.rows[id].kind, before.rows[id].kind)
    and is_place(before.rows, after.rows[id].parent)
    and not (after.rows[id].parent is some(group) and meaning.is_within(before, group, id))
}

pub proof fn keeps_tree_and_total(before: Budget, after: Budget, id: Id) {
  require is_move(before, after, id) and is_tree(before)

  claim is_tree(after)
  claim if identical(stages_above(after, id), stages_above(before, id)) {
    meaning.error(after, none) == meaning.error(before, none)
  }

  prove every other, row in after.rows {
    is_path(after.rows, row.parent, groups_above(after, other))
  } by {
    path_after_move(before, after, id, other)
  }

  if identical(stages_above(after, id), stages_above(before, id)) {
    prove every other in before.rows.keys() {
      feed(after, other, none) == feed(before, other, none)
    } by {
      path_after_move(before, after, id, other)
    }

    paths.same_feeds(before, after, before.rows.keys(), none)
  }
}

proof fn path_after_move(before: Budget, after: Budget, id: Id, other: Id) {
  require is_move(before, after, id) and is_tree(before) and before.rows.has(other)

  claim is_path(after.rows, after.rows[other].parent, groups_above(after, other))
  claim if identical(stages_above(after, id), stages_above(before, id)) {
    identical(stages_above(after, other), stages_above(before, other))
  }

  spec parent = after.rows[id].parent
  spec onward = chain(before.rows, parent, before.rows.size)
  if parent is some(group) {
    paths.path_is_whole_chain(before.rows, parent, [group] + groups_above(before, group))
  }

  path_past_the_row(before, after, id, parent, onward)
  paths.path_is_whole_chain(after.rows, parent, onward)
  if other != id {
    spec start = before.rows[other].parent
    spec groups = groups_above(before, other)
    rerouted_is_path(before, after, id, start, groups)
    paths.path_is_whole_chain(after.rows, start, rerouted(groups, id, onward))
  }
}

// A path that doesn't meet the row that moved is still a path.
proof fn path_past_the_row(before: Budget, after: Budget, id: Id, start: Id?, groups: [Id]) {
  require differs_only_at(before, after, id)
  require is_path(before.rows, start, groups) and not groups.has(id)

  claim is_path(after.rows, start, groups)

  if start is some(first) {
    path_past_the_row(before, after, id, before.rows[first].parent, groups[1..])
  }
}

// The same groups as far as `id`, and then the ones that it's in now.
spec fn rerouted(groups: [Id], id: Id, onward: [Id]) -> [Id] {
  if groups.size == 0 { return [] }

  [groups[0]] + if groups[0] == id { onward } else { rerouted(groups[1..], id, onward) }
}

proof fn rerouted_is_path(before: Budget, after: Budget, id: Id, start: Id?, groups: [Id]) {
  spec onward = groups_above(after, id)

  require is_move(before, after, id) and is_path(before.rows, start, groups)
  require is_path(after.rows, after.rows[id].parent, onward)

  claim is_path(after.rows, start, rerouted(groups, id, onward))
  claim if identical(stages_above(after, id), stages_above(before, id)) {
    identical(stages_in(after.rows, rerouted(groups, id, onward)), stages_in(before.rows, groups))
  }

  if start is some(first) {
    spec parent = before.rows[first].parent
    paths.stages_split(before.rows, groups)
    paths.stages_split(after.rows, rerouted(groups, id, onward))
    if first == id {
      paths.path_is_whole_chain(before.rows, parent, groups[1..])
    } else {
      rerouted_is_path(before, after, id, parent, groups[1..])
    }
  }
}
