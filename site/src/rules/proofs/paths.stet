// Lemmas about the way from a row up to the top of the tree.
import ../budget { Budget, Row }
import ../meaning {
  chain, feed, groups_above, is_holder, is_path, is_place, is_tree, stage_at, stages_in,
}
import ../units { Amount, Id }

// A path never repeats a group, so counting the steps doesn't cut it short.
pub proof fn path_is_whole_chain(rows: Map<Id, Row>, start: Id?, groups: [Id]) {
  require is_path(rows, start, groups)

  claim chain(rows, start, rows.size) == groups

  prove every i in 0..groups.size { rows.has(groups[i]) } by {
    rest_is_path(rows, start, groups, i)
  }

  prove every j in 0..groups.size {
    every i in 0..j { groups[i] != groups[j] }
  } by {
    never_repeats(rows, start, groups, i, j)
  }

  pigeonhole(groups, id => id, rows.keys())
  path_is_chain(rows, start, groups, rows.size)
}

pub proof fn only_one_path(rows: Map<Id, Row>, start: Id?, one: [Id], other: [Id]) {
  require is_path(rows, start, one) and is_path(rows, start, other)

  claim one == other

  path_is_chain(rows, start, one, one.size + other.size)
  path_is_chain(rows, start, other, one.size + other.size)
}

pub proof fn rest_is_path(rows: Map<Id, Row>, start: Id?, groups: [Id], at: Int) {
  require is_path(rows, start, groups) and 0 <= at < groups.size

  claim rows.get(groups[at]) is some(row) and is_path(rows, row.parent, groups[at + 1..])

  if at > 0 {
    rest_is_path(rows, rows[groups[0]].parent, groups[1..], at - 1)
  }
}

proof fn path_is_chain(rows: Map<Id, Row>, start: Id?, groups: [Id], steps: Int) {
  require is_path(rows, start, groups) and steps >= groups.size

  claim chain(rows, start, steps) == groups

  if start is some(id) { path_is_chain(rows, rows[id].parent, groups[1..], steps - 1) }
}

proof fn never_repeats(rows: Map<Id, Row>, start: Id?, groups: [Id], i: Int, j: Int) {
  require is_path(rows, start, groups) and 0 <= i < j < groups.size

  claim groups[i] != groups[j]

  rest_is_path(rows, start, groups, j)
  if groups[i] == groups[j] {
    only_one_path(rows, rows[groups[i]].parent, groups[i + 1..], groups[j + 1..])
  }
}

// What `soundness.fault` looks for in each row is enough to make a tree.
pub proof fn well_placed_rows_make_a_tree(budget: Budget) {
  require all_well_placed(budget.rows)

  claim is_tree(budget)

  prove every id, row in budget.rows {
    is_path(budget.rows, row.parent, groups_above(budget, id))
  } by {
    chain_is_distinct(budget.rows, row.parent, budget.rows.size)
    pigeonhole([id] + groups_above(budget, id), it => it, budget.rows.keys())
    short_chain_is_path(budget.rows, row.parent, budget.rows.size)
  }
}

pub spec fn all_well_placed(rows: Map<Id, Row>) -> Bool {
  every id, row in rows {
    is_place(rows, row.parent) and not chain(rows, row.parent, rows.size).has(id)
  }
}

proof fn chain_is_distinct(rows: Map<Id, Row>, start: Id?, steps: Int) {
  require all_well_placed(rows) and steps <= rows.size

  claim chain(rows, start, steps).all_distinct(id => id)
  claim every id in chain(rows, start, steps) { rows.has(id) }

  if steps > 0 and start is some(id) and rows.get(id) is some(row) {
    chain_is_distinct(rows, row.parent, steps - 1)
    longer_chain_has_more(rows, row.parent, steps - 1, rows.size, id)
  }
}

proof fn longer_chain_has_more(rows: Map<Id, Row>, start: Id?, few: Int, many: Int, group: Id) {
  require few <= many

  claim if chain(rows, start, few).has(group) { chain(rows, start, many).has(group) }

  if few > 0 and start is some(id) and rows.get(id) is some(row) {
    longer_chain_has_more(rows, row.parent, few - 1, many - 1, group)
  }
}

proof fn short_chain_is_path(rows: Map<Id, Row>, start: Id?, steps: Int) {
  require all_well_placed(rows) and is_place(rows, start)
  require chain(rows, start, steps).size < steps

  claim is_path(rows, start, chain(rows, start, steps))

  if start is some(id) { short_chain_is_path(rows, rows[id].parent, steps - 1) }
}

// A group's parent, or none if `id` isn't a group. That's all that a chain reads.
pub spec fn group_link(rows: Map<Id, Row>, id: Id) -> Id?? {
  if rows.get(id) is some(row) and is_holder(row) { some(row.parent) } else { none }
}

pub proof fn same_chain(before: Map<Id, Row>, after: Map<Id, Row>, start: Id?, steps: Int) {
  require every id: Id { group_link(after, id) == group_link(before, id) }

  claim chain(after, start, steps) == chain(before, start, steps)

  if steps > 0 and start is some(id) and before.get(id) is some(row) {
    same_chain(before, after, row.parent, steps - 1)
  }
}

pub proof fn same_stages(before: Map<Id, Row>, after: Map<Id, Row>, groups: [Id]) {
  require every id in groups { identical(stage_at(after, id), stage_at(before, id)) }

  claim identical(stages_in(after, groups), stages_in(before, groups))

  if groups.size > 0 { same_stages(before, after, groups[..groups.size - 1]) }
}

pub proof fn stages_split(rows: Map<Id, Row>, groups: [Id]) {
  require groups.size > 0

  claim identical(
    stages_in(rows, groups),
    stages_in(rows, groups[..1]) + stages_in(rows, groups[1..]),
  )

  if groups.size > 1 { stages_split(rows, groups[..groups.size - 1]) }
}

pub proof fn same_feeds(before: Budget, after: Budget, ids: [Id], top: Id?) {
  require every id in ids { feed(after, id, top) == feed(before, id, top) }

  claim ids.filter_map(id => feed(after, id, top)) == ids.filter_map(id => feed(before, id, top))

  if ids.size > 0 { same_feeds(before, after, ids[..ids.size - 1], top) }
}

pub proof fn inner_is_deeper(budget: Budget, inner: Id, outer: Id) {
  require is_tree(budget) and budget.rows.has(inner)

  claim if groups_above(budget, inner).has(outer) {
    groups_above(budget, outer).size < groups_above(budget, inner).size
  }

  spec groups = groups_above(budget, inner)
  if groups.find(outer) is some(at) {
    rest_is_path(budget.rows, budget.rows[inner].parent, groups, at)
    path_is_whole_chain(budget.rows, budget.rows[outer].parent, groups[at + 1..])
  }
}

pub proof fn feeds_are_distinct(budget: Budget, top: Id?) {
  claim meaning.feeds(budget, top).all_distinct(it => it.id)

  feeds_of_distinct_rows(budget, budget.rows.keys(), top)
}

proof fn feeds_of_distinct_rows(budget: Budget, ids: [Id], top: Id?) {
  require ids.all_distinct(id => id)

  claim ids.filter_map(id => feed(budget, id, top)).all_distinct(it => it.id)
  claim every it in ids.filter_map(id => feed(budget, id, top)) { ids.has(it.id) }

  if ids.size > 0 { feeds_of_distinct_rows(budget, ids[..ids.size - 1], top) }
}

// The same rows are in the same places, with the same errors and corrections.
pub spec fn same_shape(one: Budget, other: Budget) -> Bool {
  other.rows.keys() == one.rows.keys()
    and other.causes.keys() == one.causes.keys()
    and every id, row in one.rows {
      other.rows.get(id) is some(twin)
        and identical(twin.kind, row.kind)
        and twin.parent == row.parent
    }
}

pub proof fn same_shape_same_feeds(
  one: Budget,
  other: Budget,
  set_aside: Map<Id, Amount>,
  top: Id?,
) {
  require same_shape(one, other)

  claim meaning.feeds(other, top) == meaning.feeds(one, top)
  claim meaning.feeds_beside(other, set_aside, top) == meaning.feeds_beside(one, set_aside, top)

  same_feeds_in(one, other, top)
  same_feeds_beside(one, other, set_aside, set_aside.keys(), top)
}

proof fn same_feeds_in(one: Budget, other: Budget, top: Id?) {
  require same_shape(one, other)

  claim meaning.feeds(other, top) == meaning.feeds(one, top)

  prove every id in one.rows.keys() { feed(other, id, top) == feed(one, id, top) } by {
    same_way_up(one, other, id, top)
  }

  same_feeds(one, other, one.rows.keys(), top)
}

proof fn same_feeds_beside(
  one: Budget,
  other: Budget,
  set_aside: Map<Id, Amount>,
  ids: [Id],
  top: Id?,
) {
  require same_shape(one, other)

  claim ids.filter_map(id => meaning.feed_beside(other, id, set_aside.get(id) else 0, top))
    == ids.filter_map(id => meaning.feed_beside(one, id, set_aside.get(id) else 0, top))

  if ids.last() is some(id) {
    same_way_up(one, other, id, top)
    same_feeds_in(one, other, id)
    same_feeds_beside(one, other, set_aside, ids[..ids.size - 1], top)
  }
}

proof fn same_way_up(one: Budget, other: Budget, id: Id, top: Id?) {
  require same_shape(one, other)

  claim groups_above(other, id) == groups_above(one, id)
  claim if meaning.groups_passed(one, id, top) is some(groups) {
    identical(stages_in(other.rows, groups), stages_in(one.rows, groups))
  }

  same_chain(one.rows, other.rows, one.rows.get(id)?.parent, one.rows.size)
  if meaning.groups_passed(one, id, top) is some(groups) {
    same_stages(one.rows, other.rows, groups)
  }
}

pub proof fn same_shape_same_tree(one: Budget, other: Budget) {
  require same_shape(one, other) and is_tree(one)

  claim is_tree(other)

  prove every id, row in other.rows {
    is_path(other.rows, row.parent, groups_above(other, id))
  } by {
    same_way_up(one, other, id, none)
    same_path(one.rows, other.rows, row.parent, groups_above(one, id))
  }
}

proof fn same_path(before: Map<Id, Row>, after: Map<Id, Row>, start: Id?, groups: [Id]) {
  require every id: Id { group_link(after, id) == group_link(before, id) }
  require is_path(before, start, groups)

  claim is_path(after, start, groups)

  if start is some(id) {
    prove group_link(after, id) == group_link(before, id)
    same_path(before, after, before[id].parent, groups[1..])
  }
}

pub proof fn chain_has_only_holders(rows: Map<Id, Row>, start: Id?, steps: Int, id: Id) {
  claim if chain(rows, start, steps).has(id) { is_place(rows, id) }

  if steps > 0 and start is some(first) and rows.get(first) is some(row) {
    chain_has_only_holders(rows, row.parent, steps - 1, id)
  }
}
