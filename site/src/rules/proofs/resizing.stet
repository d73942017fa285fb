// Lemmas about one row, set against the rest of the machine.
import ../budget { Budget, Contribution }
import ../editing
import ../meaning { error_if_resized, feed, feeds_inside, is_holder, is_within, terms_outside }
import ../units { Amount, Id }
import ./paths
import ./stages
import ./sums

pub proof fn parts_make_the_whole(budget: Budget, id: Id) {
  spec inside = feeds_inside(budget, id).map(it => meaning.term(it, it.size))
  spec parts = terms_outside(budget, id) + inside
  spec causes = budget.causes.keys()
  claim meaning.combined(:signed, parts, causes) == meaning.error(budget, none)

  spec whole = meaning.terms(budget, none)
  prove is_permutation(parts, whole)
  sums.order_is_ignored(parts, whole, causes)
}

// Nothing is inside a contribution but itself.
pub proof fn stands_alone(budget: Budget, id: Id) {
  require budget.rows.has(id) and not is_holder(budget.rows[id])

  claim feed(budget, id, none) is some(it) and feeds_inside(budget, id) == [it]
  claim feed(budget, id, id) is some(it) and meaning.feeds(budget, id) == [it]

  only_feed_among(budget, id, budget.rows.keys())
}

proof fn only_feed_among(budget: Budget, id: Id, ids: [Id]) {
  require budget.rows.has(id) and not is_holder(budget.rows[id]) and ids.all_distinct(it => it)

  claim feed(budget, id, none) is some(own)
    and ids
        .filter_map(other => feed(budget, other, none))
        .filter(it => is_within(budget, it.id, id))
      == if ids.has(id) { [own] } else { [] }
  claim feed(budget, id, id) is some(own)
    and ids.filter_map(other => feed(budget, other, id)) == if ids.has(id) { [own] } else { [] }

  if ids.last() is some(other) {
    only_feed_among(budget, id, ids[..ids.size - 1])
    paths.chain_has_only_holders(budget.rows, budget.rows.get(other)?.parent, budget.rows.size, id)
  }
}

// `error_if_resized` is what the budget really comes to, once that size has been entered.
pub proof fn resized_as_meant(
  before: Budget,
  after: Budget,
  id: Id,
  was: Contribution,
  size: Amount,
) {
  require stages.stays_in_place(before, after, id)
  require before.rows[id].kind == :contribution(was)
  require after.rows[id].kind == :contribution(Contribution { source: was.source, size })

  claim meaning.error(after, none) == error_if_resized(before, id, size)

  parts_make_the_whole(after, id)
  stands_alone(before, id)
  stands_alone(after, id)
  paths.same_chain(before.rows, after.rows, before.rows[id].parent, before.rows.size)
  paths.same_stages(before.rows, after.rows, meaning.groups_above(before, id))
  stages.change_stays_beneath(before, after, id)
  same_outside(before, after, id, before.rows.keys())
  prove terms_outside(after, id) == terms_outside(before, id)
  prove feeds_inside(after, id).map(it => meaning.term(it, it.size))
    == feeds_inside(before, id).map(it => meaning.term(it, size))
}

proof fn same_outside(before: Budget, after: Budget, id: Id, ids: [Id]) {
  require stages.stays_in_place(before, after, id)
    and editing.changes_only_beneath(before, after, id)

  claim ids
      .filter_map(other => feed(after, other, none))
      .filter(it => not is_within(after, it.id, id))
    == ids
      .filter_map(other => feed(before, other, none))
      .filter(it => not is_within(before, it.id, id))

  if ids.last() is some(other) {
    same_outside(before, after, id, ids[..ids.size - 1])
    paths.same_chain(before.rows, after.rows, before.rows.get(other)?.parent, before.rows.size)
    prove is_within(after, other, id) == is_within(before, other, id)
  }
}
