// The lemmas which show that a group still fits once the groups round it have been shared out.
part of sharing

// The same budget is being shared out, and what was settled stays settled.
spec fn carries_on(before: Sharing, after: Sharing) -> Bool {
  identical(after.budget, before.budget)
    and after.policy == before.policy
    and every id, amount in before.settled { after.settled.get(id) == amount }
}

// Besides that, nothing more has been set aside, except perhaps for `group`.
spec fn is_step(before: Sharing, after: Sharing, group: Id?) -> Bool {
  carries_on(before, after)
    and (every id: Id {
      group == id or after.set_aside.get(id) == before.set_aside.get(id)
    })
    and (after.set_aside.keys() == before.set_aside.keys()
      or (group is some(id) and after.set_aside.keys() == before.set_aside.keys() + [id]))
}

// Sharing out one group doesn't disturb another that it isn't in.
proof fn still_fits(before: Sharing, after: Sharing, group: Id?, other: Id, lock: Amount) {
  require is_step(before, after, group) and before.fits(other, lock)
  require if group is some(id) { not meaning.is_within(before.budget, id, other) }

  claim after.fits(other, lock)

  same_terms_beside(before, after, group, other)
  prove after.settled_terms(other) == before.settled_terms(other)
}

proof fn same_terms_beside(before: Sharing, after: Sharing, group: Id?, top: Id?) {
  require is_step(before, after, group)
  require if group is some(id) { meaning.feed_beside(before.budget, id, 0, top) is none }

  claim meaning.terms_beside(after.budget, after.set_aside, top)
    == meaning.terms_beside(before.budget, before.set_aside, top)

  prove meaning.feeds_beside(after.budget, after.set_aside, top)
    == meaning.feeds_beside(before.budget, before.set_aside, top)
}
