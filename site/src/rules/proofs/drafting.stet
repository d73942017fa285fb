// The lemmas that carry a fit from the sharing over to the draft.
part of drafting

proof fn commits_what_was_settled(shared: Sharing, revised: Budget, top: Id?) {
  require same_shape(shared.budget, revised)
  require every id, row in shared.budget.rows {
    is_holder(row) or allowance_of(revised, id) == shared.settled.get(id)
  }

  claim committed(revised, shared.set_aside, top, shared.policy.outlook) == shared.committed(top)

  paths.same_shape_same_feeds(shared.budget, revised, shared.set_aside, top)
  prove meaning.promised_terms(revised, top) == shared.settled_terms(top)
}

proof fn same_amounts_commit_the_same(made: Draft, other: Budget, top: Id?, outlook: Outlook) {
  require same_shape(made.revised, other)
  require every id, _ in made.revised.rows {
    allowance_of(other, id) == allowance_of(made.revised, id)
  }

  claim committed(other, made.set_aside, top, outlook)
    == committed(made.revised, made.set_aside, top, outlook)

  paths.same_shape_same_feeds(made.revised, other, made.set_aside, top)
  prove meaning.promised_terms(other, top) == meaning.promised_terms(made.revised, top)
}

proof fn set_aside_only_adds(made: Draft, outlook: Outlook) {
  spec promised = meaning.promised_terms(made.revised, none)
  spec causes = made.revised.causes.keys()
  claim meaning.combined(outlook, promised, causes)
    <= committed(made.revised, made.set_aside, none, outlook)

  sums.fixed_terms_only_add(
    outlook,
    promised,
    meaning.terms_beside(made.revised, made.set_aside, none),
    causes,
  )
}
