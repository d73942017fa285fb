// Drafts revised allowances around the locked ones.
import ./allowances { Outlook, combined_error, promised_error, promised_term }
import ./budget { Allowance, Budget, Policy, Row }
import ./editing { keeps_locks }
import ./meaning { allowance_of, committed, is_holder, is_tree }
import ./proofs/paths { same_shape }
import ./proofs/sums
import ./sharing { Sharing }
import ./totals
import ./units { Amount, Id, Nm }

part proofs/drafting

// What's locked inside `group` needs more than it has. A group of none is the whole machine.
pub data Conflict { group: Id?, needed: Nm, available: Nm }

// It needs more than there is, out of the limit or the lock that it names, and there's a lock to
// blame.
pub spec fn Conflict.is_true_of(self, budget: Budget, policy: Policy) -> Bool {
  @needed > @available
    and sharing.has_locks(budget)
    and if @group is some(id) {
      sharing.lock_on_group(budget, id) is some(lock) and @available == lock
    } else {
      @available == policy.available(budget.limit)
    }
}

// `revised` is the same budget, with a new allowance for every row that isn't locked. `set_aside`
// has what's kept for each locked group whose own rows can't take up its whole allowance.
pub data Draft { revised: Budget, set_aside: Map<Id, Amount> }

// A draft depends on nothing but the budget, so it's the same wherever that's next opened.
pub fn draft(budget: Budget) -> Draft fails Conflict {
  claim if fails clash { clash.is_true_of(budget, budget.policy) }
  claim if succeeds { keeps_locks(budget, result.revised) }
  claim if succeeds { differs_only_in_allowances(budget, result.revised) }
  claim if succeeds {
    identical(result.revised, budget) or records_truly(budget, result.revised)
  }

  claim if succeeds { result.fits_machine(budget.policy) }
  claim if succeeds and is_tree(budget) { result.fits_groups(budget.policy.outlook) }
  claim if succeeds {
    promised_error(result.revised, none, budget.policy.outlook)
      <= budget.policy.available(budget.limit)
  } by {
    set_aside_only_adds(result, budget.policy.outlook)
  }

  applied_draft(budget, budget.policy) else new_draft(budget, budget.policy)
}

// If every contribution used its allowance, and all that's set aside were used too, the machine
// would be within its limit less the reserve.
pub spec fn Draft.fits_machine(self, policy: Policy) -> Bool {
  committed(@revised, @set_aside, none, policy.outlook)
    <= policy.available(@revised.limit).units * 1000
}

// And each group would be within its allowance, whether that's locked or drafted.
pub spec fn Draft.fits_groups(self, outlook: Outlook) -> Bool {
  every id, row in @revised.rows {
    if is_holder(row) and allowance_of(@revised, id) is some(most) {
      committed(@revised, @set_aside, id, outlook) <= most.units * 1000
    }
  }
}

// The most that the machine could reach while every team keeps to this draft.
pub fn Draft.worst_error(self) -> Nm {
  claim result.units == committed(@revised, @set_aside, none, :cautious).ceil_div(1000)

  terms = totals.feeds(@revised, none).map(it => promised_term(@revised, it))
    + totals.feeds_beside(@revised, @set_aside, none).map(it => it.term())
  prove terms
    == meaning.promised_terms(@revised, none) + meaning.terms_beside(@revised, @set_aside, none)

  combined_error(@revised, :cautious, terms)
}

// `delivered` has each contribution's error, and what each group uses of what's set aside for it.
pub proof fn no_delivery_exceeds_the_worst_error(made: Draft, delivered: Map<Id, Amount>) {
  spec own = meaning.feeds(made.revised, none)
  spec aside = meaning.feeds_beside(made.revised, made.set_aside, none)
  spec arriving = (own + aside).map(it => meaning.term(it, delivered.get(it.id) else 0))
  spec causes = made.revised.causes.keys()

  require every it in own {
    (delivered.get(it.id) else 0) <= (allowance_of(made.revised, it.id) else it.size)
  }

  require every it in aside { (delivered.get(it.id) else 0) <= it.size }

  claim meaning.combined(:signed, arriving, causes) <= made.worst_error().units * 1000

  spec allowed = meaning.promised_terms(made.revised, none)
    + meaning.terms_beside(made.revised, made.set_aside, none)
  allowances.cautious_is_a_ceiling(arriving, allowed, causes)
}

fn new_draft(budget: Budget, policy: Policy) -> Draft fails Conflict {
  claim if fails clash { clash.is_true_of(budget, policy) }
  claim if succeeds { keeps_locks(budget, result.revised) }
  claim if succeeds { differs_only_in_allowances(budget, result.revised) }
  claim if succeeds { records_truly(budget, result.revised) }
  claim if succeeds { result.fits_machine(policy) }
  claim if succeeds and is_tree(budget) { result.fits_groups(policy.outlook) }

  shared = sharing.share_all(budget, policy)
  ids = budget.rows.keys()
  var revised = with_allowances(budget, Map.of(ids, id => (id, shared.allowance_for(id))))
  revised.drafted_from = if shared.stops_short {
    Map.of(ids, id => (id, budget.rows[id].allowance))
  } else {
    none
  }

  // Each contribution is allowed what was settled for it, so the sharing's fit carries over.
  prove every id, row in budget.rows {
    is_holder(row) or allowance_of(revised, id) == shared.settled.get(id)
  }

  prove every top: Id? {
    committed(revised, shared.set_aside, top, policy.outlook) == shared.committed(top)
  } by {
    commits_what_was_settled(shared, revised, top)
  }

  Draft { revised, set_aside: shared.set_aside }
}

// Makes the last applied draft again, from the allowances that it replaced. It still stands if that
// gives the allowances that the budget has now, apart from some more of them being locked.
fn applied_draft(budget: Budget, policy: Policy) -> Draft? {
  claim if result is some(made) {
    identical(made.revised, budget) and made.fits_machine(policy)
  }

  claim if result is some(made) and is_tree(budget) { made.fits_groups(policy.outlook) }

  replaced = try budget.drafted_from
  var before = copy budget
  for id, edit row in before.rows { row.allowance = try replaced.get(id) }
  prove same_shape(budget, before)
  proof if is_tree(budget) { paths.same_shape_same_tree(budget, before) }
  again = new_draft(before, policy) catch _ { return none }
  for id, row in again.revised.rows {
    now = budget.rows[id].allowance
    if now != row.allowance and not (now is :locked(amount) and row.allowance == :open(amount)) {
      return none
    }
  }

  // Locking changes no amount, so the budget fits wherever the draft made again does.
  prove same_shape(again.revised, budget)
  prove every id, _ in again.revised.rows {
    allowance_of(budget, id) == allowance_of(again.revised, id)
  }

  prove every top: Id? {
    committed(budget, again.set_aside, top, policy.outlook)
      == committed(again.revised, again.set_aside, top, policy.outlook)
  } by {
    same_amounts_commit_the_same(again, budget, top, policy.outlook)
  }

  Draft { revised: budget, set_aside: again.set_aside }
}

pub spec fn differs_only_in_allowances(before: Budget, after: Budget) -> Bool {
  identical(after, Budget { ..before, rows: after.rows, drafted_from: after.drafted_from })
    and after.rows.keys() == before.rows.keys()
    and every id, row in before.rows {
      identical(after.rows[id], Row { ..row, allowance: after.rows[id].allowance })
    }
}

// If there's a record of the allowances that were replaced, it has just those.
pub spec fn records_truly(before: Budget, after: Budget) -> Bool {
  if after.drafted_from is some(replaced) {
    every id: Id { replaced.get(id) == before.rows.get(id)?.allowance }
  }
}

// Whatever is proposed for a locked row is ignored.
fn with_allowances(budget: Budget, proposed: Map<Id, Allowance>) -> Budget {
  claim keeps_locks(budget, result) and differs_only_in_allowances(budget, result)
  claim every id, row in budget.rows {
    if row.allowance is not :locked(_) and proposed.get(id) is some(it) {
      result.rows[id].allowance == it
    }
  }

  var revised = copy budget
  for id, edit row in revised.rows {
    if row.allowance is not :locked(_) { row.allowance = proposed.get(id) else row.allowance }
  }

  revised
}
