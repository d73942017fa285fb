// Drafts revised allowances around the locked ones.
import ./allowances { Outlook, promised_error }
import ./budget { Allowance, Budget, Row }
import ./editing { keeps_locks }
import ./sharing
import ./units { Amount, Id, Nm }

// What the free allowances are made proportional to.
pub type Basis = errors | allowances | equal

pub type Reserve = Int where 0 <= it <= 50

// `reserve` is the percentage of the limit that's held back from the teams.
pub data Policy { basis: Basis = :errors, reserve: Reserve = 0, outlook: Outlook = :signed }

// What's locked inside `group` needs more than it has. A group of none is the whole machine.
pub data Conflict { group: Id?, needed: Nm, available: Nm }

pub fn Policy.available(self, limit: Amount) -> Nm {
  claim result.units == limit.units * (100 - @reserve) / 100 and result <= limit

  Nm.units(limit.units * (100 - @reserve) / 100)
}

// `revised` is the same budget, with a new allowance for every row that isn't locked. `set_aside`
// has what's kept for each locked group whose own rows can't take up its whole allowance.
pub data Draft { revised: Budget, set_aside: Map<Id, Amount> }

pub fn draft(budget: Budget, policy: Policy) -> Draft fails Conflict {
  claim if succeeds { keeps_locks(budget, result.revised) }
  claim if succeeds { differs_only_in_allowances(budget, result.revised) }
  claim if succeeds {
    identical(result.revised, budget) or records_truly(budget, result.revised)
  }

  claim if succeeds {
    promised_error(result.revised, none, policy.outlook) <= policy.available(budget.limit)
  }

  made = applied_draft(budget, policy) else new_draft(budget, policy)
  if promised_error(made.revised, none, policy.outlook) > policy.available(budget.limit) {
    panic("a draft has to fit its limit")
  }

  made
}

fn new_draft(budget: Budget, policy: Policy) -> Draft fails Conflict {
  shared = sharing.share_all(budget, policy)
  ids = budget.rows.keys()
  var revised = with_allowances(budget, Map.of(ids, id => (id, shared.allowance_for(id))))
  revised.drafted_from = if shared.stops_short {
    Map.of(ids, id => (id, budget.rows[id].allowance))
  } else {
    none
  }

  Draft { revised, set_aside: shared.set_aside }
}

// Makes the last applied draft again, from the allowances that it replaced. It still stands if that
// gives the allowances that the budget has now, apart from some more of them being locked.
fn applied_draft(budget: Budget, policy: Policy) -> Draft? {
  replaced = try budget.drafted_from
  var before = copy budget
  for id, edit row in before.rows { row.allowance = try replaced.get(id) }
  again = new_draft(before, policy) catch _ { return none }
  for id, row in again.revised.rows {
    now = budget.rows[id].allowance
    if now != row.allowance and not (now is :locked(amount) and row.allowance == :open(amount)) {
      return none
    }
  }

  Draft { revised: budget, set_aside: again.set_aside }
}

pub spec fn differs_only_in_allowances(before: Budget, after: Budget) -> Bool {
  identical(after, Budget { ..before, rows: after.rows, drafted_from: after.drafted_from })
    and after.rows.keys() == before.rows.keys()
    and every id, row in before.rows {
      identical(after.rows[id], Row { ..row, allowance: after.rows[id].allowance })
    }
}

// If there's a record of the allowances that were replaced, it has just those.
pub spec fn records_truly(before: Budget, after: Budget) -> Bool {
  if after.drafted_from is some(replaced) {
    every id: Id { replaced.get(id) == before.rows.get(id)?.allowance }
  }
}

// Whatever is proposed for a locked row is ignored.
fn with_allowances(budget: Budget, proposed: Map<Id, Allowance>) -> Budget {
  claim keeps_locks(budget, result) and differs_only_in_allowances(budget, result)

  var revised = copy budget
  for id, edit row in revised.rows {
    if row.allowance is not :locked(_) { row.allowance = proposed.get(id) else row.allowance }
  }

  revised
}
