// Short ways to apply a draft in a test, and to read what it gave.
import ./budget { Budget, Policy }
import ./drafting { draft }
import ./editing
import ./units { Amount, Id }

pub fn applied(it: Budget, policy: Policy = Policy {}) -> Budget {
  draft(Budget { ..it, policy }).revised
}

pub fn locking(take it: Budget, ids: [Id]) -> Budget {
  for id in ids { editing.set_locked(edit it, id, true) }

  it
}

pub fn figures(it: Budget) -> List<Amount?> { it.rows.values().map(row => row.allowance.amount()) }
