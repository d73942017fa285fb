// Drafts revised allowances around the locked ones.
//
// A locked group is a small budget of its own, so those are shared out first, from the inside out.
// Each time, the contributions that are still free are scaled together, as far as the limit allows,
// unless the allowances that they have are already a way to meet it.
import ./allowances { Outlook, error_with, promised_error }
import ./budget { Allowance, Budget, Contribution, Kind, Row }
import ./editing { keeps_locks }
import ./pool { Pool, Stake }
import ./totals { Feed }
import ./units { Amount, Id, Nm }

// What the free allowances are made proportional to.
pub type Basis = errors | allowances | equal

pub type Reserve = Int where 0 <= it <= 50

// `reserve` is the percentage of the limit that's held back from the teams.
pub data Policy { basis: Basis = :errors, reserve: Reserve = 0, outlook: Outlook = :signed }

// What's locked inside `group` needs more than it has. A group of none is the whole machine.
pub data Conflict { group: Id?, needed: Nm, available: Nm }

pub fn Policy.available(self, limit: Amount) -> Nm {
  claim result.units == limit.units * (100 - @reserve) / 100 and result <= limit

  Nm.units(limit.units * (100 - @reserve) / 100)
}

// `revised` is the same budget, with a new allowance for every row that isn't locked. `set_aside`
// has what's kept for each locked group whose own rows can't take up its whole allowance.
pub data Draft { revised: Budget, set_aside: Map<Id, Nm> }

pub fn draft(budget: Budget, policy: Policy) -> Draft fails Conflict {
  claim if succeeds { keeps_locks(budget, result.revised) }
  claim if succeeds { differs_only_in_allowances(budget, result.revised) }
  claim if succeeds {
    identical(result.revised, budget) or records_truly(budget, result.revised)
  }

  claim if succeeds {
    promised_error(result.revised, none, policy.outlook) <= policy.available(budget.limit)
  }

  made = applied_draft(budget, policy) else new_draft(budget, policy)
  if promised_error(made.revised, none, policy.outlook) > policy.available(budget.limit) {
    panic("a draft has to fit its limit")
  }

  made
}

fn new_draft(budget: Budget, policy: Policy) -> Draft fails Conflict {
  var sharing = Sharing { budget, policy }
  sharing.settle_all()
  ids = budget.rows.keys()
  var revised = with_allowances(budget, Map.of(ids, id => (id, sharing.allowance_for(id))))
  revised.drafted_from = if sharing.stops_short {
    Map.of(ids, id => (id, budget.rows[id].allowance))
  } else {
    none
  }

  Draft { revised, set_aside: sharing.set_aside }
}

// Makes the last applied draft again, from the allowances that it replaced. It still stands if that
// gives the allowances that the budget has now, apart from some more of them being locked.
fn applied_draft(budget: Budget, policy: Policy) -> Draft? {
  replaced = try budget.drafted_from
  var before = copy budget
  for id, edit row in before.rows { row.allowance = try replaced.get(id) }
  again = new_draft(before, policy) catch _ { return none }
  for id, row in again.revised.rows {
    now = budget.rows[id].allowance
    if now != row.allowance and not (now is :locked(amount) and row.allowance == :open(amount)) {
      return none
    }
  }

  Draft { revised: budget, set_aside: again.set_aside }
}

pub spec fn differs_only_in_allowances(before: Budget, after: Budget) -> Bool {
  identical(after, Budget { ..before, rows: after.rows, drafted_from: after.drafted_from })
    and after.rows.keys() == before.rows.keys()
    and every id, row in before.rows {
      identical(after.rows[id], Row { ..row, allowance: after.rows[id].allowance })
    }
}

// If there's a record of the allowances that were replaced, it has just those.
pub spec fn records_truly(before: Budget, after: Budget) -> Bool {
  if after.drafted_from is some(replaced) {
    every id: Id { replaced.get(id) == before.rows.get(id)?.allowance }
  }
}

// Whatever is proposed for a locked row is ignored.
fn with_allowances(budget: Budget, proposed: Map<Id, Allowance>) -> Budget {
  claim keeps_locks(budget, result) and differs_only_in_allowances(budget, result)

  var revised = copy budget
  for id, edit row in revised.rows {
    if row.allowance is not :locked(_) { row.allowance = proposed.get(id) else row.allowance }
  }

  revised
}

// A draft that's under way. It has its own copy of the budget, to add stand-in rows to.
type Sharing {
  budget: Budget,
  policy: Policy,
  settled: Map<Id, Amount> = Map(),
  set_aside: Map<Id, Nm> = Map(),
  stops_short: Bool = false,
}

fn Sharing.settle_all(edit self) {
  var locked_groups = List<(Id, Amount)>()
  for id, row in @budget.rows {
    :locked(amount) = row.allowance else continue
    if row.can_hold_rows() { locked_groups.push((id, amount)) } else { @settled[id] = amount }
  }

  locked_groups.sort_by(((id, _)) => -@budget.groups_above(id).size)
  for (id, amount) in locked_groups { @share_out(id, amount) }
  @share_out(none, @policy.available(@budget.limit))
}

// Settles every contribution in `group` that isn't settled yet.
fn Sharing.share_out(edit self, group: Id?, available: Nm) {
  feeds = totals.feeds(@budget, group)
  stakes = feeds.map(it => @stake_of(it))
  pool = Pool { feeds, stakes, causes: @budget.causes.keys(), outlook: @policy.outlook }
  shares = pool.share(available)
    else fail Conflict { group, needed: pool.settled_error(), available }

  for i, feed in pool.feeds { @settled[feed.id] = shares.sizes[i] }
  if shares.stops_short { @stops_short = true }
  if group is some(id) and shares.unused > 0 { @set_aside_for(id, shares.unused) }
}

fn Sharing.stake_of(self, feed: Feed) -> Stake {
  if @settled.get(feed.id) is some(amount) { return :settled(amount) }
  allowance = @budget.rows[feed.id].allowance.amount()
  weight: Nm = match @policy.basis {
    :errors => feed.size
    :allowances => allowance else feed.size
    :equal => 0
  }

  // A weight is never zero, so rows that have no estimates yet share equally.
  :free(max(weight.units, 1), allowance)
}

// A locked group may still use all of its allowance, so what its rows leave mustn't go to others.
// Nobody knows what kind of error that will be, so it's counted as a fixed one beside the group.
fn Sharing.set_aside_for(edit self, group: Id, size: Amount) {
  kind = Kind.contribution(Contribution { source: :fixed, size })
  stand_in = @budget.next_id
  @budget.next_id += 1
  @budget.rows[stand_in] = Row { name: "", kind, parent: @budget.rows[group].parent }
  @settled[stand_in] = size
  @set_aside[group] = size
}

// A group is allowed what its contributions' allowances come to.
fn Sharing.allowance_for(self, id: Id) -> Allowance {
  terms = totals.feeds(@budget, id).map(it => it.term_at(@settled[it.id]))
  error = units.rounded_up(error_with(@policy.outlook, terms, @budget.causes.keys()))

  if Amount.of(error) is some(amount) { :open(amount) } else { :unset }
}
