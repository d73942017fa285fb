// A draft that's under way.
//
// A locked group is a small budget of its own, so those are shared out first, from the inside out.
// Each time, the contributions that are still free are scaled together, as far as the limit allows,
// unless the allowances that they have are already a way to meet it.
import ./allowances { error_with }
import ./budget { Allowance, Budget }
import ./drafting { Conflict, Policy }
import ./pool { Pool, Stake }
import ./totals { Feed }
import ./units { Amount, Id, Nm }

pub type Sharing {
  budget: Budget,
  policy: Policy,
  settled: Map<Id, Amount> = Map(),
  pub readonly set_aside: Map<Id, Amount> = Map(),
  pub readonly stops_short: Bool = false,
}

// Settles every contribution's allowance.
pub fn share_all(budget: Budget, policy: Policy) -> Sharing fails Conflict {
  var sharing = Sharing { budget, policy }
  for id, row in budget.rows {
    if row.allowance is :locked(amount) and not row.can_hold_rows() { sharing.settled[id] = amount }
  }

  for (id, amount) in locked_groups(budget) { sharing.share_out(id, amount) }
  sharing.share_out(none, policy.available(budget.limit))
  sharing
}

// The deepest come first.
fn locked_groups(budget: Budget) -> List<(Id, Amount)> {
  var groups = List<(Id, Amount)>()
  for id, row in budget.rows {
    if row.allowance is :locked(amount) and row.can_hold_rows() { groups.push((id, amount)) }
  }

  groups.sort_by(((id, _)) => -budget.groups_above(id).size)
  groups
}

// Settles every contribution in `group` that isn't settled yet.
fn Sharing.share_out(edit self, group: Id?, available: Nm) {
  (own, aside) = (totals.feeds(@budget, group), @feeds_set_aside(group))
  stakes = own.map(it => @stake_of(it)) + aside.map(it => Stake.settled(it.size))
  pool = Pool {
    feeds: own + aside,
    stakes,
    causes: @budget.causes.keys(),
    outlook: @policy.outlook,
  }

  shares = pool.share(available)
    else fail Conflict { group, needed: pool.settled_error(), available }

  for i, feed in own { @settled[feed.id] = shares.sizes[i] }
  if shares.stops_short { @stops_short = true }

  // A locked group may still use all of its allowance, so what its rows leave mustn't go to others.
  if group is some(id) and shares.unused > 0 { @set_aside[id] = shares.unused }
}

fn Sharing.stake_of(self, feed: Feed) -> Stake {
  if @settled.get(feed.id) is some(amount) { return :settled(amount) }
  allowance = @budget.rows[feed.id].allowance.amount()
  weight: Nm = match @policy.basis {
    :errors => feed.size
    :allowances => allowance else feed.size
    :equal => 0
  }

  // A weight is never zero, so rows that have no estimates yet share equally.
  :free(max(weight.units, 1), allowance)
}

// Nobody knows what kind of error a group will make of what's set aside for it, so that's counted
// as a fixed one beside the group.
fn Sharing.feeds_set_aside(self, top: Id?) -> List<Feed> {
  @set_aside.keys().filter_map(group => totals.feed_beside(@budget, group, @set_aside[group], top))
}

// A group is allowed what its contributions' allowances come to, with what's set aside inside it.
pub fn Sharing.allowance_for(self, id: Id) -> Allowance {
  if not @budget.rows[id].can_hold_rows() { return :open(@settled[id]) }

  terms = totals.feeds(@budget, id).map(it => it.term_at(@settled[it.id]))
    + @feeds_set_aside(id).map(it => it.term())
  error = units.rounded_up(error_with(@policy.outlook, terms, @budget.causes.keys()))

  if Amount.of(error) is some(amount) { :open(amount) } else { :unset }
}
