// A draft that's under way.
//
// A locked group is a small budget of its own, so those are shared out first, from the inside out.
// Each time, the contributions that are still free are scaled together, as far as the limit allows,
// unless the allowances that they have are already a way to meet it.
import ./allowances { combined_error }
import ./budget { Allowance, Budget, Policy }
import ./combining { Term }
import ./drafting { Conflict }
import ./meaning { groups_above, is_holder, is_tree }
import ./pool { Pool, Stake }
import ./proofs/paths
import ./totals { Feed }
import ./units { Amount, Id, Nm }

part proofs/sharing

pub type Sharing {
  pub readonly budget: Budget,
  pub readonly policy: Policy,
  pub readonly settled: Map<Id, Amount> = Map(),
  pub readonly set_aside: Map<Id, Amount> = Map(),
  pub readonly stops_short: Bool = false,
}

// Every contribution in `top` is settled, and they fit in this much with what's set aside.
pub spec fn Sharing.fits(self, top: Id?, available: Nm) -> Bool {
  @has_settled(top) and @committed(top) <= available.units * 1000
}

pub spec fn Sharing.has_settled(self, top: Id?) -> Bool {
  every it in meaning.feeds(@budget, top) { @settled.has(it.id) }
}

pub spec fn Sharing.settled_terms(self, top: Id?) -> [Term] {
  meaning.feeds(@budget, top).map(it => meaning.term(it, @settled.get(it.id) else it.size))
}

pub spec fn Sharing.committed(self, top: Id?) -> Int {
  inside = @settled_terms(top) + meaning.terms_beside(@budget, @set_aside, top)

  meaning.combined(@policy.outlook, inside, @budget.causes.keys())
    + meaning.own_set_aside(@set_aside, top)
}

// Settles every contribution's allowance.
pub fn share_all(budget: Budget, policy: Policy) -> Sharing fails Conflict {
  claim if fails clash { clash.is_true_of(budget, policy) }
  claim if succeeds { identical(result.budget, budget) and result.policy == policy }
  claim if succeeds { result.fits(none, policy.available(budget.limit)) }
  claim if succeeds {
    every id, _ in result.set_aside { lock_on_group(budget, id) is not none }
  }

  claim if succeeds {
    every id, row in budget.rows {
      if row.allowance is :locked(amount) and not is_holder(row) {
        result.settled.get(id) == amount
      }
    }
  }

  claim if succeeds and is_tree(budget) {
    every id, _ in budget.rows {
      if lock_on_group(budget, id) is some(amount) { result.fits(id, amount) }
    }
  }

  var sharing = Sharing { budget, policy }
  for id, row in budget.rows {
    invariant has_locks(budget) or sharing.settled.is_empty()

    if row.allowance is :locked(amount) and not row.can_hold_rows() { sharing.settled[id] = amount }
  }

  groups = locked_groups(budget)
  for done, (id, amount) in groups {
    invariant has_locks(budget) or (sharing.settled.is_empty() and sharing.set_aside.is_empty())
    invariant every other, _ in sharing.set_aside { lock_on_group(budget, other) is not none }
    invariant every i in done..groups.size { not sharing.set_aside.has(groups[i].0) }

    // The groups that are done still fit, since none that comes later is inside them.
    invariant if is_tree(budget) {
      every i in 0..done { sharing.fits(groups[i].0, groups[i].1) }
    }

    spec before = sharing
    sharing.share_out(id, amount)
    prove every i in 0..done {
      if is_tree(budget) { sharing.fits(groups[i].0, groups[i].1) }
    } by {
      paths.inner_is_deeper(budget, id, groups[i].0)
      still_fits(before, sharing, id, groups[i].0, groups[i].1)
    }
  }

  sharing.share_out(none, policy.available(budget.limit))
  prove every i in 0..groups.size {
    if is_tree(budget) { sharing.fits(groups[i].0, groups[i].1) }
  }

  sharing
}

pub spec fn has_locks(budget: Budget) -> Bool {
  any _, row in budget.rows { row.allowance is :locked(_) }
}

pub spec fn lock_on_group(budget: Budget, id: Id) -> Amount? {
  row = try budget.rows.get(id)

  if is_holder(row) and row.allowance is :locked(amount) { amount } else { none }
}

// The deepest come first.
fn locked_groups(budget: Budget) -> List<(Id, Amount)> {
  claim every it in result { lock_on_group(budget, it.0) == it.1 }
  claim every id, _ in budget.rows {
    if lock_on_group(budget, id) is some(amount) { result.has((id, amount)) }
  }

  claim result.all_distinct(it => it.0)
  claim every j in 0..result.size {
    every i in 0..j {
      groups_above(budget, result[i].0).size >= groups_above(budget, result[j].0).size
    }
  }

  var groups = List<(Id, Amount)>()
  for id, row in budget.rows {
    if row.allowance is :locked(amount) and row.can_hold_rows() { groups.push((id, amount)) }
  }

  groups.sort_by(((id, _)) => -budget.groups_above(id).size)
  groups
}

// Settles every contribution in `group` that isn't settled yet.
fn Sharing.share_out(edit self, group: Id?, available: Nm) {
  proved require if group is some(id) { not @set_aside.has(id) }
  claim if succeeds { is_step(old self, self, group) and @fits(group, available) }
  claim if fails clash {
    clash.group == group and clash.needed > clash.available and clash.available == available
  }

  claim if old @settled.is_empty() and old @set_aside.is_empty() and available >= 0 { succeeds }

  (own, aside) = (totals.feeds(@budget, group), totals.feeds_beside(@budget, @set_aside, group))
  stakes = own.map(it => @stake_of(it)) + aside.map(it => Stake.settled(it.size))
  pool = Pool {
    feeds: own + aside,
    stakes,
    causes: @budget.causes.keys(),
    outlook: @policy.outlook,
  }

  shares = pool.share(available)
    else fail Conflict { group, needed: pool.settled_error(), available }

  proof paths.feeds_are_distinct(@budget, group)
  for i, feed in own {
    invariant carries_on(old self, self) and identical(@set_aside, old @set_aside)
    invariant every j in 0..i { @settled.get(own[j].id) == shares.sizes[j] }

    @settled[feed.id] = shares.sizes[i]
  }

  prove @settled_terms(group) + meaning.terms_beside(@budget, @set_aside, group)
    == pool.terms_at(shares.sizes)
  spec shared = self
  if shares.stops_short { @stops_short = true }

  // A locked group may still use all of its allowance, so what its rows leave mustn't go to others.
  if group is some(id) and shares.unused > 0 { @set_aside[id] = shares.unused }
  proof same_terms_beside(shared, self, group, group)
}

fn Sharing.stake_of(self, feed: Feed) -> Stake {
  if @settled.get(feed.id) is some(amount) { return :settled(amount) }
  allowance = @budget.rows[feed.id].allowance.amount()
  weight: Nm = match @policy.basis {
    :errors => feed.size
    :allowances => allowance else feed.size
    :equal => 0
  }

  // A weight is never zero, so rows that have no estimates yet share equally.
  :free(max(weight.units, 1), allowance)
}

// A group is allowed what its contributions' allowances come to, with what's set aside inside it.
pub fn Sharing.allowance_for(self, id: Id) -> Allowance {
  proved require @budget.rows.has(id)
  claim result is not :locked(_)
  claim if not is_holder(@budget.rows[id]) { result.amount() == @settled.get(id) }
  claim if is_holder(@budget.rows[id]) and not @set_aside.has(id) and result is :open(amount) {
    @committed(id) <= amount.units * 1000
  }

  if not @budget.rows[id].can_hold_rows() { return :open(@settled[id]) }

  terms = totals.feeds(@budget, id).map(it => it.term_at(@settled[it.id]))
    + totals.feeds_beside(@budget, @set_aside, id).map(it => it.term())
  prove terms == @settled_terms(id) + meaning.terms_beside(@budget, @set_aside, id)
  error = combined_error(@budget, @policy.outlook, terms)

  if Amount.of(error) is some(amount) { :open(amount) } else { :unset }
}
