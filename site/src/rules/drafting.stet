// Drafts revised allowances around the locked ones.
//
// A locked group is a small budget of its own, so those are shared out first, from the inside out.
// Each time, the contributions that are still free are scaled together, as far as the limit allows.
import ./allowances { Outlook, error_with, promised_error }
import ./budget { Allowance, Budget, Row }
import ./editing { keeps_locks }
import ./search
import ./totals { Feed }
import ./units { Amount, Id, Nm }

// What the free allowances are made proportional to.
pub type Basis = errors | allowances | equal

pub type Reserve = Int where 0 <= it <= 50

// `reserve` is the percentage of the limit that's held back from the teams.
pub data Policy { basis: Basis = :errors, reserve: Reserve = 0, outlook: Outlook = :signed }

// What's locked inside `group` needs more than it has. A group of none is the whole machine.
pub data Conflict { group: Id?, needed: Nm, available: Nm }

pub fn Policy.available(self, limit: Amount) -> Nm {
  claim result.units == limit.units * (100 - @reserve) / 100 and result <= limit

  Nm.units(limit.units * (100 - @reserve) / 100)
}

// The same budget, with a new allowance for every row that isn't locked.
pub fn draft(budget: Budget, policy: Policy) -> Budget fails Conflict {
  claim if succeeds {
    keeps_locks(budget, result) and differs_only_in_allowances(budget, result)
  }

  claim if succeeds { promised_error(result, none, policy.outlook) <= budget.limit }

  revised = with_allowances(budget, propose(budget, policy))
  if promised_error(revised, none, policy.outlook) > policy.available(budget.limit) {
    panic("a draft has to fit its limit")
  }

  revised
}

pub spec fn differs_only_in_allowances(before: Budget, after: Budget) -> Bool {
  identical(after, Budget { ..before, rows: after.rows })
    and after.rows.keys() == before.rows.keys()
    and every id, row in before.rows {
      identical(after.rows[id], Row { ..row, allowance: after.rows[id].allowance })
    }
}

// Whatever is proposed for a locked row is ignored.
fn with_allowances(budget: Budget, proposed: Map<Id, Allowance>) -> Budget {
  claim keeps_locks(budget, result) and differs_only_in_allowances(budget, result)

  var revised = copy budget
  for id, edit row in revised.rows {
    if row.allowance is not :locked(_) { row.allowance = proposed.get(id) else row.allowance }
  }

  revised
}

fn propose(budget: Budget, policy: Policy) -> Map<Id, Allowance> {
  sizes = settle_contributions(budget, policy)

  Map.of(budget.order, id => {
    terms = totals.feeds(budget, id).map(it => it.term_at(sizes[it.id]))
    error = units.rounded_up(error_with(policy.outlook, terms, budget.causes.keys()))
    (id, if Amount.of(error) is some(amount) { Allowance.open(amount) } else { Allowance.unset })
  })
}

// An allowance for every contribution.
fn settle_contributions(budget: Budget, policy: Policy) -> Map<Id, Amount> {
  var settled = Map<Id, Amount>()
  var locked_groups = List<(Id, Amount)>()
  for id, row in budget.rows {
    :locked(amount) = row.allowance else continue
    if row.can_hold_rows() { locked_groups.push((id, amount)) } else { settled[id] = amount }
  }

  locked_groups.sort_by(((id, _)) => -budget.groups_above(id).size)
  for (id, amount) in locked_groups { share_out(budget, policy, id, amount, edit settled) }
  share_out(budget, policy, none, policy.available(budget.limit), edit settled)

  settled
}

// A contribution's allowance is either settled already, or scales with its weight.
type Stake = settled(Amount) | free(weight: Int)

// Settles every contribution in `group` that isn't settled yet.
fn share_out(
  budget: Budget,
  policy: Policy,
  group: Id?,
  available: Nm,
  edit settled: Map<Id, Amount>,
) {
  feeds = totals.feeds(budget, group)
  stakes = feeds.map(it => {
    if settled.get(it.id) is some(amount) {
      Stake.settled(amount)
    } else {
      :free(weight(budget, policy, it))
    }
  })

  pool = Pool { feeds, stakes, causes: budget.causes.keys(), outlook: policy.outlook }

  sizes = pool.largest_sizes(units.femtometers(available))
    else fail Conflict { group, needed: units.rounded_up(pool.error(pool.scaled(0))), available }
  for i, feed in pool.feeds { settled[feed.id] = sizes[i] }
}

// A weight is never zero, so a row that has no estimate yet isn't shut out.
fn weight(budget: Budget, policy: Policy, feed: Feed) -> Int {
  length: Nm = match policy.basis {
    :errors => feed.size
    :allowances => budget.rows[feed.id].allowance.amount() else feed.size
    :equal => 0
  }

  max(length.units, 1)
}

// The contributions that share one limit, each with its stake.
type Pool { feeds: List<Feed>, stakes: List<Stake>, causes: List<Id>, outlook: Outlook }

fn Pool.largest_sizes(self, limit: Int) -> List<Amount>? {
  most = units.max_picometers
  scale = try search.largest_fitting(0, most, 0, limit, it => @error(@scaled(it)))

  // If nothing holds the free rows back, as under a perfect correction, they stay as they are
  // today.
  if scale == most and @error(@as_today()) <= limit { @as_today() } else { @scaled(scale) }
}

// The allowances when the heaviest free contribution gets this many picometers.
fn Pool.scaled(self, picometers: Int) -> List<Amount> {
  heaviest = @stakes.map(it => if it is :free(own) { own } else { 1 }).max() else 1

  @stakes.map(it => match it {
    :settled(amount) => amount
    :free(own) => Nm.units(own * picometers / heaviest)
  })
}

fn Pool.as_today(self) -> List<Amount> {
  List.filled_by(@feeds.size, i => if @stakes[i] is :settled(amount) {
    amount
  } else {
    @feeds[i].size
  })
}

fn Pool.error(self, sizes: [Amount]) -> Int {
  error_with(@outlook, List.filled_by(@feeds.size, i => @feeds[i].term_at(sizes[i])), @causes)
}
