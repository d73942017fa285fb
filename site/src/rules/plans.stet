// What an import would do to a budget. The claims here hold whatever is asked for, so they don't
// rely on how a sheet was read.
import ./budget { Allowance, Budget, Contribution, Kind, Row }
import ./combining { Source }
import ./corrections { target_for }
import ./editing
import ./meaning
import ./soundness
import ./totals
import ./units { Amount, Id, Nm }

// What's asked of a row that the budget has. None asks for no change.
pub data Request { own: Contribution? = none, allowance: Amount? = none }

pub data NewRow {
  name: Text,
  kind: Kind,
  parent: Id? = none,
  team: Text = "",
  allowance: Amount? = none,
}

pub type Change =
  | kind(from: Source, to: Source)
  | error(from: Nm, to: Nm)
  | allowance(from: Amount?, to: Amount?)

// A locked allowance, and the different figure that was asked for.
pub data Kept { id: Id, locked: Amount, offered: Amount }

pub data Unfit { reason: Text }

// `error` is the overall error that `after` has.
pub type Plan {
  pub readonly before: Budget,
  pub readonly after: Budget,
  pub readonly changes: List<(Id, Change)>,
  pub readonly added: List<Id>,
  pub readonly kept: List<Kept>,
  pub readonly error: Nm,
}
  claim @error.units == meaning.error(@after, none).ceil_div(1000)
  claim if meaning.is_numbered(@before) { does_no_harm(@before, @after, @added) }
  claim if meaning.is_numbered(@before) { lists_every_change(@before, @after, @changes) }

// The limit, the causes and the settings stay. No row is lost or moved, and those that are added
// come last and aren't locked.
pub spec fn does_no_harm(before: Budget, after: Budget, added: [Id]) -> Bool {
  identical(after, Budget {
    ..before,
    rows: after.rows,
    order: after.order,
    next_id: after.next_id,
  })
    and after.order == before.order + added
    and every id, was in before.rows { after.rows.get(id) is some(now) and is_revision(was, now) }
    and every id: Id {
      added.has(id) == (after.rows.has(id) and not before.rows.has(id))
    }
    and every id in added {
      after.rows.get(id) is some(row) and row.allowance is not :locked(_)
    }
}

// Only a contribution's kind and error can differ, and an allowance that isn't locked.
pub spec fn is_revision(was: Row, now: Row) -> Bool {
  identical(now, Row { ..was, kind: now.kind, allowance: now.allowance })
    and (now.allowance == was.allowance
      or (was.allowance is not :locked(_) and now.allowance is :open(_)))
    and if was.kind is :contribution(from) and now.kind is :contribution(to) {
      from == to or is_other_kind(from.source, to.source) or signed(from) != signed(to)
    } else {
      identical(now.kind, was.kind)
    }
}

pub spec fn lists_every_change(before: Budget, after: Budget, changes: [(Id, Change)]) -> Bool {
  every id: Id {
    every change: Change {
      changes.has((id, change))
        == (before.rows.get(id) is some(was)
          and after.rows.get(id) is some(now)
          and change.is_true_of(was, now))
    }
  }
}

pub spec fn Change.is_true_of(self, was: Row, now: Row) -> Bool {
  if self is :allowance(from, to) {
    return from != to and from == was.allowance.amount() and to == now.allowance.amount()
  }

  :contribution(earlier) = was.kind else return false
  :contribution(later) = now.kind else return false

  match self {
    :kind(from, to) => is_other_kind(from, to) and from == earlier.source and to == later.source
    :error(from, to) => from != to and from.units == signed(earlier) and to.units == signed(later)
    else => false
  }
}

pub spec fn is_other_kind(from: Source, to: Source) -> Bool {
  if from is :shared(cause, _) and to is :shared(other, _) { cause != other } else { from != to }
}

pub spec fn signed(it: Contribution) -> Int {
  if it.source is :shared(_, :minus) { -it.size.units } else { it.size.units }
}

// A row takes what's asked of it, apart from a locked allowance, and nothing else changes.
pub spec fn is_as_asked(was: Row, now: Row, request: Request) -> Bool {
  allowance: Allowance = if request.allowance is some(amount) and was.allowance is not :locked(_) {
    :open(amount)
  } else {
    was.allowance
  }

  now.allowance == allowance
    and if request.own is some(asked) and was.kind is :contribution(_) {
      now.kind is :contribution(own)
        and not is_other_kind(own.source, asked.source)
        and signed(own) == signed(asked)
    } else {
      identical(now.kind, was.kind)
    }
}

// The new rows are numbered in order from `before.next_id`, so one can name another as its parent.
pub fn plan(before: Budget, requests: Map<Id, Request>, new_rows: [NewRow]) -> Plan fails Unfit {
  claim if succeeds {
    identical(result.before, before) and soundness.fault(result.after) is none
  }

  claim if succeeds { result.added.size == new_rows.size }
  claim if succeeds and meaning.is_numbered(before) {
    every id, was in before.rows {
      result.after.rows.get(id) is some(now)
        and is_as_asked(was, now, requests.get(id) else Request {})
    }
  }

  if before.rows.size + new_rows.size > editing.max_rows {
    fail Unfit {
      reason: "It would make {before.rows.size + new_rows.size} rows, and a budget holds {editing.max_rows} rows.",
    }
  }

  var after = with_requests(before, requests)
  added = add_rows(edit after, new_rows)
  if soundness.fault(after) is some(reason) { fail Unfit { reason } }

  Plan {
    before,
    after,
    changes: changes_among(requests.keys(), before, after),
    added,
    kept: requests.keys().filter_map(id => kept_lock(before, id, requests[id])),
    error: totals.overall_error(after),
  }
}

fn with_requests(before: Budget, requests: Map<Id, Request>) -> Budget {
  claim identical(result, Budget { ..before, rows: result.rows })
  claim result.rows.keys() == before.rows.keys()
  claim every id, was in before.rows {
    result.rows.get(id) is some(now)
      and is_revision(was, now)
      and is_as_asked(was, now, requests.get(id) else Request {})
  }

  var after = copy before
  for id, edit row in after.rows {
    if requests.get(id) is some(request) { row = revised(row, request) }
  }

  after
}

fn revised(row: Row, request: Request) -> Row {
  claim is_revision(row, result) and is_as_asked(row, result, request)

  var now = copy row
  if request.allowance is some(amount) and row.allowance is not :locked(_) {
    now.allowance = :open(amount)
  }

  // A zero has a sign too, which a spreadsheet can't show, and so mustn't change by itself.
  if row.kind is :contribution(was) and request.own is some(own) {
    if not differences(was, own).is_empty() { now.kind = :contribution(own) }
  }

  now
}

fn add_rows(edit it: Budget, new_rows: [NewRow]) -> List<Id> {
  claim result.size == new_rows.size and it.order == old it.order + result
  claim identical(it, Budget { ..old it, rows: it.rows, order: it.order, next_id: it.next_id })
  claim every id in result {
    id >= old it.next_id and it.rows.get(id) is some(row) and row.allowance is not :locked(_)
  }

  claim every id: Id {
    result.has(id) or identical(it.rows.get(id), (old it).rows.get(id))
  }

  var added = List<Id>()
  for new in new_rows {
    it.rows[it.next_id] = Row {
      name: new.name,
      kind: new.kind,
      parent: new.parent,
      team: new.team,
      allowance: if new.allowance is some(amount) { :open(amount) } else { :unset },
    }

    it.order.push(it.next_id)
    added.push(it.next_id)
    it.next_id += 1
  }

  added
}

fn changes_among(ids: [Id], before: Budget, after: Budget) -> List<(Id, Change)> {
  claim every id: Id {
    every change: Change {
      result.has((id, change))
        == (ids.has(id)
          and before.rows.get(id) is some(was)
          and after.rows.get(id) is some(now)
          and change.is_true_of(was, now))
    }
  }

  var changes = List<(Id, Change)>()
  for id in ids { changes.extend(changes_to(id, before, after)) }

  changes
}

fn changes_to(id: Id, before: Budget, after: Budget) -> List<(Id, Change)> {
  claim every listed in result { listed.0 == id }
  claim every change: Change {
    result.has((id, change))
      == (before.rows.get(id) is some(was)
        and after.rows.get(id) is some(now)
        and change.is_true_of(was, now))
  }

  was = before.rows.get(id) else return []
  now = after.rows[id]
  var changes = List<Change>()
  if was.kind is :contribution(from) and now.kind is :contribution(to) {
    changes = differences(from, to)
  }

  if was.allowance.amount() != now.allowance.amount() {
    changes.push(:allowance(was.allowance.amount(), now.allowance.amount()))
  }

  changes.map(change => (id, change))
}

fn differences(from: Contribution, to: Contribution) -> List<Change> {
  var changes = List<Change>()
  if target_for(from.source) != target_for(to.source) {
    changes.push(:kind(from.source, to.source))
  }

  if from.signed_size() != to.signed_size() {
    changes.push(:error(from.signed_size(), to.signed_size()))
  }

  changes
}

fn kept_lock(before: Budget, id: Id, request: Request) -> Kept? {
  :locked(locked) = (try before.rows.get(id)).allowance else return none
  offered = try request.allowance

  if offered == locked { none } else { Kept { id, locked, offered } }
}

pub fn Plan.is_empty(self) -> Bool { @changes.is_empty() and @added.is_empty() }

// Gives false, and changes nothing, if the plan was made for another budget than this.
pub fn Plan.apply(self, edit it: Budget) -> Bool {
  claim result == (old it == @before)
  claim identical(it, if result { @after } else { old it })

  if it != @before { return false }

  it = copy @after
  true
}
