// The changes that someone can make to a budget. One that's refused leaves the budget as it was.
import ./budget { Budget, Kind, Row }
import ./corrections { Target }
import ./meaning { has_only_plain_groups_above, is_place, is_tree, stages_above }
import ./proofs/moves
import ./proofs/resizing
import ./proofs/stages
import ./units { Amount, Id, Share }

// More than this would make the page slow to respond.
pub const max_rows = 300
pub const max_causes = 12

pub table Refusal | message: Text {
  gone            | "That row or cause is no longer in the budget."
  not_a_group     | "Only a group or a correction stage can hold other rows."
  inside_itself   | "A group can't go inside itself."
  locked          | "Unlock that allowance first."
  nothing_to_lock | "Enter an allowance first, and then lock it."
  cause_in_use    | "Some contributions still come from that cause."
  too_many_rows   | "A budget can have up to {max_rows} rows."
  too_many_causes | "A budget can have up to {max_causes} shared causes."
}

pub fn add_row(edit it: Budget, row: Row) -> Id {
  claim if meaning.is_numbered(old it) { keeps_allowances(old it, it) }
  claim if succeeds { identical(it.rows.get(result), some(row)) }

  if it.rows.size >= max_rows { fail Refusal.too_many_rows }
  check_parent(it, row.parent)
  check_cause(it, row.kind)

  id = new_id(edit it)
  it.rows[id] = row
  it.order.push(id)
  id
}

// Removes a row with everything in it, and whatever a correction or the last draft says of those.
pub fn remove_row(edit it: Budget, id: Id) {
  claim every other, row in old it.rows {
    if it.rows.get(other) is some(now) {
      now.allowance == row.allowance
    } else {
      meaning.is_within(old it, other, id)
    }
  }

  claim every other in old it.order {
    if meaning.is_within(old it, other, id) { not it.rows.has(other) }
  }

  claim every stage, _ in it.rows {
    every target: Target {
      share_in(it, stage, target) == share_in(old it, stage, target)
        or (target is :contribution(named) and not it.rows.has(named))
    }
  }

  doomed = it.order.filter(other => it.is_within(other, id))
  it.rows.retain((other, _) => not doomed.has(other))
  it.order.retain(other => not doomed.has(other))
  if edit it.drafted_from is some(replaced) { replaced.retain((other, _) => not doomed.has(other)) }
  prove every other in doomed { not it.rows.has(other) }
  prove every stage, row in it.rows { identical((old it).rows.get(stage), some(row)) }
  forget_targets(edit it, doomed.map(other => Target.contribution(other)))
}

// Puts a row in `parent`, ahead of the row `before`, or else last.
pub fn move_row(edit it: Budget, id: Id, parent: Id?, before: Id?) {
  claim if fails { identical(it, old it) } else { it.rows[id].parent == parent }
  claim identical(it, Budget { ..old it, rows: it.rows, order: it.order })
  claim if succeeds { differs_only_at(old it, it, id) }
  claim if succeeds { identical(it.rows[id], Row { ..(old it).rows[id], parent }) }
  claim keeps_allowances(old it, it)
  claim if is_tree(old it) { is_tree(it) }
  claim succeeds
    == ((old it).rows.has(id)
      and is_place((old it).rows, parent)
      and not (parent is some(group) and meaning.is_within(old it, group, id)))

  // A row or a whole group that stays under the same corrections leaves the overall error alone.
  claim if is_tree(old it) and identical(stages_above(it, id), stages_above(old it, id)) {
    meaning.error(it, none) == meaning.error(old it, none)
  }

  claim if is_tree(old it) and has_only_plain_groups_above(old it, id) {
    if has_only_plain_groups_above(it, id) {
      meaning.error(it, none) == meaning.error(old it, none)
    }
  }

  if not it.rows.has(id) { fail Refusal.gone }
  check_parent(it, parent)
  if parent is some(group) and it.is_within(group, id) { fail Refusal.inside_itself }

  it.rows[id].parent = parent
  it.order.retain(other => other != id)
  it.order.insert(it.order.find_where(other => before == other) else it.order.size, id)
  proof if is_tree(old it) { moves.keeps_tree_and_total(old it, it, id) }
}

// The two budgets have the same causes and the same rows, apart from what's in the row `id`.
pub spec fn differs_only_at(before: Budget, after: Budget, id: Id) -> Bool {
  before.rows.has(id)
    and after.rows.keys() == before.rows.keys()
    and identical(after.causes, before.causes)
    and every other: Id {
      other == id or identical(after.rows.get(other), before.rows.get(other))
    }
}

pub fn rename(edit it: Budget, id: Id, name: Str) {
  claim keeps_allowances(old it, it)

  row_at(edit it, id).name = name
}

pub fn set_team(edit it: Budget, id: Id, team: Str) {
  claim keeps_allowances(old it, it)

  row_at(edit it, id).team = team
}

// A contribution stays a contribution, and a group may become a stage or go back.
pub fn set_kind(edit it: Budget, id: Id, kind: Kind) {
  claim if succeeds { identical(it.rows[id].kind, kind) }
  claim if succeeds
      and (old it).rows[id].kind is :contribution(was)
      and kind is :contribution(now) {
    if now.source == was.source {
      meaning.error(it, none) == meaning.error_if_resized(old it, id, now.size)
    }
  }

  claim changes_only_beneath(old it, it, id)
  claim keeps_allowances(old it, it)

  check_cause(it, kind)
  edit row = row_at(edit it, id)
  if row.can_hold_rows() == (kind is :contribution(_)) { fail Refusal.not_a_group }

  row.kind = kind
  proof if (old it).rows[id].kind is :contribution(was)
      and kind is :contribution(now)
      and now.source == was.source {
    resizing.resized_as_meant(old it, it, id, was, now.size)
  }

  proof stages.change_stays_beneath(old it, it, id)
}

// Sets the share that a stage removes from a target. With none, it stops aiming at that target.
pub fn set_share(edit it: Budget, id: Id, target: Target, share: Share?) {
  claim if succeeds { share_in(it, id, target) == share }
  claim every other: Target {
    other == target or share_in(it, id, other) == share_in(old it, id, other)
  }

  claim changes_only_beneath(old it, it, id)
  claim keeps_allowances(old it, it)

  if not it.knows(target) { fail Refusal.gone }
  :stage(correction) = edit row_at(edit it, id).kind else fail Refusal.not_a_group

  match share {
    some(percent) => correction.shares[target] = percent
    none => correction.shares.retain((other, _) => other != target)
  }

  proof stages.change_stays_beneath(old it, it, id)
}

pub spec fn share_in(budget: Budget, stage: Id, target: Target) -> Share? {
  (try meaning.stage_at(budget.rows, stage)).shares.get(target)
}

// Wherever it's added up, each contribution outside the row `id` arrives just as it did.
pub spec fn changes_only_beneath(before: Budget, after: Budget, id: Id) -> Bool {
  every other: Id {
    every top: Id? {
      meaning.is_within(before, other, id)
        or meaning.feed(after, other, top) == meaning.feed(before, other, top)
    }
  }
}

pub fn set_allowance(edit it: Budget, id: Id, amount: Amount?) {
  claim keeps_locks(old it, it) and keeps_other_allowances(old it, it, id)
  claim succeeds == ((old it).rows.get(id) is some(was) and was.allowance is not :locked(_))
  claim if succeeds { meaning.allowance_of(it, id) == amount }

  edit row = row_at(edit it, id)
  if row.allowance is :locked(_) { fail Refusal.locked }

  row.allowance = if amount is some(entered) { :open(entered) } else { :unset }
}

// Every allowance that was locked is still locked, at the same amount.
pub spec fn keeps_locks(before: Budget, after: Budget) -> Bool {
  every id, row in before.rows {
    if row.allowance is :locked(_) { after.rows.get(id)?.allowance == row.allowance }
  }
}

// No row is lost, and each has the allowance that it had, locked or not.
pub spec fn keeps_allowances(before: Budget, after: Budget) -> Bool {
  every id, row in before.rows { after.rows.get(id)?.allowance == row.allowance }
}

pub spec fn keeps_other_allowances(before: Budget, after: Budget, id: Id) -> Bool {
  every other, row in before.rows {
    other == id or after.rows.get(other)?.allowance == row.allowance
  }
}

pub fn set_locked(edit it: Budget, id: Id, is_locked: Bool) {
  claim every other, row in old it.rows {
    it.rows.get(other) is some(now) and now.allowance.amount() == row.allowance.amount()
  }

  claim keeps_other_allowances(old it, it, id)
  claim if succeeds { (it.rows[id].allowance is :locked(_)) == is_locked }

  edit row = row_at(edit it, id)
  amount = row.allowance.amount() else fail Refusal.nothing_to_lock
  row.allowance = if is_locked { :locked(amount) } else { :open(amount) }
}

pub fn add_cause(edit it: Budget, name: Str) -> Id {
  claim keeps_allowances(old it, it)

  if it.causes.size >= max_causes { fail Refusal.too_many_causes }

  id = new_id(edit it)
  it.causes[id] = name
  id
}

pub fn rename_cause(edit it: Budget, id: Id, name: Str) {
  claim keeps_allowances(old it, it)

  if not it.causes.has(id) { fail Refusal.gone }

  it.causes[id] = name
}

pub fn remove_cause(edit it: Budget, id: Id) {
  claim every stage, _ in it.rows {
    every target: Target {
      target == :cause(id) or share_in(it, stage, target) == share_in(old it, stage, target)
    }
  }

  claim keeps_allowances(old it, it)

  if it.rows.any((_, row) => row.kind.cause() == id) { fail Refusal.cause_in_use }

  it.causes.retain((other, _) => other != id)
  forget_targets(edit it, [:cause(id)])
}

fn row_at(edit it: Budget, id: Id) -> edit Row fails Refusal {
  it.rows.get(id) else fail Refusal.gone
}

fn new_id(edit it: Budget) -> Id {
  it.next_id += 1
  it.next_id - 1
}

fn check_parent(it: Budget, parent: Id?) {
  id = parent else return
  row = it.rows.get(id) else fail Refusal.gone
  if not row.can_hold_rows() { fail Refusal.not_a_group }
}

fn check_cause(it: Budget, kind: Kind) {
  if kind.cause() is some(cause) and not it.causes.has(cause) { fail Refusal.gone }
}

fn forget_targets(edit it: Budget, targets: [Target]) {
  claim it.rows.keys() == (old it).rows.keys() and keeps_allowances(old it, it)
  claim every stage, _ in it.rows {
    every target: Target {
      targets.has(target) or share_in(it, stage, target) == share_in(old it, stage, target)
    }
  }

  for _, edit row in it.rows {
    if edit row.kind is :stage(correction) {
      correction.shares.retain((target, _) => not targets.has(target))
    }
  }
}
