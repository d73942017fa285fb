// The budget that's open, the one that it replaced, their history, and the row that's selected.
import json
import storage
import extra/undo
import widgets/toasts
import ./rules/budget { Budget }
import ./rules/desk { Desk }
import ./rules/editing { Refusal }
import ./rules/example
import ./rules/files
import ./rules/meaning
import ./rules/report
import ./rules/soundness
import ./rules/units { Id }

pub const budget_key = "budget"
pub const kept_key = "kept-budget"

// A step has both budgets, or else undoing a swap would lose one of them.
var history = undo.History<Desk>.new(max_steps: 200)
var selected_id: Id? = none

// Undo would erase another tab's work, so a change from there ends this tab's history.
live saved = storage.slot(
  budget_key,
  example.scanner(),
  from_text: files.try_read,
  on.outside_change: @history.clear(),
)

// This slot takes what `keep` writes for an outside change too, so that has to be told apart.
var kept_here: Text? = none

live saved_kept = storage.slot(
  kept_key,
  example.blank(),
  from_text: files.try_read,
  on.outside_change: if Storage.get(:local, kept_key) != @kept_here { @history.clear() },
)

live current = Desk { open: @budget, kept: @kept }

pub live budget = @saved.value
pub live is_unreadable = @saved.is_unreadable
pub live kept = @saved_kept.found
pub live is_kept_unreadable = @saved_kept.is_unreadable
pub live lines = report.lines(@budget)
pub live selected = @lines.first_where(line => @selected_id == line.id)
pub live can_undo = @history.can_undo()
pub live can_redo = @history.can_redo()

pub fn select(id: Id?) { @selected_id = id }

// Makes a change as one step of Undo, or else tells the person why it was refused. Every change
// that the page passes here has to be proved to leave the locks alone.
pub fn change(make_change: fn(edit Budget) fails Refusal) {
  attempt(it => keeping_locks(edit it, make_change))
}

fn keeping_locks(edit it: Budget, make_change: fn(edit Budget) fails Refusal) {
  claim if succeeds and meaning.is_numbered(old it) {
    every id, row in old it.rows {
      if row.allowance is :locked(_) and it.rows.get(id) is some(now) {
        now.allowance == row.allowance
      }
    }
  }

  make_change(edit it)
}

// Apart from Undo and Redo, only these three can take a lock off.
pub fn set_locked(id: Id, is_locked: Bool) {
  attempt(it => editing.set_locked(edit it, id, is_locked))
}

// This and `swap` give false if the budget that was open had to stay.
pub fn open(other: Budget) -> Bool { rearrange(it => it.replace(other)) }

pub fn swap() -> Bool { rearrange(it => it.swap()) }

fn rearrange(make_change: fn(edit Desk)) -> Bool {
  var next = newest()
  make_change(edit next)
  if not step_to(next) { return false }

  select(none)
  true
}

fn attempt(make_change: fn(edit Budget) fails Refusal) {
  var next = newest()
  make_change(edit next.open) catch refusal {
    toasts.show(refusal.message, kind: :error)
    return
  }

  _ = step_to(next)
}

fn step_to(next: Desk) -> Bool {
  before = copy @current
  if next == before { return true }

  // A budget that isn't sound would be refused when it was next read from storage.
  if soundness.fault(next.open) is some(problem) {
    toasts.show(problem, kind: :error)
    return false
  }

  if not save(next) { return false }

  @history.record(before)
  true
}

pub fn undo_change() {
  var shown = newest()
  if @history.undo(edit shown) and not save(shown) { @history.redo(edit shown) }
}

pub fn redo_change() {
  var shown = newest()
  if @history.redo(edit shown) and not save(shown) { @history.undo(edit shown) }
}

fn newest() -> Desk {
  @saved.read_again()
  @saved_kept.read_again()
  @current
}

// If a budget has to be put away and can't be, this says so, changes nothing and gives false.
fn save(next: Desk) -> Bool {
  before = copy @current
  if next.kept != before.kept and next.kept is some(put_away) {
    if save_both(next.open, put_away) { return true }

    toasts.show(
      "This browser can't keep a copy of “{before.open.title}”, so it's still open.",
      kind: :error,
    )
    return false
  }

  @saved.set(next.open)

  // A budget that's brought back stays kept until it has been saved as the open one.
  if next.kept != before.kept and not @saved.has_failed { _ = keep(none) }

  true
}

fn save_both(opened: Budget, put_away: Budget) -> Bool {
  (was_open, was_kept) = (copy @budget, Storage.get(:local, kept_key))
  if not keep(json.encode(put_away)) { return false }
  @saved.set(opened)
  if not @saved.has_failed { return true }

  _ = keep(was_kept)
  @saved.set(was_open)
  false
}

// The slot's own `set` would offer a budget as kept even if it couldn't be saved.
fn keep(text: Str?) -> Bool {
  is_saved = Storage.set(:local, kept_key, text)
  if is_saved { @kept_here = text }
  @saved_kept.read_again()
  is_saved
}
