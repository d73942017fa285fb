// The budget that's open, and every way to change it. Each change is one step of Undo.
//
// An edit goes through `change`, which demands a proof that it keeps the locks. The only ways round
// that are `set_locked`, `open`, `swap`, Undo and Redo.
import extra/undo
import widgets/toasts
import ./rules/budget { Budget }
import ./rules/desk { Desk }
import ./rules/editing { Refusal }
import ./rules/locks
import ./rules/report
import ./rules/soundness
import ./rules/units { Id }
import ./saving

// A step has both budgets, or else undoing a swap would lose one of them.
var history = undo.History<Desk>.new(max_steps: 200)

// Undo would erase another tab's work, so a change from there ends this tab's history.
live saved = saving.saved_desk(on.outside_change: @history.clear())

pub live budget = @saved.open
pub live is_unreadable = @saved.is_open_unreadable
pub live kept = @saved.kept
pub live is_kept_unreadable = @saved.is_kept_unreadable
pub live lines = report.lines(@budget)
pub live can_undo = @history.can_undo()
pub live can_redo = @history.can_redo()

// Edits the open budget, or else tells the person why that was refused.
pub fn change(make_change: fn(edit Budget) fails Refusal) {
  change_even_locks(it => locks.change_keeping_locks(edit it, make_change))
}

pub fn set_locked(id: Id, is_locked: Bool) {
  change_even_locks(it => editing.set_locked(edit it, id, is_locked))
}

fn change_even_locks(make_change: fn(edit Budget) fails Refusal) {
  var next = @saved.newest()
  make_change(edit next.open) catch refusal {
    toasts.show(refusal.message, kind: :error)
    return
  }

  _ = save_as_undo_step(next)
}

// Opens another budget. This gives false if the one that was open had to stay.
pub fn open(other: Budget) -> Bool {
  var next = @saved.newest()
  next.replace(other)
  save_as_undo_step(next)
}

// The same for the budget that was kept.
pub fn swap() -> Bool {
  var next = @saved.newest()
  next.swap()
  save_as_undo_step(next)
}

// If `next` isn't sound or a budget can't be kept, this says so, changes nothing and gives false.
fn save_as_undo_step(next: Desk) -> Bool {
  before = copy @saved.current
  if next == before { return true }

  // A budget that isn't sound would be refused when it was next read from storage.
  if soundness.fault(next.open) is some(problem) {
    toasts.show(problem, kind: :error)
    return false
  }

  if not @saved.save(next) { return false }

  @history.record(before)
  true
}

pub fn undo_change() {
  var shown = @saved.newest()
  if @history.undo(edit shown) and not @saved.save(shown) { @history.redo(edit shown) }
}

pub fn redo_change() {
  var shown = @saved.newest()
  if @history.redo(edit shown) and not @saved.save(shown) { @history.undo(edit shown) }
}
