// The budget that's open, the one that it replaced, their history, and the row that's selected.
import extra/undo
import widgets/toasts
import ./rules/budget { Budget }
import ./rules/desk { Desk }
import ./rules/editing { Refusal }
import ./rules/meaning
import ./rules/report
import ./rules/soundness
import ./rules/units { Id }
import ./saving

// A step has both budgets, or else undoing a swap would lose one of them.
var history = undo.History<Desk>.new(max_steps: 200)
var selected_id: Id? = none

// Undo would erase another tab's work, so a change from there ends this tab's history.
live saved = saving.saved_desk(on.outside_change: @history.clear())

pub live budget = @saved.open
pub live is_unreadable = @saved.is_open_unreadable
pub live kept = @saved.kept
pub live is_kept_unreadable = @saved.is_kept_unreadable
pub live lines = report.lines(@budget)
pub live selected = @lines.first_where(line => @selected_id == line.id)
pub live can_undo = @history.can_undo()
pub live can_redo = @history.can_redo()

pub fn select(id: Id?) { @selected_id = id }

// Makes a change as one step of Undo, or else tells the person why it was refused. Every change
// that the page passes here has to be proved to leave the locks alone.
pub fn change(make_change: fn(edit Budget) fails Refusal) {
  attempt(it => keeping_locks(edit it, make_change))
}

fn keeping_locks(edit it: Budget, make_change: fn(edit Budget) fails Refusal) {
  claim if succeeds and meaning.is_numbered(old it) {
    every id, row in old it.rows {
      if row.allowance is :locked(_) and it.rows.get(id) is some(now) {
        now.allowance == row.allowance
      }
    }
  }

  make_change(edit it)
}

// Apart from Undo and Redo, only these three can take a lock off.
pub fn set_locked(id: Id, is_locked: Bool) {
  attempt(it => editing.set_locked(edit it, id, is_locked))
}

// This and `swap` give false if the budget that was open had to stay.
pub fn open(other: Budget) -> Bool { rearrange(it => it.replace(other)) }

pub fn swap() -> Bool { rearrange(it => it.swap()) }

fn rearrange(make_change: fn(edit Desk)) -> Bool {
  var next = @saved.newest()
  make_change(edit next)
  if not step_to(next) { return false }

  select(none)
  true
}

fn attempt(make_change: fn(edit Budget) fails Refusal) {
  var next = @saved.newest()
  make_change(edit next.open) catch refusal {
    toasts.show(refusal.message, kind: :error)
    return
  }

  _ = step_to(next)
}

fn step_to(next: Desk) -> Bool {
  before = copy @saved.current
  if next == before { return true }

  // A budget that isn't sound would be refused when it was next read from storage.
  if soundness.fault(next.open) is some(problem) {
    toasts.show(problem, kind: :error)
    return false
  }

  if not @saved.save(next) { return false }

  @history.record(before)
  true
}

pub fn undo_change() {
  var shown = @saved.newest()
  if @history.undo(edit shown) and not @saved.save(shown) { @history.redo(edit shown) }
}

pub fn redo_change() {
  var shown = @saved.newest()
  if @history.redo(edit shown) and not @saved.save(shown) { @history.undo(edit shown) }
}
