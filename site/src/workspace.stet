// The budget that's open, its history, and the row that's selected.
import storage
import extra/undo
import widgets/toasts
import ./rules/budget { Budget }
import ./rules/editing { Refusal }
import ./rules/example
import ./rules/files
import ./rules/meaning
import ./rules/report
import ./rules/soundness
import ./rules/units { Id }

var history = undo.History<Budget>.new(max_steps: 200)
var selected_id: Id? = none

// Undo would erase another tab's work, so a change from there ends this tab's history.
live saved = storage.slot(
  "budget",
  example.scanner(),
  from_text: files.try_read,
  on.outside_change: @history.clear(),
)

pub live budget = @saved.value
pub live is_unreadable = @saved.is_unreadable
pub live lines = report.lines(@budget)
pub live selected = @lines.first_where(line => @selected_id == line.id)
pub live can_undo = @history.can_undo()
pub live can_redo = @history.can_redo()

pub fn select(id: Id?) { @selected_id = id }

// Makes a change as one step of Undo, or else tells the person why it was refused. Every change
// that the page passes here has to be proved to leave the locks alone.
pub fn change(make_change: fn(edit Budget) fails Refusal) {
  attempt(it => keeping_locks(edit it, make_change))
}

fn keeping_locks(edit it: Budget, make_change: fn(edit Budget) fails Refusal) {
  claim if succeeds and meaning.is_numbered(old it) {
    every id, row in old it.rows {
      if row.allowance is :locked(_) and it.rows.get(id) is some(now) {
        now.allowance == row.allowance
      }
    }
  }

  make_change(edit it)
}

// Apart from Undo and Redo, only these two can take a lock off.
pub fn set_locked(id: Id, is_locked: Bool) {
  attempt(it => editing.set_locked(edit it, id, is_locked))
}

pub fn open(other: Budget) {
  attempt(it => it = copy other)
  select(none)
}

fn attempt(make_change: fn(edit Budget) fails Refusal) {
  @saved.read_again()
  var changed = copy @budget
  make_change(edit changed) catch refusal {
    toasts.show(refusal.message, kind: :error)
    return
  }

  if changed == @budget { return }

  // A budget that isn't sound would be refused when it was next read from storage.
  if soundness.fault(changed) is some(problem) { return toasts.show(problem, kind: :error) }

  @history.record(@budget)
  @saved.set(changed)
}

pub fn undo_change() {
  @saved.read_again()
  var shown = copy @budget
  if @history.undo(edit shown) { @saved.set(shown) }
}

pub fn redo_change() {
  @saved.read_again()
  var shown = copy @budget
  if @history.redo(edit shown) { @saved.set(shown) }
}
