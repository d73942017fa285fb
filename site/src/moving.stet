// Moves a row, and tells the person what that did to the overall error.
import widgets/toasts
import ./rules/editing
import ./rules/totals
import ./rules/units { Id }
import ./workspace

pub fn move_row(id: Id, parent: Id?, before: Id?) {
  earlier = copy workspace.budget
  workspace.change(it => editing.move_row(edit it, id, parent, before))
  row = workspace.budget.rows.get(id) else return
  if earlier.rows.get(id)?.parent == row.parent { return }

  (was, now) = (totals.overall_error(earlier), totals.overall_error(workspace.budget))
  if was == now {
    toasts.show("Moved “{row.name}”. The overall error is still {now} nm.")
  } else {
    toasts.show(
      "“{row.name}” is now under different corrections, so the overall error went from {was} to {now} nm.",
      kind: :warning,
      duration: 10s,
    )
  }
}
