// The button that rounds the budget's allowances, and the notice of what that did.
import widgets/toasts
import ../rules/allowances { promised_error }
import ../rules/rounding
import ../wording
import ../workspace

pub view RoundButton() {
  <div class="rounding">
    <button
      class="small"
      disabled={rounding.count_to_round(workspace.budget) == 0}
      on.click={round()}
    >
      "Round allowances"
    </button>
    <small class="muted">"To two significant figures. Locked ones stay as they are."</small>
  </div>
}

// The count is of the newest budget, in case another tab has just changed an allowance or a lock.
fn round() {
  var changed = 0
  workspace.change(it => {
    changed = rounding.count_to_round(it)
    rounding.round_allowances(edit it)
  })

  held = rounding.count_held_by_locks(workspace.budget)
  (promised, limit) = (promised_error(workspace.budget, none, :signed), workspace.budget.limit)
  locks = if held > 0 { ", and left {held.with_noun("locked one")} unrounded" } else { "" }
  notice = "Rounded {changed.with_noun("allowance")}{locks}. "
    + "If every contribution used its allowance, the overall error would be {promised} nm"

  if promised > limit {
    toasts.show(
      "{notice}, which is {wording.verdict(promised, limit)}.",
      kind: :warning,
      duration: 10s,
    )
  } else {
    toasts.show("{notice}.", kind: :success, duration: 10s)
  }
}
