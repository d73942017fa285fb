// Drafts revised allowances. The draft follows the budget, so it's never stale.
import widgets/toasts
import ../rules/allowances { promised_error }
import ../rules/budget { Basis, Budget, Policy, Reserve }
import ../rules/drafting { Conflict, Draft }
import ../workspace
import ./draft_table { DraftTable }
import ./round_button { RoundButton }

type Outcome = drafted(Draft) | stuck(Conflict)

table basis_label(it: Basis) -> Str {
  :errors     => "In proportion to today’s errors"
  :allowances => "In proportion to today’s allowances"
  :equal      => "The same for every contribution"
}

fn attempt(budget: Budget) -> Outcome {
  :drafted(drafting.draft(budget) catch conflict { return :stuck(conflict) })
}

pub view DraftTab() {
  // The draft follows the slider, but the budget only changes when that's let go.
  var dragged: Reserve? = none
  live policy = Policy {
    ..workspace.budget.policy,
    reserve: @dragged else workspace.budget.policy.reserve,
  }

  live outcome = attempt(Budget { ..workspace.budget, policy: @policy })
  live draft: Draft? = if @outcome is :drafted(it) { copy it } else { none }

  <div class="with-panel">
    <div class="sheet tabled">
      <RoundButton/>
      <DraftTable draft={@draft}/>
    </div>
    <aside class="sheet panel" aria-label="Draft">
      <h2>"Share out what isn’t locked"</h2>
      <PolicyFields policy={@policy} dragged={edit @dragged}/>
      match @outcome {
        :drafted(it) => <Result draft={it}/>
        :stuck(conflict) => <p class="alert danger conflict" role="alert">{explain(conflict)}</p>
      }
    </aside>
  </div>
}

view PolicyFields(policy: Policy, edit dragged: Reserve?) {
  fn let_go() {
    reserve = @dragged.take() else return
    workspace.change(it => it.policy.reserve = reserve)
  }

  <select
    aria-label="Proportions"
    value={policy.basis}
    on.change={workspace.change(it => it.policy.basis = value)}
  >
    for choice in Basis.all {
      <option value={choice.name}>{basis_label(choice)}</option>
    }
  </select>
  <label>
    <span class="reserve">
      "Hold back {policy.reserve}%, leaving {policy.available(workspace.budget.limit)} nm"
    </span>
    // The browser reports no change for a drag that ends where it began.
    <input
      type="range"
      aria-label="Reserve"
      min="0"
      max="50"
      value={policy.reserve}
      on.input={@dragged = if value == workspace.budget.policy.reserve { none } else { value }}
      on.change={let_go()}
      on.pointercancel={let_go()}
    />
  </label>
  <label>
    <input
      type="checkbox"
      role="switch"
      checked={policy.outlook is :signed}
      on.change={workspace.change(
        it => it.policy.outlook = if checked { :signed } else { :cautious }
      )}
    />
    "Count on shared errors canceling"
  </label>
}

view Result(draft: Draft) {
  (revised, limit) = (draft.revised, workspace.budget.limit)
  (today, drafted) =
    (promised_error(workspace.budget, none, :signed), promised_error(revised, none, :signed))
  worst = draft.worst_error()
  squeezed = workspace.lines.count(line => {
    revised.rows.get(line.id)?.allowance.amount() is some(amount) and amount < line.error
  })

  <section>
    <h3>"If every contribution uses its allowance"</h3>
    <dl>
      <div><dt>"Today"</dt><dd class="today" class.danger={today > limit}>"{today} nm"</dd></div>
      <div><dt>"With this draft"</dt><dd class="drafted">"{drafted} nm"</dd></div>
    </dl>
    if squeezed > 0 {
      <p class="squeezed">
        "{squeezed.with_noun("row")} would have to shrink to meet the draft, as marked in red."
      </p>
    }
    if worst > limit {
      <p class="alert warning worst">
        "This relies on errors canceling. If some teams come in under their allowances, "
        "the machine could reach {worst} nm."
      </p>
    } else {
      <p class="success safe">
        "The machine fits, however far under its allowance any team comes."
      </p>
    }
    <button class="primary" disabled={revised == workspace.budget} on.click={apply()}>
      "Apply this draft"
    </button>
  </section>
}

// The draft is made again from the newest budget, in case another tab has just locked something.
fn apply() {
  var is_applied = false
  workspace.change(it => {
    :drafted(draft) = attempt(it) else return
    it = copy draft.revised
    is_applied = true
  })

  if is_applied {
    toasts.show("The allowances are revised. Locked ones haven’t changed.", kind: :success)
  }
}

fn explain(conflict: Conflict) -> Text {
  need = "come to {conflict.needed} nm"
  problem = if conflict.group is some(id) {
    "The locked allowances inside “{workspace.budget.rows[id].name}” {need}, but it’s locked at {conflict.available} nm."
  } else {
    "The locked allowances {need}, but there’s only {conflict.available} nm to share."
  }

  "{problem} Unlock one of them to get a draft."
}
