// A card for each shared cause, on which its contributions add up head to tail.
import icons { Icon }
import ../navigation
import ../rules/causes { Balance }
import ../rules/editing
import ../rules/units { Id }
import ../wording
import ../workspace
import ./controls { NameField }
import ./marks

pub view CausesTab() {
  live balances = causes.balances(workspace.budget)
  live span = causes.span(@balances)

  <div class="intro">
    <p class="muted">
      "Errors from one cause move together, so opposite signs cancel, even across groups. "
      "Only each cause’s net counts as independent. These figures are in nm, after corrections."
    </p>
    <button on.click={add_cause()}><Icon name={icons.plus}/>"Add cause"</button>
  </div>
  <div class="cards">
    for balance in @balances { <CauseCard balance={balance} span={@span}/> }
  </div>
  if @balances.is_empty() {
    <p class="empty">"There are no shared causes. Add one, such as temperature."</p>
  }
}

fn add_cause() {
  var added: Id? = none
  workspace.change(it => added = editing.add_cause(edit it, "Cause {it.causes.size + 1}"))
  if added is some(id) { controls.start_naming("cause-{id}") }
}

view CauseCard(balance: Balance, span: (Int, Int)) {
  id = balance.id

  <section class="sheet cause" style.--cause={marks.cause_color(workspace.budget, id)}>
    <header>
      <NameField
        id="cause-{id}"
        aria-label="Name of {balance.name}"
        name={balance.name}
        on.rename={workspace.change(it => editing.rename_cause(edit it, id, value))}
      />
      <button
        class="ghost icon"
        aria-label="Delete {balance.name}"
        data-tip="Delete cause"
        on.click={workspace.change(it => editing.remove_cause(edit it, id))}
      >
        <Icon name={icons.trash_2}/>
      </button>
    </header>
    if balance.pushes.last() is some(last) {
      for push in balance.pushes {
        <button class="plain step push" on.click={navigation.show_row(push.id)}>
          <span class="name">
            {workspace.budget.rows.get(push.id)?.name else ""}
            if push.is_corrected { <small class="muted">" corrected"</small> }
          </span>
          <Arrow from={push.from} to={push.to} span={span}/>
          <span class="amount">{wording.signed(push.size())}</span>
        </button>
      }
      <div class="step net">
        <span class="name">"Net"</span>
        <Arrow from={0} to={last.to} span={span}/>
        <span class="amount">{wording.signed(balance.net)}</span>
      </div>
      if balance.gross > balance.net.abs() {
        <p class="muted gross">"Without their signs, these would come to {balance.gross}."</p>
      }
    } else {
      <p class="muted">
        "Nothing comes from this yet. Select a contribution, and pick it under “Adds as”."
      </p>
    }
  </section>
}

view Arrow(from: Int, to: Int, span: (Int, Int)) {
  (low, high) = span

  <span class="track">
    <span class="zero" style.left="{-low * 100 / (high - low)}%"></span>
    <span
      class="arrow"
      class.back={to < from}
      style.left="{(min(from, to) - low) * 100 / (high - low)}%"
      style.width="{(to - from).abs() * 100 / (high - low)}%"
    ></span>
  </span>
}
