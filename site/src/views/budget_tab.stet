// The tree of rows, with the buttons that add to it and the panel beside it.
import icons { Icon }
import ../navigation
import ../rules/budget { Contribution, Kind, Row }
import ../rules/corrections { Correction }
import ../rules/editing
import ../rules/units { Id }
import ../workspace
import ./budget_tree { BudgetTree }
import ./controls
import ./inspector { Inspector }
import ./overview { Overview }

pub view BudgetTab() {
  <div class="with-panel">
    <div class="sheet">
      <AddButtons/>
      if workspace.lines.is_empty() {
        <p class="empty">"There are no rows yet. Add a contribution, or a group to hold some."</p>
      } else {
        <BudgetTree/>
      }
    </div>
    if navigation.selected is some(line) {
      <aside class="sheet panel selected" aria-label="Selected row">
        <Inspector key={line.id} line={line}/>
      </aside>
    } else {
      <aside class="sheet panel" aria-label="Overview"><Overview/></aside>
    }
  </div>
}

view AddButtons() {
  contribution = Kind.contribution(Contribution { source: :random, size: 0 })

  <div class="adding">
    <button
      class="small"
      aria-label="Add contribution"
      on.click={add("New contribution", contribution)}
    >
      <Icon name={icons.plus}/>"Contribution"
    </button>
    <button class="small" aria-label="Add group" on.click={add("New group", :group)}>
      <Icon name={icons.plus}/>"Group"
    </button>
    <button
      class="small"
      aria-label="Add correction"
      on.click={add("New correction", :stage(Correction {}))}
    >
      <Icon name={icons.plus}/>"Correction"
    </button>
    <small class="muted">
      if destination() is some(id) {
        "Adds to {workspace.budget.rows[id].name}"
      } else {
        "Adds at the top level"
      }
    </small>
  </div>
}

// A new row goes inside the selected group, or beside the selected contribution.
fn destination() -> Id? {
  line = try navigation.selected
  if line.row.can_hold_rows() { line.id } else { line.row.parent }
}

fn add(name: Str, kind: Kind) {
  row = Row { name, kind, parent: destination() }
  var added: Id? = none
  workspace.change(it => added = editing.add_row(edit it, row))
  id = added else return
  if not workspace.budget.rows.has(id) { return }

  navigation.select(id)
  controls.start_naming("row-name")
}
