// The budget as a tree, with each row's figures in columns.
import icons { Icon }
import extra/tree_view
import extra/tree_view/movable { Movable }
import extra/viewers/trees
import ../moving
import ../navigation
import ../rules/report { Line }
import ../rules/units { Nm }
import ../wording
import ../workspace
import ./marks { KindIcon, StandingMark }

pub view BudgetTree() {
  live outline =
    trees.from_records(workspace.lines, item_for, line => line.row.parent.map(id => "{id}"))
  live selected: Text? = navigation.selected.map(line => "{line.id}")
  live tree = tree_view.tree(
    @outline,
    selected: @selected,
    selects_branches: true,
    on.select: navigation.select(value.to_int()),
  )

  <div class="headings" aria-hidden="true">
    <span class="name">"Row"</span>
    <span class="figure">"Error, nm"</span>
    <span class="figure">"Room to grow"</span>
    <span class="figure allowance">"Allowance"</span>
    <span class="gauge"></span>
    <span class="standing">"Standing"</span>
  </div>
  <Movable tree={@tree} label="Budget rows" class="budget-tree" on.move={drop(value)}>
    view text(row) {
      if workspace.lines.first_where(line => "{line.id}" == row.id) is some(line) {
        <Cells line={line}/>
      }
    }
  </Movable>
}

fn drop(move: movable.Move) {
  id = move.id.to_int() else panic("the tree's ids are numbers")
  moving.move_row(id, move.parent?.to_int(), move.before?.to_int())
}

fn item_for(line: Line) -> trees.Item {
  trees.Item {
    id: "{line.id}",
    label: line.row.name,
    is_branch: line.row.can_hold_rows(),
    starts_open: true,
  }
}

view Cells(line: Line) {
  <span class="cells" class.holder={line.row.can_hold_rows()} data-row={line.id}>
    <span class="name">
      <KindIcon budget={workspace.budget} kind={line.row.kind}/>
      <span class="title">{line.row.name}</span>
      <small class="detail">
        {wording.kind(workspace.budget, line.row.kind)}
        if not line.row.team.is_empty() { " · {line.row.team}" }
      </small>
    </span>
    <span class="sr-only">"error"</span>
    <span class="figure error">{wording.error(line.row.kind, line.error)}</span>
    <span class="sr-only">"room to grow"</span>
    <span class="figure room">{wording.room(line.room)}</span>
    <span class="sr-only">"allowance"</span>
    <span
      class="figure allowance"
      class.over={line.standing is :over(_)}
      class.beyond={line.standing is :beyond_room(_)}
    >
      if line.row.allowance is :locked(_) {
        <Icon name={icons.lock}/><span class="sr-only">"locked at "</span>
      }
      {wording.allowance(line.row.allowance.amount())}
    </span>
    <Gauge line={line}/>
    <span class="standing"><StandingMark standing={line.standing}/></span>
  </span>
}

// A solid bar for the error, a pale one for its room, and a tick for the allowance. Rows differ too
// much in size to share a scale, so each has its own.
view Gauge(line: Line) {
  allowance = line.row.allowance.amount()
  span = line.extent()
  reach = if line.room is :ample { span } else { line.ceiling else 0 }
  kept = if line.room is :excess(less) { line.error - less } else { line.error }

  <span class="gauge" style.color={marks.kind_color(workspace.budget, line.row.kind)}>
    <span class="reach" style.width="{percent(reach, span)}%"></span>
    if kept < line.error {
      <span class="cut" style.width="{percent(line.error, span)}%"></span>
    }
    <span class="used" style.width="{percent(kept, span)}%"></span>
    if allowance is some(amount) {
      <span class="tick" style.left="{percent(amount, span)}%"></span>
    }
  </span>
}

fn percent(part: Nm, whole: Nm) -> Int { part.units * 100 / whole.units }
