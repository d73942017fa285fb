// Each row's allowance beside its draft. Allowances can be entered and locked here too.
import fields { Fields }
import extra/data_table { column }
import ../rules/drafting { Draft }
import ../rules/report { Line }
import ../rules/units { Id, Nm }
import ../wording
import ../workspace
import ./controls
import ./marks { KindIcon }

pub data Revision {
  id: Id,
  name: Text,
  team: Text,
  error: Nm,
  allowance: Nm?,
  draft: Nm?,
  change: Nm?,
  set_aside: Nm?,
}

pub Revision is Fields

fn revision(line: Line, draft: Draft?) -> Revision {
  allowance: Nm? = line.row.allowance.amount()
  drafted: Nm? = draft?.revised.rows.get(line.id)?.allowance.amount()

  Revision {
    id: line.id,
    name: line.row.name,
    team: line.team,
    error: line.error,
    allowance,
    draft: drafted,
    change: if drafted is some(after) and allowance is some(before) {
      after - before
    } else {
      none
    },
    set_aside: draft?.set_aside.get(line.id),
  }
}

pub view DraftTable(draft: Draft?) {
  // The rows stay in the tree's order, so no column sorts.
  live columns = [
    column("name", "Row", sortable: false),
    column("team", "Team", sortable: false, width: 110),
    column("error", "Error, nm", sortable: false, width: 96, numeric: true),
    column("allowance", "Allowance", sortable: false, width: 150, numeric: true),
    column("draft", "Draft", sortable: false, width: 96, numeric: true),
    column("change", "Change", sortable: false, width: 104, numeric: true),
  ]
  live revisions = workspace.lines.map(line => revision(line, draft))
  live table = data_table.table(@revisions, it => "{it.id}", @columns, is_paged: false)

  <data_table.Table
    table={@table}
    label="Draft allowances"
    empty="There are no rows to share the limit among."
  >
    view cell(it, field) { <Cell revision={it} field={field}/> }
  </data_table.Table>
}

view Cell(revision: Revision, field: Str) {
  var refused: Text? = none

  row = workspace.budget.rows.get(revision.id) else return

  match field {
    "name" => {
      depth = workspace.budget.groups_above(revision.id).size
      <span class="name" class.holder={row.can_hold_rows()} style.padding-left="{min(depth, 6)}rem">
        <KindIcon budget={workspace.budget} kind={row.kind}/>
        <span>
          {row.name}
          if revision.set_aside is some(unused) {
            <small class="set-aside">"{unused} nm unused, and set aside"</small>
          }
        </span>
      </span>
    }
    "team" => <span class="muted">{revision.team}</span>
    "error" => "{wording.error(row.kind, revision.error)}"
    "allowance" => {
      <span class="allowance">
        <controls.AllowanceInput
          aria-label="Allowance of {row.name}"
          row_id={revision.id}
          allowance={row.allowance}
          refused={edit @refused}
        />
        <controls.LockButton
          id={revision.id}
          name={row.name}
          allowance={row.allowance}
          refused={edit @refused}
        />
      </span>
    }
    "draft" => {
      is_short = revision.draft is some(amount) and amount < revision.error
      <b
        class="draft"
        class.danger={is_short}
        data-tip={if is_short { "Less than today’s error" } else { none }}
      >
        {wording.allowance(revision.draft)}
      </b>
    }
    else => {
      <span class="change muted">
        if row.allowance is :locked(_) {
          "Locked"
        } else if revision.change is some(change) {
          {wording.signed(change)}
        } else {
          {wording.no_figure}
        }
      </span>
    }
  }
}
