// Lists what an import would change, and what that would do to the budget.
import fields { Fields }
import extra/data_table { Column, column }
import ../importing/preview { Preview }
import ../rules/budget { Budget }
import ../rules/plans { Change, Plan }
import ../rules/totals
import ../rules/tree
import ../rules/units { Id }
import ../wording
import ./marks { StandingMark }

pub view ImportPreview(shown: Preview) {
  plan = shown.plan

  <Overall plan={plan}/>
  if plan.is_empty() { <p class="unchanged">"There’s nothing to change."</p> }
  if not plan.changes.is_empty() { <Changes shown={shown}/> }
  if not plan.added.is_empty() { <NewRows shown={shown}/> }
  if not plan.kept.is_empty() {
    <section class="kept">
      <h3>"Kept, as they’re locked"</h3>
      for kept in plan.kept key kept.id {
        <p>
          <RowName budget={plan.before} id={kept.id}/>
          " is kept at its locked {kept.locked}. The sheet has {kept.offered}."
        </p>
      }
    </section>
  }
  if not shown.flagged.is_empty() {
    <section class="attention">
      <h3>"Would newly need attention"</h3>
      for line in shown.flagged {
        <p>
          <RowName budget={plan.after} id={line.id}/>" "<StandingMark standing={line.standing}/>
        </p>
      }
    </section>
  } else if not plan.is_empty() {
    <p class="muted">"No row would newly need attention."</p>
  }
  <p class="muted unmentioned">
    if shown.unmentioned == 1 {
      "1 contribution isn’t mentioned in the sheet."
    } else {
      "{shown.unmentioned} contributions aren’t mentioned in the sheet."
    }
  </p>
}

view Overall(plan: Plan) {
  limit = plan.before.limit

  <dl class="overall">
    for (label, error) in [
      ("Overall error now", totals.overall_error(plan.before)),
      ("After the import", plan.error),
    ]
        key label {
      <div>
        <dt>{label}</dt>
        <dd class="figure">"{error} nm"</dd>
        <dd class={if error > limit { "danger" } else { "success" }}>
          {wording.verdict(error, limit)}
        </dd>
      </div>
    }
    <div><dt>"Limit"</dt><dd class="figure">"{limit} nm"</dd></div>
  </dl>
}

view RowName(budget: Budget, id: Id) {
  row = budget.rows[id]

  <b>{row.name}</b>
  if row.parent is not none {
    <span class="muted">" in {wording.path(budget, row.parent)}"</span>
  }
}

pub data ChangeLine { id: Id, name: Text, inside: Text, what: Text, was: Text, becomes: Text }

pub ChangeLine is Fields

fn change_line(shown: Preview, id: Id, change: Change) -> ChangeLine {
  (before, row) = (shown.plan.before, shown.plan.before.rows[id])
  (what, was, becomes): (Text, Text, Text) = match change {
    :kind(from, to) => ("Kind", wording.source(before, from), wording.source(before, to))
    :error(from, _) => ("Error", wording.error(row.kind, from.abs()), new_error(shown, id))
    :allowance(from, to) => ("Allowance", wording.allowance(from), wording.allowance(to))
  }

  ChangeLine { id, name: row.name, inside: wording.path(before, row.parent), what, was, becomes }
}

fn new_error(shown: Preview, id: Id) -> Text {
  :contribution(own) = shown.plan.after.rows[id].kind else return wording.no_figure
  error = wording.directed(own.source, own.size)

  if shown.rounded.has(id) { "{error} (rounded)" } else { error }
}

view Changes(shown: Preview) {
  live columns = [
    column("name", "Row", sortable: false),
    column("inside", "Inside", sortable: false),
    column("what", "Change", sortable: false, width: 110),
    column("was", "From", sortable: false, width: 130, numeric: true),
    column("becomes", "To", sortable: false, width: 150, numeric: true),
  ]
  live lines = shown.plan.changes.map(((id, change)) => change_line(shown, id, change))
  live table = data_table.table(@lines, it => "{it.id} {it.what}", @columns, is_paged: false)

  <section class="changes">
    <h3>{@lines.size.with_noun("change")}</h3>
    <data_table.Table table={@table} label="Changes" style.max-height="45dvh"/>
  </section>
}

pub data NewLine {
  id: Id,
  name: Text,
  inside: Text,
  team: Text,
  kind: Text,
  error: Text,
  allowance: Text,
}

pub NewLine is Fields

fn new_line(shown: Preview, id: Id) -> NewLine {
  (after, row) = (shown.plan.after, shown.plan.after.rows[id])

  NewLine {
    id,
    name: row.name,
    inside: wording.path(after, row.parent),
    team: tree.team_of(after, id),
    kind: wording.kind(after, row.kind),
    error: new_error(shown, id),
    allowance: wording.allowance(row.allowance.amount()),
  }
}

view NewRows(shown: Preview) {
  live columns = [
    column("name", "Row", sortable: false),
    column("inside", "Inside", sortable: false),
    column("team", "Team", sortable: false, width: 110),
    column("kind", "Kind", sortable: false, width: 120),
    column("error", "Error, nm", sortable: false, width: 140, numeric: true),
    column("allowance", "Allowance", sortable: false, width: 104, numeric: true),
  ]
  live lines = shown.plan.added.map(id => new_line(shown, id))
  live table = data_table.table(@lines, it => "{it.id}", @columns, is_paged: false)

  <section class="new-rows">
    <h3>{@lines.size.with_noun("new row")}</h3>
    <data_table.Table table={@table} label="New rows" style.max-height="45dvh"/>
    for id in shown.plan.added {
      if warning(shown.plan, id) is some(text) { <p class="alert warning twice">{text}</p> }
    }
  </section>
}

fn warning(plan: Plan, added: Id) -> Text? {
  places = preview.namesakes(plan, added).map(id => match plan.before.rows[id].parent {
    some(group) => "in {wording.path(plan.before, group)}"
    none => "at the top level"
  })

  if places.is_empty() { return none }

  "“{plan.after.rows[added].name}” is also {places.join(" and ")}, so it may be counted twice."
}
