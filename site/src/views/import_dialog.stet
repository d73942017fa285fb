// The Import button, and the dialog that previews a sheet. The preview follows the budget.
import browser
import uploads
import widgets/dialog
import widgets/toasts
import ../importing/matching
import ../importing/preview { Fault }
import ../importing/sheet { Sheet }
import ../rules/plans { Plan }
import ../spreadsheet
import ../wording
import ../workspace
import ./import_preview { ImportPreview }

pub view ImportButton() {
  var opened: Sheet? = none

  action open_sheet(file: File) {
    restart if running

    @opened = none
    text = await Files.read_text(file) else return refuse("It can't be read as UTF-8 text.")
    @opened = sheet.read(text) catch problem { return refuse(problem.reason) }
  }

  <uploads.FileButton
    class="ghost"
    accept=".csv,text/csv"
    multiple={false}
    on.files={for file in value { open_sheet(file) }}
  >
    "Import"
  </uploads.FileButton>
  if @opened is some(it) { <ImportDialog from={it} on.close={@opened = none}/> }
}

fn refuse(reason: Str) {
  toasts.show("That file can't be imported. {reason}", kind: :error, duration: 10s)
}

view ImportDialog(from: Sheet, on.close) {
  var team: Text? = none
  var takes_allowances = false
  var was_stale = false
  live found = matching.matches(workspace.budget, from, @takes_allowances)
  live outcome = preview.of(workspace.budget, @found, @team)
  live plan: Plan? = if @outcome is :ready(it) and not it.plan.is_empty() {
    copy it.plan
  } else {
    none
  }

  // Another tab may have saved a change that this one hadn't heard of when it drew the preview.
  fn apply(shown: Plan) {
    var is_applied = false
    workspace.change(it => is_applied = shown.apply(edit it))
    @was_stale = not is_applied
    if not is_applied { return }

    toasts.show("Imported the sheet. The overall error is {shown.error} nm.", kind: :success)
    on.close()
  }

  <dialog.AlertDialog class="import" aria-label="Import a spreadsheet" on.close={on.close()}>
    <h2>"Import a spreadsheet"</h2>
    <div class="controls">
      <TeamChoice teams={preview.teams(workspace.budget, @found)} team={edit @team}/>
      <label>
        <input type="checkbox" role="switch" checked={edit @takes_allowances}/>
        "Take allowances too"
      </label>
    </div>
    <div class="outcome">
      if @was_stale {
        <p class="alert warning stale" role="alert">
          "The budget had just changed, so nothing was applied. This preview is up to date."
        </p>
      }
      if not from.ignored.is_empty() { <Ignored headings={from.ignored}/> }
      match @outcome {
        :ready(it) => <ImportPreview shown={it}/>
        :faulty(faults) => <Faults faults={faults}/>
        :refused(reason) => <p class="alert danger refused" role="alert">
          "This sheet can't be imported. {reason}"
        </p>
      }
    </div>
    <footer>
      <button on.click={on.close()}>"Cancel"</button>
      if @plan is some(shown) {
        <button class="primary" on.click={apply(shown)}>"Apply"</button>
      } else {
        <button class="primary" disabled={true}>"Apply"</button>
      }
    </footer>
  </dialog.AlertDialog>
}

view TeamChoice(teams: List<Text>, edit team: Text?) {
  // The chosen team stays on offer even if another tab has just taken its last row away.
  live choices = [none]
    + teams.map(it => some(copy it))
    + if @team is some(it) and not teams.has(it) { [some(copy it)] } else { [] }

  <label class="team">
    "Rows of"
    <select value={@choices.find(@team) else 0} on.change={@team = @choices[value]}>
      for i, choice in @choices key i {
        <option value={i}>
          match choice {
            none => "All teams"
            some("") => "No team"
            some(name) => "{name}"
          }
        </option>
      }
    </select>
  </label>
}

view Ignored(headings: [Text]) {
  named = wording.listed(headings.map(it => "“{it}”"))
  imported = wording.listed(spreadsheet.imported_columns.map(it => Text(it.heading)))

  <p class="alert warning ignored" role="alert">
    if headings.size == 1 {
      "The column {named} is ignored."
    } else {
      "The columns {named} are ignored."
    }
    " Import reads {imported}."
  </p>
}

view Faults(faults: [Fault]) {
  <p class="alert danger refused" role="alert">
    "Nothing can be imported, since the sheet has {faults.size.with_noun("faulty line")}."
  </p>
  <ul class="faults">
    for fault in faults { <li><b>"Line {fault.line}: "</b>{fault.reason}</li> }
  </ul>
}
