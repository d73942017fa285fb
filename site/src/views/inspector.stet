// The form for the row that's selected. Each field makes its change when it's left, or at Enter.
import icons { Icon }
import text_search
import widgets/combobox { Combobox }
import widgets/toasts
import ../moving
import ../navigation
import ../rules/budget { Contribution, Kind }
import ../rules/editing
import ../rules/entries
import ../rules/report { Line }
import ../rules/tree
import ../rules/units { Id }
import ../undo_keys
import ../wording
import ../workspace
import ./controls { AllowanceInput, LockButton, NameField, NumberField }
import ./correction_editor { CorrectionEditor }
import ./marks { KindIcon }
import ./room_chart { RoomChart }

pub view Inspector(line: Line) {
  id = line.id

  <header>
    <KindIcon budget={workspace.budget} kind={line.row.kind}/>
    <NameField
      id="row-name"
      aria-label="Name"
      name={line.row.name}
      on.rename={workspace.change(it => editing.rename(edit it, id, value))}
    />
    <button
      class="ghost icon"
      aria-label="Delete row"
      data-tip="Delete row"
      on.click={delete(line)}
    >
      <Icon name={icons.trash_2}/>
    </button>
    <button
      class="ghost icon"
      aria-label="Close"
      data-tip="Close"
      on.click={navigation.select(none)}
    >
      <Icon name={icons.x}/>
    </button>
  </header>
  <div class="pairs">
    if line.row.kind is :contribution(own) { <ContributionFields id={id} own={own}/> }
    <TeamField line={line}/>
    <AllowanceField line={line}/>
    <ParentField line={line}/>
  </div>
  if line.row.can_hold_rows() { <CorrectionEditor id={id} kind={line.row.kind}/> }
  <RoomChart line={line}/>
}

fn delete(line: Line) {
  (id, name) = (line.id, copy line.row.name)
  inside = tree.outline(workspace.budget, id).size
  workspace.change(it => editing.remove_row(edit it, id))

  also = if inside == 0 { "" } else { " and the {inside.with_noun("row")} in it" }
  toasts.show("Deleted “{name}”{also}.")
}

view ContributionFields(id: Id, own: Contribution) {
  sources = workspace.budget.sources(own.source.sign())

  <label>
    "Adds as"
    <select
      value={sources.find(own.source) else 0}
      on.change={set_kind(id, :contribution(Contribution { ..own, source: sources[value] }))}
    >
      for i, source in sources key i {
        <option value={i}>
          {wording.source(workspace.budget, source)}
          if source is :shared(_, _) { " (shared)" }
        </option>
      }
    </select>
  </label>
  if own.source is :shared(_, _) {
    <label>
      "Signed error, nm"
      <NumberField
        subject="Signed error"
        number={own.signed_size()}
        bounds={entries.signed_amounts}
        on.enter={set_kind(id, :contribution(own.with_signed_size(value)))}
      />
    </label>
  } else {
    <label>
      "Error, nm"
      <NumberField
        subject="Error"
        inputmode="decimal"
        number={own.size}
        bounds={entries.amounts}
        on.enter={set_kind(id, :contribution(Contribution { ..own, size: value }))}
      />
    </label>
  }
}

fn set_kind(id: Id, kind: Kind) { workspace.change(it => editing.set_kind(edit it, id, kind)) }

view TeamField(line: Line) {
  // This is none until something is typed, so that the field follows Undo.
  var typed: Text? = none
  live known =
    tree.team_names(workspace.budget).filter(name => text_search.contains(name, @typed else ""))
  live inherited = line.row.parent.map(parent => tree.team_of(workspace.budget, parent)) else ""

  fn assign(team: Str) {
    id = line.id
    workspace.change(it => editing.set_team(edit it, id, team))
    @typed = none
  }

  <label>
    "Team"
    <Combobox
      maxlength="40"
      placeholder={if @inherited.is_empty() { "None" } else { copy @inherited }}
      text={@typed else line.row.team}
      options={@known}
      on.input={@typed = value}
      on.pick={assign(value)}
      on.change={if @typed is some(team) { assign(team.trim()) }}
      on.keydown={if undo_keys.take_back_typing(event, line.row.team) { @typed = none }}
    >
      view row(name) { {name} }
    </Combobox>
  </label>
}

view ParentField(line: Line) {
  <label class="whole">
    "Inside"
    <select value={line.row.parent} on.change={moving.move_row(line.id, value, none)}>
      <option value="">"The whole machine"</option>
      for id in tree.homes_for(workspace.budget, line.id) key id {
        <option value={id}>{workspace.budget.rows[id].name}</option>
      }
    </select>
  </label>
}

view AllowanceField(line: Line) {
  var refused: Text? = none

  <div class="with-button">
    <label>
      "Allowance, nm"
      <AllowanceInput row_id={line.id} allowance={line.row.allowance} refused={edit @refused}/>
    </label>
    <LockButton
      id={line.id}
      name={line.row.name}
      allowance={line.row.allowance}
      refused={edit @refused}
    />
  </div>
}
