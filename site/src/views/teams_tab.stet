// What each team contributes and is allowed, and which of its rows need attention.
import extra/data_table { column }
import ../navigation
import ../rules/teams { Team }
import ../rules/units { Nm }
import ../workspace
import ./marks { StandingMark }

pub view TeamsTab() {
  live all = teams.of(workspace.budget, workspace.lines)
  live widest = @all.map(team => max(team.error, team.allowed)).max() else 0
  live columns = [
    column("name", "Team", width: 170),
    column("contributions", "Contributions", width: 130, numeric: true),
    column("error", "Error, nm", width: 120, numeric: true),
    column("allowed", "Allowed", width: 120, numeric: true),
    column("use", "Error and allowance", sortable: false, has_data: false),
    column("attention", "Needs attention", sortable: false, has_data: false),
  ]
  live table = data_table.table(
    @all,
    team => "team {team.name}",
    @columns,
    default_sort: "-error",
    is_paged: false,
  )

  <p class="muted intro">
    "What each team’s contributions come to by themselves, after corrections. "
    "Random errors combine and shared ones cancel, so the teams don’t add up to the overall error."
  </p>
  <div class="sheet tabled">
    <data_table.Table
      table={@table}
      label="Teams"
      empty="There are no rows, so there are no teams."
    >
      view cell(team, field) {
        match field {
          "name" => <b class="team">
            if team.name.is_empty() { "No team" } else { {team.name} }
          </b>
          "use" => <Use team={team} widest={max(@widest, 0.001)}/>
          "attention" => <Attention team={team}/>
          else => <span class="figure">{@table.cell_text(team, field)}</span>
        }
      }
    </data_table.Table>
  </div>
}

view Use(team: Team, widest: Nm) {
  // With cancellation, a team can pass its combined figure while every row keeps its allowance.
  is_over = team.error > team.allowed and not team.flagged.is_empty()

  <span class="use" class.over={is_over}>
    <span class="bar" style.width="{team.error.units * 100 / widest.units}%"></span>
    <span class="tick" style.left="{team.allowed.units * 100 / widest.units}%"></span>
  </span>
}

view Attention(team: Team) {
  <span class="attention">
    for line in workspace.lines.filter(it => team.flagged.has(it.id)) {
      <span>
        <button class="link" on.click={navigation.show_row(line.id)}>{line.row.name}</button>
        <StandingMark standing={line.standing}/>
      </span>
    }
    if team.flagged.is_empty() { <span class="muted">"Nothing"</span> }
  </span>
}
