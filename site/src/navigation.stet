// Which of the page's tabs is showing, and which row is selected.
import ./rules/units { Id }
import ./workspace

pub table Tab | label: Str {
  budget      | "Budget"
  causes      | "Shared causes"
  teams       | "Teams"
  draft       | "Draft allowances"
}

pub var tab = Tab.budget
var selected_id: Id? = none

pub live selected = workspace.lines.first_where(line => @selected_id == line.id)

pub fn show(next: Tab) { @tab = next }

pub fn select(id: Id?) { @selected_id = id }

pub fn show_row(id: Id) {
  select(id)
  @tab = :budget
}
