// Which of the page's tabs is showing.
import ./rules/units { Id }
import ./workspace

pub table Tab | label: Str {
  budget      | "Budget"
  causes      | "Shared causes"
  teams       | "Teams"
  draft       | "Draft allowances"
}

pub var tab = Tab.budget

pub fn show(next: Tab) { @tab = next }

pub fn show_row(id: Id) {
  workspace.select(id)
  @tab = :budget
}
