// Which of the page's tabs is showing.

pub table Tab | label: Str {
  budget      | "Budget"
  draft       | "Draft allowances"
}

pub var tab = Tab.budget

pub fn show(next: Tab) { @tab = next }
