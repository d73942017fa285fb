import test_tabs
import ./pages { open_budget }
import ./rules/builders { allowed, budget_of, group, heat, inside, minus, random }

test "the spreadsheet has the machine and every row, and no name runs as a formula" with test_tabs {
  var it = budget_of(4, [group(), inside(1, allowed(:locked(2), minus(heat, 3))), random(4)])
  it.rows[1].team = "Optics"
  it.rows[3].name = "=SUM(A1)"
  tab = open_budget(it)
  tab.click("Download")
  tab.click("Spreadsheet (CSV)")

  expect tab.downloads()[0].name == "test.csv"
  rows = csv.rows(tab.downloads()[0].body.utf8_lossy(), ',')
  expect rows[1..].map(row => row.join(",")) == [
    "Test,,,Whole machine,5.000,-1.000,4.000,,Over by 1.000",
    "Row 1,,Optics,Group,3.000,-3.000,,,No allowance",
    "Row 2,Row 1,Optics,Heat,-3.000,-3.000,2.000,Yes,Over by 1.000",
    "'=SUM(A1),,,Random,4.000,-1.355,,,No allowance",
  ]
}
