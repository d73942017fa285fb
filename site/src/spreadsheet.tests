import test_tabs
import ./pages { download_sheet, open_budget }
import ./rules/builders { allowed, budget_of, group, heat, inside, minus, random }
import ./rules/example

test "the spreadsheet has the machine and every row, and no name runs as a formula" with test_tabs {
  var it = budget_of(4, [group(), inside(1, allowed(:locked(2), minus(heat, 3))), random(4)])
  it.rows[1].team = "Optics"
  it.rows[3].name = "=SUM(A1)"
  tab = open_budget(it)
  rows = csv.rows(download_sheet(tab), ',')

  expect tab.downloads()[0].name == "test.csv"
  expect rows[1..].map(row => row.join(",")) == [
    "Test,,,Whole machine,5.000,-1.000,4.000,,Over by 1.000",
    "Row 1,,Optics,Group,3.000,-3.000,,,No allowance",
    "Row 2,Row 1,Optics,Heat,-3.000,-3.000,2.000,Yes,Over by 1.000",
    "'=SUM(A1),,,Random,4.000,-1.355,,,No allowance",
  ]
}

test "a Dutch browser gets decimal commas and semicolons, and names keep their points"
    with test_tabs {
  var it = example.scanner()
  it.rows[8].name = "Heating v1.2"
  it.rows[9].name = "=A1;B1"
  lines = download_sheet(open_budget(it, language: "nl")).lines()

  expect lines[1] == "Scanner overlay;;;Whole machine;1,426;0,174;1,600;;Within"
  expect lines[3] == "Servo error;Wafer stage;Stages;Random;0,420;0,261;0,450;;Within"
  expect lines[5].ends_with(";0,400;;Over by 0,060")
  expect lines[9].starts_with("Heating v1.2;Reticle stage;Thermal;Temperature;-0,310;")
  expect lines[10].starts_with(`"'=A1;B1";"Reticle stage";"Stages";"Floor vibration";"-0,090";`)
}
