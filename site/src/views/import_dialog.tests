import test_tabs { BrowserTab, css, open_tab }
import ../pages { download_sheet, enter, import_file, names, open_budget, saved, select, total }
import ../rules/budget { Budget, Row }
import ../rules/builders { budget_of, fixed, stage }
import ../rules/editing
import ../rules/example
import ../rules/files

with test_tabs

fn import_lines(tab: BrowserTab, lines: [Text]) { import_file(tab, lines.join("\n")) }

fn changes(tab: BrowserTab) -> List<Text> {
  tab.texts(css(".changes td")).chunks(5).map(cells => cells.join(" | "))
}

fn new_rows(tab: BrowserTab) -> List<Text> {
  tab.texts(css(".new-rows td")).chunks(6).map(cells => cells.join(" | "))
}

// The overall error that the import would give, and how that stands against the limit.
fn foreseen(tab: BrowserTab) -> Text { tab.texts(css(".overall dd"))[2..4].join(", ") }

fn has_nothing_to_change(tab: BrowserTab) -> Bool {
  tab.is_visible("There’s nothing to change.") and tab.is_disabled("Apply")
}

const two_changes: List<Text> = [
  "Error (nm);Row;Inside",
  "0,5;servo error;Wafer stage",
  "-0.2495;Reticle heating;Reticle stage",
  "9;Wafer stage;",
]

const allowances: List<Text> = [
  "Row,Inside,Allowance (nm),Locked",
  "Servo error,Wafer stage,0.5,Yes",
  "Encoder grid,Wafer stage,0.3,No",
  "Clamp slip,Reticle stage,,",
]

test "a budget's own download has nothing to change, whatever its names" {
  tab = open_budget(example.scanner())
  for (name, renamed) in [
    ("Encoder grid", "-X slip"),
    ("Wafer stage", `Stage / "wafer"; left, top`),
  ] {
    select(tab, name)
    enter(tab, "Name", renamed)
  }

  import_file(tab, download_sheet(tab))
  expect has_nothing_to_change(tab)
  tab.click("Take allowances too")
  expect has_nothing_to_change(tab) and tab.count(css(".kept")) == 0
  expect tab.texts(css(".unmentioned")) == ["0 contributions aren’t mentioned in the sheet."]
}

test "a Dutch download has nothing to change, in either browser" {
  dutch = open_budget(example.scanner(), language: "nl")
  text = download_sheet(dutch)
  for tab in [dutch, open_budget(example.scanner())] {
    import_file(tab, text)
    tab.click("Take allowances too")
    expect has_nothing_to_change(tab)
  }
}

test "nothing changes until the preview is applied, as one step of Undo" {
  tab = open_budget(example.scanner())
  import_lines(tab, two_changes)
  expect changes(tab) == [
    "Servo error | Wafer stage | Error | 0.420 | 0.500",
    "Reticle heating | Reticle stage | Error | −0.310 | −0.250 (rounded)",
  ]
  expect tab.texts(css(".overall dd"))
    == ["1.426 nm", "0.174 nm to spare", "1.503 nm", "0.097 nm to spare", "1.600 nm"]
  expect tab.texts(css("dialog .attention p")) == ["Servo error in Wafer stage Over by 0.050"]
  expect tab.texts(css(".unmentioned")) == ["12 contributions aren’t mentioned in the sheet."]
  tab.click("Cancel")
  expect total(tab) == "1.426 nm" and tab.is_disabled("Undo") and saved(tab) == example.scanner()

  import_lines(tab, two_changes)
  tab.click("Apply")
  expect total(tab) == "1.503 nm" and names(tab)[1] == "Servo error"
  tab.click("Undo")
  expect total(tab) == "1.426 nm" and tab.is_disabled("Undo")
  tab.click("Redo")
  tab.reload()
  expect total(tab) == "1.503 nm"
}

test "one team's rows can be taken from a copy that's stale for the others" {
  tab = open_budget(example.scanner())
  sent = download_sheet(tab)
  import_file(tab, sent.replace("Random,0.420", "Random,0.44"))
  tab.click("Apply")
  expect total(tab) == "1.437 nm"

  import_file(tab, sent.replace("Temperature,0.460", "Temperature,0.38"))
  expansion = "Table expansion | Wafer stage | Error | +0.460 | +0.380"
  expect changes(tab) == ["Servo error | Wafer stage | Error | 0.440 | 0.420", expansion]
  expect foreseen(tab) == "1.391 nm, 0.209 nm to spare"
  tab.type("Rows of", "Thermal")
  expect changes(tab) == [expansion]
  tab.click("Apply")
  expect total(tab) == "1.403 nm"

  // The next import starts from all teams again.
  import_file(tab, sent)
  expect changes(tab).size == 2
}

test "new rows are added, even if that takes the machine over its limit, and only once" {
  tab = open_budget(example.scanner())
  lines: List<Text> = [
    "Row,Inside,Kind,Error (nm)",
    "Mirror tilt,Lens model / Mirrors,Fixed,0.6",
    "Mirrors,Lens model,Group,",
    "Servo error,Reticle stage,Random,0.1",
    "Load offset,Wafer alignment,Fixed,",
  ]
  optics: List<Text> = [
    "Mirror tilt | Lens model / Mirrors | Optics | Fixed | 0.600 | —",
    "Mirrors | Lens model | Optics | Group | — | —",
  ]
  import_lines(tab, lines)
  tab.type("Rows of", "Optics")
  expect new_rows(tab) == optics and changes(tab) == [] and tab.count(css(".twice")) == 0
  expect foreseen(tab) == "1.516 nm, 0.084 nm to spare"

  tab.type("Rows of", "All teams")
  expect new_rows(tab) == optics + ["Servo error | Reticle stage | Stages | Random | 0.100 | —"]
  expect changes(tab) == ["Load offset | Wafer alignment | Kind | Random | Fixed"]
  expect tab.texts(css(".twice"))
    == ["“Servo error” is also in Wafer stage, so it may be counted twice."]
  expect foreseen(tab) == "1.633 nm, 0.033 nm over the limit"
  tab.click("Apply")
  expect total(tab) == "1.633 nm" and saved(tab)?.rows.get(15)?.kind == fixed(120).kind
  expect saved(tab)?.rows.get(14)?.kind == stage([(:fixed, 90), (:contribution(15), 99.9)]).kind
  import_lines(tab, lines)
  expect has_nothing_to_change(tab)
}

test "a new row that has the name of one at the top level may be counted twice" {
  tab = open_budget(budget_of(1, [
    Row { ..fixed(0.2), name: "Grid" },
    Row { ..fixed(0.1), name: "Warp" },
  ]))
  import_lines(tab, [
    "Row,Inside,Kind,Error (nm)",
    "Warp,,,0.2",
    "Stage,,Group,",
    "Grid,Stage,Fixed,0.1",
  ])
  expect tab.is_visible("“Grid” is also at the top level, so it may be counted twice.")
  expect tab.is_visible("No row would newly need attention.")
  expect tab.is_visible("1 contribution isn’t mentioned in the sheet.")
  tab.click("Apply")
  expect total(tab) == "0.500 nm"
}

test "only the Kind column tells the machine's line from a top-level row with the budget's title" {
  tab = open_budget(Budget { ..example.scanner(), title: "Wafer stage" })
  import_lines(tab, ["Row,Inside,Error (nm)", "Wafer stage,,1.426", "Wafer stage,,0.841"])
  expect tab.texts(css(".faults li"))
    == ["Line 2: Line 3 is for the same row.", "Line 3: Line 2 is for the same row."]
  tab.click("Cancel")

  import_lines(tab, [
    "Row,Inside,Kind,Error (nm)",
    "Wafer stage,,Whole machine,1.426",
    "Wafer stage,,Group,0.841",
  ])
  expect tab.count(css(".faults")) == 0 and has_nothing_to_change(tab)
}

test "allowances are only taken on request, and a locked one is kept" {
  tab = open_budget(example.scanner())
  import_lines(tab, allowances)
  expect has_nothing_to_change(tab) and tab.count(css(".kept")) == 0
  tab.click("Take allowances too")
  expect changes(tab) == ["Servo error | Wafer stage | Allowance | 0.450 | 0.500"]
  expect tab.texts(css(".kept p"))
    == ["Encoder grid in Wafer stage is kept at its locked 0.200. The sheet has 0.300."]
  tab.click("Apply")

  var expected = example.scanner()
  expected.rows[2].allowance = :open(0.5)
  expect saved(tab) == expected
}

test "the preview follows a lock that another tab makes" {
  tab = open_budget(example.scanner())
  import_lines(tab, allowances)
  tab.click("Take allowances too")
  other = open_tab("/")
  select(other, "Servo error")
  other.click("Lock the allowance of Servo error")
  expect tab.texts(css(".kept b")) == ["Servo error", "Encoder grid"] and has_nothing_to_change(tab)
}

test "a preview isn't applied over a change that this tab hadn't heard of" {
  tab = open_budget(example.scanner())
  import_lines(tab, two_changes)
  var theirs = example.scanner()
  theirs.rows[3].kind = fixed(0.28).kind
  tab.store(:local, "budget", files.write(theirs), is_heard: false)
  tab.click("Apply")
  expect saved(tab) == theirs and tab.has_text(css(".stale"), "nothing was applied")
  expect foreseen(tab) == "1.603 nm, 0.003 nm over the limit"
  tab.click("Apply")
  expect total(tab) == "1.603 nm"
}

test "the chosen team stays chosen if another tab takes its last row away" {
  tab = open_budget(example.scanner())
  import_lines(tab, two_changes)
  tab.type("Rows of", "Stages")
  var theirs = example.scanner()
  for id in [1, 6] { editing.set_team(edit theirs, id, "Motion") }
  tab.store(:local, "budget", files.write(theirs))
  expect has_nothing_to_change(tab) and tab.texts(css("dialog option:checked")) == ["Stages"]
}

test "every faulty line is listed, and nothing can be applied" {
  tab = open_budget(example.scanner())
  import_lines(tab, [
    "Row,Inside,Kind,Error (nm)",
    "Servo error,Wafer stage,,0.5",
    "Clamp slip,Reticle stage,,-0.2",
    `Sensor noise,Alignment sensor,,"0,3"`,
    "Hum,Wafer stage,Randon,0.1",
    "Drift,Wafer stag,Fixed,0.1",
    "Lens model,,Fixed,1",
    "Creep,,Fixed,",
  ])
  expect tab.texts(css(".faults li")) == [
    "Line 3: A Random error can't be negative, as -0.2 is.",
    "Line 4: The Error “0,3” isn't a number. Between commas, the decimal mark is a point.",
    "Line 5: The Kind “Randon” isn't Fixed, Random, Group, Correction or one of the budget's causes.",
    "Line 6: The Inside “Wafer stag” isn't the whole path of a group or a correction.",
    "Line 7: This row is a correction, and an import can't turn it into a contribution.",
    "Line 8: A new contribution needs an Error.",
  ]
  expect tab.is_disabled("Apply")
  tab.press("escape")
  expect tab.count(css("dialog")) == 0 and saved(tab) == example.scanner()
}

test "a line that fits two rows is refused, and so is a file that isn't a sheet" {
  var it = example.scanner()
  it.rows[5].name = "Servo error"
  tab = open_budget(it)
  import_lines(tab, two_changes)
  expect tab.texts(css(".faults li"))
    == ["Line 2: It fits 2 rows of the budget. Give those different names."]
  expect tab.is_disabled("Apply")
  tab.click("Cancel")

  import_file(tab, files.write(example.blank()))
  expect tab.is_visible("That file can't be imported. It has no “Row” heading.")
  import_file(tab, concat(["Row\nCaf", [u8(0xe9)]]))
  expect tab.is_visible("That file can't be imported. It can't be read as UTF-8 text.")
  expect saved(tab) == it and tab.is_disabled("Undo")
}

test "a sheet can add 300 rows, but not 301" {
  set_time_limit(120s)
  tab = open_budget(example.blank())
  lines = ["Row,Kind,Error (nm)"] + List.filled_by(301, i => "Part {i},Random,0.01")
  import_lines(tab, lines)
  expect tab.texts(css(".refused"))
    == ["This sheet can't be imported. It would make 301 rows, and a budget holds 300 rows."]
  expect tab.is_disabled("Apply") and saved(tab) == example.blank()
  tab.click("Cancel")

  import_lines(tab, lines[..301])
  expect tab.is_visible("300 new rows")
  tab.click("Apply")
  expect total(tab) == "0.174 nm"
}

test "every row of the largest budget can be changed, and the keys undo that" {
  set_time_limit(120s)
  tab = open_budget(budget_of(9, List.filled(editing.max_rows, fixed(0.011))))
  import_file(tab, download_sheet(tab).replace("Fixed,0.011", "Fixed,0.02"))
  expect tab.is_visible("300 changes") and foreseen(tab) == "6.000 nm, 3.000 nm to spare"
  tab.click("Apply")
  expect total(tab) == "6.000 nm"
  tab.press("control+z")
  expect total(tab) == "3.300 nm"
}

test "the preview fits a phone, with its buttons on the screen" {
  tab = open_budget(example.scanner())
  tab.resize(390, 600)
  import_lines(tab, two_changes)
  button = tab.bounding_box("Apply")
  expect button.y + button.height < 600.0 and button.x + button.width < 390.0
  expect not tab.overflows_horizontally(css(".outcome"))
}

fn ignored(tab: BrowserTab) -> List<Text> { tab.texts(css("dialog .ignored")) }

const headings_read = "Import reads Row, Inside, Team, Kind, Error (nm) and Allowance (nm)."

test "the preview warns of a column that it ignores, and doesn't guess what it means" {
  tab = open_budget(example.scanner())
  import_lines(tab, ["Row,Inside,Error", "Servo error,Wafer stage,0.9"])
  expect ignored(tab) == ["The column “Error” is ignored. {headings_read}"]
  expect has_nothing_to_change(tab)
}

test "the warning leaves out empty headings and the download's, and doesn't stop Apply" {
  tab = open_budget(example.scanner())
  import_lines(tab, [
    "Row,Inside,Error (nm),Notes,locked,",
    `Servo error,Wafer stage,0.5,"measured, twice",,`,
  ])
  expect ignored(tab) == ["The column “Notes” is ignored. {headings_read}"]
  expect changes(tab) == ["Servo error | Wafer stage | Error | 0.420 | 0.500"]
  tab.click("Apply")
  expect total(tab) == "1.474 nm"

  for language in ["en-US", "nl"] {
    own = open_budget(example.scanner(), language: language)
    import_file(own, download_sheet(own))
    expect has_nothing_to_change(own) and ignored(own) == []
  }
}

test "each heading that's nearly right is named, whatever else the preview has to say" {
  set_time_limit(3m)
  separator = each(",", ";")
  tab = open_budget(example.scanner())
  exact = download_sheet(tab).lines()[0].replace("\u{feff}", "").split(',').list()
  near = exact.flat_map(it => ["{it}s", it[..it.size - 1], "New {it}"])
  headings = exact.map(it => " {it.upper_ascii()} ") + ["", " "] + near + near
  too_many = List.filled_by(300, i => ["Part {i}", "", "", "Group"].join(separator))
  outcomes: List<(List<Text>, Text)> = [
    ([], ".unchanged"),
    (["No such row"], ".faults"),
    (too_many, ".refused"),
  ]
  for (lines, outcome) in outcomes {
    import_lines(tab, [headings.join(separator)] + lines)
    named = ignored(tab).join("").split_text("“").list()[1..].map(it => Text(it.cut_text("”").0))
    expect named == near and tab.count(css(outcome)) == 1
    tab.click("Cancel")
  }
}

test "a figure that a decimal comma has split is a fault, and nothing can be applied" {
  tab = open_budget(example.scanner())
  sheets: List<List<Text>> = [
    ["Row,Inside,Error (nm)", "Reticle heating,Reticle stage,−0,3"],
    ["Row,Inside,Allowance (nm),Error (nm)", "Reticle heating,Reticle stage,0,35,-0.31"],
    ["Row,Inside,Error (nm),Allowance (nm)", "Servo error,Wafer stage,0,5,"],
  ]
  for lines in sheets {
    import_lines(tab, lines)
    for _ in 0..2 {
      expect tab.texts(css(".faults li")) == [
        "Line 2: It has too many cells. Between commas, write each figure with a decimal point.",
      ]
      expect tab.is_disabled("Apply")
      tab.click("Take allowances too")
    }

    tab.click("Cancel")
  }
}

test "a long blank line is no fault, and nor is a decimal comma between semicolons" {
  tab = open_budget(example.scanner())
  sheets: List<List<Text>> = [
    ["Row,Inside,Error (nm)", ",,,,,", "Reticle heating,Reticle stage,−0.3"],
    ["Row;Inside;Error (nm)", "Reticle heating;Reticle stage;−0,3"],
  ]
  for lines in sheets {
    import_lines(tab, lines)
    expect changes(tab) == ["Reticle heating | Reticle stage | Error | −0.310 | −0.300"]
    tab.click("Apply")
    expect total(tab) == "1.430 nm"
    tab.click("Undo")
  }
}
