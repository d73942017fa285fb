import ../rules/example
import ../rules/tree
import ./imports { outcome }
import ./sheet

fn ready(it: Budget, lines: [Text], team: Str? = none) -> Preview {
  :ready(shown) = outcome(it, lines.join("\n"), team, true) else panic("the sheet was refused")

  shown
}

fn added(shown: Preview) -> List<Text> {
  after = shown.plan.after

  shown.plan.added.map(id => "{after.rows[id].name} of {tree.team_of(after, id)}")
}

const several_teams: List<Text> = [
  "Row,Inside,Team,Kind,Error (nm)",
  "Pump,Rack / Shelf,thermal,Random,0.1",
  "Shelf,Rack,,Group",
  "Rack,,Power,Correction",
  "Fan,Rack,,Random,0.1",
  "Cable,,,Fixed,0.1",
  "Seal,Wafer stage,,Fixed,0.1",
  "Servo error,Wafer stage,Thermal,,0.5",
  "Table expansion,Wafer stage,Stages,,0.3",
]

test "new rows go last in their groups, in the sheet's order, and take or inherit a team" {
  shown = ready(example.scanner(), several_teams)
  after = shown.plan.after
  expect added(shown) == [
    "Pump of Thermal", "Shelf of Power", "Rack of Power", "Fan of Power", "Cable of ",
    "Seal of Stages",
  ]

  names = tree.outline(after, none).map(id => after.rows[id].name)
  expect names[4..7] == ["Base frame shake", "Seal", "Reticle stage"]
  expect names[20..] == ["Rack", "Shelf", "Pump", "Fan", "Cable"]
  expect after.rows[2].team == "" and after.rows[4].team == "Thermal" and after.rows[205].team == ""
}

test "one team's rows go by the budget, and bring the new groups that they need" {
  it = example.scanner()
  expect teams(it, matching.matches(it, sheet.read(several_teams.join("\n")), false))
    == ["Stages", "Thermal", "Optics", "Metrology", "Handling", "Power", ""]

  cases: List<(Text, List<Text>, List<Id>)> = [
    ("Thermal", ["Pump of Thermal", "Shelf of Power", "Rack of Power"], [4]),
    ("Stages", ["Seal of Stages"], [2]),
    ("Power", ["Shelf of Power", "Rack of Power", "Fan of Power"], []),
    ("", ["Cable of "], []),
    ("Optics", [], []),
  ]
  for (team, new_rows, changed) in cases {
    shown = ready(it, several_teams, team: team)
    expect added(shown) == new_rows and shown.plan.changes.map(((id, _)) => id) == changed
    expect shown.unmentioned == 12
  }
}

test "a fault in another team's line stops the import, and a line lists all of its faults" {
  text = "Row,Inside,Error (nm),Allowance (nm)\nServo error,Wafer stage,x,y"
  expect outcome(example.scanner(), text, "Optics", true) == :faulty([
    Fault { line: 2, reason: "The Error “x” isn't a number. The Allowance “y” isn't a number." },
  ])
}

test "only rows that needed no attention before are flagged, new ones included" {
  shown = ready(example.scanner(), [
    "Row,Inside,Kind,Error (nm),Allowance (nm)",
    "Table expansion,Wafer stage,,0.47",
    "Sensor noise,Alignment sensor,,,0.29",
    "Hum,,Random,0.0104,0.005",
  ])
  expect shown.flagged.map(line => line.row.name) == ["Sensor noise", "Hum"]
  expect shown.rounded == Set.of([200])
}

test "a sheet can nest rows 12 deep, but no deeper" {
  nested = List.filled_by(14, depth => "G,{List.filled(depth, "G").join(" / ")},Group")
  expect ready(example.blank(), ["Row,Inside,Kind"] + nested[..13].reversed()).plan.added.size == 13
  expect outcome(example.blank(), "Row,Inside,Kind\n{nested.join("\n")}", none, true)
    == :refused("“G” can't be more than 12 groups deep.")
}
