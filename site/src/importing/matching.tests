import ../rules/example

fn targets(it: Budget, lines: [Text]) -> List<Target> {
  found = matches(it, sheet.read(lines.join("\n")), false)
  expect found.flat_map(one => one.values.flaws) == []

  found.map(one => one.target)
}

fn flaws(it: Budget, lines: [Text], takes_allowances: Bool = false) -> List<Text> {
  matches(it, sheet.read(lines.join("\n")), takes_allowances)
    .flat_map(one => one.values.flaws.map(flaw => "{one.line.number}: {flaw}"))
}

test "a line belongs to the row with its Row and Inside, whatever their case and outer spaces" {
  var it = example.scanner()
  it.rows[6].parent = 1
  it.rows[7].name = "Één"
  expect targets(it, ["Row,Inside", "ÉÉN\u{a0}, wafer stage  /  RETICLE stage", "Wafer stage"])
    == [:existing(7), :existing(1)]
}

test "any other line is a new row, in a group from the budget or from anywhere in the sheet" {
  expect targets(example.scanner(), [
    "Row,Inside,Kind,Error (nm)",
    "Tilt,Lens model / In / out /,Fixed,1",
    "In / out /,Lens model,Correction",
    "Deeper,Lens model / In / out /,Group",
    "Servo error,Lens model / In / out / / Deeper,Fixed,1",
    "Servo error,,Fixed,1",
  ]) == [:new(:added(1)), :new(:row(10)), :new(:added(1)), :new(:added(2)), :new(:top)]
}

test "the machine's line is ignored, and so is one with nothing in the columns that are read" {
  it = example.scanner()
  expect targets(it, ["Row,Kind,Notes,Allowance (nm)", "Old title,whole machine", ",,Hello,1"])
    == []
  expect targets(it, ["Row,Error (nm)", "Scanner overlay,1.426"]) == []
  expect targets(it, ["Row,Kind", "Scanner overlay,Group"]) == [:new(:top)]
}

test "the rows of a cause that's called Whole machine are still read" {
  var it = example.scanner()
  it.causes[101] = "Whole machine"
  expect targets(it, [
    "Row,Inside,Kind,Error (nm)",
    "Scanner overlay,,Whole machine,1.426",
    "Table expansion,Wafer stage,Whole machine,0.3",
  ]) == [:existing(4)]
}

test "Inside has to be the whole path of one group" {
  var it = example.scanner()
  it.rows[6].name = "wafer stage"
  it.rows[17].parent = 14
  unknown = "isn't the whole path of a group or a correction."
  expect flaws(it, [
    "Row,Inside,Kind,Error (nm)",
    "A,Alignment sensor,Group",
    "B,Lens model / Lens heating,Group",
    "C,C,Group",
    "D,Wafer stage,Group",
    "Clamp slip,Wafer stage",
    "E,,Fixed,1",
    "F,E,Fixed,1",
  ])
    == [
      "2: The Inside “Alignment sensor” {unknown}",
      "3: The Inside “Lens model / Lens heating” {unknown}",
      "4: The Inside “C” {unknown}",
      "5: The Inside “Wafer stage” fits several groups. Give those different names.",
      "8: The Inside “E” {unknown}",
    ]
}

test "two lines for one row are both at fault, but the lines inside a faulty group aren't" {
  expect flaws(example.scanner(), [
    "Row,Inside,Kind",
    "Servo error,Wafer stage",
    "New,,Group",
    "SERVO ERROR,wafer stage",
    "new,,Group",
    "A,New,Group",
    "Other",
    "B,Other,Group",
    ",Wafer stage,Group",
  ])
    == [
      "2: Line 4 is for the same row.",
      "3: Line 5 is for the same row.",
      "4: Line 2 is for the same row.",
      "5: Line 3 is for the same row.",
      "7: A new row needs a Kind.",
      "9: Its Row is empty.",
    ]
}

test "a new group with too many cells is at fault, but the lines inside it aren't" {
  expect flaws(example.scanner(), ["Row,Inside,Kind", "A,New,Group", "New,,Group,"])
    == ["3: It has too many cells. Between commas, write each figure with a decimal point."]
}

test "an allowance is only at fault if allowances are taken" {
  lines: List<Text> = ["Row,Allowance (nm)", "Wafer stage,lots"]
  expect flaws(example.scanner(), lines) == []
  expect flaws(example.scanner(), lines, takes_allowances: true)
    == ["2: The Allowance “lots” isn't a number."]
}
