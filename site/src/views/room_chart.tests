import csv
import test_tabs { BrowserTab, css, open_tab }
import ../pages { download_sheet, enter, open_budget, select, total }
import ../rules/builders {
  allowed, budget_of, fixed, group, heat, inside, minus, plus, random, stage,
}
import ../rules/example

with test_tabs

fn said(tab: BrowserTab, selector: Str) -> Text { tab.texts(css(selector)).join(" ") }

fn figures(tab: BrowserTab, id: Int) -> Text {
  said(tab, "[data-row='{id}'] :is(.error, .room, .standing)")
}

// The spreadsheet's "Room to grow" for each row, without its headings and the machine's line.
fn downloaded_rooms(tab: BrowserTab) -> List<Text> {
  csv.rows(download_sheet(tab), ',')[2..].map(cells => copy cells[5])
}

fn place(tab: BrowserTab, selector: Str) -> Text {
  "{tab.attribute(css(selector), "cx") else "?"},{tab.attribute(css(selector), "cy") else "?"}"
}

test "the overview leads to the rows that need attention, and each says what's wrong" {
  tab = open_tab("/")
  expect tab.texts(css(".flagged > :first-child")) == ["Table expansion", "Clamp slip"]
  tab.click(css(".flagged", showing: "Clamp slip"))
  expect said(tab, ".about-room")
    == "It can grow by 0.341 nm, to 0.591, before the machine reaches its limit."
  expect said(tab, ".about-standing")
    == "Its allowance is 0.059 nm more than the machine has room for."
  select(tab, "Lens distortion")
  expect said(tab, ".about-corrections")
    == "After the corrections above it, 0.240 nm of it is left."
  expect said(tab, ".about-standing") == "It’s 0.200 nm inside its allowance."
}

test "the curve passes through today's error, and meets the limit where the room ends" {
  // The row runs from 0 to 5 nm across 270 units, and the total from 3 to 5.831 nm up 100.
  tab = open_budget(budget_of(5, [allowed(:open(2), random(1.25)), random(3)]))
  select(tab, "Row 1")
  points = tab.attribute(css("polyline"), "points") else ""
  expect points.starts_with("46,116 ")
    and points.contains(" 113.5,107.2 ")
    and points.ends_with(" 316,16")
  expect place(tab, "circle.today") == "113.5,107.2" and place(tab, "circle.ceiling") == "262,45.4"
  expect tab.attribute(css("line.allowance"), "x1") == "154"
}

test "over the limit, each row says whether it could help" {
  tab = open_budget(budget_of(3, [plus(heat, 6), minus(heat, 1), fixed(0.5), group()]))
  expect tab.texts(css(".cells .room")) == ["Cut 2.500", "Must grow", "None", "—"]
  expect tab.attribute(css(".cut"), "style") == "width: 100%;"
  expect tab.attribute(css("[data-row='1'] .used"), "style") == "width: 58%;"
  select(tab, "Row 1")
  expect said(tab, ".about-room")
    == "Cutting it by 2.500 nm, to 3.500, would bring the machine within its limit."
  select(tab, "Row 2")
  expect said(tab, ".about-room").ends_with("if it grew far enough, to at most 8.500 nm.")
  select(tab, "Row 4")
  expect tab.count(css("polyline")) == 0
}

test "over the limit, the spreadsheet and the panel say which rows a cut wouldn't help" {
  tab = open_budget(budget_of(3, [plus(heat, 6), minus(heat, 1), fixed(0.5), group()]))
  expect downloaded_rooms(tab) == ["-2.500", "Must grow", "None", "—"]
  select(tab, "Row 3")
  expect said(tab, ".about-room")
    == "The machine is over its limit, and no change to this row alone would mend that."
  select(tab, "Row 4")
  expect said(tab, ".about-room") == "It hands up no error, so there’s nothing to scale."
}

test "a contribution that's wholly corrected has ample room, in the spreadsheet and the panel" {
  tab = open_budget(budget_of(1, [stage([(:fixed, 100)]), inside(1, fixed(2))]))
  expect downloaded_rooms(tab)[1] == "Ample"
  select(tab, "Row 2")
  expect said(tab, ".about-room")
    == "It could grow until a contribution reached 10000 nm, and the machine would still fit."
}

test "a correction with a tiny error can't be allowed more than the machine's limit" {
  pair = List.filled(2, inside(1, random(each(0.1, 0.01, 0.001))))
  tab = open_budget(budget_of(1, [allowed(:open(1.05), stage([(:random, 99.9)]))] + pair))
  expect figures(tab, 1) == "0.001 0.999 Exceeds room"
  select(tab, "Row 1")
  expect said(tab, ".about-room")
    == "It can grow by 0.999 nm, to 1.000, before the machine reaches its limit."
  enter(tab, "Allowance, nm", "1")
  expect figures(tab, 1) == "0.001 0.999 Within"
}

test "the tree, the panel and the spreadsheet give a stage's true room, however large its rows" {
  tab = open_budget(example.scanner())
  select(tab, "Wafer alignment")
  enter(tab, "Share removed from “Load offset”", "100")
  enter(tab, "Allowance, nm", "5")
  for size in ["120", "6000", "10000"] {
    select(tab, "Load offset")
    enter(tab, "Error, nm", size)
    select(tab, "Wafer alignment")
    expect total(tab) == "1.416 nm" and figures(tab, 14) == "0.210 0.184 Exceeds room"
    expect said(tab, ".about-room")
      == "It can grow by 0.184 nm, to 0.394, before the machine reaches its limit."
    expect place(tab, "circle.ceiling").starts_with("63,")
    expect download_sheet(tab)
      .contains("Wafer alignment,,Metrology,Correction,0.210,0.184,5.000,,Exceeds room")
  }
}

test "a group with ample room says what that means for a group" {
  tab = open_budget(budget_of(1, [stage([(:fixed, 100)]), inside(1, group()), inside(2, fixed(2))]))
  select(tab, "Row 2")
  expect figures(tab, 2) == "2.000 Ample No allowance"
  expect said(tab, ".about-room")
    == "The machine would still fit with this row’s own error at 10000 nm, the largest allowance."
}

test "the panel gives a group no larger an error than it could be allowed" {
  pair = List.filled(2, inside(1, random(0.1)))
  tab = open_budget(budget_of(1, [allowed(:open(0.954), group())] + pair + [random(0.3)]))
  select(tab, "Row 1")
  expect figures(tab, 1) == "0.142 0.812 Exceeds room"
  expect said(tab, ".about-room")
    == "It can grow by 0.812 nm, to 0.953, before the machine reaches its limit."
  expect said(tab, ".about-standing")
    == "Its allowance is 0.001 nm more than the machine has room for."
}
