import test_tabs { css, open_tab }
import ../pages { enter, open_budget, select, total }
import ../rules/budget { Row }
import ../rules/builders { budget_of, group, random }

with test_tabs

// The figures come from a separate calculation in floats. Errors round up, and room rounds down.
test "every row of the example shows its error, room, allowance and standing" {
  tab = open_tab("/")
  tab.resize(1400, 1400)
  expect tab.texts(css(".cells .error")).join(" ")
    == "0.841 0.420 0.180 +0.460 +0.220 0.409 0.250 −0.310 −0.090 0.553 1.600 +0.800 +0.200 "
      + "0.330 120.000 2.100 0.360 0.300 0.060"
  expect tab.texts(css(".cells .room")).join(" ")
    == "0.208 0.261 0.174 0.290 0.421 0.696 0.341 0.990 0.681 0.224 1.166 1.159 0.290 "
      + "0.244 429.727 1.749 0.288 0.314 0.174"
  expect tab.texts(css(".cells .allowance"))[..4] == ["0.900", "0.450", "locked at 0.200", "0.400"]
  expect tab.texts(css(".cells .standing"))[2..7]
    == ["Within", "Over by 0.060", "Within", "Within", "Exceeds room"]
}

test "a row's gauge is drawn from its error, its room and its allowance" {
  tab = open_tab("/")

  // Clamp slip is 0.250, could reach 0.591, and is allowed 0.650.
  expect tab.attribute(css("[data-row='7'] .used"), "style") == "width: 38%;"
  expect tab.attribute(css("[data-row='7'] .reach"), "style") == "width: 90%;"
  expect tab.attribute(css("[data-row='7'] .tick"), "style") == "left: 100%;"
}

test "an empty group needs attention if the machine has no room for its allowance" {
  tab = open_budget(budget_of(1, [random(0.6), Row { ..group(), name: "Optics" }]))
  for (allowance, standing, flagged) in [
    ("0.4", "Within", ""), ("0.401", "Exceeds room", "Optics"), ("100", "Exceeds room", "Optics"),
  ] {
    select(tab, "Optics")
    enter(tab, "Allowance, nm", allowance)
    tab.click("Close")
    expect tab.texts(css(".holder .standing")) == [standing]
    expect tab.texts(css(".flagged > :first-child")).join("") == flagged
    expect tab.texts(css(".cells .room")) == ["0.400", "—"] and total(tab) == "0.600 nm"
  }

  select(tab, "Optics")
  expect tab.is_visible("Its allowance is 99.600 nm more than the machine has room for.")
  enter(tab, "Limit", "0.5")
  expect tab.texts(css(".holder .standing")) == ["Within, no room"]
}
