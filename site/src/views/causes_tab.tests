import test_tabs { css }
import ../pages { enter, open_budget, select, total }
import ../rules/builders { budget_of, heat, inside, minus, plus, pressure, random, stage }

with test_tabs

test "a cause's contributions add head to tail, after corrections" {
  tab = open_budget(budget_of(9, [
    stage([(:cause(heat), 50)]),
    inside(1, plus(heat, 6)),
    minus(heat, 4),
    plus(pressure, 2),
    random(7),
  ]))
  tab.click("Shared causes")
  expect tab.texts(css(".step .name")) == ["Row 2 corrected", "Row 3", "Net", "Row 4", "Net"]
  expect tab.texts(css(".step .amount")) == ["+3.000", "−4.000", "−1.000", "+2.000", "+2.000"]
  expect tab.texts(css(".gross")) == ["Without their signs, these would come to 7.000."]

  // The tracks run from −1 to +3.
  expect tab.attribute(css(".push .arrow.back"), "style") == "left: 0%; width: 100%;"
  expect tab.attribute(css(".net .arrow.back"), "style") == "left: 0%; width: 25%;"
  expect tab.attribute(css(".net .arrow:not(.back)"), "style") == "left: 25%; width: 50%;"

  tab.click(css(".push", showing: "Row 3"))
  expect tab.value("Name") == "Row 3"
}

test "a cause is added, named and used, and then can't be deleted" {
  tab = open_budget(budget_of(9, [random(3), random(4)]))
  tab.click("Shared causes")
  tab.click("Delete Pressure")
  tab.click("Add cause")
  expect tab.is_focused("Name of Cause 2") and tab.count(css(".cause")) == 2
  enter(tab, "Name of Cause 2", "Vibration")
  tab.click("Budget")
  for name in ["Row 1", "Row 2"] {
    select(tab, name)
    tab.type("Adds as", "Vibration (shared)")
  }

  expect total(tab) == "7.000 nm"
  tab.click("Shared causes")
  tab.click("Delete Vibration")
  expect tab.is_visible("Some contributions still come from that cause.")
  expect tab.count(css(".cause")) == 2
}
