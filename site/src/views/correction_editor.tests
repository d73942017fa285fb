import test_tabs { css }
import ../pages { enter, open_budget, select, total }
import ../rules/builders { budget_of, fixed, group, inside, random, stage }

with test_tabs

test "a group becomes a stage, corrects only what's beneath it, and goes back" {
  tab = open_budget(budget_of(20, [group(), inside(1, fixed(4)), inside(1, random(1)), fixed(4)]))
  select(tab, "Row 1")
  tab.click("Corrects errors beneath it")
  expect total(tab) == "9.000 nm"
  tab.type("Errors to correct", "Fixed errors")
  expect total(tab) == "7.000 nm" and tab.value("Errors to correct") == ""
  enter(tab, "Share removed from Fixed errors", "87.5")
  expect tab.texts(css(".cells .error")) == ["1.500", "4.000", "1.000", "4.000"]
  enter(tab, "Share removed from Fixed errors", "120")
  expect total(tab) == "5.500 nm"
  tab.click("Corrects errors beneath it")
  expect total(tab) == "9.000 nm"
}

test "a stage can single out a contribution, but only one that's beneath it" {
  tab = open_budget(budget_of(20, [stage([]), inside(1, fixed(4)), inside(1, fixed(2)), fixed(1)]))
  select(tab, "Row 1")
  expect tab.texts(css("[aria-label='Errors to correct'] option"))[1..]
    == ["Fixed errors", "Random errors", "Heat errors", "Pressure errors", "“Row 2”", "“Row 3”"]
  tab.type("Errors to correct", "“Row 3”")
  expect total(tab) == "6.000 nm"
  tab.click("Stop correcting “Row 3”")
  expect total(tab) == "7.000 nm"
}

test "a share for a contribution that has moved away is marked as idle" {
  tab = open_budget(budget_of(20, [stage([(:contribution(2), 50)]), fixed(4)]))
  select(tab, "Row 1")
  expect tab.is_visible("No effect, since it isn't beneath this stage") and total(tab) == "4.000 nm"
}
