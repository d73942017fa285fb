import test_tabs { css, role }
import ../pages { enter, names, open_budget, select, total }
import ../rules/builders { allowed, budget_of, fixed, group, heat, inside, plus, random }
import ../rules/example

with test_tabs

test "a budget is built from nothing" {
  tab = open_budget(budget_of(10, []))
  expect total(tab) == "0.000 nm"
  tab.click("Add group")
  expect tab.is_focused("Name")
  for key in ["S", "t", "a", "g", "e", "enter"] { tab.press(key) }
  tab.click("Add contribution")
  enter(tab, "Error, nm", "3")
  expect tab.is_visible("Adds to Stage")
  tab.click("Add contribution")
  enter(tab, "Error, nm", "4")
  expect tab.texts(css(".cells .error")) == ["5.000", "3.000", "4.000"]
  tab.type("Adds as", "Fixed")
  expect total(tab) == "7.000 nm"
}

test "groups nest twelve deep and no further, so what's saved can always be read" {
  tab = open_budget(budget_of(10, [group()] + List.filled_by(12, i => inside(i + 1, group()))))
  select(tab, "Row 13")
  tab.click("Add contribution")
  expect tab.is_visible("“New contribution” can't be more than 12 groups deep.")
  expect tab.value("Name") == "Row 13"
  tab.reload()
  expect names(tab).size == 13
}

test "only a shared error takes a sign" {
  tab = open_budget(budget_of(10, [plus(heat, 4), random(3)]))
  select(tab, "Row 2")
  enter(tab, "Error, nm", "-3")
  expect total(tab) == "5.000 nm"
  tab.type("Adds as", "Heat (shared)")
  expect total(tab) == "7.000 nm"
  enter(tab, "Signed error, nm", "-3")
  expect total(tab) == "1.000 nm" and tab.texts(css(".cells .error")) == ["+4.000", "−3.000"]
  tab.type("Adds as", "Pressure (shared)")
  expect total(tab) == "5.000 nm" and tab.value("Signed error, nm") == "-3"
}

test "a shared error loses its minus sign on the way through Random" {
  tab = open_budget(example.scanner())
  select(tab, "Reticle heating")
  tab.type("Adds as", "Random")
  expect total(tab) == "1.665 nm"
  tab.type("Adds as", "Temperature (shared)")
  expect tab.texts(css("[data-row='8'] .error")) == ["+0.310"] and total(tab) == "1.856 nm"
}

test "what's half typed goes to the row that it was typed for" {
  tab = open_budget(budget_of(10, [fixed(1), fixed(2)]))
  select(tab, "Row 1")
  tab.type("Error, nm", "5")
  select(tab, "Row 2")
  expect tab.texts(css(".cells .error")) == ["5.000", "2.000"]
  tab.type("Team", "Optics")
  select(tab, "Row 1")
  expect tab.texts(css(".cells .detail")) == ["Fixed", "Fixed · Optics"]
}

test "a team can be picked from those that are known, and the field follows Undo" {
  tab = open_budget(budget_of(10, [group(), inside(1, fixed(1)), fixed(2)]))
  select(tab, "Row 1")
  enter(tab, "Team", "Optics")
  select(tab, "Row 2")
  expect tab.attribute("Team", "placeholder") == "Optics"
  select(tab, "Row 3")
  tab.type("Team", "op")
  tab.click(role(:option, "Optics"))
  expect tab.value("Team") == "Optics"
  tab.click("Undo")
  expect tab.value("Team") == ""
}

test "an allowance is entered, locked, unlocked and cleared" {
  tab = open_budget(budget_of(10, [fixed(2)]))
  select(tab, "Row 1")
  tab.click("Lock the allowance of Row 1")
  expect tab.is_visible("Enter an allowance first, and then lock it.") and tab.is_disabled("Undo")
  enter(tab, "Allowance, nm", "1.75")
  tab.click("Lock the allowance of Row 1")
  expect tab.is_disabled("Allowance, nm")
  expect tab.texts(css(".cells .allowance")) == ["locked at 1.750"]
  expect tab.texts(css(".cells .standing")) == ["Over by 0.250"]
  tab.click("Lock the allowance of Row 1")
  enter(tab, "Allowance, nm", "")
  expect tab.texts(css(".cells .standing")) == ["No allowance"]
}

test "deleting a group takes its rows, and Undo brings them back with their locks" {
  tab = open_budget(budget_of(10, [group(), inside(1, allowed(:locked(2), fixed(1))), fixed(2)]))
  select(tab, "Row 1")
  tab.click("Delete row")
  expect tab.is_visible("Deleted “Row 1” and the 1 row in it.")
  expect names(tab) == ["Row 3"] and total(tab) == "2.000 nm"
  tab.click("Undo")
  expect tab.texts(css(".cells .allowance")) == ["—", "locked at 2.000", "—"]
}
