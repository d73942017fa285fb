import test_tabs { css, open_tab }
import ./pages { enter, names, saved, select }
import ./rules/budget { Budget }
import ./rules/example

with test_tabs

test "Ctrl+Z takes back a new row, and not the limit that was entered before it" {
  set_time_limit(120s)
  tab = open_tab("/")
  tab.resize(1400, 1400)
  enter(tab, "Limit", "1.7")
  tab.click(each("Add contribution", "Add group", "Add correction"))
  tab.press("control+z")
  is_redone = each(false, true)
  if is_redone { tab.press("control+shift+z") }
  select(tab, "Servo error")
  rows = if is_redone { 20 } else { 19 }
  expect names(tab).size == rows and tab.value("Limit") == "1.7"
  tab.reload()
  expect names(tab).size == rows and tab.value("Limit") == "1.700"
}

test "Ctrl+Z takes back a new cause, and typing before the row that it's in" {
  tab = open_tab("/")
  tab.resize(1400, 1400)
  enter(tab, "Budget title", "Mine")
  tab.click("Shared causes")
  tab.click("Add cause")
  tab.press("control+z")
  tab.click("Teams")
  expect saved(tab) == Budget { ..example.scanner(), title: "Mine" }

  tab.click("Budget")
  enter(tab, "Limit", "1.7")
  tab.click("Add contribution")
  tab.press("a")
  expect tab.value("Name") == "a"
  tab.press("control+z")
  expect names(tab).size == 20 and tab.value("Name") == "New contribution"
  expect tab.value("Limit") == "1.7"
  tab.press("control+z")
  select(tab, "Servo error")
  expect saved(tab) == Budget { ..example.scanner(), title: "Mine", limit: 1.7 }
  expect tab.value("Limit") == "1.7" and tab.value("Budget title") == "Mine"
}
