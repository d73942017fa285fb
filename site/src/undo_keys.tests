import test_tabs { BrowserTab, css, open_tab }
import ./pages { enter, names, open_budget, saved, select }
import ./rules/budget { Budget }
import ./rules/example
import ./rules/units { Amount }

with test_tabs

test "Ctrl+Z takes back a new row, and not the limit that was entered before it" {
  set_time_limit(120s)
  tab = open_tab("/")
  tab.resize(1400, 1400)
  enter(tab, "Limit", "1.7")
  tab.click(each("Add contribution", "Add group", "Add correction"))
  tab.press("control+z")
  is_redone = each(false, true)
  if is_redone { tab.press("control+shift+z") }
  select(tab, "Servo error")
  rows = if is_redone { 20 } else { 19 }
  expect names(tab).size == rows and tab.value("Limit") == "1.7"
  tab.reload()
  expect names(tab).size == rows and tab.value("Limit") == "1.700"
}

test "Ctrl+Z takes back a new cause, and typing before the row that it's in" {
  tab = open_tab("/")
  tab.resize(1400, 1400)
  enter(tab, "Budget title", "Mine")
  tab.click("Shared causes")
  tab.click("Add cause")
  tab.press("control+z")
  tab.click("Teams")
  expect saved(tab) == Budget { ..example.scanner(), title: "Mine" }

  tab.click("Budget")
  enter(tab, "Limit", "1.7")
  tab.click("Add contribution")
  tab.press("a")
  expect tab.value("Name") == "a"
  tab.press("control+z")
  expect names(tab).size == 20 and tab.value("Name") == "New contribution"
  expect tab.value("Limit") == "1.7"
  tab.press("control+z")
  select(tab, "Servo error")
  expect saved(tab) == Budget { ..example.scanner(), title: "Mine", limit: 1.7 }
  expect tab.value("Limit") == "1.7" and tab.value("Budget title") == "Mine"
}

// Each kind of field, by its tab and its label, with something that it would take.
const fields: List<(Text, Text, Text)> = [
  ("Budget", "Budget title", "Ours"),
  ("Budget", "Limit", "1.8"),
  ("Budget", "Name", "Warp"),
  ("Budget", "Team", "Op"),
  ("Budget", "Allowance, nm", "0.5"),
  ("Budget", "Share removed from Fixed errors", "80"),
  ("Shared causes", "Name of Temperature", "Heat"),
  ("Draft allowances", "Allowance of Servo error", "0.5"),
]

// There's a step to undo and one to redo, and both were typed, so the browser has steps of its own.
fn open_with_history() -> BrowserTab {
  tab = open_budget(example.scanner())
  enter(tab, "Budget title", "Mine")
  enter(tab, "Limit", "1.7")
  tab.click("Undo")
  select(tab, "Wafer alignment")
  tab
}

fn mine(limit: Amount) -> Budget { Budget { ..example.scanner(), title: "Mine", limit } }

test "wherever the focus is, with nothing typed, each key takes one step of the history" {
  set_time_limit(3m)
  tab = open_with_history()
  others: List<(Text, Text)> = [
    ("Budget", "Inside"),
    ("Budget", "Corrects errors beneath it"),
    ("Budget", "Add group"),
    ("Draft allowances", "Reserve"),
  ]
  for (screen, control) in fields.map(it => (copy it.0, copy it.1)) + others {
    tab.click(screen)
    tab.press_in(control, "control+z")
    expect saved(tab) == example.scanner()
    for limit in [Amount(1.6), 1.7] {
      tab.press("control+shift+z")
      expect saved(tab) == mine(limit)
    }

    tab.press("control+z")
    tab.click("Teams")
    expect saved(tab) == mine(1.6) and tab.value("Budget title") == "Mine"
  }
}

test "in any field, the keys change only typing that hasn't been entered" {
  set_time_limit(3m)
  tab = open_with_history()
  for (screen, field, typing) in fields {
    tab.click(screen)
    entered = tab.value(field)
    tab.type(field, typing)
    tab.press("control+shift+z")
    expect tab.value(field) == typing and saved(tab) == mine(1.6)
    tab.press("control+z")
    expect tab.value(field) == entered and tab.is_focused(field)
    tab.click("Teams")
    expect saved(tab) == mine(1.6) and tab.is_enabled("Redo")
  }
}

test "in any field, typing that has been entered is one step of the history" {
  set_time_limit(3m)
  tab = open_with_history()
  for (screen, field, typing) in fields {
    tab.click(screen)
    before = tab.value(field)
    enter(tab, field, typing)
    entered = saved(tab)
    expect entered != mine(1.6)
    tab.press("control+z")
    expect saved(tab) == mine(1.6) and tab.value(field) == before
    tab.press("control+shift+z")
    expect saved(tab) == entered
    tab.press("control+z")
    tab.click("Teams")
    expect saved(tab) == mine(1.6) and tab.is_enabled("Redo")
  }
}

test "Ctrl+Z takes back a refused entry, so that the old figure can be locked" {
  tab = open_with_history()
  enter(tab, "Allowance, nm", "six")
  tab.press("control+z")
  expect tab.value("Allowance, nm") == "0.400" and saved(tab) == mine(1.6)
  tab.click("Lock the allowance of Wafer alignment")
  expect saved(tab)?.rows.get(14)?.allowance == :locked(0.4)
}

test "what was taken back can be typed again and entered" {
  set_time_limit(3m)
  tab = open_with_history()
  for (screen, field, typing) in fields {
    tab.click(screen)
    enter(tab, field, typing)
    entered = saved(tab)
    tab.press("control+z")
    tab.type(field, typing)
    tab.press("control+z")
    enter(tab, field, typing)
    expect saved(tab) == entered
    tab.click("Undo")
  }
}

test "a name with a line break, which its field leaves out, isn't taken for typing" {
  it = Budget { ..example.scanner(), title: "Two\r\nlines" }
  tab = open_budget(it)
  enter(tab, "Limit", "1.7")
  tab.press_in("Budget title", "control+z")
  expect saved(tab) == it
}

test "the keys work in the tree and in a menu, and change nothing behind Import's preview" {
  tab = open_with_history()
  tab.press("control+shift+z")
  expect saved(tab) == mine(1.7)
  tab.click("New")
  tab.press("control+z")
  expect saved(tab) == mine(1.6)
  tab.press("escape")

  enter(tab, "Limit", "1.8")
  pages.import_file(tab, "Row")
  tab.press("control+z")
  tab.click("Cancel")
  select(tab, "Servo error")
  expect saved(tab) == mine(1.8) and tab.value("Limit") == "1.8"
}
