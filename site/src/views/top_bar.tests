import test_tabs { BrowserTab, css, open_tab, role }
import ../pages { choose_new, download_budget, enter, names, open_budget, saved, select }
import ../rules/builders { budget_of, fixed, group, inside }

with test_tabs

test "starting afresh is kept after a reload, and can be undone and redone" {
  tab = open_budget(budget_of(5, [fixed(1)]))
  expect tab.is_disabled("Undo") and tab.is_disabled("Redo")
  choose_new(tab, "Empty budget")
  expect names(tab) == []
  tab.click("Undo")
  expect names(tab) == ["Row 1"]
  tab.press("control+shift+z")
  expect names(tab) == []
  tab.reload()
  expect names(tab) == []
}

test "Undo goes back 200 changes, and no further" {
  set_time_limit(10m)
  tab = open_tab("/")
  for step in 0..205 { enter(tab, "Limit", "2.{step.zero_pad(3)}") }
  for _ in 0..200 {
    expect tab.is_enabled("Undo")
    tab.click("Undo")
  }

  expect tab.is_disabled("Undo") and tab.value("Limit") == "2.004"
}

test "a file is opened and downloaded again unchanged" {
  tab = open_tab("/")
  text = files.write(budget_of(5, [fixed(1), fixed(2)]))
  pages.open_file(tab, text)
  expect names(tab) == ["Row 1", "Row 2"]
  expect download_budget(tab) == text and tab.downloads().map(file => file.name) == ["test.json"]
}

test "a damaged file leaves the budget alone" {
  tab = open_budget(budget_of(5, [fixed(1)]))
  pages.open_file(tab, files.write(budget_of(1, [inside(1, group())])))
  expect tab.is_visible("That file can't be opened. “Row 1” is inside itself.")
  expect names(tab) == ["Row 1"] and tab.is_disabled("Undo")
}

test "damaged storage is reported" {
  tab = open_budget(budget_of(1, [inside(1, group())]))
  expect tab.has_text(css(".alert"), "can't be read") and names(tab)[0] == "Wafer stage"
}

test "two tabs show the same budget, and neither can undo the other's work" {
  first = open_budget(budget_of(5, [fixed(1)]))
  second = open_tab("/")
  choose_new(first, "Empty budget")
  expect names(second) == [] and first.is_enabled("Undo")
  choose_new(second, "Example scanner")
  expect names(first)[0] == "Wafer stage" and first.is_disabled("Undo")
}

// What the New menu offers, after the empty budget and the example.
fn offered(tab: BrowserTab) -> List<Text> {
  tab.click("New")
  items = tab.texts(role(:menuitem))
  tab.press("escape")
  items[2..]
}

test "my budget outlasts an empty one, the example and a reload" {
  tab = open_tab("/")
  enter(tab, "Budget title", "Mine")
  enter(tab, "Limit", "1.7")
  choose_new(tab, "Empty budget")
  choose_new(tab, "Example scanner")
  tab.reload()
  expect offered(tab) == ["Mine"]
  choose_new(tab, "Mine")
  expect tab.value("Limit") == "1.700"
  expect saved(tab) == Budget { ..example.scanner(), title: "Mine", limit: 1.7 }
}

test "saved data that can't be read can be downloaded as it is" {
  tab = open_tab("/")
  damaged = " \{\"title\": \"Café\n"
  tab.store(:local, each("budget", "kept-budget"), damaged)
  tab.reload()
  tab.click("Download the saved data")
  expect tab.downloads().map(file => file.text()) == [damaged]
}

fn titled(title: Str) -> Budget { Budget { ..budget_of(5, [fixed(1)]), title } }

// "Mine" is open, and "Earlier" is the budget that it replaced.
fn open_two() -> BrowserTab {
  tab = open_budget(titled("Earlier"))
  pages.open_file(tab, files.write(titled("Mine")))
  tab
}

fn replace_with(tab: BrowserTab, choice: Str) {
  if choice == "A file" {
    pages.open_file(tab, files.write(titled(choice)))
  } else {
    choose_new(tab, choice)
  }
}

test "whatever replaces my budget, the two can be swapped back and forth across reloads" {
  set_time_limit(120s)
  tab = open_two()
  (choice, title, left) = each(
    ("Empty budget", "New budget", List<Text>()),
    ("Example scanner", "Scanner overlay", []),
    ("A file", "A file", ["A file"]),
    ("Earlier", "Earlier", ["Earlier"]),
  )
  replace_with(tab, choice)
  tab.reload()
  expect tab.value("Budget title") == title and offered(tab) == ["Mine"]
  choose_new(tab, "Mine")
  tab.reload()
  expect saved(tab) == titled("Mine") and offered(tab) == left
}

test "whatever replaces my budget, no row is left selected, unless my budget had to stay" {
  set_time_limit(120s)
  tab = open_two()
  select(tab, "Row 1")
  is_full = each(false, true)
  tab.set_storage_full(is_full)
  replace_with(tab, each("Example scanner", "A file", "Earlier"))
  expect tab.count(css("[aria-label='Selected row']")) == if is_full { 1 } else { 0 }
}

test "undoing or redoing a replacement loses neither budget" {
  set_time_limit(120s)
  tab = open_two()
  replace_with(tab, each("Empty budget", "A file", "Earlier"))
  tab.click("Undo")
  tab.click("Redo")
  expect offered(tab) == ["Mine"]
  tab.click("Undo")
  tab.reload()
  expect saved(tab) == titled("Mine") and offered(tab) == ["Earlier"]
}

test "a budget that can't be kept stays open, whatever would have replaced it" {
  set_time_limit(120s)
  tab = open_two()

  // Undoing a swap has to put a budget away too.
  for title in ["Earlier", "Mine"] { choose_new(tab, title) }
  tab.set_storage_full(true)
  choice = each("Empty budget", "A file", "Earlier", "Undo")
  if choice == "Undo" { tab.click(choice) } else { replace_with(tab, choice) }
  expect tab.value("Budget title") == "Mine" and offered(tab) == ["Earlier"]
  expect tab.is_visible("This browser can't keep a copy of “Mine”, so it's still open.")
  expect tab.is_enabled("Undo") and tab.is_disabled("Redo")
  tab.reload()
  expect saved(tab) == titled("Mine") and offered(tab) == ["Earlier"]
}

test "a kept budget that's brought back stays kept until it has been saved" {
  tab = open_budget(titled("Mine"))
  choose_new(tab, "Empty budget")
  tab.set_storage_full(true)
  choose_new(tab, "Mine")
  expect tab.value("Budget title") == "Mine"
  tab.reload()
  expect offered(tab) == ["Mine"]
}

test "opening the budget that's already open displaces nothing" {
  tab = open_two()
  pages.open_file(tab, files.write(titled("Mine")))
  expect offered(tab) == ["Earlier"]
}

test "a swap takes what another tab has just saved, even before this one has heard of it" {
  tab = open_two()
  other = open_tab("/")
  tab.store(:local, "budget", files.write(titled("Mine, revised")), is_heard: false)
  tab.store(:local, "kept-budget", files.write(titled("Theirs")), is_heard: false)
  choose_new(tab, "Earlier")
  expect other.value("Budget title") == "Theirs" and offered(other) == ["Mine, revised"]
}

test "if there's room to keep my budget but not to save the next, neither is lost" {
  set_time_limit(120s)
  tab = open_two()

  // This is more than a browser stores for a site.
  var large = titled("Large")
  large.causes[builders.heat] = "x".repeat(5_300_000)
  pages.open_file(tab, files.write(large))
  expect tab.is_visible("This browser can't keep a copy of “Mine”, so it's still open.")
  expect tab.value("Budget title") == "Mine"
  tab.reload()
  expect saved(tab) == titled("Mine") and offered(tab) == ["Earlier"]
}

test "Undo can't erase a budget that another tab has put away" {
  tab = open_two()
  tab.store(:local, "kept-budget", files.write(titled("Theirs")), is_heard: false)
  tab.click("Undo")
  expect offered(tab) == ["Theirs"] and tab.is_disabled("Undo")
}
