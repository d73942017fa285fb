import test_tabs { css, open_tab }
import ./pages { choose_new, enter, open_budget, select, total }
import ./rules/budget { Row }
import ./rules/builders { budget_of, fixed, heat, inside, minus, plus, random, stage }
import ./rules/editing
import ./rules/files

with test_tabs

test "the worked example in README.md runs as it's shown" {
  set_time_limit(120s)
  tab = open_tab("/")
  tab.resize(1400, 1400)
  choose_new(tab, "Empty budget")
  expect tab.value("Limit") == "1.000"
  for (name, kind, field, error) in [
    ("Grid", "Fixed", "Error, nm", "0.2"),
    ("Servo", "Random", "Error, nm", "0.3"),
    ("Table", "Temperature (shared)", "Signed error, nm", "0.5"),
    ("Lens", "Temperature (shared)", "Signed error, nm", "-0.1"),
  ] {
    tab.click("Add contribution")
    enter(tab, "Name", name)
    tab.type("Adds as", kind)
    enter(tab, field, error)
  }

  expect total(tab) == "0.700 nm"
  expect tab.texts(css(".cells .room")) == ["0.300", "0.392", "0.341", "1.141"]

  select(tab, "Grid")
  enter(tab, "Allowance, nm", "0.2")
  tab.click("Lock the allowance of Grid")
  tab.click("Draft allowances")
  expect tab.texts(css("b.draft")) == ["0.200", "0.480", "0.800", "0.160"]
  expect tab.texts(css(".drafted")) == ["1.000 nm"]
  expect tab.has_text(css(".worst"), "the machine could reach 1.133 nm.")

  tab.click("Apply this draft")
  tab.click("Budget")
  expect tab.texts(css(".cells .allowance")) == ["locked at 0.200", "0.480", "0.800", "0.160"]
}

test "every tab fits a phone, and the selected row's fields are on the screen" {
  tab = open_tab("/")
  tab.resize(390, 800)
  select(tab, "Servo error")
  field = tab.bounding_box("Allowance, nm")
  expect field.y > 0.0 and field.y + field.height < 800.0
  tab.click("Close")
  for name in ["Shared causes", "Teams", "Draft allowances", "Budget"] {
    tab.click(name)
    expect not tab.overflows_horizontally(css("html"))
  }
}

test "clicking and typing at random never breaks the page" {
  set_time_limit(5m)
  tab = open_tab("/")
  for name in ["Budget", "Shared causes", "Draft allowances"] {
    tab.reload()
    tab.click(name)
    tab.run_random_steps(30)
  }

  expect files.try_read(tab.stored(:local, "budget") else "") is not none
}

test "the largest budget can be edited and drafted" {
  set_time_limit(120s)

  // Each stage hands up 4 × 0.01 of fixed error, and nothing else.
  var rows = List<Row>()
  while rows.size < editing.max_rows {
    rows.push(stage([(:fixed, 50), (:random, 100)]))
    parent = rows.size
    parts =
      [random(1), random(2), random(3), plus(heat, 1), minus(heat, 1)] + List.filled(4, fixed(0.02))
    for part in parts { rows.push(inside(parent, part)) }
  }

  tab = open_budget(budget_of(2, rows))
  expect total(tab) == "1.200 nm"
  enter(tab, "Limit", "2.4")
  tab.click("Add group")
  expect tab.is_visible("A budget can have up to 300 rows.")
  tab.click("Draft allowances")
  expect tab.texts(css("b.draft"))[0] == "0.080"
}
