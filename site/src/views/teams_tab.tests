import test_tabs { css, open_tab }
import ../pages { choose_new, open_budget }
import ../rules/budget { Row }
import ../rules/builders { allowed, budget_of, fixed, group }

with test_tabs

test "each team's contributions are combined, from whichever groups they're in" {
  tab = open_tab("/")
  tab.click("Teams")
  expect tab.texts(css(".team")) == ["Stages", "Optics", "Metrology", "Thermal", "Handling"]

  // Stages has 0.18 + √(0.42² + 0.25² + 0.13²), and Thermal has 0.46 − 0.31 + 0.2.
  expect tab.texts(css("td .figure")).chunks(3).map(cells => cells.join(" "))
    == ["5 0.686 1.005", "2 0.480 0.540", "2 0.360 0.400", "3 0.350 0.270", "2 0.330 0.390"]
  expect tab.attribute(css(".use.over .bar"), "style") == "width: 34%;"
  expect tab.attribute(css(".use.over .tick"), "style") == "left: 26%;"
  expect tab.texts(css(".attention button")) == ["Clamp slip", "Table expansion"]
  tab.click("Clamp slip")
  expect tab.value("Name") == "Clamp slip"
}

test "rows without a team are listed together, and an empty budget has no teams" {
  tab = open_budget(budget_of(5, [fixed(1), fixed(2)]))
  tab.click("Teams")
  expect tab.texts(css(".team")) == ["No team"]
    and tab.texts(css("td .figure")) == ["2", "3.000", "3.000"]
  choose_new(tab, "Empty budget")
  expect tab.is_visible("There are no rows, so there are no teams.")
}

test "teams that differ in case are two teams, and a group's allowance isn't in a team's Allowed" {
  tab = open_budget(budget_of(1, [
    Row { ..allowed(:locked(0.4), group()), team: "Optics" },
    Row { ..allowed(:open(0.3), fixed(0.2)), team: "optics" },
  ]))
  tab.click("Teams")
  expect tab.texts(css(".team")) == ["optics", "Optics"]
  expect tab.texts(css("td .figure")) == ["1", "0.200", "0.300", "0", "0.000", "0.000"]
}
