import test_tabs { BrowserTab, css, open_tab }
import ../pages { enter, open_budget }
import ../rules/builders { budget_of, fixed, heat, minus, random }

with test_tabs

test "the example's overall error is taken apart" {
  tab = open_tab("/")
  expect tab.texts(css(".total")) == ["1.426 nm"]
  expect tab.texts(css(".verdict")) == ["0.174 nm to spare"]
  expect tab.texts(css(".ledger dt"))[..4]
    == ["Random", "Temperature", "Air pressure", "Floor vibration"]
  expect tab.texts(css(".ledger dd"))
    == ["0.586", "+0.350", "+0.240", "+0.130", "0.736", "0.690", "1.426"]
}

test "the verdict follows the limit, and a mistyped limit or a blank title is ignored" {
  tab = open_budget(budget_of(9, [fixed(2), random(3), minus(heat, 4)]))
  enter(tab, "Limit", "7")
  expect tab.texts(css(".verdict")) == ["0.000 nm to spare"]
  enter(tab, "Limit", "6.5")
  expect tab.texts(css(".verdict")) == ["0.500 nm over the limit"]
  for mistake in ["-1", "six", "1.2345", ""] {
    enter(tab, "Limit", mistake)
    expect tab.texts(css(".verdict")) == ["0.500 nm over the limit"]
  }

  enter(tab, "Budget title", "  ")
  expect tab.value("Budget title") == "Test"
}

test "the figure is to scale" {
  // The 552 units across stand for 12 nm, so there are 46 to a nanometer, starting at 44.
  tab = open_budget(budget_of(12, [fixed(2), random(3), minus(heat, 4)]))
  expect ends(tab, ".independent") == "44 176 274 176"
  expect ends(tab, "line.fixed") == "274 176 366 176"
  expect ends(tab, "line.limit") == "596 104 596 188"
  expect tab.attribute(css(".gap"), "x") == "366" and tab.attribute(css(".gap"), "width") == "230"
  expect ends(tab, "g:first-of-type > .leg") == "44 176 191 66"
  expect ends(tab, "g:last-of-type > .leg") == "191 66 274 176"
}

fn ends(tab: BrowserTab, selector: Str) -> Text {
  names: List<Text> = ["x1", "y1", "x2", "y2"]
  names.map(name => tab.attribute(css(selector), name) else "?").join(" ")
}
