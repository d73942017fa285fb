import test_tabs { css }
import ./pages { names, open_budget, select, total }
import ./rules/builders { budget_of, fixed, group, heat, inside, minus, plus, random, stage }

with test_tabs

test "dragging a contribution to another plain group changes the groups, but not the total" {
  tab = open_budget(budget_of(9, [
    group(),
    inside(1, plus(heat, 5)),
    inside(1, random(4)),
    group(),
    inside(4, minus(heat, 2)),
  ]))
  tab.drag(css(".cells .title", text: "Row 2"), css(".cells .title", text: "Row 4"))
  expect tab.is_visible("Moved “Row 2”. The overall error is still 5.000 nm.")
  expect tab.texts(css(".holder .error")) == ["4.000", "3.000"] and total(tab) == "5.000 nm"
}

test "a drag that's canceled moves nothing" {
  tab = open_budget(budget_of(9, [fixed(1), stage([(:fixed, 50)])]))
  tab.point_at(css(".cells .title", text: "Row 1"), 5.0, 5.0)
  tab.pointer_down()
  tab.point_at(css(".cells .title", text: "Row 2"), 5.0, 8.0)
  tab.press("escape")
  tab.pointer_up()
  expect total(tab) == "1.000 nm" and tab.is_disabled("Undo")
}

test "moving under a stage changes the total, and the page says why" {
  tab = open_budget(budget_of(9, [fixed(4), stage([(:fixed, 75)])]))
  select(tab, "Row 1")
  tab.type("Inside", "Row 2")
  expect names(tab) == ["Row 2", "Row 1"]
  expect tab.is_visible(
    "“Row 1” is now under different corrections, so the overall error went from 4.000 to 1.000 nm."
  )
  tab.type("Inside", "The whole machine")
  expect total(tab) == "4.000 nm"
}

test "a group isn't offered a place inside itself, and the keys reorder it" {
  tab = open_budget(budget_of(9, [group(), inside(1, group()), group()]))
  select(tab, "Row 1")
  expect tab.texts(css(".whole option")) == ["The whole machine", "Row 3"]
  tab.press("alt+shift+down")
  expect names(tab) == ["Row 3", "Row 1", "Row 2"]
}
