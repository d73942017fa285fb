import test_tabs { BrowserTab, css, wait }
import ../pages { enter, open_budget, saved, select, total }
import ../rules/budget { Budget }
import ../rules/builders { allowed, budget_of, fixed, heat, minus, plus, stage }
import ../rules/example
import ../rules/units { Amount }

with test_tabs

test "a Dutch browser takes a point or a comma as the decimal mark, but not both" {
  tab = open_budget(example.scanner(), language: "nl")
  for limit in ["1.650", "1,650"] {
    enter(tab, "Limit", "2")
    enter(tab, "Limit", limit)
    expect tab.texts(css(".verdict")) == ["0.224 nm to spare"]
  }

  select(tab, "Load offset")
  enter(tab, "Allowance, nm", "135.428")
  expect tab.texts(css("[data-row='15'] .allowance")) == ["135.428"]
  select(tab, "Table expansion")
  enter(tab, "Signed error, nm", "-0,460")
  expect total(tab) == "1.552 nm"
  enter(tab, "Limit", "1.650,5")
  expect tab.texts(css(".verdict")) == ["0.098 nm to spare"]
  expect tab.is_visible(
    "Limit: Enter a number from 0 to 10000, with up to three decimals after a point or a comma."
  )
}

test "a refused limit changes nothing, and the notice says what to type" {
  tab = open_budget(example.scanner())
  enter(tab, "Limit", each("1,650", "0.0001", "10000.001"))
  expect tab.is_visible(
    "Limit: Enter a number from 0 to 10000, with up to three decimals after a point."
  )
  tab.press("tab")
  expect tab.value("Limit") == "1.600" and tab.is_disabled("Undo")
  enter(tab, "Limit", "10000")
  expect tab.texts(css(".verdict")) == ["9998.574 nm to spare"]
}

test "each field's notice has its own range and decimals" {
  tab = open_budget(budget_of(9, [fixed(1), plus(heat, 1), stage([(:fixed, 50)])]))
  notices = [
    (1, "Error, nm", "Error: Enter a number from 0 to 10000, with up to three decimals"),
    (1, "Allowance, nm", "Allowance: Enter a number from 0 to 10000, with up to three decimals"),
    (
      2,
      "Signed error, nm",
      "Signed error: Enter a number from -10000 to 10000, with up to three decimals",
    ),
    (
      3,
      "Share removed from Fixed errors",
      "Share: Enter a number from 0 to 100, with up to one decimal",
    ),
  ]
  for (id, field, notice) in notices {
    select(tab, "Row {id}")
    enter(tab, field, "1,5")
    expect tab.is_visible("{notice} after a point.") and tab.value(field) == "1,5"
  }

  expect tab.is_disabled("Undo")
}

test "each figure that's shown for a field can be typed back into it, in any language" {
  set_time_limit(5m)

  // These languages write 1,234.5 and 1.234,5 and 1’234.5 and ١٬٢٣٤٫٥.
  language = each("en-US", "nl", "de-CH", "ar-EG")
  size: Amount = each(1.234, 10_000)
  it = budget_of(size, [
    allowed(:open(size), fixed(size)),
    minus(heat, size),
    plus(heat, size),
    stage([(:fixed, 99.9)]),
  ])
  fields = [
    (1, "Limit", ".nowhere"),
    (1, "Error, nm", ".error"),
    (1, "Allowance, nm", ".allowance"),
    (2, "Signed error, nm", ".error"),
    (3, "Signed error, nm", ".error"),
    (4, "Share removed from Fixed errors", ".nowhere"),
  ]
  tab = open_budget(it, language: language)
  for (id, field, column) in fields {
    select(tab, "Row {id}")
    for shown in Set.of([tab.value(field)] + tab.texts(css("[data-row='{id}'] {column}"))) {
      // The field is given another figure first, so that a refusal would show.
      enter(tab, field, "7")
      enter(tab, field, shown)
      expect saved(tab) == it
    }
  }
}

test "a click on the lock takes a good entry, and locks nothing after a refused one" {
  tab = open_budget(example.scanner())
  select(tab, "Servo error")
  tab.type("Allowance, nm", "0.4755")
  tab.click("Lock the allowance of Servo error")
  expect tab.texts(css("[data-row='2'] .allowance")) == ["0.450"]
  expect tab.value("Allowance, nm") == "0.450"
  tab.type("Allowance, nm", "0.475")
  tab.click("Lock the allowance of Servo error")
  expect tab.texts(css("[data-row='2'] .allowance")) == ["locked at 0.475"]
}

type Press = click | slow_click | tap | click_after_enter | keys

test "however a lock is pressed, and on either tab, it locks what its field holds or nothing" {
  set_time_limit(5m)
  press = each(Press.click, :slow_click, :tap, :click_after_enter, :keys)
  (screen, field) = each(("Budget", "Allowance, nm"), ("Draft allowances", "Allowance of Row 1"))
  tab = open_budget(allowing(:open(2)))
  select(tab, "Row 1")
  tab.click(screen)
  for refused in ["0.4755", "1,5", "-1"] {
    tab.type(field, refused)
    press_lock(tab, press)
    expect saved(tab) == allowing(:open(2)) and tab.value(field) == "2.000"
  }

  // The field now shows its old figure, so that can be locked.
  tab.click("Lock the allowance of Row 1")
  expect saved(tab) == allowing(:locked(2))
  tab.click("Lock the allowance of Row 1")
  enter(tab, field, "six")
  tab.type(field, "6")
  press_lock(tab, press)
  expect saved(tab) == allowing(:locked(6))
}

test "a refused entry holds up no other lock, nor its own once it has gone" {
  tab = open_budget(budget_of(9, List.filled(2, allowed(:open(2), fixed(1)))))
  tab.click("Draft allowances")
  tab.type("Allowance of Row 1", "six")
  if each(false, true) { tab.press("tab") }
  tab.click("Lock the allowance of Row 2")
  expect tab.value("Allowance of Row 1") == "2.000"
  tab.click("Lock the allowance of Row 1")
  expect tab.texts(css(".change")) == ["Locked", "Locked"]
}

fn allowing(allowance: Allowance) -> Budget { budget_of(9, [allowed(allowance, fixed(1))]) }

fn press_lock(tab: BrowserTab, press: Press) {
  lock = "Lock the allowance of Row 1"
  match press {
    :click => tab.click(lock)
    :tap => tab.tap(lock)
    :slow_click => {
      tab.point_at(lock, 12.0, 12.0)
      tab.pointer_down()
      wait(2s)
      tab.pointer_up()
    }
    :click_after_enter => {
      tab.press("enter")
      tab.click(lock)
    }
    :keys => {
      tab.press("tab")
      tab.press("space")
    }
  }
}
