import test_tabs { BrowserTab, css }
import ../pages { enter, open_budget, open_draft, saved, select, total }
import ../rules/budget { Budget, Policy, Row }
import ../rules/builders { allowed, budget_of, fixed, group, heat, inside, minus, plus, stage }
import ../rules/editing
import ../rules/example
import ../rules/files
import ../rules/units { Amount }

with test_tabs

const button = "Round allowances"
const if_used = "If every contribution used its allowance, the overall error would be"

// The figure in each row's field, by the row's name.
fn allowances(tab: BrowserTab) -> Map<Text, Text> {
  names = saved(tab)?.rows.values().map(row => row.name) else panic("nothing is saved")

  Map.of(names, name => (name, tab.value("Allowance of {name}")))
}

fn changes(before: Map<Text, Text>, after: Map<Text, Text>) -> List<Text> {
  before.keys().filter(it => before[it] != after[it]).map(it => "{it} {before[it]} {after[it]}")
}

fn has_notice(tab: BrowserTab, kind: Str, text: Str) -> Bool {
  tab.is_visible(text) and tab.has_text(css("[data-kind={kind}]"), text)
}

test "the untouched example has nothing to round, whatever its draft has" {
  tab = open_draft(example.scanner())
  expect tab.is_disabled(button) and tab.texts(css("b.draft"))[1] == "0.473"
}

test "the example's applied draft is rounded in one step of Undo, and saved" {
  set_time_limit(120s)
  tab = open_draft(example.scanner())
  tab.click("Apply this draft")
  drafted = allowances(tab)
  tab.click(button)
  expect has_notice(tab, "success", "Rounded 14 allowances. {if_used} 1.585 nm.")
  rounded = allowances(tab)
  expect changes(drafted, rounded) == [
    "Wafer stage 0.945 0.950",
    "Servo error 0.473 0.470",
    "Table expansion 0.519 0.510",
    "Base frame shake 0.248 0.240",
    "Clamp slip 0.282 0.280",
    "Reticle heating 0.349 0.340",
    "Support shake 0.101 0.100",
    "Lens model 0.622 0.630",
    "Air index drift 0.902 0.900",
    "Lens heating 0.225 0.220",
    "Wafer alignment 0.373 0.380",
    "Load offset 135.428 130.000",
    "Wafer warp 2.369 2.300",
    "Sensor noise 0.334 0.330",
  ]
  expect total(tab) == "1.426 nm" and tab.is_disabled(button)
  tab.click("Undo")
  expect allowances(tab) == drafted and tab.is_enabled(button)
  tab.click("Redo")
  expect allowances(tab) == rounded
  tab.reload()
  tab.click("Draft allowances")
  expect allowances(tab) == rounded and tab.is_disabled(button)
}

test "a contribution's allowance goes down, and one with none gets none" {
  amounts: List<Amount> = [0, 0.007, 0.099, 0.109, 9.999, 10_000]
  tab = open_draft(budget_of(1, [fixed(0)] + amounts.map(it => allowed(:open(it), fixed(0)))))
  tab.click(button)
  expect allowances(tab).values() == ["", "0.000", "0.007", "0.099", "0.100", "9.900", "10000.000"]
  expect tab.has_text(css(".toasts"), "Rounded 2 allowances.")
}

test "a group's or a correction's allowance goes up" {
  tab = open_draft(budget_of(1, [
    allowed(:open(0.099), group()),
    allowed(:open(0.101), group()),
    allowed(:open(0.991), group()),
    allowed(:open(9900.001), stage([])),
  ]))
  tab.click(button)
  expect allowances(tab).values() == ["0.099", "0.110", "1.000", "10000.000"]
  expect has_notice(tab, "success", "Rounded 3 allowances. {if_used} 0.000 nm.")
}

test "the rounding stands though it leaves a row over its allowance" {
  set_time_limit(120s)
  tab = open_budget(example.scanner())
  select(tab, "Servo error")
  enter(tab, "Error, nm", "0.425")
  enter(tab, "Allowance, nm", "0.429")
  tab.click("Draft allowances")
  before = allowances(tab)
  tab.click(button)
  expect changes(before, allowances(tab)) == ["Servo error 0.429 0.420"]
  expect has_notice(
    tab,
    "warning",
    "Rounded 1 allowance. {if_used} 1.735 nm, which is 0.135 nm over the limit.",
  )
  tab.click("Budget")
  expect tab.has_text(css(".cells", showing: "Servo error"), "Over by 0.005")
}

fn canceling(limit: Amount) -> Budget {
  budget_of(limit, [allowed(:open(3), plus(heat, 2.8)), allowed(:open(2.099), minus(heat, 2))])
}

test "an allowance that now cancels less can take the machine over its limit" {
  tab = open_draft(canceling(0.95))
  expect tab.texts(css(".today")) == ["0.901 nm"]
  tab.click(button)
  expect allowances(tab).values() == ["3.000", "2.000"] and total(tab) == "0.800 nm"
  expect has_notice(
    tab,
    "warning",
    "Rounded 1 allowance. {if_used} 1.000 nm, which is 0.050 nm over the limit.",
  )
}

test "just reaching the limit is no warning, whatever the draft's settings" {
  tab = open_draft(Budget { ..canceling(1), policy: Policy { reserve: 50, outlook: :cautious } })
  tab.click(button)
  expect has_notice(tab, "success", "Rounded 1 allowance. {if_used} 1.000 nm.")
}

test "a locked allowance is only rounded once it's unlocked, and no draft is needed" {
  tab = open_draft(budget_of(5, [
    allowed(:locked(0.945), group()),
    inside(1, allowed(:locked(1.234), fixed(1))),
    allowed(:open(0.473), fixed(0.1)),
  ]))
  expect tab.count(css(".conflict")) == 1
  tab.click(button)
  expect allowances(tab).values() == ["0.945", "1.234", "0.470"] and tab.is_disabled(button)
  expect has_notice(
    tab,
    "success",
    "Rounded 1 allowance, and left 2 locked ones unrounded. {if_used} 1.704 nm.",
  )
  tab.click("Lock the allowance of Row 2")
  tab.click(button)
  expect allowances(tab).values() == ["0.945", "1.200", "0.470"]
}

test "what another tab has just saved is what's rounded, even before this one has heard of it" {
  tab = open_draft(budget_of(5, List.filled(3, allowed(:open(1.234), fixed(1)))))
  newer = budget_of(5, [allowed(:locked(1.234), fixed(1)), allowed(:open(2.345), fixed(1))])
  tab.store(:local, "budget", files.write(newer), is_heard: false)
  tab.click(button)
  expect allowances(tab).values() == ["1.234", "2.300"]
  expect has_notice(
    tab,
    "success",
    "Rounded 1 allowance, and left 1 locked one unrounded. {if_used} 3.534 nm.",
  )
}

test "an allowance that's still being typed is rounded by the click" {
  tab = open_draft(budget_of(5, [fixed(1), allowed(:open(each(1, 1.001)), fixed(1))]))
  tab.type("Allowance of Row 1", "1.234")

  // The button may be disabled until the field is left, and a test can't aim at one that is.
  tab.point_at(css(".rounding"), 24.0, 20.0)
  tab.pointer_down()
  tab.pointer_up()
  expect allowances(tab).values() == ["1.200", "1.000"]
}

test "every allowance of the largest budget can be rounded, and the keys undo that" {
  set_time_limit(120s)
  stages = List.filled_by(12, i => Row { ..stage([]), parent: if i > 0 { i } else { none } })
  rows = stages + List.filled(editing.max_rows - 12, inside(12, fixed(0.01)))
  tab = open_draft(budget_of(99, rows.map(row => allowed(:open(0.123), row))))
  tab.click(button)
  expect has_notice(tab, "success", "Rounded 300 allowances. {if_used} 34.560 nm.")
  tab.press("control+z")
  expect tab.texts(css(".today")) == ["35.424 nm"]
}
