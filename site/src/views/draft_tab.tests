import test_tabs { BrowserTab, css, open_tab }
import ../pages { choose_new, download_budget, enter, open_draft, open_file, total }
import ../rules/budget { Row }
import ../rules/builders { allowed, budget_of, fixed, group, heat, inside, minus, plus, random }
import ../rules/example
import ../rules/files
import ../rules/units { Amount }

with test_tabs

fn drafts(tab: BrowserTab) -> List<Text> { tab.texts(css("b.draft")) }

fn lock(tab: BrowserTab, name: Str) { tab.click("Lock the allowance of {name}") }

test "a draft is shown, applied around a lock, and undone" {
  tab = open_draft(budget_of(5, [allowed(:locked(3), random(1)), allowed(:open(12), random(1))]))
  expect drafts(tab) == ["3.000", "4.000"] and tab.texts(css(".change")) == ["Locked", "−8.000"]
  expect tab.texts(css("aside dd")) == ["12.370 nm", "5.000 nm"]
  tab.click("Apply this draft")
  expect tab.is_disabled("Apply this draft") and total(tab) == "1.415 nm"
  expect tab.value("Allowance of Row 1") == "3.000" and tab.value("Allowance of Row 2") == "4.000"
  tab.click("Undo")
  expect tab.value("Allowance of Row 2") == "12.000"
}

test "the draft follows the policy, and the locks that are set beside it" {
  tab = open_draft(budget_of(10, [fixed(3), fixed(1)]))
  expect drafts(tab) == ["7.500", "2.500"]
  tab.type("Reserve", "20")
  expect drafts(tab) == ["6.000", "2.000"] and tab.is_visible("Hold back 20%, leaving 8.000 nm")
  tab.type("Proportions", "The same for every contribution")
  expect drafts(tab) == ["4.000", "4.000"]
  enter(tab, "Allowance of Row 2", "5.001")
  tab.click("Lock the allowance of Row 2")
  expect drafts(tab) == ["2.999", "5.001"] and tab.texts(css("b.draft.danger")) == ["2.999"]
  expect tab.is_visible("1 row would have to shrink to meet the draft, as marked in red.")
}

test "an allowance that's still being typed is the one that a click locks" {
  tab = open_draft(budget_of(10, [fixed(3), fixed(1)]))
  tab.type("Allowance of Row 1", "4.321")
  tab.point_at("Lock the allowance of Row 1", 12.0, 12.0)
  tab.pointer_down()
  tab.pointer_up()
  expect drafts(tab) == ["4.321", "5.679"]
}

test "a draft that relies on cancellation says so, and can be made without it" {
  tab = open_draft(budget_of(6, [plus(heat, 3), minus(heat, 1)]))
  expect drafts(tab) == ["9.000", "3.000"] and tab.has_text(css(".worst"), "could reach 9.000 nm")
  expect tab.texts(css("aside dd")) == ["2.000 nm", "6.000 nm"]
  expect tab.texts(css("tbody td:nth-child(3)")) == ["+3.000", "−1.000"]
  tab.click("Count on shared errors canceling")
  expect tab.texts(css("aside dd")) == ["2.000 nm", "4.000 nm"]
  expect drafts(tab) == ["6.000", "2.000"] and tab.count(css(".worst")) == 0
  expect tab.is_visible("The machine fits, however far under its allowance any team comes.")
}

test "the warning about cancellation counts what's set aside" {
  tab = open_draft(budget_of(6, [allowed(:locked(2), group()), plus(heat, 3), minus(heat, 1)]))
  expect drafts(tab) == ["2.000", "6.000", "2.000"]
  expect tab.count(css(".safe")) == 0 and tab.has_text(css(".worst"), "could reach 8.000 nm")
  tab.click("Count on shared errors canceling")
  expect drafts(tab) == ["2.000", "4.000", "1.333"] and tab.count(css(".safe")) == 1
}

test "locks that clash are explained, and leave nothing to apply" {
  tab = open_draft(budget_of(2.5, [
    allowed(:locked(1), group()), inside(1, allowed(:locked(3), fixed(1))),
  ]))
  expect tab.has_text(
    css(".conflict"),
    "inside “Row 1” come to 3.000 nm, but it’s locked at 1.000 nm.",
  )
  expect drafts(tab) == ["—", "—"] and not tab.is_visible("Apply this draft")
  tab.click("Lock the allowance of Row 1")
  expect tab.has_text(css(".conflict"), "come to 3.000 nm, but there’s only 2.500 nm to share.")
  tab.click("Lock the allowance of Row 2")
  expect drafts(tab) == ["2.500", "2.500"] and tab.is_enabled("Apply this draft")
}

test "an empty group's locked allowance is set aside" {
  tab = open_draft(budget_of(5, [allowed(:locked(2), group()), fixed(1)]))
  expect drafts(tab) == ["2.000", "3.000"] and tab.is_visible("2.000 nm unused, and set aside")
  tab.click("Apply this draft")
  lock(tab, "Row 2")
  expect drafts(tab) == ["2.000", "3.000"] and tab.is_visible("2.000 nm unused, and set aside")
}

test "a lock that another tab has just set is kept, even before this one has heard of it" {
  tab = open_draft(budget_of(5, [fixed(1), fixed(1)]))
  newer = budget_of(5, [allowed(:locked(1), fixed(1)), fixed(1)])
  tab.store(:local, "budget", files.write(newer), is_heard: false)
  tab.click("Apply this draft")
  expect tab.value("Allowance of Row 1") == "1.000" and tab.value("Allowance of Row 2") == "4.000"
}

test "the example's allowances promise too much, until a draft is applied" {
  tab = open_tab("/")
  expect tab.has_text(css(".promised"), "the machine would reach 1.749 nm.")
  tab.click("Draft new ones")
  tab.click("Apply this draft")
  tab.click("Budget")
  expect tab.count(css(".promised")) == 0 and tab.count(css(".flagged")) == 0
  expect tab.texts(css(".cells .allowance"))[2] == "locked at 0.200"
}

test "the example's draft stays as it was applied while every row is locked in turn" {
  set_time_limit(120s)
  tab = open_tab("/")
  tab.resize(1400, 1400)
  tab.click("Draft allowances")
  tab.click("Apply this draft")
  agreed = drafts(tab)
  for name in ["Wafer stage", "Reticle stage", "Lens model", "Wafer alignment"] { lock(tab, name) }
  expect drafts(tab) == agreed and tab.texts(css(".drafted")) == ["1.600 nm"]
  for _, row in example.scanner().rows {
    if not row.can_hold_rows() and row.allowance is :open(_) { lock(tab, row.name) }
  }

  expect tab.texts(css(".change")) == List.filled(19, "Locked")
  expect drafts(tab) == agreed and tab.texts(css(".drafted")) == ["1.600 nm"]
}

// The rows are Stage, Table, Mirror, Lens, Barrel and Noise.
fn stage_and_lens(limit: Amount) -> Budget {
  budget_of(limit, [
    Row { ..group(), name: "Stage" },
    inside(1, allowed(:locked(3), plus(heat, 3))),
    inside(1, minus(heat, 1)),
    Row { ..group(), name: "Lens" },
    inside(4, allowed(:locked(2), minus(heat, 2))),
    inside(4, random(4)),
  ])
}

test "locking one group takes nothing from another team" {
  agreed: List<Text> = ["2.000", "3.000", "1.000", "4.473", "2.000", "4.000"]
  tab = open_draft(stage_and_lens(4))
  expect drafts(tab) == agreed and tab.texts(css(".drafted")) == ["4.000 nm"]
  tab.click("Apply this draft")
  for name in ["Stage", "Lens"] {
    lock(tab, name)
    expect drafts(tab) == agreed and tab.is_disabled("Apply this draft")
  }
}

test "locking a group in a cautious draft takes nothing from another team, even after a reload" {
  agreed: List<Text> = ["3.000", "3.000", "1.000", "4.473", "2.000", "4.000"]
  tab = open_draft(stage_and_lens(5))
  tab.click("Count on shared errors canceling")
  tab.click("Apply this draft")
  expect drafts(tab) == agreed
  for name in ["Stage", "Lens"] {
    lock(tab, name)
    expect drafts(tab) == agreed
  }

  tab.reload()
  tab.click("Draft allowances")
  expect drafts(tab) == agreed
}

test "locked groups that promise too much clash, even if their rows' allowances fit" {
  tab = open_draft(budget_of(6, [
    allowed(:locked(3), group()),
    inside(1, allowed(:open(1), fixed(1))),
    allowed(:locked(4), group()),
    inside(3, allowed(:open(1), fixed(1))),
  ]))
  expect tab.has_text(
    css(".conflict"),
    "The locked allowances come to 7.000 nm, but there’s only 6.000 nm to share.",
  )
}

test "a draft that stops short of its limit still stands after a lock and a reload" {
  tab = open_draft(budget_of(4, [plus(heat, 1), minus(heat, 1)]))
  tab.click("Apply this draft")
  lock(tab, "Row 1")
  tab.reload()
  tab.click("Draft allowances")
  expect drafts(tab) == ["1.000", "1.000"] and tab.is_disabled("Apply this draft")
}

fn settings(tab: BrowserTab) -> Text {
  switch = if tab.is_checked("Count on shared errors canceling") { "on" } else { "off" }

  "{tab.value("Proportions")} {tab.value("Reserve")}% {switch}"
}

test "a draft that doesn't count on cancellation still stands after a reload" {
  tab = open_draft(example.scanner())
  tab.click("Count on shared errors canceling")
  tab.click("Apply this draft")
  tab.reload()
  tab.click("Draft allowances")
  expect drafts(tab)[1] == "0.380" and settings(tab) == "errors 0% off"
  expect tab.is_disabled("Apply this draft")
}

test "the draft's settings travel in the budget's file, and an older file has the defaults" {
  tab = open_draft(example.scanner())
  enter(tab, "Reserve", "10")
  tab.type("Proportions", "The same for every contribution")
  downloaded = download_budget(tab)
  choose_new(tab, "Empty budget")
  expect settings(tab) == "errors 0% on"
  open_file(tab, downloaded)
  expect settings(tab) == "equal 10% on" and tab.is_visible("Hold back 10%, leaving 1.440 nm")
  open_file(
    tab,
    `{"title": "Old", "limit": 2.000, "causes": [], "rows": [], "order": [], "next_id": 1}`,
  )
  expect tab.value("Budget title") == "Old" and settings(tab) == "errors 0% on"
}

// The controls are found on the page, so that a setting which is added later is tried too.
test "changing any setting is one step of Undo, and a reload then changes nothing that's shown" {
  set_time_limit(120s)
  tab = open_draft(budget_of(6, [plus(heat, 3), minus(heat, 1), random(2)]))
  labels = List.filled_by(tab.count(css("aside > *")), i => "aside > :nth-child({i + 1})")
  controls = labels.map(it => css("{it}:is(select, input), {it} :is(select, input)"))
  for control in controls.filter(it => tab.count(it) > 0) {
    before = all_shown(tab)
    tab.press_in(
      control,
      if tab.attribute(control, "type") == "checkbox" { "space" } else { "end" },
    )
    after = all_shown(tab)
    expect after != before and tab.is_enabled("Undo")
    tab.click("Undo")
    expect all_shown(tab) == before and tab.is_disabled("Undo")
    tab.click("Redo")
    tab.reload()
    tab.click("Draft allowances")
    expect all_shown(tab) == after
  }

  expect settings(tab) == "equal 50% off"
}

fn all_shown(tab: BrowserTab) -> List<Text> {
  tab.texts(css(".summary, .with-panel")) + [settings(tab)]
}

test "the draft follows a drag of the slider, and the whole drag is one step of Undo" {
  tab = open_draft(budget_of(10, [fixed(1)]))
  width = tab.bounding_box("Reserve").width
  tab.point_at("Reserve", 4.0, 8.0)
  tab.pointer_down()
  for part in [0.3, 0.6, 1.0] { tab.point_at("Reserve", width * part, 8.0) }
  expect drafts(tab) == ["5.000"]
  tab.pointer_up()

  // A drag that ends where it began is no step at all.
  tab.point_at("Reserve", width - 4.0, 8.0)
  tab.pointer_down()
  for part in [0.5, 1.0] { tab.point_at("Reserve", width * part, 8.0) }
  tab.pointer_up()
  tab.click("Undo")
  expect drafts(tab) == ["10.000"] and settings(tab) == "errors 0% on" and tab.is_disabled("Undo")
}

test "a drag by finger leaves a reserve that's saved, even if it's interrupted" {
  tab = open_draft(budget_of(10, [fixed(1)]))
  tab.finger_down("Reserve", 4.0, 8.0)
  tab.finger_move("Reserve", tab.bounding_box("Reserve").width, 8.0)
  if each(false, true) { tab.cancel_touch() } else { tab.finger_up() }
  expect settings(tab) == "errors 50% on"
  tab.click("Undo")
  expect settings(tab) == "errors 0% on" and tab.is_disabled("Undo")
}
