import test_tabs { css }
import ../pages { open_budget }
import ../rules/builders { allowed, budget_of, fixed }

with test_tabs

test "rows that are over their allowances need attention first, and only five rows are listed" {
  tab = open_budget(
    budget_of(
      10,
      List.filled(3, allowed(:open(5), fixed(1))) + List.filled(4, allowed(:open(0.5), fixed(1))),
    )
  )
  expect tab.texts(css(".flagged > :first-child")) == ["Row 4", "Row 5", "Row 6", "Row 7", "Row 1"]
  expect tab.texts(css(".flagged .status"))
    == List<Text>.filled(4, "Over by 0.500") + ["Exceeds room"]
  expect tab.is_visible("and 2 more")
  expect tab.has_text(
    css(".promised"),
    "If every allowance were used, the machine would reach 17.000 nm.",
  )
}
