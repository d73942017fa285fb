import ./budget { Policy }
import ./builders { Sketch, budget_of, fixed, group, inside, sketched }
import ./example

test "a budget reads back as it was written" (sketches: List<Sketch>, policy: Policy) {
  it = Budget { ..sketched(2, sketches), policy }
  expect read(write(it)) == it
}

test "a damaged file is refused, and says why" {
  expect read("\{}") fails Unreadable { reason: "It isn't a budget from this page." }
  expect read(write(budget_of(1, [fixed(2)])).replace("2.000", "-2.000")) fails Unreadable { .. }
  expect read(write(budget_of(1, [inside(1, group())]))) fails Unreadable {
    reason: "“Row 1” is inside itself.",
  }
}

test "a file is named after its budget" {
  expect name_for(example.scanner(), "json") == "scanner-overlay.json"
  expect name_for(Budget { title: "NXT / 2.1 ../x", limit: 1 }, "csv") == "nxt-21-x.csv"
  expect name_for(Budget { title: "光刻", limit: 1 }, "csv") == "budget.csv"
}
