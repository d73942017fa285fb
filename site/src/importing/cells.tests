import ../rules/budget { Row }
import ../rules/builders { budget_of, fixed, group, heat, minus, plus, pressure, random, stage }

fn line(kind: Str, error: Str, allowance: Str = "") -> Line {
  Line { number: 2, name: "A", inside: "", team: "", kind, error, allowance }
}

fn values(row: Row?, cells: Line, it: Budget = budget_of(1, [])) -> Values {
  read(it, cells, row?.kind, false)
}

fn giving(row: Row) -> Values { Values { kind: row.kind } }

test "a contribution takes its Error and Kind, and an empty cell changes nothing" {
  expect values(random(1), line("", "")) == giving(random(1))
  expect values(random(1), line("", "2")) == giving(random(2))
  expect values(random(1), line("FIXED", "")) == giving(fixed(1))
  expect values(random(1), line("heat", "-2")) == giving(minus(heat, 2))
  expect values(minus(heat, 1), line("Pressure", "")) == giving(minus(pressure, 1))
  expect values(minus(heat, 1), line("", "2")) == giving(plus(heat, 2))
  expect values(minus(heat, 1), line("Fixed", "1")) == giving(fixed(1))
  expect values(none, line("Random", "0.0005", allowance: "2"))
    == Values { kind: random(0.001).kind, is_rounded: true, allowance: 2 }
}

test "the Error of a group or correction is ignored, and only a new correction has no shares" {
  halving = stage([(:fixed, 50)])
  expect values(group(), line("group", "#REF!")) == giving(group())
  expect values(halving, line("Correction", "-99999")) == giving(halving)
  expect values(none, line("Correction", "1")) == giving(stage([]))
}

test "each flaw has its own reason" {
  unknown = "isn't Fixed, Random, Group, Correction or one of the budget's causes."
  cases: List<(Row?, Line, Text)> = [
    (none, line("", "1"), "A new row needs a Kind."),
    (none, line("Heat", ""), "A new contribution needs an Error."),
    (group(), line("Grup", ""), "The Kind “Grup” {unknown}"),
    (fixed(1), line("", "tiny"), "The Error “tiny” isn't a number."),
    (
      fixed(1),
      line("", "10001"),
      "The Error 10001 is out of range. A length can be up to 10000 nm.",
    ),
    (fixed(1), line("", "-0.0001"), "A Fixed error can't be negative, as -0.0001 is."),
    (minus(heat, 1), line("Random", "-1"), "A Random error can't be negative, as -1 is."),
    (
      minus(heat, 1),
      line("Fixed", ""),
      "A Fixed error can't be negative, so it needs an Error in place of −1.000.",
    ),
    (
      fixed(1),
      line("Group", ""),
      "This row is a contribution, and an import can't turn it into a group.",
    ),
    (
      group(),
      line("Correction", ""),
      "This row is a group, and an import can't turn it into a correction.",
    ),
    (
      stage([]),
      line("Group", ""),
      "This row is a correction, and an import can't turn it into a group.",
    ),
    (group(), line("", "", allowance: "-1"), "An allowance can't be negative, as -1 is."),
    (group(), line("", "", allowance: "0.4505"), "The Allowance 0.4505 is finer than a picometer."),
  ]
  for (row, cells, reason) in cases { expect values(row, cells).flaws == [reason] }

  expect values(fixed(1), line("", "x", allowance: "y")).flaws.size == 2
}

test "a cause that's named as a kind is leaves its rows alone, and is unclear for any other" {
  var it = budget_of(1, [])
  it.causes[heat] = each("Fixed", "Group")
  named = line(it.causes[heat], "")
  expect values(minus(heat, 1), named, it: it) == giving(minus(heat, 1))
  expect values(random(1), named, it: it).flaws
    == ["The Kind “{it.causes[heat]}” is also a cause's name. Rename the cause."]
  expect values(fixed(1), line("Fixed", ""), it: it) == giving(fixed(1))
  expect values(group(), line("Group", ""), it: it) == giving(group())
}

test "a Kind that fits two causes is a flaw" {
  var it = budget_of(1, [])
  it.causes[pressure] = "HEAT"
  expect values(each(plus(heat, 1), fixed(1)), line("Heat", ""), it: it).flaws
    == ["The Kind “Heat” fits several causes. Rename one of them."]
}
