// Imports of generated budgets' downloads, from the file's text to the budget that results.
import csv
import unicode
import ../rules/budget { Allowance, Budget, Row }
import ../rules/builders { Sketch, heat, pressure, sketched }
import ../rules/editing
import ../rules/tree
import ../rules/units { Id }
import ../spreadsheet
import ./imports { outcome }

// Names are made of the pieces that mean something to CSV, to a spreadsheet or to an import.
const pieces: List<Text> = [
  "a", "A", " / ", "/", " ", "\u{a0}", "\"", "'", ",", ";", "\n", "\r", "\t", "=", "-", "+", "@",
  "007", "1.5", "É", "\u{feff}", "Fixed", "Random", "Group", "Correction", "Whole machine", "Row",
]

type Spelling = List<u8> where it.size <= 4

fn spelled(spellings: [Spelling], position: Int) -> Text {
  if spellings.is_empty() { return "" }

  spellings[position % spellings.size].map(pick => pieces[pick % pieces.size]).join("")
}

fn with_names(it: Budget, spellings: [Spelling]) -> Budget {
  var named = Budget { ..it, title: spelled(spellings, 1) }
  named.causes[heat] = spelled(spellings, 0)
  named.causes[pressure] = spelled(spellings, 2)
  for id, edit row in named.rows {
    (row.name, row.team) = (spelled(spellings, id), spelled(spellings, id * 2))
  }

  named
}

test "a budget's own download changes nothing, and is only refused if names are alike" (
  sketches: List<Sketch>,
  spellings: List<Spelling>,
  uses_comma: Bool,
  takes_allowances: Bool,
) {
  it = with_names(sketched(2, sketches), spellings)
  match outcome(it, spreadsheet.write(it, uses_comma), none, takes_allowances) {
    :ready(shown) => {
      expect shown.plan.after == it and shown.plan.is_empty() and shown.plan.kept.is_empty()
    }
    :faulty(faults) => expect faults.all(fault => fault.reason.contains(" fits "))
    :refused(reason) => panic("{reason}")
  }
}

test "each awkward name reads back, as a group's, a contribution's, a cause's and the title" {
  set_time_limit(120s)
  var it = builders.budget_of(2, [
    builders.group(),
    builders.inside(1, builders.group()),
    builders.inside(2, builders.minus(heat, 0.5)),
    builders.inside(2, builders.minus(heat, 0)),
  ])
  for first in pieces {
    for second in pieces + [""] {
      name = first + second
      it.title = name
      it.causes[heat] = name
      for id in [1, 2, 3] { it.rows[id].name = name }
      if unicode.trim(name).is_empty() { it.rows[1].name = "Outer" }

      for uses_comma in [false, true] {
        found = outcome(it, spreadsheet.write(it, uses_comma), none, true)
        expect found is :ready(shown) and shown.plan.after == it and shown.unmentioned == 0
      }
    }
  }
}

// How a row of the team's copy stands in the budget that the copy is imported into.
type Drift = same | missing | other_figure(units.Amount) | other_allowance(Allowance) | made_random

const teams: List<Text> = ["", "", "Optics", "Stages"]

fn with_teams(it: Budget, picks: [u8]) -> Budget {
  var made = copy it
  for id, edit row in made.rows { row.team = teams[(picks.get(id - 1) else 0) % teams.size] }

  made
}

fn drifted(theirs: Budget, drifts: [Drift]) -> Budget {
  var ours = copy theirs
  for i, drift in drifts {
    if drift is :missing { editing.remove_row(edit ours, i + 1) }
    edit row = ours.rows.get(i + 1) else continue
    match drift {
      :other_allowance(allowance) => row.allowance = allowance
      :other_figure(size) => if edit row.kind is :contribution(own) { own.size = size }
      :made_random => if edit row.kind is :contribution(own) { own.source = :random }
      :same | :missing => {}
    }
  }

  ours
}

// The row as an import should leave it, or none if the budget shouldn't have it.
fn modeled(ours: Budget, theirs: Budget, id: Id, team: Str?, takes_allowances: Bool) -> Row? {
  sent = theirs.rows[id]
  offered = if takes_allowances { sent.allowance.amount() } else { none }
  chosen = theirs.order.filter(it => team is none or team == tree.team_of(theirs, it))

  var row = copy ours.rows.get(id) else {
    if not chosen.any(it => theirs.is_within(it, id)) { return none }

    kind = if sent.kind is :stage(_) { builders.stage([]).kind } else { sent.kind }
    allowance: Allowance = if offered is some(amount) { :open(amount) } else { :unset }
    return Row { ..sent, kind, team: tree.team_of(theirs, id), allowance }
  }

  if not chosen.has(id) { return row }

  if not row.can_hold_rows() { row.kind = sent.kind }
  if offered is some(amount) and row.allowance is not :locked(_) { row.allowance = :open(amount) }
  row
}

// New rows get new ids, so a parent goes by its name. No figure shows the sign of a zero.
fn described(row: Row, within: Budget) -> (Text?, Row) {
  var plain = Row { ..row, parent: none }
  if edit plain.kind is :contribution(own) { own = own.with_signed_size(own.signed_size()) }

  (row.parent.map(id => copy within.rows[id].name), plain)
}

test "an import agrees with a plain model, and repeating it changes nothing" (
  sketches: List<Sketch>,
  picks: List<u8>,
  drifts: List<Drift>,
  team_pick: u8?,
  uses_comma: Bool,
  is_upside_down: Bool,
  takes_allowances: Bool,
) {
  theirs = with_teams(sketched(2, sketches), picks)
  var ours = drifted(theirs, drifts)
  team: Text? = team_pick.map(pick => copy teams[pick % teams.size])
  var lines = spreadsheet.write(theirs, uses_comma).lines()
  if is_upside_down { lines[1..].reverse() }
  text = lines.join("\n")
  expected = theirs.order.filter_map(id => modeled(ours, theirs, id, team, takes_allowances))

  :ready(shown) = outcome(ours, text, team, takes_allowances) else panic("the sheet was refused")
  expect shown.plan.apply(edit ours)
  expect ours.rows.values().sorted_by(row => copy row.name).map(row => described(row, ours))
    == expected.sorted_by(row => copy row.name).map(row => described(row, theirs))

  again = outcome(ours, text, team, takes_allowances)
  expect again is :ready(repeated) and repeated.plan.is_empty() and repeated.plan.after == ours
}

test "repeating an import changes nothing, whatever the names" (
  sketches: List<Sketch>,
  spellings: List<Spelling>,
  drifts: List<Drift>,
  team_pick: u8?,
  takes_allowances: Bool,
) {
  theirs = with_names(sketched(2, sketches), spellings)
  team: Text? = team_pick.map(pick => spelled(spellings, pick))
  text = spreadsheet.write(theirs, false)
  :ready(first) = outcome(drifted(theirs, drifts), text, team, takes_allowances) else return

  if outcome(first.plan.after, text, team, takes_allowances) is :ready(second) {
    expect second.plan.after == first.plan.after
  }
}

// A stray comma goes into a line of the download, which may first be blanked up to some cell.
data Stray { line: u8, cell: u8, blanked: u8?, extra: Spelling }

test "between commas, just the lines with too many cells are faults, whatever they hold" (
  sketches: List<Sketch>,
  strays: List<Stray>,
  has_kinds: Bool,
  takes_allowances: Bool,
) {
  it = sketched(2, sketches)
  var rows = csv.rows(spreadsheet.write(it, false).replace("\u{feff}", ""), ',')
  if not has_kinds {
    for edit row in rows { row.remove(3) }
  }

  for stray in strays {
    edit row = rows[1 + stray.line % (rows.size - 1)]
    if stray.blanked is some(count) { row[..count % (row.size + 1)].fill("") }
    row.insert(stray.cell % (row.size + 1), spelled([stray.extra], 0))
  }

  var out = csv.Writer.for_programs(',')
  for row in rows { out.write_row(row) }
  too_long = List.filled_by(rows.size, i => i + 1).filter(number => {
    row = rows[number - 1]
    row.size > rows[0].size and row.any(cell => not unicode.trim(cell).is_empty())
  })

  found = outcome(it, out.take_text(), none, takes_allowances)
  faults = if found is :faulty(all) { copy all } else { [] }
  expect faults.map(fault => fault.line) == too_long
  expect faults.all(fault => fault.reason.starts_with("It has too many cells."))
}
