// What importing a sheet would do to a budget, or why it can't be imported.
import unicode { name_key }
import ../rules/budget { Budget }
import ../rules/plans { NewRow, Plan, Request }
import ../rules/report
import ../rules/tree
import ../rules/units { Id }
import ./matching { Match, Place }

pub data Fault { key line: Int, reason: Text }

// `rounded` has the rows whose errors were finer than a picometer in the sheet, `flagged` those
// that would newly need attention, and `unmentioned` counts the contributions that have no line.
pub data Preview { plan: Plan, rounded: Set<Id>, flagged: List<report.Line>, unmentioned: Int }

pub type Outcome = faulty(List<Fault>) | refused(reason: Text) | ready(Preview)

// A `team` of none is all of them, and an empty one is the rows that have no team.
pub fn of(budget: Budget, found: [Match], team: Str?) -> Outcome {
  faults = found
    .filter(it => not it.values.flaws.is_empty())
    .map(it => Fault { line: it.line.number, reason: it.values.flaws.join(" ") })
  if not faults.is_empty() { return :faulty(faults) }

  ids = row_ids(budget, found, chosen(budget, found, team))
  spellings = team_spellings(budget, found)
  var requests = Map<Id, Request>(), new_rows = List<NewRow>(), rounded = Set<Id>()
  for at, id in ids {
    it = found[at]
    kind = it.values.kind else panic("a match with no flaws has a kind")
    if it.values.is_rounded { _ = rounded.add(id) }

    if it.target is :new(place) {
      new_rows.push(NewRow {
        name: it.line.name,
        kind,
        parent: group_at(place, ids),
        team: if it.line.team.is_empty() { "" } else { spellings[name_key(it.line.team)] },
        allowance: it.values.allowance,
      })
    } else {
      requests[id] = Request {
        own: if kind is :contribution(own) { own } else { none },
        allowance: it.values.allowance,
      }
    }
  }

  plan = plans.plan(budget, requests, new_rows) catch unfit { return :refused(unfit.reason) }

  :ready(Preview {
    flagged: newly_flagged(plan),
    plan,
    rounded,
    unmentioned: unmentioned(budget, found),
  })
}

// The teams that rows can be chosen by: those of the budget, and then those that the sheet adds.
pub fn teams(budget: Budget, found: [Match]) -> List<Text> {
  team_spellings(budget, found).values()
}

// A new row's "optics" joins the team Optics, and doesn't start another.
fn team_spellings(budget: Budget, found: [Match]) -> Map<Text, Text> {
  var spellings = Map<Text, Text>()
  for team in tree.outline(budget, none).map(id => tree.team_of(budget, id)) {
    _ = spellings.get_or_insert(name_key(team), team)
  }

  for at in 0..found.size {
    if team_of(budget, found, at) is some(team) {
      _ = spellings.get_or_insert(name_key(team), team)
    }
  }

  spellings
}

// An existing row goes by the budget, and a new one by the nearest team on it or above it.
fn team_of(budget: Budget, found: [Match], start: Size) -> Text? {
  var at = start
  loop {
    match found[at].target {
      :unclear => return none
      :new(_) if not found[at].line.team.is_empty() => return found[at].line.team
      :existing(id) | :new(:row(id)) => return tree.team_of(budget, id)
      :new(:top) => return ""
      :new(:added(group)) => at = group
    }
  }
}

// The positions of a team's matches, and of the new groups that those need.
fn chosen(budget: Budget, found: [Match], team: Str?) -> Set<Size> {
  var positions = Set<Size>()
  for start in 0..found.size {
    if team is some(name) and team_of(budget, found, start).map(name_key) != name_key(name) {
      continue
    }

    var at: Size = start
    while positions.add(at) and found[at].target is :new(:added(group)) { at = group }
  }

  positions
}

// The id that each chosen match has or will get, by its position and in the sheet's order.
fn row_ids(budget: Budget, found: [Match], positions: Set<Size>) -> Map<Size, Id> {
  var ids = Map<Size, Id>(), next_id = budget.next_id
  for at, it in found {
    if not positions.has(at) { continue }

    if it.target is :existing(id) {
      ids[at] = id
    } else {
      ids[at] = next_id
      next_id += 1
    }
  }

  ids
}

fn group_at(place: Place, ids: Map<Size, Id>) -> Id? {
  match place {
    :top => none
    :row(id) => id
    :added(at) => ids[at]
  }
}

fn newly_flagged(plan: Plan) -> List<report.Line> {
  if plan.is_empty() { return [] }

  already = flagged(plan.before).map(line => line.id)

  flagged(plan.after).filter(line => not already.has(line.id))
}

fn flagged(budget: Budget) -> List<report.Line> {
  report.lines(budget).filter(line => line.standing.needs_attention())
}

fn unmentioned(budget: Budget, found: [Match]) -> Int {
  mentioned = Set.of(found.filter_map(it => if it.target is :existing(id) { id } else { none }))

  budget.rows.count((id, row) => not row.can_hold_rows() and not mentioned.has(id))
}

// The rows that the budget already has with a new row's name, which may be the same error.
pub fn namesakes(plan: Plan, added: Id) -> List<Id> {
  key = name_key(plan.after.rows[added].name)

  plan.before.order.filter(id => name_key(plan.before.rows[id].name) == key)
}
