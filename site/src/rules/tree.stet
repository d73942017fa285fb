// Lists from a budget's tree of rows, in the order in which the page shows it.
import ./budget { Budget }
import ./corrections { Target }
import ./units { Id }

// The rows inside `parent` at any depth, in reading order.
pub fn outline(budget: Budget, parent: Id?) -> List<Id> {
  children = budget.order.filter(id => budget.rows[id].parent == parent)

  children.flat_map(id => [id] + outline(budget, id))
}

// The nearest team that's named, on the row or above it. It's empty if there's none.
pub fn team_of(budget: Budget, id: Id) -> Text {
  teams = ([id] + budget.groups_above(id)).map(it => budget.rows[it].team)

  teams.first_where(team => not team.is_empty()) else ""
}

// Each team that a row names, once, in the order in which they're first met.
pub fn team_names(budget: Budget) -> List<Text> {
  var names = List<Text>()
  for id in outline(budget, none) {
    team = budget.rows[id].team
    if not team.is_empty() and not names.has(team) { names.push(team) }
  }

  names
}

// The groups that a row could move into.
pub fn homes_for(budget: Budget, id: Id) -> List<Id> {
  outline(budget, none)
    .filter(it => budget.rows[it].can_hold_rows() and not budget.is_within(it, id))
}

// What a stage could aim at: each kind of error, and then each contribution beneath it.
pub fn targets_for(budget: Budget, stage: Id) -> List<Target> {
  kinds = budget.sources(:plus).map(corrections.target_for)
  beneath = outline(budget, stage).filter(id => not budget.rows[id].can_hold_rows())

  kinds + beneath.map(id => Target.contribution(id))
}
