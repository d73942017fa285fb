// Each team's part of the budget, wherever in the tree its contributions are.
import fields { Fields }
import ./allowances { combined_error, promised_term }
import ./budget { Budget }
import ./report { Line }
import ./totals
import ./units { Id, Nm }

// `error` is what the team's contributions would come to by themselves, after corrections, and
// `allowed` is the same if each used its allowance. `name` is empty for the rows that have no team.
pub data Team { name: Text, contributions: Int, error: Nm, allowed: Nm, flagged: List<Id> }

pub Team is Fields

pub fn of(budget: Budget, lines: [Line]) -> List<Team> {
  lines.group_by(line => copy line.team).map((name, own) => {
    feeds = own.filter_map(line => totals.feed(budget, line.id, none))

    Team {
      name,
      contributions: feeds.size,
      error: combined_error(budget, :signed, feeds.map(it => it.term())),
      allowed: combined_error(budget, :signed, feeds.map(it => promised_term(budget, it))),
      flagged: own.filter(line => line.standing.needs_attention()).map(line => line.id),
    }
  })
}
