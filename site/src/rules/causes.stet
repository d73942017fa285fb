// How each shared cause's contributions add up, after corrections.
import ./budget { Budget }
import ./totals
import ./tree
import ./units { Id, Nm }

// `from` and `to` are the cause's running total in femtometers, before and after this contribution.
pub data Push { key id: Id, from: Int, to: Int, is_corrected: Bool }

// `gross` is what the contributions would come to if they all had the same sign.
pub data Balance { key id: Id, name: Text, pushes: List<Push>, net: Nm, gross: Nm }

pub fn balances(budget: Budget) -> List<Balance> {
  feeds = tree.outline(budget, none).filter_map(id => totals.feed(budget, id, none))

  budget.causes.map((id, name) => {
    var pushes = List<Push>(), net = 0, gross = 0
    for feed in feeds.filter(it => it.source == :shared(id, it.source.sign())) {
      term = feed.term()
      from = net
      net += term.push(id, :plus) - term.push(id, :minus)
      gross += term.size
      pushes.push(Push { id: feed.id, from, to: net, is_corrected: feed.is_corrected() })
    }

    Balance { id, name, pushes, net: units.rounded_out(net), gross: units.rounded_up(gross) }
  })
}

pub fn Push.size(self) -> Nm { units.rounded_out(@to - @from) }

// The lowest and the highest that any running total gets, so that all causes share a scale.
pub fn span(all: [Balance]) -> (Int, Int) {
  ends = all.flat_map(balance => balance.pushes.map(push => push.to))

  (min(ends.min() else 0, 0), max(ends.max() else 0, 1))
}
