// What a budget comes to if the teams use their allowances.
import ./budget { Budget }
import ./combining { Tally, Term, pushes, total_push }
import ./meaning
import ./proofs/sums
import ./totals { Feed }
import ./units { Amount, Id, Nm }

// An allowance is a ceiling, and a team that comes in under it cancels less of someone else's
// error. `signed` supposes that every allowance is used in full, and `cautious` that the worst ones
// are.
pub type Outlook = signed | cautious

// The error that a row would hand upward. A contribution with no allowance counts as it is today.
pub fn promised_error(budget: Budget, top: Id?, outlook: Outlook) -> Nm {
  spec promised = meaning.promised_terms(budget, top)
  claim result.units == meaning.combined(outlook, promised, budget.causes.keys()).ceil_div(1000)

  terms = totals.feeds(budget, top).map(it => promised_term(budget, it))
  prove terms == promised

  combined_error(budget, outlook, terms)
}

pub fn promised_term(budget: Budget, feed: Feed) -> Term {
  feed.term_at(budget.rows[feed.id].allowance.amount() else feed.size)
}

// What these terms come to, as a length that can be shown.
pub fn combined_error(budget: Budget, outlook: Outlook, terms: [Term]) -> Nm {
  claim result.units == meaning.combined(outlook, terms, budget.causes.keys()).ceil_div(1000)

  units.rounded_up(error_with(outlook, terms, budget.causes.keys()))
}

// The same in femtometers, before it's rounded up.
pub fn error_with(outlook: Outlook, terms: [Term], causes: [Id]) -> Int {
  claim result == meaning.combined(outlook, terms, causes)

  tally_with(outlook, terms, causes).error()
}

pub fn tally_with(outlook: Outlook, terms: [Term], causes: [Id]) -> Tally {
  claim meaning.is_tally(result, outlook, terms, causes)
  claim result.error() == meaning.combined(outlook, terms, causes) by {
    sums.tally_gives_error(result, outlook, terms, causes)
  }

  match outlook {
    :signed => combining.tally(terms, causes)
    :cautious => cautious_tally(terms, causes)
  }
}

// A cause does the most harm when all who push one way use their allowances, and the rest use none.
pub fn cautious_tally(terms: [Term], causes: [Id]) -> Tally {
  nets = causes.map(it => max(total_push(terms, it, :plus), total_push(terms, it, :minus)))

  Tally { ..combining.tally(terms, causes), nets }
}

// However far under their allowances the teams come, the cautious figure isn't exceeded.
pub proof fn no_delivery_exceeds_the_cautious_figure(
  budget: Budget,
  top: Id?,
  delivered: Map<Id, Amount>,
) {
  spec feeds = meaning.feeds(budget, top)
  spec arriving = feeds.map(it => meaning.term(it, delivered.get(it.id) else 0))
  spec causes = budget.causes.keys()

  require every it in feeds {
    (delivered.get(it.id) else 0) <= (meaning.allowance_of(budget, it.id) else it.size)
  }

  claim meaning.combined(:signed, arriving, causes)
    <= meaning.combined(:cautious, meaning.promised_terms(budget, top), causes)

  cautious_is_a_ceiling(arriving, meaning.promised_terms(budget, top), causes)
}

pub proof fn cautious_is_a_ceiling(delivered: [Term], allowed: [Term], causes: [Id]) {
  require is_under(delivered, allowed)

  claim meaning.combined(:signed, delivered, causes) <= meaning.combined(:cautious, allowed, causes)

  sums_are_under(delivered, allowed)
  prove every cause in causes {
    0 <= pushes(delivered, cause, :plus) <= pushes(allowed, cause, :plus)
      and 0 <= pushes(delivered, cause, :minus) <= pushes(allowed, cause, :minus)
  }

  prove every cause in causes {
    meaning.net(:signed, delivered, cause) * meaning.net(:signed, delivered, cause)
      <= meaning.net(:cautious, allowed, cause) * meaning.net(:cautious, allowed, cause)
  }
}

pub spec fn is_under(delivered: [Term], allowed: [Term]) -> Bool {
  delivered.size == allowed.size and every i, term in delivered {
    term.source == allowed[i].source and term.size <= allowed[i].size
  }
}

proof fn sums_are_under(delivered: [Term], allowed: [Term]) {
  require is_under(delivered, allowed)

  claim delivered.sum(term => if term.source is :fixed { term.size } else { 0 })
    <= allowed.sum(term => if term.source is :fixed { term.size } else { 0 })
  claim delivered.sum(term => if term.source is :random { term.size * term.size } else { 0 })
    <= allowed.sum(term => if term.source is :random { term.size * term.size } else { 0 })

  spec last = delivered.size - 1
  if last >= 0 { sums_are_under(delivered[..last], allowed[..last]) }
}
