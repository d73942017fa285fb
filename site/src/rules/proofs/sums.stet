// Lemmas about the formula.
import ../allowances { Outlook }
import ../combining { Tally, Term }
import ../meaning { combined, fixed_sum, net, net_squares, random_squares }
import ../units { Id }

pub proof fn tally_gives_error(it: Tally, outlook: Outlook, terms: [Term], causes: [Id]) {
  require meaning.is_tally(it, outlook, terms, causes)

  claim it.error() == combined(outlook, terms, causes)

  prove it.nets.sum(net => net * net) == net_squares(outlook, terms, causes)
}

// An error by itself comes to its own size.
pub proof fn one_term(it: Term, causes: [Id]) {
  require causes.all_distinct(cause => cause)
  require if it.source is :shared(cause, _) { causes.has(cause) }

  claim combined(:signed, [it], causes) == it.size

  squares_with([], it, causes)
  prove every cause in causes { net(:signed, [], cause) == 0 }
  prove meaning.root(it.size * it.size) == it.size
}

// As one error grows, the total may fall and then rise, but it never rises and then falls.
pub proof fn never_peaks(others: [Term], low: Term, middle: Term, high: Term, causes: [Id]) {
  require causes.all_distinct(cause => cause)
  require low.source == middle.source == high.source and low.size <= middle.size <= high.size

  claim combined(:signed, others + [middle], causes)
    <= max(combined(:signed, others + [low], causes), combined(:signed, others + [high], causes))

  squares_with(others, low, causes)
  squares_with(others, middle, causes)
  squares_with(others, high, causes)
  if low.source is :shared(cause, sign) {
    spec rest = net(:signed, others, cause)
    parabola_never_peaks(if sign is :plus { rest } else { -rest }, low.size, middle.size, high.size)
    prove net(:signed, [low], cause) == if sign is :plus { low.size } else { -low.size }
    prove net(:signed, [middle], cause) == if sign is :plus { middle.size } else { -middle.size }
    prove net(:signed, [high], cause) == if sign is :plus { high.size } else { -high.size }
  }

  spec squares = squares_of(others + [middle], causes)
  if squares <= squares_of(others + [high], causes) {
    root_rises(squares, squares_of(others + [high], causes))
  } else {
    prove squares <= squares_of(others + [low], causes)
    root_rises(squares, squares_of(others + [low], causes))
  }
}

proof fn parabola_never_peaks(rest: Int, low: Int, middle: Int, high: Int) {
  require low <= middle <= high

  claim middle * middle + 2 * rest * middle
    <= max(low * low + 2 * rest * low, high * high + 2 * rest * high)
}

spec fn squares_of(terms: [Term], causes: [Id]) -> Int {
  random_squares(terms) + net_squares(:signed, terms, causes)
}

proof fn root_rises(less: Int, more: Int) {
  require less <= more

  claim meaning.root(less) <= meaning.root(more)
}

// What one more error does to each of the sums.
proof fn squares_with(others: [Term], it: Term, causes: [Id]) {
  require causes.all_distinct(cause => cause)

  claim fixed_sum(others + [it]) == fixed_sum(others) + fixed_sum([it])
  claim random_squares(others + [it]) == random_squares(others) + random_squares([it])
  claim net_squares(:signed, others + [it], causes)
    == net_squares(:signed, others, causes)
      + if it.source is :shared(cause, _) and causes.has(cause) {
        it.size * it.size + 2 * net(:signed, others, cause) * net(:signed, [it], cause)
      } else {
        0
      }

  if causes.last() is some(cause) {
    squares_with(others, it, causes[..causes.size - 1])
    prove net(:signed, others + [it], cause)
      == net(:signed, others, cause) + net(:signed, [it], cause)
  }
}

pub proof fn order_is_ignored(one: [Term], other: [Term], causes: [Id]) {
  require is_permutation(one, other)

  claim combined(:signed, one, causes) == combined(:signed, other, causes)

  prove net_squares(:signed, one, causes) == net_squares(:signed, other, causes)
}

pub proof fn fixed_terms_only_add(outlook: Outlook, terms: [Term], more: [Term], causes: [Id]) {
  require every it in more { it.source is :fixed }

  claim combined(outlook, terms, causes) <= combined(outlook, terms + more, causes)

  prove every cause in causes {
    net(outlook, terms + more, cause) == net(outlook, terms, cause)
  }
}

pub proof fn fixed_term_adds_directly(terms: [Term], it: Term, causes: [Id]) {
  require it.source is :fixed

  claim combined(:signed, terms + [it], causes) == combined(:signed, terms, causes) + it.size

  prove every cause in causes {
    net(:signed, terms + [it], cause) == net(:signed, terms, cause)
  }
}

pub proof fn nothing_comes_to_nothing(outlook: Outlook, terms: [Term], causes: [Id]) {
  require every it in terms { it.size == 0 }

  claim combined(outlook, terms, causes) == 0

  prove every cause in causes { net(outlook, terms, cause) == 0 }
}
