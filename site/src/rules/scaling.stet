// What reaches the whole machine from a row that's scaled to another size.
//
// A group's error may be a femtometer, or the small difference between two large ones, and scaling
// it up would magnify any rounding. So its rows are first added up by kind in quectometers, which
// are a billionth of a billionth of a picometer.
import ./budget { Budget }
import ./combining { Source, Term, max_magnitude }
import ./meaning
import ./totals { Feed }
import ./units { Id }

const billion = 1_000_000_000
const quectometers_per_picometer = billion * billion
const quectometers_per_femtometer = 1_000_000_000_000_000

// A rate times a row's femtometers has to stay under this, for what arrives to fit in a term.
const too_much = i128(max_magnitude + 1) * quectometers_per_picometer

// The quectometers of one kind of error that arrive for each picometer of a row's own error.
pub data Rate { source: Source, arriving: i128 } where arriving >= 0

pub spec fn are_rates(all: [Rate], budget: Budget, id: Id) -> Bool {
  all.map(it => it.source) == meaning.sources_in(budget, id)
    and every it in all { it.arriving == meaning.rate(budget, id, it.source) }
}

// `members` are the row's contributions, and `femtometers` is its error. Gives none for a group
// with no error.
pub fn rates(budget: Budget, id: Id, members: [Feed], femtometers: Int) -> List<Rate>? {
  proved require budget.rows.has(id)
  proved require members == meaning.feeds(budget, id) and femtometers == meaning.error(budget, id)
  claim (result is none)
    == (meaning.is_holder(budget.rows[id]) and not meaning.has_error(budget, id))
  claim if result is some(found) { are_rates(found, budget, id) }

  if totals.feed(budget, id, none) is some(it) {
    return [Rate { source: it.source, arriving: it.remainder * billion }]
  }

  independent = independent_sources(budget).filter(source => members.any(it => it.source == source))
  prove independent == meaning.independent_sources_in(budget, id)
  lengths = independent.map(source => merged(budget, members, id, source))
  prove lengths == independent.map(it => meaning.fine_part(budget, members, id, it))
  whole = merged(budget, members, id, :fixed) + root_sum_square(lengths)
  prove whole == meaning.fine_error(budget, id)
  if femtometers == 0 or whole < quectometers_per_femtometer { return none }

  ([Source.fixed] + independent).map(source => Rate {
    source,
    arriving: rate_for(merged(budget, members, none, source), whole),
  })
}

// The quectometers of `part` for each picometer of `whole`. This is long division, since the
// product doesn't fit in an i128, and `mul_div` is slow in a page.
fn rate_for(part: i128, whole: i128) -> i128 {
  require part >= 0 and whole > 0
  claim result == part * quectometers_per_picometer / whole

  first = part * billion

  first / whole * billion + first % whole * billion / whole
}

fn independent_sources(budget: Budget) -> List<Source> {
  causes = budget.causes.keys()

  [Source.random]
    + causes.map(it => Source.shared(it, :plus))
    + causes.map(it => Source.shared(it, :minus))
}

// What the errors of one kind come to as they leave `top`. A cause's net counts under its own sign.
fn merged(budget: Budget, members: [Feed], top: Id?, source: Source) -> i128 {
  claim result == meaning.fine_part(budget, members, top, source)

  match source {
    :fixed => sizes(budget, members, top, source).sum()
    :random => root_sum_square(sizes(budget, members, top, source))
    :shared(cause, sign) => {
      up = sizes(budget, members, top, :shared(cause, :plus)).sum()
      down = sizes(budget, members, top, :shared(cause, :minus)).sum()
      max(if sign is :plus { up - down } else { down - up }, 0)
    }
  }
}

fn sizes(budget: Budget, members: [Feed], top: Id?, source: Source) -> List<i128> {
  claim result == meaning.fine_sizes(budget, members, top, source)

  members.filter(it => it.source == source).map(it => size_leaving(budget, it, top))
}

fn size_leaving(budget: Budget, it: Feed, top: Id?) -> i128 {
  claim result == meaning.fine_size(budget, it, top)

  groups = totals.groups_passed(budget, it.id, top) else panic("a group's rows are inside it")
  var left = i128(it.size.units) * quectometers_per_picometer
  for stage in budget.corrections_in(groups) {
    left = left * (1000 - stage.share_of(it.id, it.source).units) / 1000
  }

  left
}

// The squares of quectometers wouldn't fit in an i128, so this keeps the first fifteen digits.
fn root_sum_square(lengths: [i128]) -> i128 {
  require lengths.sum() >= 0
  claim result == meaning.fine_root(lengths)

  unit = lengths.sum() / 1_000_000_000_000_000 + 1

  unit * combining.root(lengths.sum(it => (it / unit) * (it / unit)))
}

// What arrives if the row's own error is this many femtometers. Past the largest magnitude, all
// the terms stop together, so that the machine's error never seems to fall again.
pub fn terms_at(all: [Rate], femtometers: Int) -> List<Term> {
  require femtometers >= 0
  claim result == scaled_terms(all, femtometers)

  steepest = (too_much - 1) / max(femtometers, 1)
  is_beyond = femtometers > 0 and all.any(it => it.arriving > steepest)

  all.map(it => Term {
    source: it.source,
    size: if is_beyond {
      max_magnitude
    } else {
      Int(it.arriving * femtometers / quectometers_per_picometer)
    },
  })
}

pub spec fn scaled_terms(all: [Rate], femtometers: Int) -> [Term] {
  is_beyond = all.any(it => meaning.arriving_at(it.arriving, femtometers) > max_magnitude)

  all.map(it => meaning.scaled_term(it.source, it.arriving, femtometers, is_beyond))
}
