// Works out what the machine's error would be with one row at another size, and so finds its room.
//
// As in meaning.stet, a row is "grown" by a change in its own error, and "scaled" to a new one.
part of room

// A row's room is ample if the machine would fit with the row's error at this.
const largest_allowance: Amount = 10_000

// In femtometers. A group can hand up no more than a whole budget of the largest contributions.
const largest_contribution = units.max_picometers * units.femtometers_per_picometer
const largest_group = editing.max_rows * largest_contribution

// How the machine's error depends on one row.
pub type Growth {
  others: Tally,
  causes: List<Id>,
  // The row's error today, and the largest that it's scaled to, in femtometers.
  own: Int,
  largest: Int,
  today: List<Term>,
  rates: List<Rate>,
  other_terms: ProofOnly<List<Term>>,
}
  claim meaning.is_tally(@others, :signed, @other_terms, @causes)

// The machine's error in femtometers, if the row's own error changed by this much.
pub spec fn Growth.error_if_grown(self, picometers: Int) -> Int {
  @error_if_scaled(max(@own + picometers * 1000, 0))
}

// The same if its own error were this much.
pub spec fn Growth.error_if_scaled(self, femtometers: Int) -> Int {
  inside = if femtometers == @own { @today[..] } else { scaling.scaled_terms(@rates, femtometers) }

  meaning.combined(:signed, @other_terms + inside, @causes)
}

pub spec fn Growth.describes(self, budget: Budget, id: Id) -> Bool {
  budget.rows.has(id)
    and @causes == budget.causes.keys()
    and @other_terms == terms_outside(budget, id)
    and @own == meaning.error(budget, id)
    and @today == feeds_inside(budget, id).map(it => meaning.term(it, it.size))
    and scaling.are_rates(@rates, budget, id)
    and @largest == if is_holder(budget.rows[id]) { largest_group } else { largest_contribution }
}

pub spec fn is_growth_of(budget: Budget, id: Id, found: read Growth?) -> Bool {
  require budget.rows.has(id)

  (found is none) == (is_holder(budget.rows[id]) and not meaning.has_error(budget, id))
    and if found is some(growth) { growth.describes(budget, id) }
}

// What each answer promises, for a limit of `most` femtometers.
pub spec fn Growth.has_room(self, room: Room, most: Int) -> Bool {
  fits_today = @error_if_grown(0) <= most
  if (room is :ample) != (fits_today and @error_if_scaled(largest_allowance.units * 1000) <= most) {
    return false
  }

  match room {
    :spare(more) => 0 <= more <= @greatest_change()
      and fits_today
      and @error_if_grown(more.units) <= most
      and (more == @greatest_change() or @error_if_grown(more.units + 1) > most)
    :ample => true
    :excess(less) => less > 0
      and -less >= @least_change()
      and not fits_today
      and @error_if_grown(-less.units) <= most < @error_if_grown(1 - less.units)
    :counterweight(more) => 0 < more <= @greatest_change()
      and not fits_today
      and @error_if_grown(more.units) <= most
      and (more == @greatest_change() or @error_if_grown(more.units + 1) > most)
    :out_of_reach => not fits_today
    :nothing_to_scale => false
  }
}

// `all` is every contribution as the whole machine sees it. Gives none if there's nothing to scale.
pub fn growth_of(budget: Budget, all: [Feed], id: Id) -> Growth? {
  require budget.rows.has(id)
  proved require all == meaning.feeds(budget, none)
  claim is_growth_of(budget, id, result)

  members = totals.feeds(budget, id)
  causes = budget.causes.keys()
  own_terms = members.map(it => it.term())
  prove own_terms == meaning.terms(budget, id)
  own = allowances.error_with(:signed, own_terms, causes)
  rates = try scaling.rates(budget, id, members, own)

  ids = Set.of(members.map(it => it.id))
  prove every it in all { ids.has(it.id) == meaning.is_within(budget, it.id, id) }
  outside = all.filter(it => not ids.has(it.id)).map(it => it.term())
  prove outside == terms_outside(budget, id)
  inside = all.filter(it => ids.has(it.id))
  prove inside == feeds_inside(budget, id)

  Growth {
    others: combining.tally(outside, causes),
    causes,
    own,
    largest: if budget.rows[id].can_hold_rows() { largest_group } else { largest_contribution },
    today: inside.map(it => it.term()),
    rates,
    other_terms: proof_only(outside),
  }
}

// The machine's error, if the row's own changed by this much.
pub fn Growth.femtometers_if_grown(self, change: Nm) -> Int {
  claim result == @error_if_grown(change.units)

  @tally_if_grown(change).error()
}

// Whether the machine would fit with the row's error at this size.
pub fn Growth.fits_scaled(self, size: Nm, limit: Nm) -> Bool {
  require size >= 0
  claim result == (@error_if_scaled(size.units * 1000) <= limit.units * 1000)

  @tally_if_scaled(units.femtometers(size)).error() <= units.femtometers(limit)
}

fn Growth.tally_if_grown(self, change: Nm) -> Tally {
  claim result.error() == @error_if_grown(change.units)

  @tally_if_scaled(max(@own + units.femtometers(change), 0))
}

// A group's error isn't a whole number of picometers, so this can't take an Nm.
fn Growth.tally_if_scaled(self, femtometers: Int) -> Tally {
  require femtometers >= 0
  claim result.error() == @error_if_scaled(femtometers)

  terms = if femtometers == @own { copy @today } else { scaling.terms_at(@rates, femtometers) }
  inside = combining.tally(terms, @causes)
  total = @others.plus(inside)
  proof tallies_add(@others, inside, total, @other_terms, terms, @causes)

  total
}

// The row's error today.
pub fn Growth.own_error(self) -> Nm { units.rounded_up(@own) }

// The change that takes the row to nothing.
pub fn Growth.least_change(self) -> Nm { -@own_error() }

pub fn Growth.greatest_change(self) -> Nm {
  Nm.units((@largest - @own) / units.femtometers_per_picometer)
}

pub fn Growth.room(self, limit: Nm) -> Room {
  claim @has_room(result, limit.units * 1000)

  most = units.femtometers(limit)
  fits_today = @femtometers_if_grown(0) <= most
  if fits_today and @fits_scaled(largest_allowance, limit) { return :ample }

  picometers = search.largest_fitting(
    @least_change().units,
    @greatest_change().units,
    0,
    most,
    it => @tally_if_grown(Nm.units(it)),
  ) else return :out_of_reach

  change = Nm.units(picometers)
  if change < 0 { return :excess(-change) }

  if fits_today { :spare(change) } else { :counterweight(change) }
}
