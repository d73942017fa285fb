// Works out what the machine's error would be with one row at another size, and so finds its room.
part of room

// In femtometers. A group can hand up no more than a whole budget of the largest contributions.
const largest_contribution = units.max_picometers * units.femtometers_per_picometer
const largest_group = editing.max_rows * largest_contribution

// How the machine's error depends on one row, whose error today is `own` femtometers.
pub type Growth {
  others: Tally,
  causes: List<Id>,
  own: Int,
  today: List<Term>,
  rates: List<Rate>,
  // The largest error that the row is scaled to.
  largest: Int,
  other_terms: ProofOnly<List<Term>>,
}
  claim meaning.is_tally(@others, :signed, @other_terms, @causes)

pub spec fn Growth.grown(self, change: Int) -> Int { @scaled(max(@own + change * 1000, 0)) }

pub spec fn Growth.scaled(self, own: Int) -> Int {
  inside = if own == @own { @today[..] } else { scaling.scaled_terms(@rates, own) }

  meaning.combined(:signed, @other_terms + inside, @causes)
}

pub spec fn Growth.describes(self, budget: Budget, id: Id) -> Bool {
  budget.rows.has(id)
    and @causes == budget.causes.keys()
    and @other_terms == terms_outside(budget, id)
    and @own == meaning.error(budget, id)
    and @today == feeds_inside(budget, id).map(it => meaning.term(it, it.size))
    and scaling.are_rates(@rates, budget, id)
    and @largest == if is_holder(budget.rows[id]) { largest_group } else { largest_contribution }
}

pub spec fn is_growth_of(budget: Budget, id: Id, found: read Growth?) -> Bool {
  require budget.rows.has(id)

  (found is none) == (is_holder(budget.rows[id]) and not meaning.has_error(budget, id))
    and if found is some(growth) { growth.describes(budget, id) }
}

pub spec fn Growth.has_room(self, room: Room, most: Int) -> Bool {
  if (room is :ample) != (@grown(0) <= most and @scaled(largest_contribution) <= most) {
    return false
  }

  match room {
    :spare(more) => 0 <= more.units <= @greatest_change()
      and @grown(0) <= most
      and @grown(more.units) <= most
      and (more.units == @greatest_change() or @grown(more.units + 1) > most)
    :ample => true
    :excess(less) => less > 0
      and -less.units >= @least_change()
      and @grown(0) > most
      and @grown(-less.units) <= most < @grown(1 - less.units)
    :counterweight(more) => more > 0
      and more.units <= @greatest_change()
      and @grown(more.units) <= most < @grown(0)
      and (more.units == @greatest_change() or @grown(more.units + 1) > most)
    :out_of_reach => @grown(0) > most
    :nothing_to_scale => false
  }
}

// `all` is every contribution as the whole machine sees it. Gives none if there's nothing to scale.
pub fn growth_of(budget: Budget, all: [Feed], id: Id) -> Growth? {
  require budget.rows.has(id)
  proved require all == meaning.feeds(budget, none)
  claim is_growth_of(budget, id, result)

  members = totals.feeds(budget, id)
  causes = budget.causes.keys()
  own_terms = members.map(it => it.term())
  prove own_terms == meaning.terms(budget, id)
  own = allowances.error_with(:signed, own_terms, causes)
  rates = try scaling.rates(budget, id, members, own)

  ids = Set.of(members.map(it => it.id))
  prove every it in all { ids.has(it.id) == meaning.is_within(budget, it.id, id) }
  outside = all.filter(it => not ids.has(it.id)).map(it => it.term())
  prove outside == terms_outside(budget, id)
  inside = all.filter(it => ids.has(it.id))
  prove inside == feeds_inside(budget, id)

  Growth {
    others: combining.tally(outside, causes),
    causes,
    own,
    today: inside.map(it => it.term()),
    rates,
    largest: if budget.rows[id].can_hold_rows() { largest_group } else { largest_contribution },
    other_terms: proof_only(outside),
  }
}

// The machine's error in femtometers, if the row's error changed by this many picometers.
pub fn Growth.error_after(self, change: Int) -> Int {
  claim result == @grown(change)

  @tally_after(change).error()
}

// Whether the machine would fit with the row's error at this size.
pub fn Growth.fits_at(self, size: Nm, limit: Nm) -> Bool {
  require size >= 0
  claim result == (@scaled(size.units * 1000) <= limit.units * 1000)

  @tally_at(units.femtometers(size)).error() <= units.femtometers(limit)
}

fn Growth.tally_after(self, change: Int) -> Tally {
  claim result.error() == @grown(change)

  @tally_at(max(@own + change * 1000, 0))
}

fn Growth.tally_at(self, own: Int) -> Tally {
  require own >= 0
  claim result.error() == @scaled(own)

  terms = if own == @own { copy @today } else { scaling.terms_at(@rates, own) }
  inside = combining.tally(terms, @causes)
  total = @others.plus(inside)
  proof tallies_add(@others, inside, total, @other_terms, terms, @causes)

  total
}

// The change in picometers that takes the row to nothing.
pub fn Growth.least_change(self) -> Int { -@own.ceil_div(1000) }

pub fn Growth.greatest_change(self) -> Int { (@largest - @own) / 1000 }

pub fn Growth.room(self, limit: Nm) -> Room {
  claim @has_room(result, limit.units * 1000)

  most = units.femtometers(limit)
  fits_today = @error_after(0) <= most
  if fits_today and @fits_at(10_000, limit) { return :ample }

  change = search.largest_fitting(
    @least_change(),
    @greatest_change(),
    0,
    most,
    it => @tally_after(it),
  ) else return :out_of_reach

  if change < 0 { return :excess(Nm.units(-change)) }

  if fits_today { :spare(Nm.units(change)) } else { :counterweight(Nm.units(change)) }
}
