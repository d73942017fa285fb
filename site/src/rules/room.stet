// A row's room is how far its own error can grow, while every other row stays as it is, before the
// machine passes its limit. A group grows by scaling everything in it alike.
import ./budget { Budget }
import ./combining { Tally, Term }
import ./corrections
import ./search
import ./totals { Feed }
import ./units { Id, Nm }

pub type Room =
  // The machine fits, and would if the row grew by this much.
  | spare(Nm)
  // The machine would fit even if a contribution here reached the largest size there is.
  | ample
  // The machine is over its limit, and would fit if the row shrank by this much.
  | excess(Nm)
  // The machine is over its limit, and would fit if the row grew, by at most this, to cancel
  // others.
  | counterweight(Nm)
  // The machine is over its limit, whatever this row alone does.
  | out_of_reach
  // The group hands up no error, so there's nothing to scale.
  | nothing_to_scale

// How the machine's error depends on one row. Both `own` and `basis` are in femtometers.
pub type Growth {
  others: Tally,
  causes: List<Id>,
  inside: List<Feed>,
  own: Int,
  // The row's error when `inside` isn't scaled. That's `own`, unless the row is zero.
  basis: Int,
}

// `all` is every contribution as the whole machine sees it. Gives none if there's nothing to scale.
pub fn growth_of(budget: Budget, all: [Feed], id: Id) -> Growth? {
  members = totals.feeds(budget, id)
  causes = budget.causes.keys()
  own = combining.tally(members.map(it => it.term()), causes).error()
  if own == 0 and budget.rows[id].can_hold_rows() { return none }

  ids = Set.of(members.map(it => it.id))
  others = combining.tally(all.filter(it => not ids.has(it.id)).map(it => it.term()), causes)
  inside = all.filter(it => ids.has(it.id))
  if own > 0 { return Growth { others, causes, inside, own, basis: own } }

  // A contribution of zero can't be scaled, so one of a picometer stands in for it.
  Growth { others, causes, inside: inside.map(it => Feed { ..it, size: 0.001 }), own, basis: 1000 }
}

// The machine's error in femtometers, if the row's error changed by this many picometers.
pub fn Growth.error_after(self, change: Int) -> Int { @tally_after(change).error() }

fn Growth.tally_after(self, change: Int) -> Tally {
  grown = max(@own + change * 1000, 0)
  terms = @inside.map(it => {
    arriving = i128(units.femtometers(it.size)) * it.remainder
    Term { source: it.source, size: Int(arriving * grown / @basis / corrections.untouched) }
  })

  @others.plus(combining.tally(terms, @causes))
}

// The change in picometers that takes the row to nothing.
pub fn Growth.least_change(self) -> Int { -@own.ceil_div(1000) }

// The change that takes the row's largest contribution to the largest size there is.
pub fn Growth.greatest_change(self) -> Int {
  largest = @inside.map(it => it.size.units).max() else panic("a row that has an error has a feed")

  (Int(i128(units.max_picometers) * @basis / largest) - @own) / 1000
}

pub fn Growth.room(self, limit: Nm) -> Room {
  most = units.femtometers(limit)
  change = search.largest_fitting(
    @least_change(),
    @greatest_change(),
    0,
    most,
    it => @tally_after(it),
  ) else return :out_of_reach

  if change < 0 { return :excess(Nm.units(-change)) }
  if @error_after(0) > most { return :counterweight(Nm.units(change)) }

  if change == @greatest_change() { :ample } else { :spare(Nm.units(change)) }
}

pub fn room_of(budget: Budget, all: [Feed], id: Id) -> Room {
  growth_of(budget, all, id)?.room(budget.limit) else :nothing_to_scale
}

// The largest change in the row's error at which the machine fits, where there is one.
pub fn Room.change(self) -> Nm? {
  match self {
    :spare(more) | :counterweight(more) => more
    :excess(less) => -less
    :ample | :out_of_reach | :nothing_to_scale => none
  }
}
