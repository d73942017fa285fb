// The figures that the page shows for each row.
import ./budget { Allowance, Budget, Row }
import ./meaning
import ./room { Growth, Room }
import ./totals { Feed }
import ./tree
import ./units { Amount, Id, Nm, picometer }

// How a row's allowance compares with its error and with its room.
pub type Standing =
  | no_allowance
  | within(margin: Nm)
  | over(by: Nm)
  // The row keeps its allowance, but using all of that would take the machine past its limit.
  | beyond_room(by: Nm)
  // The row keeps its allowance, but the machine is over its limit, and no cut here would mend it.
  | no_room(margin: Nm)

// `ceiling` is the error that the row could have with its room used, to the picometer below.
pub data Line {
  key id: Id,
  row: Row,
  team: Text,
  error: Nm,
  room: Room,
  ceiling: Nm?,
  standing: Standing,
}

pub spec fn Line.is_true_of(self, budget: Budget) -> Bool {
  identical(budget.rows.get(@id), some(@row))
    and @error.units == meaning.error(budget, @id).ceil_div(1000)
    and room.is_room(budget, @id, @room)
    and @has_right_ceiling(budget)
    and @has_right_standing(budget)
}

pub spec fn Line.has_right_ceiling(self, budget: Budget) -> Bool {
  change = @room.change() else return @ceiling is none
  grown = @error.units + change.units
  fits = meaning.error_if_scaled(budget, @id, grown * 1000) <= budget.limit.units * 1000

  @ceiling is some(most)
    and most.units == if fits or not meaning.is_holder(@row) { grown } else { grown - 1 }
}

pub spec fn Line.has_right_standing(self, budget: Budget) -> Bool {
  by_ceiling = standing(@error, @row.allowance, @ceiling, meaning.fits(budget))
  if by_ceiling is not :within(_) or not meaning.is_holder(@row) { return @standing == by_ceiling }
  all = meaning.allowance_of(budget, @id) else return false

  if @room is :nothing_to_scale {
    return @standing.is_right_with_no_error(budget, @id, @error, all)
  }

  @standing == if room.fits_scaled(budget, @id, all) { by_ceiling } else { :beyond_room(0.001) }
}

// A group with no error exceeds its room by just the part of its allowance that wouldn't fit.
pub spec fn Standing.is_right_with_no_error(
  self,
  budget: Budget,
  id: Id,
  error: Nm,
  allowance: Amount,
) -> Bool {
  match self {
    :within(margin) => margin == allowance - error and room.fits_using(budget, id, allowance)
    :beyond_room(by) => 0 < by <= allowance and every size: Amount {
      room.fits_using(budget, id, size) == (size <= allowance - by)
    }
    else => false
  }
}

// The machine fits today, and still would if this row used all its allowance.
pub spec fn Line.is_safe_in(self, budget: Budget) -> Bool {
  meaning.fits(budget)
    and if meaning.knows_its_causes(budget) and not meaning.is_holder(@row) {
      meaning.allowance_of(budget, @id) is some(all) and room.fits_resized(budget, @id, all)
    }
    and if meaning.is_holder(@row) {
      meaning.allowance_of(budget, @id) is some(all)
        and if meaning.has_error(budget, @id) {
          room.fits_scaled(budget, @id, all)
        } else {
          room.fits_using(budget, @id, all)
        }
    }
}

// A line for every row, with each group ahead of what's in it.
pub fn lines(budget: Budget) -> List<Line> {
  claim every line in result { line.is_true_of(budget) }
  claim every line in result {
    if line.standing is :within(_) { line.is_safe_in(budget) }
  }

  all = totals.feeds(budget, none)
  spare = units.femtometers(budget.limit) - totals.femtometers_of(budget, none)

  tree.outline(budget, none).map(id => line_for(budget, all, spare, id))
}

fn line_for(budget: Budget, all: [Feed], spare: Int, id: Id) -> Line {
  proved require all == meaning.feeds(budget, none)
  proved require spare == budget.limit.units * 1000 - meaning.error(budget, none)
  claim result.is_true_of(budget)
  claim if result.standing is :within(_) { result.is_safe_in(budget) }

  row = budget.rows[id]
  growth = room.growth_of(budget, all, id)
  figures = Figures {
    error: growth?.own_error() else totals.error_of(budget, id),
    room: room.room_of(budget, id, growth),
    allowance: row.allowance,
    spare,
  }

  proof if meaning.knows_its_causes(budget) and row.kind is :contribution(own) {
    room.fits_within_room(budget, id, own.size, figures.room, row.allowance.amount() else own.size)
  }

  prove every size: Int {
    if growth is some(it) {
      it.error_if_scaled(size) == meaning.error_if_scaled(budget, id, size)
    }
  } by {
    if growth is some(it) { room.scaled_as_meant(budget, id, it, size) }
  }

  (ceiling, judged) = match growth {
    some(_) if not row.can_hold_rows() => judge_contribution(figures)
    some(scalable) => judge_group(figures, scalable, budget.limit)
    none => (none, judge_group_with_no_error(figures, budget, id))
  }

  Line {
    id,
    row,
    team: tree.team_of(budget, id),
    error: figures.error,
    room: figures.room,
    ceiling,
    standing: judged,
  }
}

// What a row is judged on. `spare` is the femtometers that the machine has left.
data Figures { error: Nm, room: Room, allowance: Allowance, spare: Int }

fn Figures.machine_fits(self) -> Bool { @spare >= 0 }

fn Figures.error_plus_room(self) -> Nm? { @room.change().map(change => @error + change) }

fn Figures.standing_under(self, ceiling: Nm?) -> Standing {
  standing(@error, @allowance, ceiling, @machine_fits())
}

// A contribution's error is exact, and every size from there to its ceiling fits.
fn judge_contribution(figures: Figures) -> (Nm?, Standing) {
  ceiling = figures.error_plus_room()

  (ceiling, figures.standing_under(ceiling))
}

// A group's figures are rounded, so its ceiling and its allowance are each tried, by scaling it.
fn judge_group(figures: Figures, growth: Growth, limit: Nm) -> (Nm?, Standing) {
  // Its error was rounded up, so adding its room can overshoot by a picometer.
  ceiling = figures.error_plus_room()
    .map(size => if growth.fits_scaled(size, limit) { size } else { size - picometer })

  // Each kind of error in it is cut separately, so an allowance under the ceiling may still not
  // fit. The group is then held to a picometer less than that allowance.
  if figures.machine_fits()
      and figures.allowance.amount() is some(all)
      and figures.error <= all <= (ceiling else all)
      and not growth.fits_scaled(all, limit) {
    return (ceiling, figures.standing_under(all - picometer))
  }

  (ceiling, figures.standing_under(ceiling))
}

// A group with no error has no room or ceiling to show. Its allowance still has to fit, as it would
// if a draft set it aside.
fn judge_group_with_no_error(figures: Figures, budget: Budget, id: Id) -> Standing {
  proved require figures.spare == budget.limit.units * 1000 - meaning.error(budget, none)

  if not figures.machine_fits() { return figures.standing_under(none) }

  figures.standing_under(room.most_to_set_aside(budget, id, figures.spare))
}

pub fn standing(error: Nm, allowance: Allowance, ceiling: Nm?, machine_fits: Bool) -> Standing {
  claim (result is :over(_)) == (allowance.amount() is some(most) and error > most)
  claim if result is :within(margin) and ceiling is some(most) { error <= error + margin <= most }

  all = allowance.amount() else return :no_allowance
  margin = all - error
  if margin < 0 { return :over(-margin) }
  if ceiling is some(most) and all > most { return :beyond_room(all - most) }

  if machine_fits { :within(margin) } else { :no_room(margin) }
}

pub fn Standing.needs_attention(self) -> Bool { self is :over(_) | :beyond_room(_) }

// The furthest that a drawing of the row has to reach. It's never zero.
pub fn Line.extent(self) -> Nm {
  max(max(@error, @ceiling else 0), max(@row.allowance.amount() else 0, 0.001))
}
