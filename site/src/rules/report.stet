// The figures that the page shows for each row.
import ./budget { Allowance, Budget, Row }
import ./meaning
import ./room { Growth, Room }
import ./totals { Feed }
import ./tree
import ./units { Amount, Id, Nm }

// How a row's allowance compares with its error and with its room.
pub type Standing =
  | no_allowance
  | within(margin: Nm)
  | over(by: Nm)
  // The row keeps its allowance, but using all of that would take the machine past its limit.
  | beyond_room(by: Nm)
  // The row keeps its allowance, but the machine is over its limit, and no cut here would mend it.
  | no_room(margin: Nm)

// `ceiling` is the error that the row could have with its room used, to the picometer below.
pub data Line {
  key id: Id,
  row: Row,
  team: Text,
  error: Nm,
  room: Room,
  ceiling: Nm?,
  standing: Standing,
}

pub spec fn Line.is_true_of(self, budget: Budget) -> Bool {
  identical(budget.rows.get(@id), some(@row))
    and @error.units == meaning.error(budget, @id).ceil_div(1000)
    and room.is_room(budget, @id, @room)
    and @has_right_ceiling(budget)
    and @has_right_standing(budget)
}

pub spec fn Line.has_right_ceiling(self, budget: Budget) -> Bool {
  change = @room.change() else return @ceiling is none
  grown = @error.units + change.units
  fits = meaning.error_if_scaled(budget, @id, grown * 1000) <= budget.limit.units * 1000

  @ceiling is some(most)
    and most.units == if fits or not meaning.is_holder(@row) { grown } else { grown - 1 }
}

pub spec fn Line.has_right_standing(self, budget: Budget) -> Bool {
  by_ceiling = standing(@error, @row.allowance, @ceiling, meaning.fits(budget))
  if by_ceiling is not :within(_) or not meaning.is_holder(@row) { return @standing == by_ceiling }
  all = meaning.allowance_of(budget, @id) else return false

  if @room is :nothing_to_scale {
    return @standing.is_right_with_no_error(budget, @id, @error, all)
  }

  @standing == if room.fits_scaled(budget, @id, all) { by_ceiling } else { :beyond_room(0.001) }
}

// A group with no error exceeds its room by just the part of its allowance that wouldn't fit.
pub spec fn Standing.is_right_with_no_error(
  self,
  budget: Budget,
  id: Id,
  error: Nm,
  allowance: Amount,
) -> Bool {
  match self {
    :within(margin) => margin == allowance - error and room.fits_using(budget, id, allowance)
    :beyond_room(by) => 0 < by <= allowance and every size: Amount {
      room.fits_using(budget, id, size) == (size <= allowance - by)
    }
    else => false
  }
}

// The machine fits today, and still would if this row used all its allowance.
pub spec fn Line.is_safe_in(self, budget: Budget) -> Bool {
  meaning.fits(budget)
    and if meaning.knows_its_causes(budget) and not meaning.is_holder(@row) {
      meaning.allowance_of(budget, @id) is some(all) and room.fits_at(budget, @id, all)
    }
    and if meaning.is_holder(@row) {
      meaning.allowance_of(budget, @id) is some(all)
        and if meaning.has_error(budget, @id) {
          room.fits_scaled(budget, @id, all)
        } else {
          room.fits_using(budget, @id, all)
        }
    }
}

// A line for every row, with each group ahead of what's in it.
pub fn lines(budget: Budget) -> List<Line> {
  claim every line in result { line.is_true_of(budget) }
  claim every line in result {
    if line.standing is :within(_) { line.is_safe_in(budget) }
  }

  all = totals.feeds(budget, none)
  spare = units.femtometers(budget.limit) - totals.femtometers_of(budget, none)

  tree.outline(budget, none).map(id => line_for(budget, all, spare, id))
}

// `spare` is the femtometers that the machine has left.
fn line_for(budget: Budget, all: [Feed], spare: Int, id: Id) -> Line {
  proved require all == meaning.feeds(budget, none)
  proved require spare == budget.limit.units * 1000 - meaning.error(budget, none)
  claim result.is_true_of(budget)
  claim if result.standing is :within(_) { result.is_safe_in(budget) }

  row = budget.rows[id]
  error = totals.error_of(budget, id)
  growth = room.growth_of(budget, all, id)
  reach = room.room_of(budget, id, growth)
  proof if meaning.knows_its_causes(budget) and row.kind is :contribution(own) {
    room.fits_within_room(budget, id, own.size, reach, row.allowance.amount() else own.size)
  }

  // A group's error was rounded up, so adding its room can overshoot by a picometer.
  grown = reach.change().map(change => error + change)
  ceiling =
    grown.map(size => if overshoots(budget, id, growth, size) { size - 0.001 } else { size })

  // A group with no error shows no room, but its allowance still has to fit.
  most: Nm? = if growth is none and spare >= 0 {
    room.most_to_set_aside(budget, id, spare)
  } else {
    ceiling
  }

  // Each kind of error in a group is cut separately, so a size just under its ceiling may not fit.
  var judged = standing(error, row.allowance, most, spare >= 0)
  if judged is :within(margin) and overshoots(budget, id, growth, error + margin) {
    judged = :beyond_room(0.001)
  }

  Line { id, row, team: tree.team_of(budget, id), error, room: reach, ceiling, standing: judged }
}

// Whether the row is a group which, scaled to this size, would take the machine past its limit.
fn overshoots(budget: Budget, id: Id, found: read Growth?, size: Nm) -> Bool {
  proved require budget.rows.has(id) and room.is_growth_of(budget, id, found)
  claim result
    == (meaning.is_holder(budget.rows[id])
      and found is not none
      and meaning.error_if_scaled(budget, id, size.units * 1000) > budget.limit.units * 1000)

  growth = found else return false
  proof room.scaled_as_meant(budget, id, growth, size.units * 1000)

  budget.rows[id].can_hold_rows() and not growth.fits_at(size, budget.limit)
}

pub fn standing(error: Nm, allowance: Allowance, ceiling: Nm?, machine_fits: Bool) -> Standing {
  claim (result is :over(_)) == (allowance.amount() is some(most) and error > most)
  claim if result is :within(margin) and ceiling is some(most) { error <= error + margin <= most }

  all = allowance.amount() else return :no_allowance
  margin = all - error
  if margin < 0 { return :over(-margin) }
  if ceiling is some(most) and all > most { return :beyond_room(all - most) }

  if machine_fits { :within(margin) } else { :no_room(margin) }
}

pub fn Standing.needs_attention(self) -> Bool { self is :over(_) | :beyond_room(_) }

// The furthest that a drawing of the row has to reach. It's never zero.
pub fn Line.extent(self) -> Nm {
  max(max(@error, @ceiling else 0), max(@row.allowance.amount() else 0, 0.001))
}
