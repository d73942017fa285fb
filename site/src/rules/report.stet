// The figures that the page shows for each row.
import ./budget { Allowance, Budget, Row }
import ./corrections { Target }
import ./meaning
import ./room { Room }
import ./totals { Feed }
import ./units { Amount, Id, Nm }

// How a row's allowance compares with its error and with its room.
pub type Standing =
  | no_allowance
  | within(margin: Nm)
  | over(by: Nm)
  // The row keeps its allowance, but using all of that would take the machine past its limit.
  | beyond_room(by: Nm)
  // The row keeps its allowance, but the machine is over its limit, and no cut here would mend it.
  | no_room(margin: Nm)

pub data Line { key id: Id, row: Row, team: Text, error: Nm, room: Room, standing: Standing }

pub spec fn Line.is_true_of(self, budget: Budget) -> Bool {
  identical(budget.rows.get(@id), some(@row))
    and @error.units == meaning.error(budget, @id).ceil_div(1000)
    and room.is_room(budget, @id, @room)
    and if @room is :nothing_to_scale
        and meaning.fits(budget)
        and meaning.allowance_of(budget, @id) is some(all) {
          @standing.is_right_with_no_error(budget, @id, all)
        } else {
          @standing == standing(@error, @row.allowance, @room, meaning.fits(budget))
        }
}

// A group with no error exceeds its room by just the part of its allowance that wouldn't fit.
pub spec fn Standing.is_right_with_no_error(
  self,
  budget: Budget,
  id: Id,
  allowance: Amount,
) -> Bool {
  match self {
    :within(margin) => margin == allowance and room.fits_using(budget, id, allowance)
    :beyond_room(by) => 0 < by <= allowance and every size: Amount {
      room.fits_using(budget, id, size) == (size <= allowance - by)
    }
    else => false
  }
}

// The machine fits today, and still would if this row used all its allowance.
pub spec fn Line.is_safe_in(self, budget: Budget) -> Bool {
  meaning.fits(budget)
    and if meaning.knows_its_causes(budget) and not meaning.is_holder(@row) {
      meaning.allowance_of(budget, @id) is some(all) and room.fits_at(budget, @id, all)
    }
    and if meaning.is_holder(@row) {
      meaning.allowance_of(budget, @id) is some(all)
        and if meaning.has_error(budget, @id) {
          room.fits_scaled(budget, @id, all)
        } else {
          room.fits_using(budget, @id, all)
        }
    }
}

// A line for every row, with each group ahead of what's in it.
pub fn lines(budget: Budget) -> List<Line> {
  claim every line in result { line.is_true_of(budget) }
  claim every line in result {
    if line.standing is :within(_) { line.is_safe_in(budget) }
  }

  all = totals.feeds(budget, none)
  spare = units.femtometers(budget.limit) - totals.femtometers_of(budget, none)

  outline(budget, none).map(id => line_for(budget, all, spare, id))
}

// `spare` is the femtometers that the machine has left.
fn line_for(budget: Budget, all: [Feed], spare: Int, id: Id) -> Line {
  proved require all == meaning.feeds(budget, none)
  proved require spare == budget.limit.units * 1000 - meaning.error(budget, none)
  claim result.is_true_of(budget)
  claim if result.standing is :within(_) { result.is_safe_in(budget) }

  row = budget.rows[id]
  error = totals.error_of(budget, id)
  reach = room.room_of(budget, all, id)
  proof if meaning.knows_its_causes(budget) and row.kind is :contribution(own) {
    room.fits_within_room(budget, id, own.size, reach, row.allowance.amount() else own.size)
  }

  // A group with no error shows no room, but its allowance still has to fit.
  usable: Room = if reach is :nothing_to_scale and spare >= 0 {
    :spare(room.most_to_set_aside(budget, id, spare))
  } else {
    reach
  }

  Line {
    id,
    row,
    team: team_of(budget, id),
    error,
    room: reach,
    standing: standing(error, row.allowance, usable, spare >= 0),
  }
}

// The rows inside `parent` at any depth, in reading order.
pub fn outline(budget: Budget, parent: Id?) -> List<Id> {
  children = budget.order.filter(id => budget.rows[id].parent == parent)

  children.flat_map(id => [id] + outline(budget, id))
}

// The nearest team that's named, on the row or above it. It's empty if there's none.
pub fn team_of(budget: Budget, id: Id) -> Text {
  teams = ([id] + budget.groups_above(id)).map(it => budget.rows[it].team)

  teams.first_where(team => not team.is_empty()) else ""
}

// Each team that a row names, once, in the order in which they're first met.
pub fn team_names(budget: Budget) -> List<Text> {
  var names = List<Text>()
  for id in outline(budget, none) {
    team = budget.rows[id].team
    if not team.is_empty() and not names.has(team) { names.push(team) }
  }

  names
}

// The groups that a row could move into.
pub fn homes_for(budget: Budget, id: Id) -> List<Id> {
  outline(budget, none)
    .filter(it => budget.rows[it].can_hold_rows() and not budget.is_within(it, id))
}

// What a stage could aim at: each kind of error, and then each contribution beneath it.
pub fn targets_for(budget: Budget, stage: Id) -> List<Target> {
  kinds = budget.sources(:plus).map(corrections.target_for)
  beneath = outline(budget, stage).filter(id => not budget.rows[id].can_hold_rows())

  kinds + beneath.map(id => Target.contribution(id))
}

pub fn standing(error: Nm, allowance: Allowance, room: Room, machine_fits: Bool) -> Standing {
  claim (result is :over(_)) == (allowance.amount() is some(most) and error > most)
  claim if result is :within(margin) and room.change() is some(change) { 0 <= margin <= change }

  margin = (allowance.amount() else return :no_allowance) - error
  if margin < 0 { return :over(-margin) }
  if room.change() is some(change) and margin > change { return :beyond_room(margin - change) }

  if machine_fits { :within(margin) } else { :no_room(margin) }
}

pub fn Standing.needs_attention(self) -> Bool { self is :over(_) | :beyond_room(_) }

// The largest error that the row could have while the machine fits.
pub fn Line.ceiling(self) -> Nm? { @error + try @room.change() }

// The furthest that a drawing of the row has to reach. It's never zero.
pub fn Line.extent(self) -> Nm {
  max(max(@error, @ceiling() else 0), max(@row.allowance.amount() else 0, 0.001))
}
