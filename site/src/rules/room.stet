// A row's room is how far its own error can grow, while every other row stays as it is, before the
// machine passes its limit. A group grows by scaling everything in it alike.
import ./allowances
import ./budget { Budget, Row }
import ./combining { Tally, Term }
import ./editing
import ./meaning { error_if_grown, feeds_inside, is_holder, terms_outside }
import ./proofs/resizing
import ./proofs/sums
import ./scaling { Rate }
import ./search
import ./totals { Feed }
import ./units { Amount, Id, Nm }

part growth
part proofs/room

pub type Room =
  // The machine fits, and would if the row grew by this much.
  | spare(Nm)
  // The machine fits, and would if the row's own error were 10,000 nm, the largest allowance.
  | ample
  // The machine is over its limit, and would fit if the row shrank by this much.
  | excess(Nm)
  // The machine is over its limit, and would fit if the row grew, by at most this, to cancel
  // others.
  | counterweight(Nm)
  // The machine is over its limit, whatever this row alone does.
  | out_of_reach
  // The group hands up no error, so there's nothing to scale.
  | nothing_to_scale

// What each answer promises. That nothing would help a row that's out of reach isn't among these.
pub spec fn is_room(budget: Budget, id: Id, room: Room) -> Bool {
  row = budget.rows.get(id) else return false

  is_room_by_scaling(budget, id, room)
    and if meaning.knows_its_causes(budget) and row.kind is :contribution(own) {
      is_room_of_contribution(budget, id, own.size, room)
    }
}

// A row can use all of its room, and not a picometer more, unless it has to grow or would then be
// larger than such a row can be.
pub spec fn is_room_by_scaling(budget: Budget, id: Id, room: Room) -> Bool {
  require budget.rows.has(id)

  most = budget.limit.units * 1000
  if is_holder(budget.rows[id]) and not meaning.has_error(budget, id) {
    return room is :nothing_to_scale
  }

  fits_today = meaning.error(budget, none) <= most
  if (room is :ample) != (fits_today and fits_scaled(budget, id, 10_000)) { return false }

  match room {
    :spare(more) => fits_today and more >= 0 and is_last_to_fit(budget, id, more.units)
    :excess(less) => not fits_today and less > 0 and is_last_to_fit(budget, id, -less.units)
    :counterweight(more) =>
      not fits_today and more > 0 and error_if_grown(budget, id, more.units) <= most
    :ample => true
    :out_of_reach => not fits_today
    :nothing_to_scale => false
  }
}

pub spec fn is_last_to_fit(budget: Budget, id: Id, picometers: Int) -> Bool {
  require budget.rows.has(id)

  most = budget.limit.units * 1000
  is_largest = meaning.error(budget, id) + (picometers + 1) * 1000 > largest_error(budget.rows[id])

  error_if_grown(budget, id, picometers) <= most
    and (error_if_grown(budget, id, picometers + 1) > most or (picometers >= 0 and is_largest))
}

// The most femtometers that a row can hand up. A contribution can be 10,000 nm, and a group no more
// than a full budget's 300 of those. This uses none of the code's constants, so that it checks
// them.
pub spec fn largest_error(row: Row) -> Int {
  nanometers = if is_holder(row) { 300 * 10_000 } else { 10_000 }

  nanometers * 1_000_000
}

// For a contribution, even one of zero, the room settles whether each larger size fits.
pub spec fn is_room_of_contribution(budget: Budget, id: Id, today: Amount, room: Room) -> Bool {
  match room {
    :spare(more) => more >= 0 and fits_only_between(budget, id, today, today + more)
    :ample => fits_only_between(budget, id, today, 10_000)
    :excess(less) => less > 0 and fits_only_between(budget, id, today - less, today - less)
    :counterweight(more) => more > 0
      and not fits_resized(budget, id, today)
      and fits_only_between(budget, id, today + more, today + more)
    :out_of_reach => not fits_resized(budget, id, today)
    :nothing_to_scale => false
  }
}

// Every size from `low` to `high` fits, and none above those does.
pub spec fn fits_only_between(budget: Budget, id: Id, low: Nm, high: Nm) -> Bool {
  0 <= low <= high <= 10_000 and every size: Amount {
    if size >= low { fits_resized(budget, id, size) == (size <= high) }
  }
}

// Whether the machine would fit with a contribution entered at this size.
pub spec fn fits_resized(budget: Budget, id: Id, size: Amount) -> Bool {
  meaning.error_if_resized(budget, id, size) <= budget.limit.units * 1000
}

// The same with any row scaled until its own error is this size.
pub spec fn fits_scaled(budget: Budget, id: Id, size: Amount) -> Bool {
  meaning.error_if_scaled(budget, id, size.units * 1000) <= budget.limit.units * 1000
}

// The same with this much set aside for a group, and used.
pub spec fn fits_using(budget: Budget, group: Id, size: Amount) -> Bool {
  meaning.error_if_used(budget, group, size) <= budget.limit.units * 1000
}

// `found` is what `growth_of` gave for the row.
pub fn room_of(budget: Budget, id: Id, found: read Growth?) -> Room {
  proved require budget.rows.has(id) and is_growth_of(budget, id, found)
  claim is_room(budget, id, result)

  growth = found else return :nothing_to_scale
  room = growth.room(budget.limit)
  proof scaled_row_has_room(budget, id, growth, room)
  proof if meaning.knows_its_causes(budget) and budget.rows[id].kind is :contribution(own) {
    contribution_has_room(budget, id, own.size, growth, room)
  }

  room
}

// The most that could be set aside for a group, in a machine that has `spare` femtometers left.
pub fn most_to_set_aside(budget: Budget, group: Id, spare: Int) -> Amount {
  proved require spare >= 0 and spare == budget.limit.units * 1000 - meaning.error(budget, none)
  claim every size: Amount { fits_using(budget, group, size) == (size <= result) } by {
    using_adds_directly(budget, group, size)
  }

  beside = totals.feed_beside(budget, group, 0, none) else panic("every group is in the machine")
  if beside.remainder == 0 { return 10_000 }

  // What arrives is cut to whole femtometers, so it only has to stay short of the next one.
  Nm.units(min(((spare + 1) * 1_000_000 - 1) / beside.remainder, units.max_picometers))
}

// The largest change in the row's error at which the machine fits, where there is one.
pub fn Room.change(self) -> Nm? {
  match self {
    :spare(more) | :counterweight(more) => more
    :excess(less) => -less
    :ample | :out_of_reach | :nothing_to_scale => none
  }
}
