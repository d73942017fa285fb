// Finds how far something can be scaled before an error passes its limit.
//
// An error isn't always smaller when a part of it is, since that part may be canceling another. But
// as a part is scaled, the error falls and then rises just once, so what fits is a single range.
import ./combining { Tally }

// The top of the range that fits, or none if nothing from `low` to `high` does. `guess` is tried
// first.
pub fn largest_fitting(
  low: Int,
  high: Int,
  guess: Int,
  limit: Int,
  tally_at: pure fn(Int) -> Tally,
) -> Int? {
  require low <= guess <= high
  claim if result is some(top) { low <= top <= high and error_at(top, tally_at) <= limit }
  claim if result is some(top) { top == high or error_at(top + 1, tally_at) > limit }

  // Callers need to know that the top, and the point just past it, were really worked out.
  claim if result is some(top) { error_at(top, tally_at) returns _ }
  claim if result is some(top) and top < high { error_at(top + 1, tally_at) returns _ }
  claim if error_at(guess, tally_at) <= limit { result is some(top) and top >= guess }

  if error_at(high, tally_at) <= limit { return high }
  var fits = if error_at(guess, tally_at) <= limit {
    guess
  } else {
    lowest_point(low, high, tally_at)
  }

  if error_at(fits, tally_at) > limit { return none }

  var too_much = high
  while too_much - fits > 1 {
    invariant error_at(fits, tally_at) <= limit < error_at(too_much, tally_at)

    middle = fits + (too_much - fits) / 2
    if error_at(middle, tally_at) <= limit { fits = middle } else { too_much = middle }
  }

  fits
}

fn error_at(point: Int, tally_at: pure fn(Int) -> Tally) -> Int { tally_at(point).error() }

// Beside a large independent error, the error is all but level round its lowest point. So this goes
// by rank, since rounding would hide which way is down.
fn lowest_point(low: Int, high: Int, tally_at: pure fn(Int) -> Tally) -> Int {
  require low <= high
  claim low <= result <= high

  var from = low, to = high
  while from < to {
    third = (to - from) / 3
    (left, right) = (from + third, to - third)
    (on_left, on_right) = (tally_at(left), tally_at(right))
    is_falling = if on_left == on_right {
      next_step(right, to, tally_at).rank() < on_right.rank()
    } else {
      on_right.rank() < on_left.rank()
    }

    if is_falling { from = left + 1 } else { to = right - 1 }
  }

  from
}

// Under a strong correction, many points in a row have the same tally, which doesn't show the way
// down. This is the first other tally after `start`, if there's one by `end`.
fn next_step(start: Int, end: Int, tally_at: pure fn(Int) -> Tally) -> Tally {
  level = tally_at(start)
  if tally_at(end) == level { return level }

  var same = start, other = end
  while other - same > 1 {
    middle = same + (other - same) / 2
    if tally_at(middle) == level { same = middle } else { other = middle }
  }

  tally_at(other)
}
