// Finds how far something can be scaled before an error passes its limit.
//
// An error isn't always smaller when a part of it is, since that part may be canceling another. But
// as a part is scaled, the error falls and then rises just once, so what fits is a single range.
import ./combining { Tally }

// The top of the range that fits, or none if nothing from `low` to `high` does. `guess` is tried
// first.
pub fn largest_fitting(
  low: Int,
  high: Int,
  guess: Int,
  limit: Int,
  tally_at: pure fn(Int) -> Tally,
) -> Int? {
  require low <= guess <= high
  claim if result is some(top) { low <= top <= high and tally_at(top).error() <= limit }
  claim if result is some(top) { top == high or tally_at(top + 1).error() > limit }
  claim if tally_at(guess).error() <= limit { result is some(top) and top >= guess }

  if tally_at(high).error() <= limit { return high }
  var fits = if tally_at(guess).error() <= limit {
    guess
  } else {
    lowest_point(low, high, tally_at)
  }

  if tally_at(fits).error() > limit { return none }

  var too_much = high
  while too_much - fits > 1 {
    invariant tally_at(fits).error() <= limit < tally_at(too_much).error()

    middle = fits + (too_much - fits) / 2
    if tally_at(middle).error() <= limit { fits = middle } else { too_much = middle }
  }

  fits
}

// Beside a large independent error, the error is all but level round its lowest point. So this goes
// by rank, since rounding would hide which way is down.
fn lowest_point(low: Int, high: Int, tally_at: pure fn(Int) -> Tally) -> Int {
  require low <= high
  claim low <= result <= high

  var from = low, to = high
  while from < to {
    third = (to - from) / 3
    (left, right) = (from + third, to - third)
    (at_left, at_right) = (tally_at(left).rank(), tally_at(right).rank())

    // Under a strong correction many sizes arrive as the same error, so a tie may be on the slope.
    falls = at_right < at_left or (at_right == at_left and tally_at(to).rank() < at_right)
    if falls { from = left + 1 } else { to = right - 1 }
  }

  from
}
