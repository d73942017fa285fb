// Finds how far something can be scaled before an error passes its limit.
//
// An error isn't always smaller when a part of it is, since that part may be canceling another. But
// as a part is scaled, the error falls and then rises just once, so what fits is a single range.

// The top of the range that fits, or none if nothing from `low` to `high` does. `guess` is tried
// first.
pub fn largest_fitting(
  low: Int,
  high: Int,
  guess: Int,
  limit: Int,
  error_at: pure fn(Int) -> Int,
) -> Int? {
  require low <= guess <= high
  claim if result is some(top) { low <= top <= high and error_at(top) <= limit }
  claim if result is some(top) { top == high or error_at(top + 1) > limit }
  claim if error_at(guess) <= limit { result is some(top) and top >= guess }

  if error_at(high) <= limit { return high }
  var fits = if error_at(guess) <= limit { guess } else { lowest_point(low, high, error_at) }
  if error_at(fits) > limit { return none }

  var too_much = high
  while too_much - fits > 1 {
    invariant error_at(fits) <= limit < error_at(too_much)

    middle = fits + (too_much - fits) / 2
    if error_at(middle) <= limit { fits = middle } else { too_much = middle }
  }

  fits
}

fn lowest_point(low: Int, high: Int, error_at: pure fn(Int) -> Int) -> Int {
  require low <= high
  claim low <= result <= high

  var from = low, to = high
  while from < to {
    third = (to - from) / 3
    (left, right) = (from + third, to - third)
    if error_at(left) <= error_at(right) { to = right - 1 } else { from = left + 1 }
  }

  from
}

test "a narrow range is found wherever it is" (bottom: u16, width: u8) {
  found = largest_fitting(0, 100_000, 0, width, x => (x - bottom).abs())
  expect found == Int(bottom) + width
  expect largest_fitting(0, 100_000, 0, width, x => (x - bottom).abs() + 256) is none
}
