const heat = 1
const pressure = 2

fn error_of(terms: [(Source, Magnitude)]) -> Int {
  tally(terms.map(((source, size)) => Term { source, size }), [heat, pressure]).error()
}

test "nothing adds up to no error" { expect error_of([]) == 0 }

test "fixed errors add directly" { expect error_of([(:fixed, 3), (:fixed, 4)]) == 7 }

test "random errors add as a root sum of squares, on top of the fixed ones" {
  expect error_of([(:random, 3), (:random, 4)]) == 5
  expect error_of([(:random, 3), (:fixed, 10), (:random, 4)]) == 15
}

test "errors from one cause add with their signs" {
  expect error_of([(:shared(heat, :plus), 3), (:shared(heat, :plus), 4)]) == 7
  expect error_of([(:shared(heat, :plus), 3), (:shared(heat, :minus), 4)]) == 1
}

test "a cause's net is independent of other causes and of random errors" {
  expect error_of([(:shared(heat, :plus), 3), (:shared(pressure, :minus), 4)]) == 5
  expect error_of([(:shared(heat, :plus), 9), (:random, 12), (:shared(heat, :minus), 4)]) == 13
}

test "a root is rounded up, even where a float can't tell" {
  large = 5_000_000_000_000
  expect root(2) == 2 and root(square(large)) == large and root(square(large) + 1) == large + 1
}
