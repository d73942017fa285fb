import ./soundness
import ./totals

test "both starting budgets are sound" {
  expect soundness.fault(blank()) is none and soundness.fault(scanner()) is none
}

test "the example comes to what a calculator says" {
  // 0.69 + √(0.42² + 0.25² + 0.12² + 0.3² + 0.35² + 0.24² + 0.13²) is 1.42505.
  expect totals.overall_error(scanner()) == 1.426
}
