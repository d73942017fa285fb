// Helpers for the tests that import a sheet without opening the page.
import ../rules/budget { Budget }
import ./matching
import ./preview { Outcome }
import ./sheet

pub fn outcome(it: Budget, text: Str, team: Str?, takes_allowances: Bool) -> Outcome {
  preview.of(it, matching.matches(it, sheet.read(text), takes_allowances), team)
}
