// Rounds the allowances to two significant figures, which a team can quote.
import ./budget { Allowance, Budget, Row }
import ./units { Amount, Nm }

// A locked allowance stays exactly as entered, however many figures it has.
pub fn round_allowances(edit it: Budget) {
  for _, edit row in it.rows {
    if row.allowance is :open(amount) { row.allowance = :open(rounded_for(row, amount)) }
  }
}

// How many allowances rounding would change.
pub fn count_to_round(it: Budget) -> Int {
  it.rows.count((_, row) => row.allowance is :open(amount) and not is_round(amount))
}

// How many more it would change, but for their locks.
pub fn count_held_by_locks(it: Budget) -> Int {
  it.rows.count((_, row) => row.allowance is :locked(amount) and not is_round(amount))
}

// A group's or a correction's goes up, to leave space for its rows.
fn rounded_for(row: Row, amount: Amount) -> Amount {
  step = second_figure(amount.units)
  steps = if row.can_hold_rows() { amount.units.ceil_div(step) } else { amount.units / step }

  Nm.units(steps * step)
}

fn is_round(amount: Amount) -> Bool { amount.units % second_figure(amount.units) == 0 }

// What a 1 in the second significant figure is worth. Nothing is finer than a picometer.
table second_figure(picometers: Int) -> Int {
  0..=99            => 1
  100..=999         => 10
  1000..=9999       => 100
  10_000..=99_999   => 1000
  100_000..=999_999 => 10_000
  else              => 100_000
}
