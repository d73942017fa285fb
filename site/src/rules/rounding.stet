// Rounds the allowances to two significant figures, which a team can quote.
import ./budget { Budget, Row }
import ./drafting { differs_only_in_allowances }
import ./editing { keeps_locks }
import ./meaning { allowance_of, is_holder }
import ./proofs/paths
import ./units { Amount, Id, Nm }

// It can be written as two digits and then only zeros.
pub spec fn is_quotable(amount: Amount) -> Bool {
  any scale in [1, 10, 100, 1000, 10_000, 100_000, 1_000_000] {
    amount.units % scale == 0 and amount.units / scale <= 99
  }
}

// `after` is the nearest quotable figure at or above `before` for a group or a correction, and at
// or below it for a contribution.
pub spec fn is_rounding(row: Row, before: Amount, after: Amount) -> Bool {
  is_quotable(after)
    and if is_holder(row) {
      after >= before
        and every other: Amount { not (before <= other < after and is_quotable(other)) }
    } else {
      after <= before
        and every other: Amount { not (after < other <= before and is_quotable(other)) }
    }
}

// A locked allowance stays exactly as entered, however many figures it has.
pub fn round_allowances(edit it: Budget) {
  claim every id, row in old it.rows {
    if row.allowance is :open(before) {
      it.rows[id].allowance is :open(after) and is_rounding(row, before, after)
    } else {
      it.rows[id].allowance == row.allowance
    }
  }

  claim keeps_locks(old it, it)
  claim differs_only_in_allowances(old it, it) and identical(it.drafted_from, old it.drafted_from)
  claim every top: Id? { meaning.error(it, top) == meaning.error(old it, top) } by {
    paths.same_shape_same_feeds(old it, it, Map(), top)
  }

  // No team is promised more or left with nothing, and no group has less space for its rows.
  claim every id, row in old it.rows {
    if row.allowance.amount() is some(before) {
      allowance_of(it, id) is some(after)
        and if is_holder(row) {
          after >= before
        } else {
          after <= before and (after > 0 or before == 0)
        }
    }
  }

  // The count says just what changes, and a second rounding changes nothing.
  claim count_to_round(old it)
    == (old it).rows.keys().count(id => it.rows[id].allowance != (old it).rows[id].allowance)
  claim if count_to_round(old it) == 0 { identical(it, old it) }
  claim count_to_round(it) == 0

  for _, edit row in it.rows {
    if row.allowance is :open(amount) { row.allowance = :open(rounded_for(row, amount)) }
  }
}

// How many allowances rounding would change.
pub fn count_to_round(it: Budget) -> Int {
  it.rows.keys().count(id => it.rows[id].allowance is :open(amount) and not is_round(amount))
}

// How many more it would change, but for their locks.
pub fn count_held_by_locks(it: Budget) -> Int {
  it.rows.keys().count(id => it.rows[id].allowance is :locked(amount) and not is_round(amount))
}

// A group's or a correction's goes up, to leave space for its rows.
fn rounded_for(row: Row, amount: Amount) -> Amount {
  claim never panics
  claim is_rounding(row, amount, result)

  step = second_figure(amount.units)
  steps = if row.can_hold_rows() { amount.units.ceil_div(step) } else { amount.units / step }

  Nm.units(steps * step)
}

fn is_round(amount: Amount) -> Bool {
  claim result == is_quotable(amount)

  amount.units % second_figure(amount.units) == 0
}

// What a 1 in the second significant figure is worth. Nothing is finer than a picometer.
table second_figure(picometers: Int) -> Int {
  0..=99            => 1
  100..=999         => 10
  1000..=9999       => 100
  10_000..=99_999   => 1000
  100_000..=999_999 => 10_000
  else              => 100_000
}
