// What every budget has to keep to. One from a file or from storage may have been written by hand.
import ./budget { Budget, Row }
import ./editing
import ./meaning
import ./proofs/paths
import ./units { Id }

const max_id = 1_000_000_000

// The work for each figure grows with the depth, and far deeper nesting would hang the page.
const max_nesting = 12

// Says what's wrong with a budget, or gives none if it's sound.
pub fn fault(it: Budget) -> Text? {
  claim if result is none {
    meaning.is_tree(it) and meaning.is_numbered(it) and meaning.knows_its_causes(it)
  }

  claim if result is none { is_permutation(it.order, it.rows.keys()) }
  claim if result is none and it.drafted_from is some(replaced) {
    every id, _ in replaced { id < it.next_id }
  }

  if it.rows.size > editing.max_rows { return editing.Refusal.too_many_rows.message }
  if it.causes.size > editing.max_causes { return editing.Refusal.too_many_causes.message }
  if it.order.sorted() != it.rows.keys().sorted() { return "Its order doesn't list each row once." }
  if not 0 <= it.next_id <= max_id or (it.order + it.causes.keys()).any(id => id >= it.next_id) {
    return "Its rows and causes are numbered wrongly."
  }

  // An earlier version left deleted rows in this record. That's harmless, as no number is used
  // twice.
  if it.drafted_from is some(replaced) {
    if replaced.size > editing.max_rows or replaced.any((id, _) => id >= it.next_id) {
      return "Its last draft names rows that it never had."
    }
  }

  for id, row in it.rows {
    if row_fault(it, id, row) is some(problem) { return "“{row.name}” {problem}." }
  }

  proof paths.well_placed_rows_make_a_tree(it)
  none
}

fn row_fault(it: Budget, id: Id, row: Row) -> Text? {
  groups = it.groups_above(id)
  if row.parent is not none and groups.is_empty() { return "is in a group that doesn't exist" }
  if groups.has(id) { return "is inside itself" }
  if groups.size > max_nesting { return "can't be more than {max_nesting} groups deep" }
  if row.kind.cause() is some(cause) and not it.causes.has(cause) {
    return "comes from a cause that doesn't exist"
  }

  if row.kind is :stage(correction) and not correction.shares.all((target, _) => it.knows(target)) {
    return "corrects something that doesn't exist"
  }

  none
}
