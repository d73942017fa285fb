// The guard that keeps an edit from touching a locked allowance.
import ./budget { Budget }
import ./editing { Refusal }
import ./meaning

// This only makes the change, and checks nothing as it runs. But its claim has to be proved for
// each change that's passed to it, so one that could alter or unlock a lock fails `stet prove`.
pub fn change_keeping_locks(edit it: Budget, make_change: fn(edit Budget) fails Refusal) {
  claim if succeeds and meaning.is_numbered(old it) {
    every id, row in old it.rows {
      if row.allowance is :locked(_) and it.rows.get(id) is some(now) {
        now.allowance == row.allowance
      }
    }
  }

  make_change(edit it)
}
