// The budget that's open, and the last one that was put away to make room for another.
import ./budget { Budget }
import ./example

pub data Desk { open: Budget, kept: Budget? }

// Such a budget can always be had again from the New menu.
fn is_untouched(it: Budget) -> Bool { it == example.blank() or it == example.scanner() }

pub fn Desk.replace(edit self, other: Budget) {
  claim identical(@open, other)
  claim if is_untouched(old @open) or old @open == other {
    identical(@kept, old @kept)
  } else {
    identical(@kept, some(old @open))
  }

  if @open != other and not is_untouched(@open) { @kept = @open }
  @open = other
}

pub fn Desk.swap(edit self) {
  claim if old @kept is some(earlier) {
    identical(@open, earlier)
  } else {
    identical(self, old self)
  }

  // Nobody's work is lost, and an untouched budget isn't kept.
  claim is_untouched(old @open) or old @open == @open or identical(@kept, some(old @open))
  claim if is_untouched(old @open) { @kept is none }

  earlier = @kept.take() else return
  @replace(earlier)
}
