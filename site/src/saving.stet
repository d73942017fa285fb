// Keeps the open budget, and the one that it replaced, in the browser's storage.
import json
import storage
import widgets/toasts
import ./rules/budget { Budget }
import ./rules/desk { Desk }
import ./rules/example
import ./rules/files

pub const budget_key = "budget"
pub const kept_key = "kept-budget"

// `on.outside_change` runs when another tab has changed either budget.
pub helper saved_desk(on.outside_change) {
  live open_slot = storage.slot(
    budget_key,
    example.scanner(),
    from_text: files.try_read,
    on.outside_change: on.outside_change(),
  )

  // The slot takes what `write_kept` writes for an outside change too, so that has to be told
  // apart.
  var last_written: Text? = none

  live kept_slot = storage.slot(
    kept_key,
    example.blank(),
    from_text: files.try_read,
    on.outside_change: if Storage.get(:local, kept_key) != @last_written { on.outside_change() },
  )

  pub live open = @open_slot.value
  pub live is_open_unreadable = @open_slot.is_unreadable
  pub live kept = @kept_slot.found
  pub live is_kept_unreadable = @kept_slot.is_unreadable
  pub live current = Desk { open: @open, kept: @kept }

  // This has even what another tab has saved and this one hasn't heard of yet.
  pub fn newest() -> Desk {
    @open_slot.read_again()
    @kept_slot.read_again()
    @current
  }

  // If a budget has to be put away and can't be, this says so, changes nothing and gives false.
  pub fn save(next: Desk) -> Bool {
    before = copy @current
    if next.kept != before.kept and next.kept is some(put_away) {
      if save_both_or_neither(next.open, put_away) { return true }

      toasts.show(
        "This browser can't keep a copy of “{before.open.title}”, so it's still open.",
        kind: :error,
      )
      return false
    }

    @open_slot.set(next.open)

    // A budget that's brought back stays kept until it has been saved as the open one.
    if next.kept != before.kept and not @open_slot.has_failed { _ = write_kept(none) }

    true
  }

  fn save_both_or_neither(opened: Budget, put_away: Budget) -> Bool {
    (was_open, was_kept) = (copy @open, Storage.get(:local, kept_key))
    if not write_kept(json.encode(put_away)) { return false }
    @open_slot.set(opened)
    if not @open_slot.has_failed { return true }

    _ = write_kept(was_kept)
    @open_slot.set(was_open)
    false
  }

  // The slot's own `set` would offer a budget as kept even if it couldn't be saved.
  fn write_kept(text: Str?) -> Bool {
    is_saved = Storage.set(:local, kept_key, text)
    if is_saved { @last_written = text }
    @kept_slot.read_again()
    is_saved
  }
}
