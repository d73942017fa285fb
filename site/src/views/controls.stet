// Fields that several parts of the page use.
import browser
import icons { Icon }
import widgets/toasts
import ../rules/budget { Allowance }
import ../rules/editing
import ../rules/entries { Bounds }
import ../rules/units { Id }
import ../undo_keys
import ../wording
import ../workspace

// A name can't be blank, so clearing the field brings back the name that it had.
pub view NameField(name: Str, on.rename: Text, ...input) {
  <input
    class="name-field"
    maxlength="60"
    autocomplete="off"
    value={name}
    on.change={if not value.is_blank() { on.rename(value.trim()) }}
    on.keydown={undo_keys.take_back_typing(event, name)}
    ...
  />
}

// Selects a new thing's stand-in name, so that typing replaces it.
pub action start_naming(field_id: Text) {
  restart if running

  await next_draw()
  field = document.get_element_by_id(field_id)?.as<HTMLInputElement>() else return
  field.focus()
  field.select()
}

// Every number is typed into one of these. `subject` names the field in a notice. A refused entry
// stays until the field is left, so that it can be corrected. If it's left for the button
// `lock_id`, that button gets to see the entry, and then drops it.
pub view NumberField<D: Decimal>(
  subject: Str,
  number: D?,
  bounds: Bounds<D>,
  can_clear: Bool = false,
  lock_id: Str? = none,
  edit refused: Text? = none,
  on.enter: D,
  on.clear,
  ...input,
) {
  // A number keeps the spelling that it was typed in.
  var accepted: (Text, D)? = none
  live figure = if @accepted is some((typed, it)) and number?.units == it.units {
    copy typed
  } else {
    number?.text() else ""
  }

  fn enter(typed: Str) {
    @refused = none
    if can_clear and typed.is_blank() { return on.clear() }
    takes_comma = uses_decimal_comma()
    if entries.read(typed, bounds, takes_comma) is some(entered) {
      @accepted = (typed, entered)
      return on.enter(entered)
    }

    @refused = typed
    toasts.show(
      "{subject}: {wording.what_to_enter(bounds, takes_comma)}",
      kind: :error,
      duration: 10s,
    )
  }

  task follow_number {
    restart on number

    @refused = none
  }

  <input
    value={@refused else @figure}
    aria-invalid={@refused is not none}
    on.change={enter(value)}
    on.keydown={if undo_keys.take_back_typing(event, @figure) { @refused = none }}
    on.blur={
      next = browser.event_of(event.handle)?.as<FocusEvent>()?.related_target?.as<HTMLElement>()
      if lock_id is none or next?.id != lock_id { @refused = none }
    }
    ...
  />
}

// locale.decimal_mark would go by the page's language, which is always English.
pub fn uses_decimal_comma() -> Bool {
  numbers = NumberFormat(window.navigator.language) catch _ { return false }

  numbers.format(0.5).has(',')
}

// This stays enabled with no allowance, since one may have been typed and not yet entered. Safari
// only gives the focus to a button that has a tabindex.
pub view LockButton(id: Id, name: Str, allowance: Allowance, edit refused: Text?) {
  is_locked = allowance is :locked(_)

  <button
    id="lock-{id}"
    tabindex="0"
    class="ghost icon"
    aria-label="Lock the allowance of {name}"
    data-tip={if is_locked { "Locked. A draft leaves it as it is." } else { "Lock this allowance" }}
    aria-pressed={is_locked}
    on.click={
      if @refused is none { workspace.set_locked(id, not is_locked) }
      @refused = none
    }
    on.blur={@refused = none}
  >
    <Icon name={if is_locked { icons.lock } else { icons.lock_open }}/>
  </button>
}

pub view AllowanceInput(row_id: Id, allowance: Allowance, edit refused: Text?, ...input) {
  <NumberField
    subject="Allowance"
    inputmode="decimal"
    placeholder="None"
    disabled={allowance is :locked(_)}
    number={allowance.amount()}
    bounds={entries.amounts}
    can_clear={true}
    lock_id="lock-{row_id}"
    refused={edit @refused}
    on.enter={workspace.change(it => editing.set_allowance(edit it, row_id, value))}
    on.clear={workspace.change(it => editing.set_allowance(edit it, row_id, none))}
    ...
  />
}
