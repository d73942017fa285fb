// Fields that several parts of the page use.
import browser
import icons { Icon }
import ../rules/budget { Allowance }
import ../rules/editing
import ../rules/units { Id }
import ../workspace

// A name can't be blank, so clearing the field brings back the name that it had.
pub view NameField(name: Str, on.rename: Text, ...input) {
  <input
    class="name-field"
    maxlength="60"
    autocomplete="off"
    value={name}
    on.change={if not value.is_blank() { on.rename(value.trim()) }}
    ...
  />
}

// Selects a new thing's stand-in name, so that typing replaces it.
pub action start_naming(field_id: Text) {
  restart if running

  await next_draw()
  field = document.get_element_by_id(field_id)?.as<HTMLInputElement>() else return
  field.focus()
  field.select()
}

// This stays enabled with no allowance, since one may have been typed and not yet entered.
pub view LockButton(id: Id, name: Str, allowance: Allowance) {
  is_locked = allowance is :locked(_)

  <button
    class="ghost icon"
    aria-label="Lock the allowance of {name}"
    data-tip={if is_locked { "Locked. A draft leaves it as it is." } else { "Lock this allowance" }}
    aria-pressed={is_locked}
    on.click={workspace.set_locked(id, not is_locked)}
  >
    <Icon name={if is_locked { icons.lock } else { icons.lock_open }}/>
  </button>
}

pub view AllowanceInput(row_id: Id, allowance: Allowance, ...input) {
  <input
    inputmode="decimal"
    placeholder="None"
    disabled={allowance is :locked(_)}
    value={allowance.amount()}
    on.change={workspace.change(it => editing.set_allowance(edit it, row_id, value))}
    ...
  />
}
