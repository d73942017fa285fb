// The keys for Undo and Redo. They're never left to the browser, even in a field, since its own
// history runs through every field on the page and takes back entries that were made long ago.
import browser
import widgets/shortcuts { Command }
import ./workspace

type Step = undo | redo

const commands: List<Command<Step>> = [
  Command { id: Step.undo, label: "Undo", keys: "mod+z" },
  Command { id: Step.redo, label: "Redo", keys: "mod+shift+z" },
]

// The page hears every key that a field hasn't kept.
pub fn step_history(event: KeyEvent) {
  match step_for(event) else return {
    :undo => workspace.undo_change()
    :redo => workspace.redo_change()
  }
}

// A field keeps both keys while it holds something other than `entered`, and Undo puts that back.
// This gives true at Undo, so that the field can forget what was typed too.
pub fn take_back_typing(event: KeyEvent, entered: Str) -> ignorable Bool {
  step = step_for(event) else return false
  field = browser.event_of(event.handle)?.target?.as<HTMLInputElement>() else return false

  // An imported name can have line breaks, which a field leaves out.
  if field.value == entered.replace("\r", "").replace("\n", "") { return step is :undo }

  event.stop_propagation()
  if step is :undo { field.value = entered }
  step is :undo
}

// The browser doesn't act on a key that this finds a step for.
fn step_for(event: KeyEvent) -> Step? {
  var listener = shortcuts.Listener()

  listener.press(KeyEvent { ..event, in_text_field: false }, commands)
}
