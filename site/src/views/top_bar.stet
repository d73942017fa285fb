// The page's name, Undo and Redo, and the menu of files.
import browser
import icons { Icon }
import uploads
import widgets/menus { Menu, MenuItem }
import widgets/toasts
import ../navigation
import ../rules/budget { Budget }
import ../rules/example
import ../rules/files
import ../spreadsheet
import ../workspace
import ./controls
import ./import_dialog { ImportButton }

pub view TopBar() {
  <header>
    <h1><Icon name={icons.crosshair}/>"Sharing Out the Nanometers"</h1>
    <div class="tools">
      <button
        class="ghost icon"
        aria-label="Undo"
        data-tip="Undo"
        disabled={not workspace.can_undo}
        on.click={workspace.undo_change()}
      >
        <Icon name={icons.undo_2}/>
      </button>
      <button
        class="ghost icon"
        aria-label="Redo"
        data-tip="Redo"
        disabled={not workspace.can_redo}
        on.click={workspace.redo_change()}
      >
        <Icon name={icons.redo_2}/>
      </button>
      <Menu class="ghost">
        view label() { "New" <Icon name={icons.chevron_down}/> }
        <MenuItem on.click={start(example.blank())}>"Empty budget"</MenuItem>
        <MenuItem on.click={start(example.scanner())}>"Example scanner"</MenuItem>
        if workspace.kept is some(kept) {
          <hr/>
          <MenuItem on.click={if workspace.swap() { show_opened() }}>
            {kept.title}
          </MenuItem>
        }
      </Menu>
      <uploads.FileButton
        class="ghost"
        accept=".json,application/json"
        multiple={false}
        on.files={for file in value { open_file(file) }}
      >
        "Open"
      </uploads.FileButton>
      <ImportButton/>
      <Menu class="ghost">
        view label() { "Download" <Icon name={icons.chevron_down}/> }
        <MenuItem on.click={download(files.write(workspace.budget), "json")}>
          "Budget file (JSON)"
        </MenuItem>
        <MenuItem on.click={download_spreadsheet()}>"Spreadsheet (CSV)"</MenuItem>
      </Menu>
    </div>
  </header>
}

fn start(budget: Budget) {
  if workspace.open(budget) { show_opened() }
}

// The selected row's id would mean some other row in this budget.
fn show_opened() {
  navigation.select(none)
  toasts.show("Opened “{workspace.budget.title}”. Undo brings back the budget that you had.")
}

action open_file(file: File) {
  queue if running

  text = await Files.read_text(file)
  budget = files.read(text else "") catch problem {
    toasts.show("That file can't be opened. {problem.reason}", kind: :error)
    return
  }

  start(budget)
}

fn download_spreadsheet() {
  download(spreadsheet.write(workspace.budget, controls.uses_decimal_comma()), "csv")
}

fn download(text: Str, extension: Str) {
  Files.download(File([text], files.name_for(workspace.budget, extension)))
}
