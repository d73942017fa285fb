import site
import widgets/shortcuts { Command }
import widgets/tabs
import widgets/toasts
import widgets/tooltips
import ./navigation { Tab }
import ./views/budget_tab { BudgetTab }
import ./views/causes_tab { CausesTab }
import ./views/draft_tab { DraftTab }
import ./views/summary { Summary }
import ./views/teams_tab { TeamsTab }
import ./views/top_bar { TopBar }
import ./workspace

const config = site.Config { base: "./" }

type Shortcut = undo | redo

const commands: List<Command<Shortcut>> = [
  Command { id: Shortcut.undo, label: "Undo", keys: "mod+z" },
  Command { id: Shortcut.redo, label: "Redo", keys: "mod+shift+z" },
]

view Page() {
  var listener = shortcuts.Listener()

  <main
    class="page"
    on.keydown={
      shortcut = @listener.press(event, commands) else return
      match shortcut {
        :undo => workspace.undo_change()
        :redo => workspace.redo_change()
      }
    }
  >
    <TopBar/>
    if workspace.is_unreadable {
      <p class="alert warning" role="alert">
        "The budget that this browser had saved can't be read, so this is the example."
      </p>
    }
    <Summary/>
    <tabs.Tabs
      id="views"
      aria-label="Views"
      items={Tab.all}
      selected={navigation.tab}
      on.select={navigation.show(value)}
    >
      view label(tab) { {tab.label} }
    </tabs.Tabs>
    <tabs.Panel id="views">
      match navigation.tab {
        :budget => <BudgetTab/>
        :causes => <CausesTab/>
        :teams => <TeamsTab/>
        :draft => <DraftTab/>
      }
    </tabs.Panel>
    <toasts.ToastList/>
    <tooltips.Tooltips/>
  </main>
}
