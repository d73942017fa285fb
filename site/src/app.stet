import browser
import site
import widgets/tabs
import widgets/toasts
import widgets/tooltips
import ./navigation { Tab }
import ./saving
import ./undo_keys
import ./views/budget_tab { BudgetTab }
import ./views/causes_tab { CausesTab }
import ./views/draft_tab { DraftTab }
import ./views/summary { Summary }
import ./views/teams_tab { TeamsTab }
import ./views/top_bar { TopBar }
import ./workspace

const config = site.Config { base: "./" }

view Page() {
  <main class="page" on.keydown={undo_keys.step_history(event)}>
    <TopBar/>
    if workspace.is_unreadable {
      <Unreadable storage_key={saving.budget_key}>
        "The budget that this browser had saved can't be read, so this is the example. "
        "Your next change will replace it."
      </Unreadable>
    }
    if workspace.is_kept_unreadable {
      <Unreadable storage_key={saving.kept_key}>
        "The earlier budget that this browser had kept can't be read, so it isn't in the New menu."
      </Unreadable>
    }
    <Summary/>
    <tabs.Tabs
      id="views"
      aria-label="Views"
      items={Tab.all}
      selected={navigation.tab}
      on.select={navigation.show(value)}
    >
      view label(tab) { {tab.label} }
    </tabs.Tabs>
    <tabs.Panel id="views">
      match navigation.tab {
        :budget => <BudgetTab/>
        :causes => <CausesTab/>
        :teams => <TeamsTab/>
        :draft => <DraftTab/>
      }
    </tabs.Panel>
    <toasts.ToastList/>
    <tooltips.Tooltips/>
  </main>
}

view Unreadable(storage_key: Str, children: view()) {
  fn download() {
    text = Storage.get(:local, storage_key) else return
    Files.download(File([text], "unreadable-{storage_key}.json"))
  }

  <div class="alert warning" role="alert">
    <p>
      children()
      " "
      <button class="link" on.click={download()}>"Download the saved data"</button>
    </p>
  </div>
}
