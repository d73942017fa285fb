// Helpers for the tests that open the page.
import test_tabs { BrowserTab, css, open_blank_tab, role }
import ./rules/budget { Budget }
import ./rules/files

// The window is tall, since the tree only draws the rows that are near the screen.
pub fn open_budget(it: Budget, language: Str = "en-US") -> BrowserTab {
  tab = open_blank_tab()
  tab.set_language(language)
  tab.resize(1400, 1400)
  tab.visit("/")
  tab.store(:local, "budget", files.write(it))
  tab.reload()
  tab
}

pub fn open_draft(it: Budget) -> BrowserTab {
  tab = open_budget(it)
  tab.click("Draft allowances")
  tab
}

pub fn names(tab: BrowserTab) -> List<Text> { tab.texts(css(".cells .title")) }

pub fn enter(tab: BrowserTab, field: Str, text: Str) {
  tab.type(field, text)
  tab.press("enter")
}

pub fn select(tab: BrowserTab, name: Str) { tab.click(css(".cells .title", text: name)) }

pub fn total(tab: BrowserTab) -> Text { tab.texts(css(".total")).join("") }

pub fn saved(tab: BrowserTab) -> Budget? { files.try_read(try tab.stored(:local, "budget")) }

pub fn choose_new(tab: BrowserTab, item: Str) {
  tab.click("New")
  tab.click(role(:menuitem, item))
}

pub fn download_budget(tab: BrowserTab) -> Text { download(tab, "Budget file (JSON)") }

pub fn download_sheet(tab: BrowserTab) -> Text { download(tab, "Spreadsheet (CSV)") }

fn download(tab: BrowserTab, item: Str) -> Text {
  tab.click("Download")
  tab.click(item)
  tab.downloads().last()?.text() else panic("nothing was downloaded")
}

pub fn open_file(tab: BrowserTab, text: Str) {
  tab.add_file("opened.json", "application/json", text.bytes)
  tab.type(css("input[accept*=json]"), "opened.json")
}

pub fn import_file(tab: BrowserTab, contents: [u8]) {
  tab.add_file("sheet.csv", "text/csv", contents)
  tab.type(css("input[accept*=csv]"), "sheet.csv")
}
