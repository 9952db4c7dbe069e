// Helpers for the page's tests.
import json
import test_tabs { BrowserTab, css }
import ../rules/survey { Survey, read_survey }

// Only the rows in view are drawn, so the window is tall enough for them all.
pub fn open_tall_tab() -> BrowserTab {
  tab = test_tabs.open_tab("/")
  tab.resize(1400, 3000)
  tab
}

pub fn open_tomb(survey: Survey) -> BrowserTab {
  tab = open_tall_tab()
  save_from_another_tab(tab, survey)
  tab.reload()
  tab
}

pub fn open_empty_survey() -> BrowserTab {
  tab = open_tall_tab()
  tab.click("Start over")
  tab.click("With an empty survey")
  tab
}

pub fn save_from_another_tab(tab: BrowserTab, survey: Survey) {
  tab.store(:local, "survey", json.encode(survey))
}

pub fn saved(tab: BrowserTab) -> Survey? { read_survey(try tab.stored(:local, "survey")) }

pub fn open_file(tab: BrowserTab, text: Str) {
  tab.add_file("tomb.json", "application/json", text.bytes)
  tab.type(css("input[type=file]"), "tomb.json")
}

// Pastes into the open table.
pub fn paste_rows(tab: BrowserTab, text: Str) {
  tab.click("Paste rows")
  tab.type("Rows", text)
  tab.click("Add these rows")
}

// Returns the open table's rows, with "|" between the cells.
pub fn rows(tab: BrowserTab) -> List<Text> {
  width = tab.count(css(".ledger thead th"))
  tab.texts(css(".ledger tbody tr:has(> :nth-child(2)) > *"))
    .chunks(width)
    .map(cells => cells.join("|"))
}

// Returns the room, chamber and status of each of the concordance's rows.
pub fn concordance(tab: BrowserTab) -> List<Text> {
  rows(tab).map(row => row.split('|').list()[..3].join("|"))
}

// Reads a number from a drawing, such as a rectangle's width.
pub fn drawn(tab: BrowserTab, selector: Str, attribute: Str) -> F64 {
  tab.attribute(css(selector), attribute)?.to_float() else panic("{selector} has no {attribute}")
}

// Chooses an item of the Download menu, and returns its file.
pub fn downloaded(tab: BrowserTab, item: Str) -> Text {
  tab.click("Download")
  tab.click(item)
  (tab.downloads().last() else panic("nothing was downloaded")).body.utf8_lossy()
}
