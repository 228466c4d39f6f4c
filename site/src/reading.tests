// Reads the page back, for the tests of several subjects.
import test_tabs { BrowserTab, css, wait }

pub fn wait_for(tab: BrowserTab, date: Str) {
  while tab.texts(css(".date")) != [date] { wait(1s) }
}

pub fn is_other_shown(tab: BrowserTab) -> Bool {
  is_pressed = tab.attribute(css(".switch"), "aria-pressed") == "true"
  expect tab.is_visible("Without your decoys") == is_pressed
  is_pressed
}

pub fn open_notes(tab: BrowserTab, chapter: Str) {
  tab.click("Field notes")
  tab.click(chapter)
  expect tab.count(css(".notes .other")) == tab.count(css(".hint.other"))
}

// Each row of the table that's open, such as "1|Nobody||0|None". Only the columns that have a
// heading may hold anything.
pub fn table_rows(tab: BrowserTab) -> List<Text> {
  columns = tab.texts(css("th")).count(heading => not heading.is_empty())
  expect tab.texts(css("td:nth-child(n + {columns + 1})")).all(cell => cell.is_empty())
  tab.texts(css("td:nth-child(-n + {columns})")).chunks(columns).map(row => row.join("|"))
}

// The viewer's own map is the first, and the other is the second.
pub fn on_map(tab: BrowserTab, side: Int, selector: Str) -> List<Text> {
  tab.texts(css(".maps figure:nth-child({side}) {selector}"))
}
