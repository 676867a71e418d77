// Helpers for the page's tests.
import test_tabs { BrowserTab, css }

pub fn pick(tab: BrowserTab, row: Int, column: Int) {
  tab.click(css("#cell-{row}-{column} .current"))
}

// Presses each of the keys, which are separated by spaces.
pub fn press_all(tab: BrowserTab, keys: Str) {
  for key in keys.words() { tab.press(key) }
}

pub fn cell(tab: BrowserTab, row: Int, column: Int) -> Text {
  text_of(tab, "#cell-{row}-{column} .current")
}

// The currents in one row of the table.
pub fn row_of(tab: BrowserTab, row: Int) -> Text {
  text_of(tab, "#table tbody tr:nth-child({row + 1}) .current")
}

pub fn verdict(tab: BrowserTab) -> Text { text_of(tab, "header .verdict") }
pub fn news(tab: BrowserTab) -> Text { text_of(tab, ".news") }
pub fn selected(tab: BrowserTab) -> Int { tab.count(css(`#table td[aria-selected="true"]`)) }

pub fn text_of(tab: BrowserTab, selector: Str) -> Text { tab.texts(css(selector)).join(" ") }
