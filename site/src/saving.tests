// Work that's been saved isn't lost.
import test_tabs { BrowserTab, css, open_tab }
import ./driving { cell, press_all }

with test_tabs

// Saves a locked 7 A in the first cell as another tab would, without this one hearing of it, as
// when it's frozen. Returns what was saved.
fn miss_a_save(tab: BrowserTab) -> Text? {
  other = open_tab("/", browser: "other")
  press_all(other, "7 enter up l")
  saved = other.stored(:local, "project")
  tab.store(:local, "project", saved, is_heard: false)
  saved
}

test "a tab that missed another's save doesn't erase it" {
  tab = open_tab("/")
  _ = miss_a_save(tab)
  press_all(tab, "right 5 enter")
  tab.reload()
  expect cell(tab, 0, 0) == "7.0" and tab.count(css("#cell-0-0 .lock")) == 1
}
