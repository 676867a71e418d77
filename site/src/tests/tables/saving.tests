// Saving in the browser. Work that's been saved isn't lost, whatever saved it.
import test_tabs { BrowserTab, css, open_tab }
import ../driving {
  allowances_in, ceiling_in, cell, export_settings, news, press_all, row_of, text_of,
}
import ../fixtures { sagging_ceiling }

with test_tabs

// Saves a locked 7 A in the first cell as another tab would, without this one hearing of it, as
// when it's frozen. Returns what was saved.
fn miss_a_save(tab: BrowserTab) -> Text? {
  other = open_tab("/", browser: "other")
  press_all(other, "7 enter up l")
  saved = other.stored(:local, "project")
  tab.store(:local, "project", saved, is_heard: false)
  saved
}

test "a tab that missed another's save doesn't erase it" {
  tab = open_tab("/")
  _ = miss_a_save(tab)
  press_all(tab, "right 5 enter")
  tab.reload()
  expect cell(tab, 0, 0) == "7.0" and tab.count(css("#cell-0-0 .lock")) == 1
}

// Each of the ways in which the page comes to save.
type Way =
  | typing
  | pasting
  | shaping
  | locking
  | moving_a_row
  | slack
  | allowances
  | sample
  | exporting
  | undo
  | redo

fn save_by(tab: BrowserTab, way: Way) {
  match way {
    :typing => press_all(tab, "5 enter")
    :pasting => tab.paste(css("#table"), "5")
    :shaping => tab.press("s")
    :locking => tab.press("l")
    :moving_a_row => press_all(tab, "t - 1 5 enter")
    :slack => tab.type("Unused past", "50")
    :allowances => press_all(tab, "m 1 enter")
    :sample => {
      tab.press("o")
      tab.click("Bring back the sample")
    }
    :exporting => {
      tab.press("e")
      tab.type("Controller step in amps", "2")
      tab.click("Whole")
      tab.click(css(`dialog [type="checkbox"]`))
      tab.click("Download")
    }
    :undo => tab.press("ctrl+z")
    :redo => tab.press("ctrl+shift+z")
  }
}

// A tab on a map that can be exported, with a step to undo and one to redo.
fn tab_with_history() -> BrowserTab {
  tab = open_tab("/")
  press_all(tab, "ctrl+a f - ctrl+z")
  tab
}

test "every way of saving does save" {
  set_time_limit(120s)
  tab = tab_with_history()
  before = tab.stored(:local, "project")
  save_by(tab, each(Way.all))
  expect tab.stored(:local, "project") != before and tab.count(css(".toast")) == 0
}

test "whatever a tab that's behind does, it keeps the newer project, shows it and says so" {
  set_time_limit(120s)
  way = each(Way.all)
  tab = tab_with_history()
  newer = miss_a_save(tab)
  save_by(tab, way)
  expect tab.stored(:local, "project") == newer
  expect cell(tab, 0, 0) == "7.0" and tab.is_disabled("Undo") and tab.is_disabled("Redo")
  expect text_of(tab, ".toast").contains("Another tab had changed the tables")
  if way is not :slack | :exporting { expect news(tab) == "Nothing changed." }
}

test "edits that couldn't be saved aren't taken for a missed save, and go with the next that can" {
  tab = open_tab("/")
  press_all(tab, "4 enter")
  tab.set_storage_full(true)
  press_all(tab, "1 5 0 enter 1 6 0 enter")
  tab.set_storage_full(false)
  press_all(tab, "7 enter")
  tab.reload()
  expect [0, 1, 2, 3].map(row => cell(tab, row, 0)) == ["4.0", "150.0", "160.0", "7.0"]
}

test "an edit is saved over a project that can't be read, whose text is set aside" {
  tab = open_tab("/")
  tab.store(:local, "project", "damaged")
  press_all(tab, "5 enter")
  tab.reload()
  expect cell(tab, 0, 0) == "5.0" and tab.stored(:local, "project.unread") == "damaged"
}

test "the controller's step and axis unit outlast everything but an export with others" {
  set_time_limit(120s)
  tab = tab_with_history()
  save_by(tab, :exporting)
  save_by(tab, each(Way.all))
  tab.click("Export")
  expect tab.value("Controller step in amps") == "2"
    and tab.attribute("Whole", "aria-pressed") == "true"
}

test "the browser asks before a tab is left, just while it has edits that couldn't be saved" {
  tab = open_tab("/")
  tab.set_storage_full(true)
  press_all(tab, "5 enter")
  tab.reload()
  expect tab.browser_messages() == ["Leave site?"]
  press_all(tab, "5 enter")
  tab.set_storage_full(false)
  press_all(tab, "6 enter")
  tab.reload()
  expect tab.browser_messages() == ["Leave site?"] and cell(tab, 0, 0) == "5.0"
}

test "editing goes on when the browser can't save" {
  tab = open_tab("/")
  tab.set_storage_full(true)
  press_all(tab, "5 enter 6 enter")
  expect (cell(tab, 0, 0), cell(tab, 1, 0)) == ("5.0", "6.0")
}

test "a saved project whose axis doesn't increase isn't used, and the page says so" {
  tab = open_tab("/")
  press_all(tab, "7 enter")
  saved = tab.stored(:local, "project") else ""
  tab.store(:local, "project", saved.replace("[-200,-100,-50,", "[-200,-200,-50,"))
  tab.reload()
  expect cell(tab, 0, 0) == "12.5"
  expect tab.is_visible("What this browser had saved couldn't be read, so this is the sample.")
}

// As the page saved it before there were allowances.
const without_allowances: Str = embed "../../rules/golden/project-without-allowances.json"

test "an older project opens with its tables and locks, and no allowances" {
  tab = open_tab("/")
  tab.store(:local, "project", without_allowances)
  tab.reload()
  expect row_of(tab, 0) == "7.0 20.0" and tab.count(css("#cell-0-0 .lock")) == 1
  expect ceiling_in(tab) == sagging_ceiling and allowances_in(tab) == ""
}

// As the page saved it before there was a choice of unit.
const without_axis_unit: Str = embed "../../rules/golden/project-without-axis-unit.json"

test "an older project opens with its tables, locks, allowances and step, on Tenths" {
  tab = open_tab("/")
  tab.store(:local, "project", without_axis_unit)
  tab.reload()
  expect row_of(tab, 0) == "7.0 10.0" and tab.count(css("#cell-0-0 .lock")) == 1
  expect ceiling_in(tab) == sagging_ceiling and export_settings(tab) == "Tenths, 2 A"
  expect text_of(tab, "header .allowances") == "Allowing for ±2 °C, ±3 % and a margin of 5 %."
}
