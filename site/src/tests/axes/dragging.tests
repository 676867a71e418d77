// Dragging the margin map's handles. In the sample, the row at 55 °C has its handle at y = 316, and
// each degree is 3.76 units.
import test_tabs { BrowserTab, css, open_tab }
import ../../state/commands { Command }
import ../driving { cell, news, press_all, text_of, verdict }

with test_tabs

fn move_to(tab: BrowserTab, y: F64) { tab.point_at(css("#margins"), 30.0, y) }

fn holding_last_row(tab: BrowserTab) {
  move_to(tab, 316.0)
  tab.pointer_down()
}

fn last_row(tab: BrowserTab) -> Text { text_of(tab, "#table tbody tr:last-child th") }

test "the check follows a drag, which is one step and loses nothing on the way" {
  tab = open_tab("/")
  holding_last_row(tab)
  move_to(tab, 100.0)
  expect last_row(tab) == "46 °C" and verdict(tab) == "Doesn't pass: 4 overshoots"
  move_to(tab, 297.0)
  tab.pointer_up()
  expect news(tab) == "Moved a row to 50 °C." and cell(tab, 8, 0) == "133.0"
  tab.click("Undo")
  expect last_row(tab) == "55 °C" and tab.is_disabled("Undo")
}

test "a column is dragged sideways" {
  tab = open_tab("/")
  tab.point_at(css("#margins"), 314.0, 17.0)
  tab.pointer_down()
  tab.point_at(css("#margins"), 335.0, 200.0)
  tab.pointer_up()
  expect news(tab) == "Moved a column to 65 %." and cell(tab, 5, 6) == "163.5"
}

test "Escape, Undo or a dialog ends a drag, and the rest of the gesture does nothing" {
  set_time_limit(120s)
  tab = open_tab("/")
  holding_last_row(tab)
  move_to(tab, 297.0)
  press_all(tab, each("escape", "ctrl+z", "t escape"))
  move_to(tab, 290.0)
  tab.pointer_up()
  expect last_row(tab) == "55 °C" and tab.is_disabled("Undo")
}

test "a drag that's under way isn't saved" {
  tab = open_tab("/")
  holding_last_row(tab)
  move_to(tab, 297.0)
  expect last_row(open_tab("/")) == "55 °C"
}

test "a row with a locked cell stays where it is" {
  tab = open_tab("/")
  press_all(tab, "ctrl+down l")
  holding_last_row(tab)
  move_to(tab, 297.0)
  tab.pointer_up()
  expect last_row(tab) == "55 °C"
  expect news(tab) == "That would lose the locked cell at 55 °C, 0 %. Unlock it first."
}

test "a lock that's set during a drag is saved with the map as it's shown" {
  tab = open_tab("/")
  tab.press("ctrl+down")
  holding_last_row(tab)
  move_to(tab, 297.0)
  tab.press("l")
  move_to(tab, 290.0)
  tab.pointer_up()
  expect last_row(tab) == "50 °C" and tab.count(css("#cell-8-0 .lock")) == 1
}

test "a click on a handle keeps what was being typed, and opens its dialog" {
  tab = open_tab("/")
  tab.press("7")
  holding_last_row(tab)
  tab.pointer_up()
  expect cell(tab, 0, 0) == "7.0" and tab.is_visible("The row at 55 °C")
}

test "showing the ceiling while a handle is held doesn't open a row that it hasn't got" {
  tab = open_tab("/")
  holding_last_row(tab)
  tab.press("g")
  tab.pointer_up()
  expect tab.count(css("dialog")) == 0 and cell(tab, 0, 0) == "14.0"
}

test "whatever command comes while a handle is held, letting go opens its row or nothing" {
  set_time_limit(120s)
  tab = open_tab("/")
  move_to(tab, 278.4)
  tab.pointer_down()
  tab.press(each(Command.all).keys.replace("mod", "ctrl").replace("plus", "+"))
  opened_by_key = text_of(tab, "dialog h2")
  tab.pointer_up()
  opened = text_of(tab, "dialog h2")
  expect opened == opened_by_key or (opened == "The row at 45 °C" and last_row(tab) == "55 °C")
}
