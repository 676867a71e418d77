// How far Undo goes, and what it shows.
import test_tabs { css, open_tab }
import ../driving { cell, news, pick, press_all, selected, verdict }
import ../fixtures { level_tab }

with test_tabs

test "typing fills a range, which one Undo takes back" {
  tab = open_tab("/")
  press_all(tab, "shift+right shift+down 9 enter")
  expect (cell(tab, 0, 0), cell(tab, 1, 1), cell(tab, 1, 2)) == ("9.0", "9.0", "32.5")
  expect news(tab) == "Set 4 cells." and selected(tab) == 4
  tab.click("Undo")
  expect cell(tab, 1, 1) == "34.0" and tab.is_disabled("Undo")
  tab.click("Redo")
  expect cell(tab, 1, 1) == "9.0" and tab.is_disabled("Redo")
}

test "deleting a cell of the ceiling makes it untested, and Undo comes back to it" {
  tab = open_tab("/")
  tab.click("Tested ceiling")
  pick(tab, 0, 8)
  tab.press("delete")
  expect cell(tab, 0, 8) == "–"
  expect verdict(tab) == "Doesn't pass: 3 overshoots and 2 untested regions"
  tab.click("Limit map")
  tab.click("Undo")
  expect cell(tab, 0, 8) == "2.0"
}

test "Undo keeps 200 steps" {
  set_time_limit(120s)
  tab = level_tab(40)
  for _ in 0..201 { tab.press("+") }
  expect cell(tab, 0, 0) == "140.5"
  for _ in 0..200 { tab.press("ctrl+z") }
  expect cell(tab, 0, 0) == "40.5" and tab.is_disabled("Undo")
}

test "another tab's change ends the entry and the history here" {
  tab = open_tab("/")
  press_all(tab, "5 enter 6")
  other = open_tab("/")
  press_all(other, "right 7 enter")
  expect (cell(tab, 0, 0), cell(tab, 0, 1), cell(tab, 1, 0)) == ("5.0", "7.0", "34.0")
  expect tab.is_disabled("Undo") and tab.count(css("#entry")) == 0
}
