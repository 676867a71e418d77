// Selecting cells, typing and pasting into them, and undoing that.
import test_tabs { css, open_tab }
import ./driving { cell, news, pick, press_all, rows, selected, verdict }
import ./fixtures { level_tab }

with test_tabs

test "typing sets a cell, and Enter goes to the next row" {
  tab = open_tab("/")
  press_all(tab, "right 1 1 . 5 9 enter 3 0 tab 7 enter")
  expect (cell(tab, 0, 1), cell(tab, 1, 1), cell(tab, 1, 2)) == ("11.5", "30.0", "7.0")
  tab.reload()
  expect cell(tab, 0, 1) == "11.5"
}

test "typing fills a range, which one Undo takes back" {
  tab = open_tab("/")
  press_all(tab, "shift+right shift+down 9 enter")
  expect (cell(tab, 0, 0), cell(tab, 1, 1), cell(tab, 1, 2)) == ("9.0", "9.0", "32.5")
  expect news(tab) == "Set 4 cells." and selected(tab) == 4
  tab.click("Undo")
  expect cell(tab, 1, 1) == "34.0" and tab.is_disabled("Undo")
  tab.click("Redo")
  expect cell(tab, 1, 1) == "9.0" and tab.is_disabled("Redo")
}

test "opening a range and leaving it doesn't fill it" {
  tab = open_tab("/")
  press_all(tab, "ctrl+a enter enter")
  expect selected(tab) == 99 and tab.is_disabled("Undo")
}

test "a click elsewhere keeps an entry in the cell that it was typed in" {
  tab = open_tab("/")
  tab.press("8")
  pick(tab, 4, 4)
  expect (cell(tab, 0, 0), cell(tab, 4, 4)) == ("8.0", "161.0")
  tab.press("7")
  tab.click("Tested ceiling")
  expect cell(tab, 4, 4) == "158.0"
  tab.click("Limit map")
  expect cell(tab, 4, 4) == "7.0"
}

test "an entry that isn't a current stays open, and Escape drops it" {
  tab = open_tab("/")
  press_all(tab, "1 . . enter")
  expect news(tab) == "“1..” isn't a current from 0 to 9999.9 A."
  expect tab.is_focused("Current in amps")
  press_all(tab, "escape down 5 enter")
  expect (cell(tab, 0, 0), cell(tab, 1, 0)) == ("12.5", "5.0")
}

test "a cell that's typed over the ceiling is flagged" {
  tab = open_tab("/")
  press_all(tab, "1 4 . 1 enter")
  expect tab.attribute(css("#cell-0-0"), "data-kind") == "overshoot"
  expect verdict(tab) == "Doesn't pass: 4 overshoots and 1 untested region"
}

test "the pointer sweeps out a range, and stops when it's let go" {
  tab = open_tab("/")
  tab.drag(css("#cell-1-1"), css("#cell-2-3"))
  tab.hover(css("#cell-6-6"))
  expect selected(tab) == 6
}

test "deleting a cell of the ceiling makes it untested, and Undo comes back to it" {
  tab = open_tab("/")
  tab.click("Tested ceiling")
  pick(tab, 0, 8)
  tab.press("delete")
  expect cell(tab, 0, 8) == "–"
  expect verdict(tab) == "Doesn't pass: 3 overshoots and 2 untested regions"
  tab.click("Limit map")
  tab.click("Undo")
  expect cell(tab, 0, 8) == "2.0"
}

test "a block is copied and pasted as a spreadsheet has it" {
  tab = open_tab("/")
  press_all(tab, "down shift+down shift+right ctrl+c")
  expect tab.copied()?.replace("\r", "").trim() == "34.0\t34.0\n59.0\t59.0"
  pick(tab, 7, 9)
  tab.paste(css("#table"), "1\t2\r\n3\t4\r\n")
  expect (cell(tab, 7, 9), cell(tab, 7, 10), cell(tab, 8, 9)) == ("1.0", "2.0", "3.0")
}

test "a block goes into the ceiling the right way up, and its blanks are untested" {
  tab = open_tab("/")
  press_all(tab, "g down right")
  tab.paste(css("#table"), "1\t2\r\n3\t\r\n")
  expect [cell(tab, 1, 1), cell(tab, 1, 2), cell(tab, 2, 1), cell(tab, 2, 2)]
    == ["1.0", "2.0", "3.0", "–"]
}

test "a paste that doesn't fit or has a bad cell changes nothing" {
  tab = open_tab("/")
  pick(tab, 8, 9)
  tab.paste(css("#table"), each("1\t2\n3\t4", "1\t2\t3", "1\tx", "1\t2\n3", "1\t"))
  expect tab.count(css(".news.refusal")) == 1
  expect cell(tab, 8, 9) == "28.0" and tab.is_disabled("Undo")
}

test "another tab's change ends the entry and the history here" {
  tab = open_tab("/")
  press_all(tab, "5 enter 6")
  other = open_tab("/")
  press_all(other, "right 7 enter")
  expect (cell(tab, 0, 0), cell(tab, 0, 1), cell(tab, 1, 0)) == ("5.0", "7.0", "34.0")
  expect tab.is_disabled("Undo") and tab.count(css("#entry")) == 0
}

test "editing goes on when the browser can't save" {
  tab = open_tab("/")
  tab.set_storage_full(true)
  press_all(tab, "5 enter 6 enter")
  expect (cell(tab, 0, 0), cell(tab, 1, 0)) == ("5.0", "6.0")
}

test "a comma in a current is a decimal comma, unless it could be read two ways" {
  (text, current, message) = each(
    ("12,3999", "12.3", "Set 1 cell."),
    ("12,5", "12.5", "Set 1 cell."),
    ("0,100", "0.1", "Set 1 cell."),
    ("1,200", "34.0", "“1,200” could be read two ways. Write 1.200 or 1200."),
    ("33,333", "34.0", "“33,333” could be read two ways. Write 33.333 or 33333."),
    ("1,200.5", "34.0", "“1,200.5” isn't a current from 0 to 9999.9 A."),
    ("1,200,000", "34.0", "“1,200,000” isn't a current from 0 to 9999.9 A."),
  )

  tab = open_tab("/")
  tab.press("down")
  if each(false, true) {
    tab.paste(css("#table"), text)
  } else {
    tab.press("enter")
    tab.type("Current in amps", text)
    tab.press("enter")
  }

  expect cell(tab, 1, 0) == current and news(tab) == message
}

test "F2 opens a cell, a blank limit is refused, and each key that keeps an entry moves its own way" {
  tab = level_tab(40)
  pick(tab, 1, 1)
  tab.press("f2")
  expect tab.value("Current in amps") == "40.0"
  tab.type("Current in amps", "")
  tab.press("enter")
  expect tab.count(css("#cell-1-1 #entry")) == 1 and news(tab) == "A limit can't be blank."
  press_all(tab, "7 shift+enter 8 shift+tab 9 down 6 up")
  expect rows(tab) == "9 8 40, 6 7 40, 40 40 40" and tab.count(css("#cell-0-0.cursor")) == 1
}

test "a paste and Delete go around a locked cell, and a block that's refused says why" {
  tab = level_tab(40)
  press_all(tab, "down right l ctrl+home")
  tab.paste(css("#table"), "1\t2\n3\t4")
  expect news(tab) == "Pasted 3 cells. 1 locked cell was left alone."
  expect rows(tab) == "1 2 40, 3 40 40, 40 40 40" and selected(tab) == 4
  tab.press("delete")
  expect news(tab) == "Set 3 cells. 1 locked cell was left alone."
  pick(tab, 2, 2)
  tab.paste(css("#table"), "1\t2\n3\t4")
  expect news(tab) == "2 × 2 cells don't fit from here, so nothing was pasted."
  pick(tab, 0, 0)
  tab.paste(css("#table"), "1\t2\n3")
  expect news(tab) == "The pasted rows aren't all the same length."
  expect rows(tab) == "0 0 40, 0 40 40, 40 40 40"
}

test "Undo keeps 200 steps" {
  set_time_limit(120s)
  tab = level_tab(40)
  for _ in 0..201 { tab.press("+") }
  expect cell(tab, 0, 0) == "140.5"
  for _ in 0..200 { tab.press("ctrl+z") }
  expect cell(tab, 0, 0) == "40.5" and tab.is_disabled("Undo")
}
