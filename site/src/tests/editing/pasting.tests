// Copying cells, and pasting them.
import test_tabs { css, open_tab }
import ../driving { cell, news, pick, press_all, rows, selected }
import ../fixtures { level_tab }

with test_tabs

test "a block is copied and pasted as a spreadsheet has it" {
  tab = open_tab("/")
  press_all(tab, "down shift+down shift+right ctrl+c")
  expect tab.copied()?.replace("\r", "").trim() == "34.0\t34.0\n59.0\t59.0"
  pick(tab, 7, 9)
  tab.paste(css("#table"), "1\t2\r\n3\t4\r\n")
  expect (cell(tab, 7, 9), cell(tab, 7, 10), cell(tab, 8, 9)) == ("1.0", "2.0", "3.0")
}

test "a block goes into the ceiling the right way up, and its blanks are untested" {
  tab = open_tab("/")
  press_all(tab, "g down right")
  tab.paste(css("#table"), "1\t2\r\n3\t\r\n")
  expect [cell(tab, 1, 1), cell(tab, 1, 2), cell(tab, 2, 1), cell(tab, 2, 2)]
    == ["1.0", "2.0", "3.0", "–"]
}

test "a paste that doesn't fit or has a bad cell changes nothing" {
  tab = open_tab("/")
  pick(tab, 8, 9)
  tab.paste(css("#table"), each("1\t2\n3\t4", "1\t2\t3", "1\tx", "1\t2\n3", "1\t"))
  expect tab.count(css(".news.refusal")) == 1
  expect cell(tab, 8, 9) == "28.0" and tab.is_disabled("Undo")
}

test "a paste and Delete go around a locked cell, and a block that's refused says why" {
  tab = level_tab(40)
  press_all(tab, "down right l ctrl+home")
  tab.paste(css("#table"), "1\t2\n3\t4")
  expect news(tab) == "Pasted 3 cells. 1 locked cell was left alone."
  expect rows(tab) == "1 2 40, 3 40 40, 40 40 40" and selected(tab) == 4
  tab.press("delete")
  expect news(tab) == "Set 3 cells. 1 locked cell was left alone."
  pick(tab, 2, 2)
  tab.paste(css("#table"), "1\t2\n3\t4")
  expect news(tab) == "2 × 2 cells don't fit from here, so nothing was pasted."
  pick(tab, 0, 0)
  tab.paste(css("#table"), "1\t2\n3")
  expect news(tab) == "The pasted rows aren't all the same length."
  expect rows(tab) == "0 0 40, 0 40 40, 40 40 40"
}
