// Typing currents into cells.
import test_tabs { css, open_tab }
import ../driving { cell, news, pick, press_all, rows, selected }
import ../fixtures { level_tab }

with test_tabs

test "typing sets a cell, and Enter goes to the next row" {
  tab = open_tab("/")
  press_all(tab, "right 1 1 . 5 9 enter 3 0 tab 7 enter")
  expect (cell(tab, 0, 1), cell(tab, 1, 1), cell(tab, 1, 2)) == ("11.5", "30.0", "7.0")
  tab.reload()
  expect cell(tab, 0, 1) == "11.5"
}

test "opening a range and leaving it doesn't fill it" {
  tab = open_tab("/")
  press_all(tab, "ctrl+a enter enter")
  expect selected(tab) == 99 and tab.is_disabled("Undo")
}

test "a comma in a current is a decimal comma, unless it could be read two ways" {
  (text, current, message) = each(
    ("12,3999", "12.3", "Set 1 cell."),
    ("12,5", "12.5", "Set 1 cell."),
    ("0,100", "0.1", "Set 1 cell."),
    ("1,200", "34.0", "“1,200” could be read two ways. Write 1.200 or 1200."),
    ("33,333", "34.0", "“33,333” could be read two ways. Write 33.333 or 33333."),
    ("1,200.5", "34.0", "“1,200.5” isn't a current from 0 to 9999.9 A."),
    ("1,200,000", "34.0", "“1,200,000” isn't a current from 0 to 9999.9 A."),
  )

  tab = open_tab("/")
  tab.press("down")
  if each(false, true) {
    tab.paste(css("#table"), text)
  } else {
    tab.press("enter")
    tab.type("Current in amps", text)
    tab.press("enter")
  }

  expect cell(tab, 1, 0) == current and news(tab) == message
}

test "F2 opens a cell, a blank limit is refused, and each key that keeps an entry moves its own way" {
  tab = level_tab(40)
  pick(tab, 1, 1)
  tab.press("f2")
  expect tab.value("Current in amps") == "40.0"
  tab.type("Current in amps", "")
  tab.press("enter")
  expect tab.count(css("#cell-1-1 #entry")) == 1 and news(tab) == "A limit can't be blank."
  press_all(tab, "7 shift+enter 8 shift+tab 9 down 6 up")
  expect rows(tab) == "9 8 40, 6 7 40, 40 40 40" and tab.count(css("#cell-0-0.cursor")) == 1
}
