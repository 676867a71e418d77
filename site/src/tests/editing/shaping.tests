// Scaling, blending, smoothing, locking and fitting, from the keyboard and the toolbar.
import test_tabs { css, open_tab }
import ../driving { cell, news, pick, press_all, text_of, verdict }

with test_tabs

test "scaling shows its verdict first, and then gives the keys back to the table" {
  tab = open_tab("/")
  press_all(tab, "ctrl+a *")
  tab.type("Percentage", "-10")
  expect text_of(tab, ".outcome p") == "Doesn't pass: 1 untested region"
  expect cell(tab, 5, 6) == "183.0"
  press_all(tab, "enter down 5 enter")
  expect (cell(tab, 5, 6), cell(tab, 0, 0), cell(tab, 1, 0)) == ("164.7", "11.2", "5.0")
}

test "a scale that's mistyped or abandoned changes nothing" {
  tab = open_tab("/")
  tab.click("Scale by a percentage")
  tab.type("Percentage", "half")
  expect tab.is_disabled("Scale")
  press_all(tab, "enter escape")
  expect tab.count(css("dialog")) == 0 and tab.is_disabled("Undo")
  press_all(tab, "down 5 enter")
  expect cell(tab, 1, 0) == "5.0"
}

test "plus and minus go by the controller's step" {
  tab = open_tab("/")
  press_all(tab, "+ + down -")
  expect (cell(tab, 0, 0), cell(tab, 1, 0)) == ("13.5", "33.5")
}

test "each blend runs its own way" {
  tab = open_tab("/")
  press_all(tab, "down shift+down shift+down shift+right shift+right v")

  // -5 °C is a third of the way from -10 °C to 5 °C.
  expect (cell(tab, 2, 0), cell(tab, 1, 1)) == ("63.3", "34.0")
  press_all(tab, "ctrl+z h")
  expect (cell(tab, 2, 0), cell(tab, 1, 1)) == ("59.0", "33.2")
  press_all(tab, "ctrl+z b")
  expect (cell(tab, 2, 0), cell(tab, 1, 1), cell(tab, 2, 1)) == ("63.3", "33.2", "62.3")
  press_all(tab, "escape b")
  expect news(tab).starts_with("Select at least three cells")
}

test "smoothing changes a cell only once it's unlocked" {
  tab = open_tab("/")
  pick(tab, 6, 4)
  press_all(tab, "l shift+left s")
  expect cell(tab, 6, 4) == "250.0"
  expect news(tab) == "Smoothed 1 cell. 1 locked cell was left alone."
  tab.click("Undo")
  pick(tab, 6, 4)
  tab.click("Lock or unlock")
  tab.click("Smooth")

  // Halfway from 250 to the mean of 240, 230, 225 and 206.
  expect cell(tab, 6, 4) == "237.6"
}

test "no command changes a locked cell" {
  tab = open_tab("/")
  press_all(tab, "ctrl+a l")
  before = text_of(tab, "#table")
  press_all(tab, "s b h v f r + - delete 5 enter * 5 0 enter")
  tab.paste(css("#table"), "1\t2")
  expect text_of(tab, "#table") == before
  expect tab.count(css("#table .lock")) == 99
}

test "locked cells outlast every edit around them, and none of those is stopped" {
  set_time_limit(120s)
  tab = open_tab("/")
  pick(tab, 5, 6)
  press_all(tab, "l ctrl+home t - 1 5 enter c 5 enter ctrl+a")
  expect text_of(tab, "#table thead th").starts_with("5 % 10 %")
  expect text_of(tab, "#table tbody th").starts_with("-15 °C -10 °C")
  for keys in ["s", "h", "v", "b", "+", "-", "delete", "r", "9 9 9 enter", "f", "* 5 0 enter"] {
    before = text_of(tab, "#table .current")
    press_all(tab, keys)
    expect text_of(tab, "#table .current") != before
    expect cell(tab, 5, 6) == "183.0" and tab.count(css("#cell-5-6 .lock")) == 1
    tab.press("ctrl+z")
  }
}

test "fitting mends the overshoots that the selection can, and says when some are left" {
  tab = open_tab("/")
  pick(tab, 5, 6)
  press_all(tab, "shift+right f")
  expect (cell(tab, 5, 6), cell(tab, 5, 7)) == ("177.5", "138.5")
  expect news(tab)
    == "Lowered 2 cells. What still overshoots needs cells that are locked or not selected."
  press_all(tab, "ctrl+a f")
  expect verdict(tab) == "Doesn't pass: 1 untested region"
}

test "raising takes a cell to the ceiling and no further" {
  tab = open_tab("/")
  press_all(tab, "r")
  expect cell(tab, 0, 0) == "14.0"
  press_all(tab, "r")
  expect news(tab).starts_with("Nothing changed.")
}

test "the shaping keys do nothing while the ceiling is showing" {
  tab = open_tab("/")
  press_all(tab, "g ctrl+a s + f r l")
  expect cell(tab, 0, 0) == "14.0" and tab.is_disabled("Undo")
}
