// Setting the allowances, and keeping them.
import test_tabs { css, open_tab }
import ../driving {
  allow, allowances_in, ceiling_in, cell, drop_file, news, press_all, row_of, text_of,
  type_allowances, verdict,
}
import ../fixtures { sagging_ceiling, straight_map, tab_with }

with test_tabs

const all_three = "Allowing for ±2 °C, ±3 % and a margin of 5 %."

test "the keys set all three as one step for Undo" {
  tab = open_tab("/")
  expect allowances_in(tab) == ""
  press_all(tab, "m 2 tab 3 tab 5 enter")
  expect allowances_in(tab) == all_three and news(tab) == "Set the allowances."
  tab.press("ctrl+z")
  expect allowances_in(tab) == "" and tab.is_disabled("Undo")
  tab.press("ctrl+shift+z")
  expect allowances_in(tab) == all_three
  press_all(tab, "m enter")
  expect allowances_in(tab) == all_three and news(tab) == "Nothing changed."
}

test "their verdict shows before they're accepted, and they change neither table" {
  tab = tab_with(sagging_ceiling, sagging_ceiling)
  tab.click("Allowances for error and margin")
  type_allowances(tab, "0", "0", "0.1")
  expect text_of(tab, ".outcome p") == "Doesn't pass: 1 overshoot"
  expect verdict(tab) == "Passes" and allowances_in(tab) == ""
  tab.click("Set the allowances")
  expect verdict(tab) == "Doesn't pass: 1 overshoot"
  expect [0, 1, 2].map(row => row_of(tab, row)) == ["20.0 20.0", "30.0 30.0", "100.0 100.0"]
  expect ceiling_in(tab) == sagging_ceiling
}

test "they outlast a reload, opening either table, and bringing back the sample" {
  set_time_limit(120s)
  tab = open_tab("/")
  allow(tab, "2", "3", "5")
  tab.reload()
  expect allowances_in(tab) == all_three
  drop_file(tab, "limits", straight_map)
  expect cell(tab, 1, 0) == "100.0" and allowances_in(tab) == all_three
  drop_file(tab, "ceiling", sagging_ceiling)
  expect cell(tab, 1, 0) == "30.0" and allowances_in(tab) == all_three
  tab.press("o")
  tab.click("Bring back the sample")
  expect cell(tab, 1, 0) == "34.0" and allowances_in(tab) == all_three
}

test "an error that's negative, too fine, too large or blank is refused, and changes nothing" {
  tab = open_tab("/")
  allow(tab, each("-1", "2.25", "10.1", ""), "3", "5")
  expect text_of(tab, ".outcome p")
    == "The temperature error has to be from 0 to 10 °C, with at most one decimal."
  expect tab.is_disabled("Set the allowances")
  tab.press("escape")
  expect allowances_in(tab) == ""
    and tab.is_disabled("Undo")
    and tab.stored(:local, "project") is none
}

test "another tab's allowances show here, and close a dialog that would put the old ones back" {
  tab = open_tab("/")
  tab.press("m")
  expect tab.count(css("dialog")) == 1
  allow(open_tab("/"), "2", "3", "5")
  expect allowances_in(tab) == all_three and tab.count(css("dialog")) == 0
}
