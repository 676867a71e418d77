// The list of findings, and its buttons.
import test_tabs { BrowserTab, css, open_tab }
import ../driving { ceiling_in, cell, press_all, selected, text_of, verdict }
import ../fixtures { mend_sample, sagging_ceiling, straight_map, tab_with }

with test_tabs

fn worst(tab: BrowserTab) -> List<Text> { tab.texts(css(".findings .worst")) }

test "the sample's findings are listed, the worst first" {
  tab = open_tab("/")
  expect tab.texts(css(".findings .kind"))
    == ["Overshoot", "Overshoot", "Overshoot", "Untested", "Unused"]
  expect tab.texts(css(".findings .link")) == [
    "0 °C, 0 to 55 %",
    "25 °C, 65 %",
    "35 °C, 85 %",
    "55 °C, 0 to 100 %",
    "25 to 35 °C, 0 to 20 %",
  ]

  // At 0 °C and 20 % the map gives (57 + 119) / 2 = 88 A, and the ceiling is 81 A.
  expect worst(tab) == ["7.0 A over", "5.5 A over", "3.5 A over", "No data", "105.0 A spare"]
  expect tab.count(css(".findings small", text: "Hidden between cells")) == 3

  // There are 12 temperatures and 18 charge levels. 18 are untested, and 9 + 1 + 1 are over.
  expect text_of(tab, ".coverage")
    == "187 of 216 crossings pass, over -20 to 55 °C, 0 to 100 %. Nothing beyond that is tested."
}

test "choosing a finding selects the cells that cause it, even from the ceiling's table" {
  tab = open_tab("/")
  tab.click("Tested ceiling")
  tab.click("0 °C, 0 to 55 %")
  expect selected(tab) == 14
  tab.press("f")
  expect worst(tab)[0] == "5.5 A over"
}

test "a finding's button mends that one alone, even if it's double-clicked" {
  tab = open_tab("/")
  tab.double_click("Fit 25 °C, 65 %")
  expect (cell(tab, 5, 6), cell(tab, 5, 7)) == ("177.5", "138.5")
  expect verdict(tab) == "Doesn't pass: 2 overshoots and 1 untested region"
  tab.click("Raise 25 to 35 °C, 0 to 20 %")
  expect cell(tab, 5, 0) == "270.0"
  expect worst(tab) == ["7.0 A over", "3.5 A over", "No data"]
}

test "the slack decides what counts as unused, and an empty list says so" {
  tab = open_tab("/")
  press_all(tab, mend_sample)
  expect worst(tab) == ["105.0 A spare"]
  tab.type("Unused past", "50")
  expect tab.is_visible("Nothing is over the ceiling, untested or far below it.")
}

test "the slack leaves her ceiling alone, after a reload too" {
  tab = tab_with(straight_map, sagging_ceiling)
  tab.type("Unused past", "10")
  expect ceiling_in(tab) == sagging_ceiling
  tab.reload()
  expect tab.value("Unused past") == "10" and ceiling_in(tab) == sagging_ceiling
}
