// The verdict, and what each cell of the table shows of the check.
import test_tabs { css, open_tab }
import ../driving { press_all, verdict }

with test_tabs

test "the sample fails though none of its cells is over the ceiling" {
  tab = open_tab("/")
  expect tab.texts(css(".verdict")) == ["Doesn't pass: 3 overshoots and 1 untested region"]
  expect tab.count(css(`td[data-kind="overshoot"]`)) == 0
  expect tab.count(css(`td[data-kind="untested"]`)) == 11
}

test "a cell shows the ceiling at its own temperature and charge" {
  tab = open_tab("/")

  // 5 °C and 20 % is halfway from 81 A at 0 °C to 160.75 A at 10 °C.
  expect tab.texts(css("#cell-3-2 .current")) == ["119.0"]
  expect tab.texts(css("#cell-3-2 small")) == ["of 120.8"]
  expect tab.texts(css("#cell-8-0 small")) == ["untested"]
}

test "an overshoot between two cells is marked between them" {
  tab = open_tab("/")

  // Halfway from 183 A to 144 A is 163.5 A, where the ceiling is 158 A.
  expect tab.attribute(css("#cell-5-6 .mark"), "aria-label") == "25 °C, 65 %: 5.5 A over"
  style = tab.attribute(css("#cell-5-6 .mark"), "style") else ""
  expect style.contains("top: 50%") and style.contains("left: 100%")
}

test "the ceiling's table shows what the map gives at each of its cells" {
  tab = open_tab("/")
  tab.click("Tested ceiling")
  expect tab.texts(css("#cell-4-4 > :is(.current, small)")) == ["158.0", "map 163.5"]
  expect tab.attribute(css("#cell-4-4"), "data-kind") == "overshoot"
}

test "a cell that's typed over the ceiling is flagged" {
  tab = open_tab("/")
  press_all(tab, "1 4 . 1 enter")
  expect tab.attribute(css("#cell-0-0"), "data-kind") == "overshoot"
  expect verdict(tab) == "Doesn't pass: 4 overshoots and 1 untested region"
}
