// The margin map and the 3D view. In the sample, the map's x is 62 + 4.2 for each percent, and its
// y is 34 + 3.76 for each degree above -20 °C.
import test_tabs { BrowserTab, css, open_tab }
import ../driving { press_all, selected, text_of }

with test_tabs

fn path(tab: BrowserTab, class: Str) -> Text {
  tab.attribute(css("#margins .{class}"), "d") else ""
}

test "each crossing that's over is marked at its own place" {
  tab = open_tab("/")
  expect tab.count(css("#margins .overshoot")) == 11
  expect tab.count(css(`#margins .overshoot[d^="M335.0 203.2"]`)) == 1
  expect path(tab, "over").contains("335.0 203.2")
  press_all(tab, "ctrl+a f")
  expect tab.count(css("#margins .overshoot")) == 0 and path(tab, "over") == ""
}

test "the tested area stops at 50 °C, and the unused one is where the finding is" {
  tab = open_tab("/")
  expect path(tab, "under").contains("482.0 297.2") and not path(tab, "under").contains("316.0")
  expect path(tab, "unused").contains("62.0 203.2") and not path(tab, "unused").contains("482.0")
}

test "the close band and the grid lines are where the tables put them" {
  tab = open_tab("/")

  // 25 °C and 60 % is at 99 % of the ceiling, and the coldest, emptiest cell is at 89 %.
  expect path(tab, "close").contains("314.0 203.2") and not path(tab, "close").contains("62.0 34.0")

  // Only the ceiling has 0 °C and 65 %, and only the map has 5 °C and 60 %.
  lines = ["M62.0 109.2L", "M335.0 34.0L", "M62.0 128.0L", "M314.0 34.0L"]
  expect lines.map(line => path(tab, "ceiling-lines").contains(line)) == [true, true, false, false]
  expect lines.map(line => path(tab, "limit-lines").contains(line)) == [false, false, true, true]
}

test "a click selects the cells that the spot is interpolated from" {
  tab = open_tab("/")
  tab.point_at(css("#margins"), 335.0, 109.2)
  tab.pointer_down()
  tab.pointer_up()
  expect selected(tab) == 4
  expect text_of(tab, "#table th.active") == "60 % 70 % -5 °C 5 °C"
}

test "the share of the capacity follows the limits" {
  tab = open_tab("/")
  press_all(tab, "g ctrl+a 2 0 0 enter g ctrl+a 5 0 enter")
  expect text_of(tab, ".usage") == "Uses 25.0 % of the tested capacity"
}

test "the 3D view has a facet for each tile, marks the same overshoots, and turns" {
  tab = open_tab("/")
  tab.click("3D")
  expect tab.count(css("#relief .facet")) == 11 * 17
  expect tab.count(css("#relief .untested")) == 17
  expect tab.count(css("#relief .overshoot")) == 11
  tab.type(css(`input[type="range"]`), "0")
  expect tab.attribute(css("#relief .floor"), "d")
    == "M102.0 296.9L418.0 296.9L418.0 183.1L102.0 183.1Z"
}
