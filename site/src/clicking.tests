// A click that ends an entry can change the verdict, which moves the page under the pointer.
import test_tabs { BrowserTab, css, wait }
import ./driving { news, press_all, rows, selected, tab_with, three_by_three }

with test_tabs

// Holds the button as long as a person does, and the mouse still.
fn click_slowly(tab: BrowserTab, target: Str) {
  tab.hover(target)
  tab.pointer_down()
  wait(80ms)
  tab.pointer_up()
}

test "a click that ends an entry in the ceiling selects one cell" {
  set_time_limit(120s)
  tab = tab_with(three_by_three(20), three_by_three(50, middle: 10))
  tab.resize(each(700, 860, 900, 960, 1440), 800)
  press_all(tab, "g down right 3 0")
  click_slowly(tab, css("#cell-2-0"))
  press_all(tab, "8 0 enter")
  expect news(tab) == "Set 1 cell." and rows(tab) == "50 50 50, 50 30 50, 80 50 50"
}

test "so does one in the map, and a drag still selects a range" {
  set_time_limit(120s)
  tab = tab_with(three_by_three(20), three_by_three(50))
  tab.resize(each(900, 960), 800)
  press_all(tab, "down right 6 0")
  click_slowly(tab, css("#cell-1-0"))
  press_all(tab, "1 0 enter")
  expect rows(tab) == "20 20 20, 10 60 20, 20 20 20"
  tab.drag(css("#cell-0-0"), css("#cell-1-1"))
  expect selected(tab) == 4
}
