// The page as a whole. The tests of each thing that a person does with it are in tests/.
import test_tabs { css, open_tab }
import ./tests/driving { allow }

with test_tabs

test "the page fits a phone" {
  tab = open_tab("/")
  tab.resize(390, 800)
  expect not tab.overflows_horizontally(css("html"))
  allow(tab, "2", "3", "5")
  expect not tab.overflows_horizontally(css("html"))
}

test "clicking and typing at random breaks nothing" {
  set_time_limit(120s)
  open_tab("/").run_random_steps(60)
}
