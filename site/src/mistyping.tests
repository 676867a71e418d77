// An entry that isn't a current holds everything back, until it's corrected or dropped.
import test_tabs { BrowserTab, css }
import ./driving { news, press_all, rows, tab_with, text_of, three_by_three, verdict }

with test_tabs

const refusal = "“3o” isn't a current from 0 to 9999.9 A."

fn tab_under_ceiling() -> BrowserTab { tab_with(three_by_three(40), three_by_three(50)) }

fn expect_held(tab: BrowserTab, layer: Str) {
  expect tab.count(css("dialog")) == 0 and tab.attribute(css("#table"), "aria-label") == layer
  expect tab.count(css("#cell-1-1 #entry")) == 1 and tab.value("Current in amps") == "3o"
  expect tab.is_focused("Current in amps") and news(tab) == refusal
}

test "a mistyped measurement holds back the export, which then goes by the correction" {
  tab = tab_under_ceiling()
  press_all(tab, "g down right 3 o")
  for control in [Text("Export"), css("button", text: "Tables"), Text("Limit map")] {
    tab.click(control)
    expect_held(tab, "Tested ceiling")
  }

  tab.type("Current in amps", "30")
  tab.click("Export")
  expect rows(tab) == "50 50 50, 50 30 50, 50 50 50" and verdict(tab) == "Doesn't pass: 1 overshoot"
  expect text_of(tab, "dialog .danger").starts_with("A map that overshoots the ceiling can't")
  expect tab.is_disabled("Download")
}

test "a mistyped limit holds back Raise until Escape" {
  tab = tab_under_ceiling()
  press_all(tab, "down right 3 o")
  tab.click("Raise to the ceiling")
  expect rows(tab) == "40 40 40, 40 40 40, 40 40 40"
  expect_held(tab, "Limit map")
  tab.press("escape")
  tab.click("Raise to the ceiling")
  expect rows(tab) == "40 40 40, 40 50 40, 40 40 40"
}
