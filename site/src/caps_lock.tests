// With Caps Lock on, a letter comes as a capital, unless Shift is held.
import test_tabs { BrowserTab, css }
import ./driving { rows, selected, tab_with, three_by_three }

with test_tabs

// Holds each of the keys in turn, as in "ctrl+C". Unlike `press`, this sends a letter as it's
// given.
fn strike(tab: BrowserTab, keys: Str) {
  held = keys.split('+').list()
  for key in held { tab.key_down(key) }
  for key in held.reversed() { tab.key_up(key) }
}

test "copying, pasting, selecting all, Undo and Redo work with Caps Lock on" {
  tab = tab_with("T,0,50,100\n0,10,10,10\n20,20,20,20\n40,20,20,20\n", three_by_three(50))
  tab.set_clipboard("45")
  strike(tab, "ctrl+C")
  tab.press("down")
  tab.paste(css("#table"), tab.copied() else "")
  expect rows(tab) == "10 10 10, 10 20 20, 20 20 20"
  strike(tab, "ctrl+A")
  expect selected(tab) == 9
  strike(tab, "ctrl+Z")
  expect rows(tab) == "10 10 10, 20 20 20, 20 20 20"
  strike(tab, each("ctrl+shift+Z", "ctrl+shift+z"))
  expect rows(tab) == "10 10 10, 10 20 20, 20 20 20"
}
