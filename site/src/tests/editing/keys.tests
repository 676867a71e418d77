// The palette, the help sheet, and the shortcuts with Caps Lock on. A letter then comes as a
// capital, unless Shift is held.
import test_tabs { BrowserTab, css, open_tab }
import ../../state/commands { Command }
import ../driving { news, press_all, rows, selected }
import ../fixtures { level_table, tab_with, table_of }

with test_tabs

test "the palette runs a command by name, and the help lists the keys" {
  tab = open_tab("/")
  press_all(tab, "ctrl+k l o c k enter")
  expect news(tab) == "Locked 1 cell."
  tab.press("?")
  expect tab.has_text(css("dialog"), "Fit under the ceiling")
}

// Holds each of the keys in turn, as in "ctrl+C". Unlike `press`, this sends a letter as it's
// given.
fn strike(tab: BrowserTab, keys: Str) {
  held = keys.split('+').list()
  for key in held { tab.key_down(key) }
  for key in held.reversed() { tab.key_up(key) }
}

test "copying, pasting, selecting all, Undo and Redo work with Caps Lock on" {
  tab = tab_with(table_of("0:10 20:20 40:20", charges: "0,50,100"), level_table(50))
  tab.set_clipboard("45")
  strike(tab, "ctrl+C")
  tab.press("down")
  tab.paste(css("#table"), tab.copied() else "")
  expect rows(tab) == "10 10 10, 10 20 20, 20 20 20"
  strike(tab, "ctrl+A")
  expect selected(tab) == 9
  strike(tab, "ctrl+Z")
  expect rows(tab) == "10 10 10, 20 20 20, 20 20 20"
  strike(tab, each("ctrl+shift+Z", "ctrl+shift+z"))
  expect rows(tab) == "10 10 10, 10 20 20, 20 20 20"
}

// What the page is like after these keys, on a range of the sample with a step to undo and to redo.
fn outcome(keys: Str, is_typing: Bool) -> (Text, Int, Text?) {
  tab = open_tab("/", browser: keys)
  press_all(
    tab,
    "5 enter 9 0 0 enter 6 enter ctrl+z ctrl+home shift+down shift+down shift+right shift+right",
  )
  if is_typing { tab.press("7") }
  strike(tab, keys)
  (tab.screen(), selected(tab), tab.stored(:local, "project"))
}

fn expect_same_in_capitals(shortcut: Str, is_typing: Bool) {
  keys = shortcut.replace("mod", "ctrl")
  (modifiers, letter) = (keys[..keys.size - 1], keys[keys.size - 1..])
  if keys == "plus" or letter.upper_ascii() == letter { return }
  expect outcome(modifiers + letter.upper_ascii(), is_typing) == outcome(keys, is_typing)
}

fn shortcuts() -> List<Text> {
  Command.all.map(command => Text(command.keys)) + [Text("mod+a")]
}

test "every shortcut does the same whichever case its letter comes in" {
  set_time_limit(120s)
  expect_same_in_capitals(each(shortcuts()), is_typing: false)
}

test "so does one with Ctrl in an entry" {
  set_time_limit(120s)
  expect_same_in_capitals(
    each(shortcuts().filter(keys => keys.starts_with("mod"))),
    is_typing: true,
  )
}
