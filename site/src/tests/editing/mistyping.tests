// An entry that isn't a current holds everything back, until it's corrected or dropped.
import test_tabs { BoundingBox, BrowserTab, css, open_tab }
import ../driving { cell, news, pick, press_all, rows, text_of, verdict }
import ../fixtures { level_tab }

with test_tabs

test "an entry that isn't a current stays open, and Escape drops it" {
  tab = open_tab("/")
  press_all(tab, "1 . . enter")
  expect news(tab) == "“1..” isn't a current from 0 to 9999.9 A."
  expect tab.is_focused("Current in amps")
  press_all(tab, "escape down 5 enter")
  expect (cell(tab, 0, 0), cell(tab, 1, 0)) == ("12.5", "5.0")
}

const refusal = "“3o” isn't a current from 0 to 9999.9 A."

fn expect_held(tab: BrowserTab, layer: Str) {
  expect tab.count(css("dialog")) == 0 and tab.attribute(css("#table"), "aria-label") == layer
  expect tab.count(css("#cell-1-1 #entry")) == 1 and tab.value("Current in amps") == "3o"
  expect tab.is_focused("Current in amps") and news(tab) == refusal
}

test "a mistyped measurement holds back the export, which then goes by the correction" {
  tab = level_tab(40)
  press_all(tab, "g down right 3 o")
  for control in [Text("Export"), css("button", text: "Tables"), Text("Limit map")] {
    tab.click(control)
    expect_held(tab, "Tested ceiling")
  }

  tab.type("Current in amps", "30")
  tab.click("Export")
  expect rows(tab) == "50 50 50, 50 30 50, 50 50 50" and verdict(tab) == "Doesn't pass: 1 overshoot"
  expect text_of(tab, "dialog .danger").starts_with("A map that overshoots the ceiling can't")
  expect tab.is_disabled("Download")
}

test "a mistyped limit holds back Raise until Escape" {
  tab = level_tab(40)
  press_all(tab, "down right 3 o")
  tab.click("Raise to the ceiling")
  expect rows(tab) == "40 40 40, 40 40 40, 40 40 40"
  expect_held(tab, "Limit map")
  tab.press("escape")
  tab.click("Raise to the ceiling")
  expect rows(tab) == "40 40 40, 40 50 40, 40 40 40"
}

// The sample has findings to mend, and this leaves something for both Undo and Redo to do.
fn mistyped_sample(layer: Str) -> BrowserTab {
  tab = open_tab("/")
  tab.click(layer)
  press_all(tab, "5 enter 6 enter ctrl+z ctrl+home down right 3 o")
  tab
}

test "nothing on the page that takes a click gets past a refused entry" {
  set_time_limit(240s)
  layer = each("Limit map", "Tested ceiling")
  tab = mistyped_sample(layer)
  tab.resize(1440, 1400)
  saved = tab.stored(:local, "project")
  boxes = tab.bounding_boxes(css("h1, h2, button, .handle, .target"))
  expect boxes.size > 50
  for box in boxes {
    tab.point_at(css("html"), box.x + box.width / 2.0, box.y + box.height / 2.0)
    tab.pointer_down()
    tab.pointer_up()
    expect_held(tab, layer)
    expect tab.stored(:local, "project") == saved
  }
}

type Attempt = palette | setting | paste | right_click | drag | other_window

test "nor does any other way to go on" {
  set_time_limit(120s)
  tab = mistyped_sample("Limit map")
  saved = tab.stored(:local, "project")
  match each(Attempt.all) {
    :palette => tab.press("ctrl+k")
    :setting => tab.type(css("select"), "50 % spare")
    :paste => tab.paste(css("#table"), "7")
    :right_click => tab.right_click(css("#cell-3-3"))
    :drag => {
      tab.point_at(css("#margins"), 30.0, 316.0)
      tab.pointer_down()
      tab.point_at(css("#margins"), 30.0, 297.0)
      tab.pointer_up()
    }
    :other_window => tab.fire_event(css("#entry"), "blur")
  }

  expect tab.stored(:local, "project") == saved and tab.value(css("select")) == "20"
  expect_held(tab, "Limit map")
}

test "nor does a key while a button that's held down has the focus" {
  set_time_limit(120s)
  tab = mistyped_sample("Limit map")
  saved = tab.stored(:local, "project")
  tab.hover(each(Text("Export"), css("#table th.active[scope=row]"), css("h1")))
  tab.pointer_down()
  tab.press(each("f2", "ctrl+z"))
  tab.pointer_up()
  expect_held(tab, "Limit map")
  expect tab.stored(:local, "project") == saved
}

test "a click on another cell drops a refused entry" {
  tab = level_tab(40)
  press_all(tab, "down right 3 o")
  tab.click("Export")
  pick(tab, 2, 0)
  expect tab.count(css("#entry")) == 0 and news(tab) == refusal
  press_all(tab, "7 enter e")
  expect rows(tab) == "40 40 40, 40 40 40, 7 40 40" and tab.count(css("dialog")) == 1
}

fn is_within(box: BoundingBox, top: F64, bottom: F64) -> Bool {
  box.y >= top and box.y + box.height <= bottom
}

test "a refused entry and its refusal come into sight, wherever the control was" {
  set_time_limit(120s)
  tab = mistyped_sample("Limit map")
  tab.resize(each(390, 1200), 500)
  tab.click(each("Export", "3D", "25 °C, 65 %"))
  expect_held(tab, "Limit map")
  bar = tab.bounding_box(css(".app > header"))
  for part in ["#entry", ".news"] {
    expect is_within(tab.bounding_box(css(part)), max(bar.y + bar.height, 0.0), 500.5)
  }
}
