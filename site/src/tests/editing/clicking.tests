// Selecting cells with the pointer. A click that ends an entry can change the verdict, which moves
// the page under the pointer.
import test_tabs { BrowserTab, css, open_tab, wait }
import ../driving { cell, news, pick, press_all, rows, selected, text_of }
import ../fixtures { level_tab, level_table, tab_with, table_of }

with test_tabs

test "the pointer sweeps out a range, and stops when it's let go" {
  tab = open_tab("/")
  tab.drag(css("#cell-1-1"), css("#cell-2-3"))
  tab.hover(css("#cell-6-6"))
  expect selected(tab) == 6
}

test "a click elsewhere keeps an entry in the cell that it was typed in" {
  tab = open_tab("/")
  tab.press("8")
  pick(tab, 4, 4)
  expect (cell(tab, 0, 0), cell(tab, 4, 4)) == ("8.0", "161.0")
  tab.press("7")
  tab.click("Tested ceiling")
  expect cell(tab, 4, 4) == "158.0"
  tab.click("Limit map")
  expect cell(tab, 4, 4) == "7.0"
}

// Holds the button as long as a person does, and the mouse still.
fn click_slowly(tab: BrowserTab, target: Str) {
  tab.hover(target)
  tab.pointer_down()
  wait(80ms)
  tab.pointer_up()
}

test "a click that ends an entry in the ceiling selects one cell" {
  set_time_limit(120s)
  tab = tab_with(level_table(20), table_of("0:50 20:50,10,50 40:50", charges: "0,50,100"))
  tab.resize(each(700, 860, 900, 960, 1440), 800)
  press_all(tab, "g down right 3 0")
  click_slowly(tab, css("#cell-2-0"))
  press_all(tab, "8 0 enter")
  expect news(tab) == "Set 1 cell." and rows(tab) == "50 50 50, 50 30 50, 80 50 50"
}

test "so does one in the map, and a drag still selects a range" {
  set_time_limit(120s)
  tab = level_tab(20)
  tab.resize(each(900, 960), 800)
  press_all(tab, "down right 6 0")
  click_slowly(tab, css("#cell-1-0"))
  press_all(tab, "1 0 enter")
  expect rows(tab) == "20 20 20, 10 60 20, 20 20 20"
  tab.drag(css("#cell-0-0"), css("#cell-1-1"))
  expect selected(tab) == 4
}

// Leaves an entry open in the map's first cell. Keeping it turns the verdict round, either way.
fn tab_with_entry(width: Int) -> BrowserTab {
  tab = level_tab(20)
  tab.resize(width, 800)
  press_all(tab, each("6 0", "6 0 enter up 2 0"))
  tab
}

type Gesture = click | shaky_click | double_click | shift_click | drag

test "however the page moves, a number lands in just the cells that a gesture chose" {
  set_time_limit(120s)
  tab = tab_with_entry(each(600, 900))
  (target, gesture) = (css("#cell-1-1"), each(Gesture.all))
  match gesture {
    :click => click_slowly(tab, target)
    :shaky_click => {
      box = tab.bounding_box(target)
      tab.point_at(target, 30.0, 10.0)
      tab.pointer_down()
      tab.point_at(target, 32.0, 12.0 + box.y - tab.bounding_box(target).y)
      tab.pointer_up()
    }
    :double_click => {
      tab.double_click(target)
      expect tab.count(css("#cell-1-1 #entry")) == 1
      tab.press("escape")
    }
    :shift_click => {
      tab.key_down("shift")
      click_slowly(tab, target)
      tab.key_up("shift")
    }
    :drag => {
      tab.hover(target)
      tab.pointer_down()
      tab.point_at(css("#cell-2-2"), 30.0, 20.0)
      tab.pointer_up()
    }
  }

  press_all(tab, "7 enter")
  expect rows(tab).replace("60", "20") == match gesture {
    :shift_click => "7 7 20, 7 7 20, 20 20 20"
    :drag => "20 20 20, 20 7 7, 20 7 7"
    else => "20 20 20, 20 7 20, 20 20 20"
  }
}

test "however the page moves, a click that ends an entry reaches the control that was pressed" {
  set_time_limit(120s)
  tab = tab_with_entry(900)
  (control, shown, text) = each(
    ("Export", "dialog h2", "Export for the controller"),
    ("Lock or unlock", ".news", "Locked 1 cell."),
    ("20 °C", "dialog h2", "The row at 20 °C"),
    ("Tested ceiling", "#cell-0-0 .current", "50.0"),
    (css("#margins .target"), `[aria-label="Slices"] h2`, "At 20 °C, 50 %"),
  )

  click_slowly(tab, control)
  expect text_of(tab, shown) == text and tab.count(css("#entry")) == 0
}

test "a click in an entry leaves it open, and one outside it keeps it" {
  tab = level_tab(20)
  tab.press("3")
  tab.click("Current in amps")
  tab.press("5")
  tab.click(each(css("h1"), Text("3D")))
  expect rows(tab) == "35 20 20, 20 20 20, 20 20 20" and tab.count(css("#entry")) == 0
}

test "a click on a mark selects one cell, even where the mark juts out of it" {
  ceiling = table_of("0:50 20:50,15,50,50 40:50", charges: "0,25,50,100")
  tab = tab_with(level_table(20), ceiling)
  tab.resize(900, 800)
  press_all(tab, "down right shift+right 5")
  mark = tab.bounding_box(css("#cell-1-0 .mark"))
  tab.point_at(css("html"), mark.x + mark.width / 2.0 + 3.0, mark.y + mark.height / 2.0)
  tab.pointer_down()
  wait(80ms)
  tab.pointer_up()
  press_all(tab, "7 enter")
  expect rows(tab) == "20 20 20, 7 5 5, 20 20 20"
}
