// In tables too large for their panel, the cells that the next key would change are in sight.
import test_tabs { BrowserTab, css, open_tab }
import ./driving { press_all }

with test_tabs

// A table of 25 by 25 points, with 100 A in every cell but the middle one.
fn open_table(tab: BrowserTab, layer: Str, middle: Int) {
  points = List.filled_by(25, index => 4 * index)
  rows = points.map(row => {
    currents = points.map(column => "{if row == 48 and column == 48 { middle } else { 100 }}")
    "{row},{currents.join(",")}"
  })

  text = "T,{points.map(point => "{point}").join(",")}\n{rows.join("\n")}"
  tab.add_file("{layer}-{middle}.csv", "text/csv", text)
  tab.press("o")
  tab.drop_files(css("#drop-{layer}"), ["{layer}-{middle}.csv"])
}

fn tab_at_far_corner() -> BrowserTab {
  tab = open_tab("/")
  open_table(tab, "ceiling", 90)
  open_table(tab, "limits", 100)
  tab.press("ctrl+end")
  tab
}

fn is_cursor_in_sight(tab: BrowserTab) -> Bool {
  tab.bounding_box(css("td.cursor")).overlaps(tab.bounding_box(css(".cells")))
}

test "the cursor is in sight after the other table is shown" {
  set_time_limit(120s)
  tab = tab_at_far_corner()
  expect is_cursor_in_sight(tab)
  tab.press("g")
  expect is_cursor_in_sight(tab)
}

type Jump = other_table | undo | opening | finding | margin_map

test "the cursor is in sight after anything that moves it" {
  set_time_limit(240s)
  tab = tab_at_far_corner()
  match each(Jump.all) {
    :other_table => tab.click("Tested ceiling")
    :undo => press_all(tab, "5 enter g ctrl+end ctrl+z")
    :opening => open_table(tab, "limits", 80)
    :finding => tab.click("48 °C, 48 %")
    :margin_map => {
      tab.point_at(css("#margins"), 100.0, 60.0)
      tab.pointer_down()
      tab.pointer_up()
    }
  }

  expect tab.count(css("#cell-24-24.cursor")) == 0 and is_cursor_in_sight(tab)
}
