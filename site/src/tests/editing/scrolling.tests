// In tables too large for their panel, the cells that the next key would change are in sight.
import test_tabs { BrowserTab, css, open_tab }
import ../driving { drop_file, press_all }
import ../fixtures { square_table }

with test_tabs

// A table of 25 by 25 points, with 100 A in every cell but the middle one.
fn dipped(middle: Int) -> Text {
  points = List.filled_by(25, index => 4 * index)
  square_table(points, (row, column) => if row == 48 and column == 48 { middle } else { 100 })
}

fn tab_at_far_corner() -> BrowserTab {
  tab = open_tab("/")
  drop_file(tab, "ceiling", dipped(90))
  drop_file(tab, "limits", dipped(100))
  tab.press("ctrl+end")
  tab
}

fn is_cursor_in_sight(tab: BrowserTab) -> Bool {
  tab.bounding_box(css("td.cursor")).overlaps(tab.bounding_box(css(".cells")))
}

test "the cursor is in sight after the other table is shown" {
  set_time_limit(120s)
  tab = tab_at_far_corner()
  expect is_cursor_in_sight(tab)
  tab.press("g")
  expect is_cursor_in_sight(tab)
}

type Jump = other_table | undo | opening | finding | margin_map

test "the cursor is in sight after anything that moves it" {
  set_time_limit(240s)
  tab = tab_at_far_corner()
  match each(Jump.all) {
    :other_table => tab.click("Tested ceiling")
    :undo => press_all(tab, "5 enter g ctrl+end ctrl+z")
    :opening => drop_file(tab, "limits", dipped(80))
    :finding => tab.click("48 °C, 48 %")
    :margin_map => {
      tab.point_at(css("#margins"), 100.0, 60.0)
      tab.pointer_down()
      tab.pointer_up()
    }
  }

  expect tab.count(css("#cell-24-24.cursor")) == 0 and is_cursor_in_sight(tab)
}
