// In tables too large for their panel, the cells that the next key would change are in sight.
import test_tabs { BrowserTab, css, open_tab }
import ./driving { press_all }

with test_tabs

// A table of 25 by 25 points, with 100 A in every cell but the middle one.
fn open_table(tab: BrowserTab, layer: Str, middle: Int) {
  points = List.filled_by(25, index => 4 * index)
  rows = points.map(row => {
    currents = points.map(column => "{if row == 48 and column == 48 { middle } else { 100 }}")
    "{row},{currents.join(",")}"
  })

  text = "T,{points.map(point => "{point}").join(",")}\n{rows.join("\n")}"
  tab.add_file("{layer}-{middle}.csv", "text/csv", text)
  tab.press("o")
  tab.drop_files(css("#drop-{layer}"), ["{layer}-{middle}.csv"])
}

fn tab_at_far_corner() -> BrowserTab {
  tab = open_tab("/")
  open_table(tab, "ceiling", 90)
  open_table(tab, "limits", 100)
  tab.press("ctrl+end")
  tab
}

fn is_cursor_in_sight(tab: BrowserTab) -> Bool {
  tab.bounding_box(css("td.cursor")).overlaps(tab.bounding_box(css(".cells")))
}

test "the cursor is in sight after the other table is shown" {
  set_time_limit(120s)
  tab = tab_at_far_corner()
  expect is_cursor_in_sight(tab)
  tab.press("g")
  expect is_cursor_in_sight(tab)
}
