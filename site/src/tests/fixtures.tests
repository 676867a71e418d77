// The tables and the tabs that the page's tests start from.
import test_tabs { BrowserTab, open_tab }
import ./driving { drop_file }

// A table's text. Each of `rows` is a temperature and its currents, as in "0:20 10:30,40 20:". A
// lone current goes in every column.
pub fn table_of(rows: Str, charges: Str = "0,100") -> Text {
  width = charges.split(',').list().size
  var text = "T,{charges}\n"
  for row in rows.words() {
    (temperature, some(amps)) = row.cut(':') else panic("a row has a colon")
    text.add("{temperature}{",{amps}".repeat(if amps.has(',') { 1 } else { width })}\n")
  }

  text
}

// A table that's too large to write out, with the same points on both axes.
pub fn square_table(points: [Int], amps_at: fn(Int, Int) -> Int) -> Text {
  rows = points.map(row => "{row}:{points.map(column => "{amps_at(row, column)}").join(",")}")
  table_of(rows.join(" "), charges: points.map(point => "{point}").join(","))
}

pub const sagging_ceiling = table_of("0:20 10:30 20:100")

// Its cells are at the sagging ceiling, but halfway between its rows it's 30 A over.
pub const straight_map = table_of("0:20 20:100")

// It's under the sagging ceiling, and at 0 A at both of its ends.
pub const ridged_map = table_of("0:0 10:20 20:0")

// A tab that shows the map, with nothing to undo.
pub fn tab_with(map: Str, ceiling: Str) -> BrowserTab {
  tab = open_tab("/")
  drop_file(tab, "limits", map)
  drop_file(tab, "ceiling", ceiling)
  tab.reload()
  tab
}

// It has `amps` in every cell, with rows at 0, 20 and 40 °C and columns at 0, 50 and 100 %.
pub fn level_table(amps: Int) -> Text {
  table_of("0:{amps} 20:{amps} 40:{amps}", charges: "0,50,100")
}

// A level map of this current, under a level ceiling of 50 A.
pub fn level_tab(amps: Int) -> BrowserTab { tab_with(level_table(amps), level_table(50)) }

// Moves the sample's untested row from 55 to 50 °C, and fits all of the map, which then passes.
pub const mend_sample = "ctrl+down t 5 0 enter ctrl+a f"

// The tick box that the mended sample's export takes.
pub const made_up_box = "The ceiling is made up. Export it marked NOT PASSED."
