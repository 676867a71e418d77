// Opening and saving tables as CSV files.
import test_tabs { BrowserTab, css, open_tab }
import ../driving { allow, cell, download, drop_file, news, press_all, rows, text_of, verdict }
import ../fixtures {
  level_tab, level_table, made_up_box, mend_sample, ridged_map, sagging_ceiling, square_table,
  tab_with, table_of,
}

with test_tabs

test "a ceiling is opened, checked against and undone" {
  tab = open_tab("/")
  tab.press("ctrl+end")
  drop_file(tab, "ceiling", table_of("-20:300 55:300,250.09"))
  expect news(tab) == "Opened lab.csv as the tested ceiling. Undo takes that back."
  expect verdict(tab) == "Passes" and cell(tab, 1, 1) == "250.0"
  tab.click("Undo")
  expect verdict(tab) == "Doesn't pass: 3 overshoots and 1 untested region"
}

test "a file that's wrong says why, and changes nothing" {
  tab = open_tab("/")
  drop_file(tab, "limits", table_of("0:5 25:5,lots"))
  expect text_of(tab, ".toast")
    .contains("lab.csv wasn't opened. At 25 °C, 100 %: “lots” isn't a current")
  tab.click("Close")
  expect tab.is_disabled("Undo")
}

test "a saved map opens again after the sample is brought back" {
  tab = open_tab("/")
  press_all(tab, "7 enter o")
  tab.click("Save the limit map")
  tab.click("Bring back the sample")
  expect cell(tab, 0, 0) == "12.5"
  expect tab.downloads()[0].name == "limit-map-amps.csv"
  drop_file(tab, "limits", tab.downloads()[0].body)
  expect (cell(tab, 0, 0), cell(tab, 8, 10)) == ("7.0", "16.0")
}

test "opening a ceiling keeps the locks, and opening a map or the sample replaces them" {
  tab = open_tab("/")
  press_all(tab, "7 enter up l")
  drop_file(tab, "ceiling", table_of("-20:300 55:300,250"))
  tab.click("Limit map")
  expect cell(tab, 0, 0) == "7.0" and tab.count(css("#cell-0-0 .lock")) == 1
  drop_file(tab, "limits", table_of("-20:1,2 55:3,4"))
  expect cell(tab, 0, 0) == "1.0" and tab.count(css("#table .lock")) == 0
  press_all(tab, "l o")
  tab.click("Bring back the sample")
  expect cell(tab, 0, 0) == "12.5" and tab.count(css("#table .lock")) == 0
}

// A table of the most points, 3 apart from `first`, whose currents zigzag around `amps`.
fn zigzag(first: Int, amps: Int) -> Text {
  points = List.filled_by(32, index => first + 3 * index)
  square_table(points, (row, column) => amps + (row + column) % 2 * 10)
}

test "the largest tables are checked and fitted" {
  set_time_limit(120s)
  tab = open_tab("/")
  drop_file(tab, "ceiling", zigzag(1, 100))
  drop_file(tab, "limits", zigzag(0, 105))
  expect text_of(tab, ".coverage").contains("of 4,096 crossings")
  expect verdict(tab).contains("overshoot")
  press_all(tab, "ctrl+a f")
  expect verdict(tab) == "Doesn't pass: 1 untested region"
}

// A good ceiling, with enough blank lines after it to take this many bytes.
fn padded_to(size: Int) -> Text {
  ceiling = level_table(70)
  ceiling + "\n".repeat(size - ceiling.size)
}

test "a file that isn't UTF-8, or is over a million bytes, changes nothing" {
  set_time_limit(120s)
  (contents, reason) = each(
    (concat([[u8(0xb0)], level_table(70)]), "It isn't UTF-8 text."),
    (padded_to(1_000_001).into_bytes(), "It's too large to be a table."),
  )

  tab = level_tab(40)
  saved = tab.stored(:local, "project")
  drop_file(tab, "ceiling", contents)
  expect text_of(tab, ".toast").contains("lab.csv wasn't opened. {reason}")
  tab.click("Close")
  expect tab.stored(:local, "project") == saved and tab.is_disabled("Undo")
}

test "a file of just a million bytes opens" {
  set_time_limit(120s)
  tab = level_tab(40)
  drop_file(tab, "ceiling", padded_to(1_000_000))
  expect rows(tab) == "70 70 70, 70 70 70, 70 70 70"
}

// Opens the file as each table in turn.
fn expect_refused(tab: BrowserTab, csv: Str) {
  saved = tab.stored(:local, "project")
  for layer in ["limits", "ceiling"] {
    tab.reload()
    drop_file(tab, layer, csv)
    expect text_of(tab, ".toast")
      .contains("lab.csv wasn't opened. It's a controller's file, which is in steps and not amps.")
    tab.click("Close")
    expect tab.stored(:local, "project") == saved and tab.is_disabled("Undo")
  }
}

test "Tables refuses a controller's CSV, in either unit and as either table" {
  set_time_limit(120s)
  tab = tab_with(ridged_map, sagging_ceiling)
  allow(tab, "2", "3", "5")
  expect_refused(tab, download(tab, "CSV", unit: each("Whole", "Tenths")))
}

test "Tables refuses one that's marked NOT PASSED too" {
  set_time_limit(120s)
  tab = open_tab("/")
  press_all(tab, mend_sample)
  expect_refused(tab, download(tab, "CSV", unit: each("Whole", "Tenths"), box: made_up_box))
}
