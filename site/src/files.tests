import test_tabs { BrowserTab, css, open_tab }
import ./driving { cell, drop_file, news, press_all, rows, text_of, verdict }
import ./fixtures { level_tab, level_table, mend_sample, square_table, table_of }

with test_tabs

test "a ceiling is opened, checked against and undone" {
  tab = open_tab("/")
  tab.press("ctrl+end")
  drop_file(tab, "ceiling", table_of("-20:300 55:300,250.09"))
  expect news(tab) == "Opened lab.csv as the tested ceiling. Undo takes that back."
  expect verdict(tab) == "Passes" and cell(tab, 1, 1) == "250.0"
  tab.click("Undo")
  expect verdict(tab) == "Doesn't pass: 3 overshoots and 1 untested region"
}

test "a file that's wrong says why, and changes nothing" {
  tab = open_tab("/")
  drop_file(tab, "limits", table_of("0:5 25:5,lots"))
  expect text_of(tab, ".toast")
    .contains("lab.csv wasn't opened. At 25 °C, 100 %: “lots” isn't a current")
  tab.click("Close")
  expect tab.is_disabled("Undo")
}

test "a saved map opens again after the sample is brought back" {
  tab = open_tab("/")
  press_all(tab, "7 enter o")
  tab.click("Save the limit map")
  tab.click("Bring back the sample")
  expect cell(tab, 0, 0) == "12.5"
  expect tab.downloads()[0].name == "limit-map-amps.csv"
  drop_file(tab, "limits", tab.downloads()[0].body)
  expect (cell(tab, 0, 0), cell(tab, 8, 10)) == ("7.0", "16.0")
}

test "opening a ceiling keeps the locks, and opening a map or the sample replaces them" {
  tab = open_tab("/")
  press_all(tab, "7 enter up l")
  drop_file(tab, "ceiling", table_of("-20:300 55:300,250"))
  tab.click("Limit map")
  expect cell(tab, 0, 0) == "7.0" and tab.count(css("#cell-0-0 .lock")) == 1
  drop_file(tab, "limits", table_of("-20:1,2 55:3,4"))
  expect cell(tab, 0, 0) == "1.0" and tab.count(css("#table .lock")) == 0
  press_all(tab, "l o")
  tab.click("Bring back the sample")
  expect cell(tab, 0, 0) == "12.5" and tab.count(css("#table .lock")) == 0
}

test "a saved project whose axis doesn't increase isn't used, and the page says so" {
  tab = open_tab("/")
  press_all(tab, "7 enter")
  saved = tab.stored(:local, "project") else ""
  tab.store(:local, "project", saved.replace("[-200,-100,-50,", "[-200,-200,-50,"))
  tab.reload()
  expect cell(tab, 0, 0) == "12.5"
  expect tab.is_visible("What this browser had saved couldn't be read, so this is the sample.")
}

// A table of the most points, 3 apart from `first`, whose currents zigzag around `amps`.
fn zigzag(first: Int, amps: Int) -> Text {
  points = List.filled_by(32, index => first + 3 * index)
  square_table(points, (row, column) => amps + (row + column) % 2 * 10)
}

test "the largest tables are checked and fitted" {
  set_time_limit(120s)
  tab = open_tab("/")
  drop_file(tab, "ceiling", zigzag(1, 100))
  drop_file(tab, "limits", zigzag(0, 105))
  expect text_of(tab, ".coverage").contains("of 4,096 crossings")
  expect verdict(tab).contains("overshoot")
  press_all(tab, "ctrl+a f")
  expect verdict(tab) == "Doesn't pass: 1 untested region"
}

test "her own map doesn't pass against the sample's ceiling without a word about that" {
  tab = open_tab("/")
  drop_file(tab, "limits", table_of("-20:1 0:1 25:50,10 45:50,10"))
  expect verdict(tab) == "Passes"
  expect text_of(tab, "header").contains("made-up")
  tab.press("e")
  expect text_of(tab, "dialog").contains("made-up")
}

// Whether the verdict and the export each say that the ceiling is made up.
fn cautions(tab: BrowserTab) -> (Bool, Bool) {
  tab.click("Export")
  found = (text_of(tab, "header").contains("made-up"), text_of(tab, "dialog").contains("made-up"))
  tab.click("Cancel")
  found
}

test "the sample's ceiling is called made up, through any change to the map or to part of it" {
  set_time_limit(120s)
  tab = open_tab("/")
  press_all(
    tab,
    each(
      "",
      "ctrl+a f",
      "ctrl+a 1 enter",
      mend_sample,
      "g 1 3 enter",
      "g shift+end 9 enter",
      "g ctrl+end c 9 9 enter",
      "g ctrl+a 3 0 0 enter ctrl+z",
    ),
  )
  tab.reload()
  expect cautions(tab) == (true, true)
}

test "a ceiling that's opened or typed in isn't called made up, until the sample is back" {
  tab = open_tab("/")
  if each(true, false) {
    drop_file(tab, "ceiling", table_of("-20:14,2 50:140,30"))
  } else {
    press_all(tab, "g ctrl+a 1 4 enter")
  }

  expect cautions(tab) == (false, false)
  tab.press("o")
  tab.click("Bring back the sample")
  expect cautions(tab) == (true, true)
}

// A good ceiling, with enough blank lines after it to take this many bytes.
fn padded_to(size: Int) -> Text {
  ceiling = level_table(70)
  ceiling + "\n".repeat(size - ceiling.size)
}

test "a file that isn't UTF-8, or is over a million bytes, changes nothing" {
  set_time_limit(120s)
  (contents, reason) = each(
    (concat([[u8(0xb0)], level_table(70)]), "It isn't UTF-8 text."),
    (padded_to(1_000_001).into_bytes(), "It's too large to be a table."),
  )

  tab = level_tab(40)
  saved = tab.stored(:local, "project")
  drop_file(tab, "ceiling", contents)
  expect text_of(tab, ".toast").contains("lab.csv wasn't opened. {reason}")
  tab.click("Close")
  expect tab.stored(:local, "project") == saved and tab.is_disabled("Undo")
}

test "a file of just a million bytes opens" {
  set_time_limit(120s)
  tab = level_tab(40)
  drop_file(tab, "ceiling", padded_to(1_000_000))
  expect rows(tab) == "70 70 70, 70 70 70, 70 70 70"
}
