// The tick box, and the files that go out marked NOT PASSED.
import test_tabs { open_tab }
import ../driving { ceiling_in, download, drop_file, press_all, text_of, verdict }
import ../fixtures { made_up_box, mend_sample, tab_with, table_of }
import ./helpers { generous_ceiling, untested_tab }

with test_tabs

const agreement = "Part of the map is untested. Export it marked NOT PASSED."

test "an untested map goes out only when that's agreed to, and is marked" {
  tab = untested_tab()
  tab.press("e")
  expect tab.is_disabled("Download")
  tab.click(agreement)
  tab.click("Download")
  expect tab.downloads()[0].name == "charge-limits-NOT-PASSED.csv"
  expect tab.downloads()[0]
    .text()
    .starts_with("NOT PASSED: part of this table has no tested ceiling. steps")
  tab.press("e")
  expect tab.is_disabled("Download")
}

test "an agreement doesn't carry over to another tab's change" {
  tab = untested_tab()
  tab.press("e")
  tab.click(agreement)
  press_all(open_tab("/"), "-")
  expect tab.is_disabled("Download") and not tab.is_checked(agreement)
}

test "an agreement can be taken back" {
  tab = untested_tab()
  tab.press("e")
  tab.click(agreement)
  expect not tab.is_disabled("Download")
  tab.click(agreement)
  tab.press_in("Controller step in amps", "enter")
  expect tab.is_disabled("Download") and tab.downloads().is_empty()
}

const marked_names: List<Text> = ["charge-limits-NOT-PASSED.csv", "charge-limits-NOT-PASSED.h"]

test "the mended sample passes on the page, but goes out marked as made up" {
  tab = open_tab("/")
  press_all(tab, mend_sample)
  expect verdict(tab) == "Passes" and tab.is_visible("against a made-up ceiling")
  for format in ["CSV", "C header"] {
    text = download(tab, format, box: made_up_box)
    expect text.contains("NOT PASSED: the ceiling is made up")
    expect not text.contains("Passed") and not text.contains("no tested ceiling")
  }

  expect tab.downloads().map(file => file.name) == marked_names
}

test "a map that's untested against a made-up ceiling is marked with both reasons" {
  tab = open_tab("/")
  press_all(tab, "ctrl+a f")
  box = "The ceiling is made up, and part of the map is untested. Export it marked NOT PASSED."
  for format in ["CSV", "C header"] {
    expect download(tab, format, box: box)
      .contains("NOT PASSED: the ceiling is made up and part of this table has no tested ceiling")
  }

  expect tab.downloads().map(file => file.name) == marked_names
}

test "the sample's ceiling is still made up with a row and a column off its ends" {
  tab = open_tab("/")
  drop_file(tab, "limits", table_of("0:1 25:1", charges: "0,90"))
  press_all(tab, "g a")
  tab.type("Temperature points in °C", "-10 0 10 25 35 45 50")
  tab.type("Charge points in %", "0 15 35 55 65 75 85 95")
  tab.press("enter")
  expect verdict(tab) == "Passes" and tab.is_visible("against a made-up ceiling")
  for format in ["CSV", "C header"] { _ = download(tab, format, box: made_up_box) }
  expect tab.downloads().map(file => file.name) == marked_names
}

test "whole axes that take the map past a made-up ceiling are marked with both reasons" {
  ceiling = ceiling_in(open_tab("/", browser: "sample")).replace("\n50,", "\n50.5,")
  tab = tab_with(table_of("-20:1 50.5:1"), ceiling)
  expect verdict(tab) == "Passes" and tab.is_visible("against a made-up ceiling")
  tab.click("Export")
  expect text_of(tab, "dialog label.alert") == made_up_box
  tab.click("Cancel")
  box = "The ceiling is made up, and whole axes take the map past its range. Export it marked NOT PASSED."
  csv = download(tab, "CSV", unit: "Whole", box: box)
  expect csv.starts_with(
    "NOT PASSED: the ceiling is made up and part of this table has no tested ceiling."
  )
  expect csv.ends_with("\n-20,2,2\n51,2,2\n")
}

test "a row that would move past the ceiling's axes takes the tick box, and is marked" {
  tab = tab_with(table_of("0:5 20.5:5"), table_of("0:9 20.5:9"))
  tab.click("Export")
  expect not tab.is_disabled("Download")
  tab.click("Whole")
  expect tab.is_disabled("Download")
  tab.click("Whole axes take the map past the tested range. Export it marked NOT PASSED.")
  tab.click("Download")
  file = tab.downloads()[0]
  expect file.name == "charge-limits-NOT-PASSED.csv" and file.text().starts_with("NOT PASSED")
  expect file.text().ends_with("0 to 20 degC and 0 to 100 %,0,100\n0,10,10\n21,10,10\n")
}

test "an untested map is still marked if its whole axes are all tested" {
  tab = tab_with(table_of("0:5 20.4:5"), generous_ceiling)
  box = "Part of the map is untested. Export it marked NOT PASSED."
  expect download(tab, "CSV", unit: "Whole", box: box).starts_with("NOT PASSED")
}
