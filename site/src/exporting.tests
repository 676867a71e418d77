import test_tabs { BrowserTab, css, open_tab }
import ./driving { allow, ceiling_in, cell, download, drop_file, press_all, text_of, verdict }
import ./fixtures { level_tab, made_up_box, mend_sample, tab_with, table_of }

with test_tabs

const agreement = "Part of the map is untested. Export it marked NOT PASSED."

// The sample's map against a ceiling of her own, which ends at 50 °C.
fn untested_tab() -> BrowserTab {
  tab = open_tab("/")
  drop_file(tab, "ceiling", table_of("-20:14 -10:300 50:300"))
  press_all(tab, "g ctrl+a")
  tab
}

fn passing_tab() -> BrowserTab {
  tab = untested_tab()
  press_all(tab, "ctrl+down t 5 0 enter ctrl+a")
  tab
}

test "a map that overshoots can't be downloaded or copied" {
  tab = open_tab("/")
  press_all(tab, "e enter")
  expect tab.is_disabled("Download") and tab.downloads().is_empty()
  expect tab.has_text(css("dialog"), "A map that overshoots the ceiling can't be exported.")
  expect not tab.has_text(css("dialog"), "steps of")
}

test "a passing map is exported in whole steps, rounded down, and keeps its own tenths" {
  tab = passing_tab()
  tab.click("Export")
  tab.type("Controller step in amps", "2")
  expect tab.has_text(css("dialog"), "-200,6,6,6,5,4,4,3,2,2,1,0")
  tab.click("Download")
  expect tab.downloads().map(file => file.name) == ["charge-limits.csv"]
  lines = tab.downloads()[0].text().lines()
  expect lines.size == 10 and lines[0].ends_with(",0,100,200,300,400,500,600,700,800,900,1000")
  expect lines[1] == "-200,6,6,6,5,4,4,3,2,2,1,0"
  expect lines[9] == "500,66,66,66,65,64,60,55,48,38,26,13"

  // The step is remembered, and the plus key goes by it.
  tab.press("+")
  expect cell(tab, 0, 0) == "14.5"
}

test "the preview tells how much capacity is left after rounding" {
  tab = open_tab("/")
  press_all(tab, "g ctrl+a 1 0 0 enter g ctrl+a 7 9 enter e")
  tab.type("Controller step in amps", "20")
  expect tab.texts(css(".rounding")) == [
    "Every current is rounded down to whole steps of 20.0 A. Uses 60.0 % of the tested capacity.",
  ]
}

test "the header is offered too" {
  tab = passing_tab()
  tab.press("e")
  tab.click("C header")
  tab.click("Download")
  expect tab.downloads()[0].name == "charge-limits.h"
  expect tab.downloads()[0].text().contains("#define CHARGE_LIMIT_STEP_MA 500\n")
}

test "a step that isn't one is refused" {
  tab = passing_tab()
  tab.press("e")
  tab.type("Controller step in amps", each("0", "0.25", ""))
  tab.press("enter")
  expect tab.is_disabled("Download") and tab.downloads().is_empty()
}

test "an untested map goes out only when that's agreed to, and is marked" {
  tab = untested_tab()
  tab.press("e")
  expect tab.is_disabled("Download")
  tab.click(agreement)
  tab.click("Download")
  expect tab.downloads()[0].name == "charge-limits-NOT-PASSED.csv"
  expect tab.downloads()[0]
    .text()
    .starts_with("NOT PASSED: part of this table has no tested ceiling. steps")
  tab.press("e")
  expect tab.is_disabled("Download")
}

test "an agreement doesn't carry over to another tab's change" {
  tab = untested_tab()
  tab.press("e")
  tab.click(agreement)
  press_all(open_tab("/"), "-")
  expect tab.is_disabled("Download") and not tab.is_checked(agreement)
}

test "an agreement can be taken back" {
  tab = untested_tab()
  tab.press("e")
  tab.click(agreement)
  expect not tab.is_disabled("Download")
  tab.click(agreement)
  tab.press_in("Controller step in amps", "enter")
  expect tab.is_disabled("Download") and tab.downloads().is_empty()
}

test "an open dialog stops offering a map that another tab has put over the ceiling" {
  tab = passing_tab()
  tab.press("e")
  expect not tab.is_disabled("Download")
  press_all(open_tab("/"), "9 9 enter")
  tab.press("enter")
  expect tab.is_disabled("Download") and tab.downloads().is_empty()
}

test "Undo after an export takes back the last edit, and not the controller's step" {
  tab = passing_tab()
  press_all(tab, "ctrl+home 5 enter e")
  tab.type("Controller step in amps", "2")
  tab.click("Download")
  press_all(tab, "ctrl+z e enter")
  expect tab.downloads()[1].text().starts_with("steps of 2000 mA")
  expect cell(tab, 0, 0) == "12.5"
}

const marked_names: List<Text> = ["charge-limits-NOT-PASSED.csv", "charge-limits-NOT-PASSED.h"]

test "the mended sample passes on the page, but goes out marked as made up" {
  tab = open_tab("/")
  press_all(tab, mend_sample)
  expect verdict(tab) == "Passes" and tab.is_visible("against a made-up ceiling")
  for format in ["CSV", "C header"] {
    text = download(tab, format, box: made_up_box)
    expect text.contains("NOT PASSED: the ceiling is made up")
    expect not text.contains("Passed") and not text.contains("no tested ceiling")
  }

  expect tab.downloads().map(file => file.name) == marked_names
}

test "a map that's untested against a made-up ceiling is marked with both reasons" {
  tab = open_tab("/")
  press_all(tab, "ctrl+a f")
  box = "The ceiling is made up, and part of the map is untested. Export it marked NOT PASSED."
  for format in ["CSV", "C header"] {
    expect download(tab, format, box: box)
      .contains("NOT PASSED: the ceiling is made up and part of this table has no tested ceiling")
  }

  expect tab.downloads().map(file => file.name) == marked_names
}

test "the sample's ceiling is still made up with a row and a column off its ends" {
  tab = open_tab("/")
  drop_file(tab, "limits", table_of("0:1 25:1", charges: "0,90"))
  press_all(tab, "g a")
  tab.type("Temperature points in °C", "-10 0 10 25 35 45 50")
  tab.type("Charge points in %", "0 15 35 55 65 75 85 95")
  tab.press("enter")
  expect verdict(tab) == "Passes" and tab.is_visible("against a made-up ceiling")
  for format in ["CSV", "C header"] { _ = download(tab, format, box: made_up_box) }
  expect tab.downloads().map(file => file.name) == marked_names
}

const step_refusal = "The step has to be from 0.1 to 100 A, in tenths of an amp."

test "a step may have a decimal comma, but not with three digits after it" {
  tab = level_tab(40)
  tab.click("Export")
  tab.type("Controller step in amps", "0,100")
  expect text_of(tab, "dialog .danger") == step_refusal and tab.is_disabled("Download")
  tab.type("Controller step in amps", each("0,1", "0.100"))
  tab.click("Download")
  expect tab.downloads()[0].text().starts_with("steps of 100 mA")
}

test "a step that's refused is given before an overshoot" {
  tab = level_tab(60)
  tab.click("Export")
  tab.type("Controller step in amps", "0")
  expect text_of(tab, "dialog .alert") == step_refusal
}

test "cut-offs that meet are given before a step that's refused" {
  tab = tab_with(
    table_of("0:5 20:5", charges: "0,50,100"),
    table_of("0:50 20:50", charges: "0,50,100"),
  )
  allow(tab, "10", "0", "0")
  tab.click("Export")
  tab.type("Controller step in amps", "0")
  expect text_of(tab, "dialog .alert")
    == "The errors make two cut-offs meet or cross, so no reading is left to charge at. "
      + "There's nothing to export."
}

test "whole axes that take the map past a made-up ceiling are marked with both reasons" {
  ceiling = ceiling_in(open_tab("/", browser: "sample")).replace("\n50,", "\n50.5,")
  tab = tab_with(table_of("-20:1 50.5:1"), ceiling)
  expect verdict(tab) == "Passes" and tab.is_visible("against a made-up ceiling")
  tab.click("Export")
  expect text_of(tab, "dialog label.alert") == made_up_box
  tab.click("Cancel")
  box = "The ceiling is made up, and whole axes take the map past its range. Export it marked NOT PASSED."
  csv = download(tab, "CSV", unit: "Whole", box: box)
  expect csv.starts_with(
    "NOT PASSED: the ceiling is made up and part of this table has no tested ceiling."
  )
  expect csv.ends_with("\n-20,2,2\n51,2,2\n")
}

test "the format outlasts Cancel but not a reload, and the unit and the step outlast neither" {
  tab = level_tab(40)
  tab.click("Export")
  tab.click("C header")
  tab.click("Whole")
  tab.type("Controller step in amps", "2")
  tab.click("Cancel")
  tab.click("Export")
  expect text_of(tab, `dialog [aria-pressed="true"]`) == "Tenths C header"
  expect tab.value("Controller step in amps") == "0.5"
  tab.click("Download")
  expect tab.downloads().map(file => file.name) == ["charge-limits.h"]
  tab.reload()
  tab.click("Export")
  expect text_of(tab, `dialog [aria-pressed="true"]`) == "Tenths CSV"
}
