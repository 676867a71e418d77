// Exporting the axes in whole degrees and whole percent.
import test_tabs { BrowserTab, css, open_tab }
import ./driving {
  allow, ceiling_in, constants, download, drop_file, press_all, row_of, text_of, verdict,
}
import ./fixtures { made_up_box, mend_sample, ridged_map, sagging_ceiling, tab_with, table_of }

with test_tabs

const whole_units = "steps of 500 mA by 1 degC (down) and 1 % (across)"

// test/header.sh gives these same files to a C compiler.
const whole_header: Str = embed "rules/golden/whole-axes.h"
const tenths_header: Str = embed "rules/golden/with-allowances.h"

// A CSV's lines, without its corner.
fn numbers_in(csv: Str) -> List<Text> { (csv.cut(',').1 else "").lines().map(line => Text(line)) }

// Why the dialog offers nothing in Whole. Enter downloads nothing either.
fn refusal_in_whole(tab: BrowserTab) -> Text {
  tab.click("Export")
  tab.click("Whole")
  tab.press_in("Controller step in amps", "enter")
  expect tab.is_disabled("Download") and tab.downloads().is_empty()
  expect tab.count(css("dialog figure")) == 0
  reason = text_of(tab, "dialog .danger")
  tab.click("Cancel")
  reason
}

test "both files state whole units, and are as they were back on Tenths" {
  set_time_limit(120s)
  tab = tab_with(ridged_map, sagging_ceiling)
  allow(tab, "2", "3", "5")
  corner = "{whole_units}. "
    + "Allows for a temperature error of 2 degC and a charge-level error of 3 % with a safety margin of 5 %. "
    + "Charging must be stopped at readings outside the cut-offs of 2 to 18 degC and 0 to 100 %"
  expect download(tab, "CSV", unit: "Whole") == "{corner},0,100\n0,0,0\n10,40,40\n20,0,0\n"
  expect download(tab, "C header", unit: "Whole") == whole_header
  expect not whole_header.contains("0.1 degC")
  expect download(tab, "CSV", unit: "Tenths")
    == "{corner.replace("1 degC (down) and 1 %", "0.1 degC (down) and 0.1 %")},0,1000\n0,0,0\n100,40,40\n200,0,0\n"
  expect download(tab, "C header", unit: "Tenths") == tenths_header
  expect tab.downloads()[..2].map(file => file.name) == ["charge-limits.csv", "charge-limits.h"]
}

test "the keys choose the unit, and the preview follows it" {
  tab = tab_with(sagging_ceiling, sagging_ceiling)
  press_all(tab, "e tab tab")
  expect tab.is_focused("Whole") and tab.has_text(css("dialog figure"), "200,200,200")
  tab.press(each("space", "enter"))
  expect tab.has_text(css("dialog figure"), whole_units) and tab.downloads().is_empty()
  press_all(tab, "shift+tab shift+tab enter")
  expect numbers_in(tab.downloads()[0].text()) == ["0,100", "0,40,40", "10,60,60", "20,200,200"]
}

test "points go to the nearest whole number, and the page keeps its tenths" {
  map = table_of("-20:10 -7.5:20 -0.4:25 12.4:30.4 22.5:40 50:50", charges: "0,33.3,66.7,100")
  ceiling = table_of("-20:100 50:100")
  tab = tab_with(map, ceiling)
  expect numbers_in(download(tab, "CSV", unit: "Whole")) == [
    "0,33,67,100",
    "-20,20,20,20,20",
    "-8,40,40,40,40",
    "0,50,50,50,50",
    "12,60,60,60,60",
    "23,80,80,80,80",
    "50,100,100,100,100",
  ]

  header = download(tab, "C header", unit: "Whole")
  expect header.contains(`{ -20, -8, 0, 12, 23, 50 }`) and header.contains(`{ 0, 33, 67, 100 }`)
  expect header.contains(`{   60,   60,   60,   60 }`) and not header.contains("-0")
  expect text_of(tab, "#table tbody tr:nth-child(2) th") == "-7.5 °C"
  expect row_of(tab, 3) == "30.4 30.4 30.4 30.4"
  expect ceiling_in(tab) == ceiling and tab.is_disabled("Undo")
}

fn tab_with_errors(temperature: Str, charge: Str) -> BrowserTab {
  tab = tab_with(
    table_of("0:50 40:50", charges: "10,90"),
    table_of("0:100 40:100", charges: "10,90"),
  )
  allow(tab, temperature, charge, "0")
  tab
}

test "cut-offs are whole, and never further out than the errors allow, which stay in tenths" {
  set_time_limit(120s)
  (temperature, charge) = each(("1.7", "2.6"), ("1.1", "2.4"))
  tab = tab_with_errors(temperature, charge)
  header = download(tab, "C header", unit: "Whole")
  expect constants(header)
    == ["BELOW_TEMPERATURE 2", "ABOVE_TEMPERATURE 38", "BELOW_LEVEL 13", "ABOVE_LEVEL 87"]
  for text in [header, download(tab, "CSV", unit: "Whole")] {
    expect text.contains("2 to 38 degC and 13 to 87 %") and not text.contains("NOT PASSED")
    expect text.contains("error of {temperature} degC and a charge-level error of {charge} %")
  }

  expect text_of(tab, "header .beyond").contains("50.0 A below {temperature} °C")
}

test "on Tenths, the same cut-offs aren't rounded" {
  expect constants(download(tab_with_errors("1.7", "2.6"), "C header"))
    == ["BELOW_TEMPERATURE 17", "ABOVE_TEMPERATURE 383", "BELOW_LEVEL 126", "ABOVE_LEVEL 874"]
}

test "the sample is refused in Whole too, and once it's mended goes out marked" {
  set_time_limit(120s)
  tab = open_tab("/")
  expect refusal_in_whole(tab).starts_with("A map that overshoots the ceiling can't be exported.")
  press_all(tab, mend_sample)
  whole = numbers_in(download(tab, "CSV", unit: "Whole", box: made_up_box))[1..]
  tenths = numbers_in(download(tab, "CSV", unit: "Tenths", box: made_up_box))[1..]
  expect tab.downloads()[0].name == "charge-limits-NOT-PASSED.csv"
  expect whole.map(line => Text(line.cut(',').0)).join(" ") == "-20 -10 -5 5 15 25 35 45 50"
  expect whole.map(numbers_in) == tenths.map(numbers_in)
}

const generous_ceiling = table_of("0:100 20:100")

test "points that would merge are refused in Whole, and named" {
  (map, named) = each(
    (table_of("0:5 11.5:5 12.4:5"), "rows at 11.5 °C and 12.4 °C would both be at 12 °C"),
    (
      table_of("0:5 20:5", charges: "0,99.5,100"),
      "columns at 99.5 % and 100 % would both be at 100 %",
    ),
  )

  tab = tab_with(map, generous_ceiling)
  expect refusal_in_whole(tab) == "The {named}. Move or remove one of them, or choose Tenths."
  expect download(tab, "CSV").starts_with("steps of")
}

test "a passing map is refused in Whole if a moved row would overshoot" {
  // At 10 °C the ceiling is 96.9 A, and the row of 100 A would land there.
  ramp = table_of("0:20 10.4:100 20:100")
  tab = tab_with(ramp, ramp)
  expect verdict(tab) == "Passes"
  expect refusal_in_whole(tab)
    == "With whole axes, the map would be 3.1 A over the ceiling at 10 °C, 0 %. "
      + "Move its points to whole numbers and fit it, or choose Tenths."

  // It's the file's currents that count, and these round down to 15 and 90 A.
  tab.click("Export")
  tab.click("Whole")
  tab.type("Controller step in amps", "15")
  tab.click("Download")
  expect numbers_in(tab.downloads()[0].text()) == ["0,100", "0,1,1", "10,6,6", "20,6,6"]
}

test "cut-offs that meet once they're whole are refused" {
  tab = tab_with(table_of("0:5 20:5"), generous_ceiling)
  allow(tab, "9.4", "0", "0")
  expect refusal_in_whole(tab).starts_with("Rounded inward to whole numbers, two cut-offs meet")
  expect download(tab, "CSV").contains("9.4 to 10.6 degC")
}

test "a row that would move past the ceiling's axes takes the tick box, and is marked" {
  tab = tab_with(table_of("0:5 20.5:5"), table_of("0:9 20.5:9"))
  tab.click("Export")
  expect not tab.is_disabled("Download")
  tab.click("Whole")
  expect tab.is_disabled("Download")
  tab.click("Whole axes take the map past the tested range. Export it marked NOT PASSED.")
  tab.click("Download")
  file = tab.downloads()[0]
  expect file.name == "charge-limits-NOT-PASSED.csv" and file.text().starts_with("NOT PASSED")
  expect file.text().ends_with("0 to 20 degC and 0 to 100 %,0,100\n0,10,10\n21,10,10\n")
}

test "an untested map is still marked if its whole axes are all tested" {
  tab = tab_with(table_of("0:5 20.4:5"), generous_ceiling)
  box = "Part of the map is untested. Export it marked NOT PASSED."
  expect download(tab, "CSV", unit: "Whole", box: box).starts_with("NOT PASSED")
}

// Opens the file as each table in turn.
fn expect_refused(tab: BrowserTab, csv: Str) {
  saved = tab.stored(:local, "project")
  for layer in ["limits", "ceiling"] {
    tab.reload()
    drop_file(tab, layer, csv)
    expect text_of(tab, ".toast")
      .contains("lab.csv wasn't opened. It's a controller's file, which is in steps and not amps.")
    tab.click("Close")
    expect tab.stored(:local, "project") == saved and tab.is_disabled("Undo")
  }
}

test "Tables refuses a controller's CSV, in either unit and as either table" {
  set_time_limit(120s)
  tab = tab_with(ridged_map, sagging_ceiling)
  allow(tab, "2", "3", "5")
  expect_refused(tab, download(tab, "CSV", unit: each("Whole", "Tenths")))
}

test "Tables refuses one that's marked NOT PASSED too" {
  set_time_limit(120s)
  tab = open_tab("/")
  press_all(tab, mend_sample)
  expect_refused(tab, download(tab, "CSV", unit: each("Whole", "Tenths"), box: made_up_box))
}

// The unit and the step that the export opens on.
fn settings(tab: BrowserTab) -> Text {
  tab.click("Export")
  unit = text_of(tab, `.unit [aria-pressed="true"]`)
  step = tab.value("Controller step in amps")
  tab.click("Cancel")
  "{unit}, {step} A"
}

test "only Download saves the unit, even if the step stays" {
  set_time_limit(120s)
  tab = tab_with(sagging_ceiling, sagging_ceiling)
  tab.click("Export")
  tab.click("Whole")
  tab.click("Cancel")
  expect settings(tab) == "Tenths, 0.5 A"
  _ = download(tab, "CSV", unit: "Whole")
  expect settings(tab) == "Whole, 0.5 A" and settings(open_tab("/")) == "Whole, 0.5 A"
  _ = download(tab, "CSV", unit: "Tenths")
  expect settings(tab) == "Tenths, 0.5 A"
}

test "the unit and the step outlast Undo, Redo, a reload and the sample" {
  set_time_limit(120s)
  tab = tab_with(sagging_ceiling, sagging_ceiling)
  press_all(tab, "5 enter e")
  tab.click("Whole")
  tab.type("Controller step in amps", "2")
  tab.click("Download")
  tab.press("ctrl+z")
  expect row_of(tab, 0) == "20.0 20.0" and settings(tab) == "Whole, 2 A"
  tab.press("ctrl+shift+z")
  expect row_of(tab, 0) == "5.0 20.0" and settings(tab) == "Whole, 2 A"
  tab.reload()
  expect settings(tab) == "Whole, 2 A"
  tab.press("o")
  tab.click("Bring back the sample")
  expect row_of(tab, 0).starts_with("12.5") and settings(tab) == "Whole, 2 A"
}

// As the page saved it before there was a choice of unit.
const older_project: Str = embed "rules/golden/project-without-axis-unit.json"

test "an older project opens with its tables, locks, allowances and step, on Tenths" {
  tab = open_tab("/")
  tab.store(:local, "project", older_project)
  tab.reload()
  expect row_of(tab, 0) == "7.0 10.0" and tab.count(css("#cell-0-0 .lock")) == 1
  expect ceiling_in(tab) == sagging_ceiling and settings(tab) == "Tenths, 2 A"
  expect text_of(tab, "header .allowances") == "Allowing for ±2 °C, ±3 % and a margin of 5 %."
}
