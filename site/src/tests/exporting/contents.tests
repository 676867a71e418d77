// What the controller's files hold, in either axis unit.
import test_tabs { BrowserTab, css, open_tab }
import ../driving { allow, ceiling_in, cell, constants, download, press_all, row_of, text_of }
import ../fixtures { ridged_map, sagging_ceiling, tab_with, table_of }
import ./helpers { numbers_in, passing_tab, whole_units }

with test_tabs

test "a passing map is exported in whole steps, rounded down, and keeps its own tenths" {
  tab = passing_tab()
  tab.click("Export")
  tab.type("Controller step in amps", "2")
  expect tab.has_text(css("dialog"), "-200,6,6,6,5,4,4,3,2,2,1,0")
  tab.click("Download")
  expect tab.downloads().map(file => file.name) == ["charge-limits.csv"]
  lines = tab.downloads()[0].text().lines()
  expect lines.size == 10 and lines[0].ends_with(",0,100,200,300,400,500,600,700,800,900,1000")
  expect lines[1] == "-200,6,6,6,5,4,4,3,2,2,1,0"
  expect lines[9] == "500,66,66,66,65,64,60,55,48,38,26,13"

  // The step is remembered, and the plus key goes by it.
  tab.press("+")
  expect cell(tab, 0, 0) == "14.5"
}

test "the preview tells how much capacity is left after rounding" {
  tab = open_tab("/")
  press_all(tab, "g ctrl+a 1 0 0 enter g ctrl+a 7 9 enter e")
  tab.type("Controller step in amps", "20")
  expect tab.texts(css(".rounding")) == [
    "Every current is rounded down to whole steps of 20.0 A. Uses 60.0 % of the tested capacity.",
  ]
}

test "the header is offered too" {
  tab = passing_tab()
  tab.press("e")
  tab.click("C header")
  tab.click("Download")
  expect tab.downloads()[0].name == "charge-limits.h"
  expect tab.downloads()[0].text().contains("#define CHARGE_LIMIT_STEP_MA 500\n")
}

// test/header.sh gives these same files to a C compiler.
const whole_header: Str = embed "../../rules/golden/whole-axes.h"
const tenths_header: Str = embed "../../rules/golden/with-allowances.h"

test "both files give the moved cut-offs and the allowances" {
  tab = tab_with(ridged_map, sagging_ceiling)
  allow(tab, "2", "3", "5")
  corner = "steps of 500 mA by 0.1 degC (down) and 0.1 % (across). "
    + "Allows for a temperature error of 2 degC and a charge-level error of 3 % with a safety margin of 5 %. "
    + "Charging must be stopped at readings outside the cut-offs of 2 to 18 degC and 0 to 100 %"
  expect download(tab, "CSV").lines() == ["{corner},0,1000", "0,0,0", "100,40,40", "200,0,0"]
  expect download(tab, "C header") == tenths_header
}

test "both files state whole units, and are as they were back on Tenths" {
  set_time_limit(120s)
  tab = tab_with(ridged_map, sagging_ceiling)
  allow(tab, "2", "3", "5")
  corner = "{whole_units}. "
    + "Allows for a temperature error of 2 degC and a charge-level error of 3 % with a safety margin of 5 %. "
    + "Charging must be stopped at readings outside the cut-offs of 2 to 18 degC and 0 to 100 %"
  expect download(tab, "CSV", unit: "Whole") == "{corner},0,100\n0,0,0\n10,40,40\n20,0,0\n"
  expect download(tab, "C header", unit: "Whole") == whole_header
  expect not whole_header.contains("0.1 degC")
  expect download(tab, "CSV", unit: "Tenths")
    == "{corner.replace("1 degC (down) and 1 %", "0.1 degC (down) and 0.1 %")},0,1000\n0,0,0\n100,40,40\n200,0,0\n"
  expect download(tab, "C header", unit: "Tenths") == tenths_header
  expect tab.downloads()[..2].map(file => file.name) == ["charge-limits.csv", "charge-limits.h"]
}

test "points go to the nearest whole number, and the page keeps its tenths" {
  map = table_of("-20:10 -7.5:20 -0.4:25 12.4:30.4 22.5:40 50:50", charges: "0,33.3,66.7,100")
  ceiling = table_of("-20:100 50:100")
  tab = tab_with(map, ceiling)
  expect numbers_in(download(tab, "CSV", unit: "Whole")) == [
    "0,33,67,100",
    "-20,20,20,20,20",
    "-8,40,40,40,40",
    "0,50,50,50,50",
    "12,60,60,60,60",
    "23,80,80,80,80",
    "50,100,100,100,100",
  ]

  header = download(tab, "C header", unit: "Whole")
  expect header.contains(`{ -20, -8, 0, 12, 23, 50 }`) and header.contains(`{ 0, 33, 67, 100 }`)
  expect header.contains(`{   60,   60,   60,   60 }`) and not header.contains("-0")
  expect text_of(tab, "#table tbody tr:nth-child(2) th") == "-7.5 °C"
  expect row_of(tab, 3) == "30.4 30.4 30.4 30.4"
  expect ceiling_in(tab) == ceiling and tab.is_disabled("Undo")
}

fn tab_with_errors(temperature: Str, charge: Str) -> BrowserTab {
  tab = tab_with(
    table_of("0:50 40:50", charges: "10,90"),
    table_of("0:100 40:100", charges: "10,90"),
  )
  allow(tab, temperature, charge, "0")
  tab
}

test "cut-offs are whole, and never further out than the errors allow, which stay in tenths" {
  set_time_limit(120s)
  (temperature, charge) = each(("1.7", "2.6"), ("1.1", "2.4"))
  tab = tab_with_errors(temperature, charge)
  header = download(tab, "C header", unit: "Whole")
  expect constants(header)
    == ["BELOW_TEMPERATURE 2", "ABOVE_TEMPERATURE 38", "BELOW_LEVEL 13", "ABOVE_LEVEL 87"]
  for text in [header, download(tab, "CSV", unit: "Whole")] {
    expect text.contains("2 to 38 degC and 13 to 87 %") and not text.contains("NOT PASSED")
    expect text.contains("error of {temperature} degC and a charge-level error of {charge} %")
  }

  expect text_of(tab, "header .beyond").contains("50.0 A below {temperature} °C")
}

test "on Tenths, the same cut-offs aren't rounded" {
  expect constants(download(tab_with_errors("1.7", "2.6"), "C header"))
    == ["BELOW_TEMPERATURE 17", "ABOVE_TEMPERATURE 383", "BELOW_LEVEL 126", "ABOVE_LEVEL 874"]
}
