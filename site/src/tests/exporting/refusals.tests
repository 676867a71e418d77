// When there's no export, and the reason that's given.
import test_tabs { BrowserTab, css, open_tab }
import ../driving { allow, download, press_all, text_of, type_allowances, verdict }
import ../fixtures {
  level_tab, made_up_box, mend_sample, ridged_map, sagging_ceiling, tab_with, table_of,
}
import ./helpers { generous_ceiling, numbers_in, passing_tab }

with test_tabs

test "a map that overshoots can't be downloaded or copied" {
  tab = open_tab("/")
  press_all(tab, "e enter")
  expect tab.is_disabled("Download") and tab.downloads().is_empty()
  expect tab.has_text(css("dialog"), "A map that overshoots the ceiling can't be exported.")
  expect not tab.has_text(css("dialog"), "steps of")
}

test "an open dialog stops offering a map that another tab has put over the ceiling" {
  tab = passing_tab()
  tab.press("e")
  expect not tab.is_disabled("Download")
  press_all(open_tab("/"), "9 9 enter")
  tab.press("enter")
  expect tab.is_disabled("Download") and tab.downloads().is_empty()
}

test "a step that isn't one is refused" {
  tab = passing_tab()
  tab.press("e")
  tab.type("Controller step in amps", each("0", "0.25", ""))
  tab.press("enter")
  expect tab.is_disabled("Download") and tab.downloads().is_empty()
}

const step_refusal = "The step has to be from 0.1 to 100 A, in tenths of an amp."

test "a step may have a decimal comma, but not with three digits after it" {
  tab = level_tab(40)
  tab.click("Export")
  tab.type("Controller step in amps", "0,100")
  expect text_of(tab, "dialog .danger") == step_refusal and tab.is_disabled("Download")
  tab.type("Controller step in amps", each("0,1", "0.100"))
  tab.click("Download")
  expect tab.downloads()[0].text().starts_with("steps of 100 mA")
}

test "a step that's refused is given before an overshoot" {
  tab = level_tab(60)
  tab.click("Export")
  tab.type("Controller step in amps", "0")
  expect text_of(tab, "dialog .alert") == step_refusal
}

test "if the cut-offs meet, the page says so, and there's no export" {
  reason = "The errors make two cut-offs meet or cross, so no reading is left to charge at."
  tab = tab_with(ridged_map, sagging_ceiling)
  tab.press("m")
  type_allowances(tab, "10", "3", "0")
  expect text_of(tab, ".outcome").contains(reason)
  tab.press("enter")
  expect verdict(tab) == "Passes" and text_of(tab, "header .beyond") == reason
  press_all(tab, "e enter")
  expect text_of(tab, "dialog .alert") == "{reason} There's nothing to export."
  expect tab.is_disabled("Download") and tab.downloads().is_empty()
}

test "cut-offs that meet are given before a step that's refused" {
  tab = tab_with(
    table_of("0:5 20:5", charges: "0,50,100"),
    table_of("0:50 20:50", charges: "0,50,100"),
  )
  allow(tab, "10", "0", "0")
  tab.click("Export")
  tab.type("Controller step in amps", "0")
  expect text_of(tab, "dialog .alert")
    == "The errors make two cut-offs meet or cross, so no reading is left to charge at. "
      + "There's nothing to export."
}

// Why the dialog offers nothing in Whole. Enter downloads nothing either.
fn refusal_in_whole(tab: BrowserTab) -> Text {
  tab.click("Export")
  tab.click("Whole")
  tab.press_in("Controller step in amps", "enter")
  expect tab.is_disabled("Download") and tab.downloads().is_empty()
  expect tab.count(css("dialog figure")) == 0
  reason = text_of(tab, "dialog .danger")
  tab.click("Cancel")
  reason
}

test "the sample is refused in Whole too, and once it's mended goes out marked" {
  set_time_limit(120s)
  tab = open_tab("/")
  expect refusal_in_whole(tab).starts_with("A map that overshoots the ceiling can't be exported.")
  press_all(tab, mend_sample)
  whole = numbers_in(download(tab, "CSV", unit: "Whole", box: made_up_box))[1..]
  tenths = numbers_in(download(tab, "CSV", unit: "Tenths", box: made_up_box))[1..]
  expect tab.downloads()[0].name == "charge-limits-NOT-PASSED.csv"
  expect whole.map(line => Text(line.cut(',').0)).join(" ") == "-20 -10 -5 5 15 25 35 45 50"
  expect whole.map(numbers_in) == tenths.map(numbers_in)
}

test "points that would merge are refused in Whole, and named" {
  (map, named) = each(
    (table_of("0:5 11.5:5 12.4:5"), "rows at 11.5 °C and 12.4 °C would both be at 12 °C"),
    (
      table_of("0:5 20:5", charges: "0,99.5,100"),
      "columns at 99.5 % and 100 % would both be at 100 %",
    ),
  )

  tab = tab_with(map, generous_ceiling)
  expect refusal_in_whole(tab) == "The {named}. Move or remove one of them, or choose Tenths."
  expect download(tab, "CSV").starts_with("steps of")
}

test "a passing map is refused in Whole if a moved row would overshoot" {
  // At 10 °C the ceiling is 96.9 A, and the row of 100 A would land there.
  ramp = table_of("0:20 10.4:100 20:100")
  tab = tab_with(ramp, ramp)
  expect verdict(tab) == "Passes"
  expect refusal_in_whole(tab)
    == "With whole axes, the map would be 3.1 A over the ceiling at 10 °C, 0 %. "
      + "Move its points to whole numbers and fit it, or choose Tenths."

  // It's the file's currents that count, and these round down to 15 and 90 A.
  tab.click("Export")
  tab.click("Whole")
  tab.type("Controller step in amps", "15")
  tab.click("Download")
  expect numbers_in(tab.downloads()[0].text()) == ["0,100", "0,1,1", "10,6,6", "20,6,6"]
}

test "cut-offs that meet once they're whole are refused" {
  tab = tab_with(table_of("0:5 20:5"), generous_ceiling)
  allow(tab, "9.4", "0", "0")
  expect refusal_in_whole(tab).starts_with("Rounded inward to whole numbers, two cut-offs meet")
  expect download(tab, "CSV").contains("9.4 to 10.6 degC")
}
