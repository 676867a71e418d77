// Choosing the step, the axis unit and the format, and how long each is remembered.
import test_tabs { css, open_tab }
import ../driving { cell, download, export_settings, press_all, row_of, text_of }
import ../fixtures { level_tab, sagging_ceiling, tab_with }
import ./helpers { numbers_in, passing_tab, whole_units }

with test_tabs

test "the keys choose the unit, and the preview follows it" {
  tab = tab_with(sagging_ceiling, sagging_ceiling)
  press_all(tab, "e tab tab")
  expect tab.is_focused("Whole") and tab.has_text(css("dialog figure"), "200,200,200")
  tab.press(each("space", "enter"))
  expect tab.has_text(css("dialog figure"), whole_units) and tab.downloads().is_empty()
  press_all(tab, "shift+tab shift+tab enter")
  expect numbers_in(tab.downloads()[0].text()) == ["0,100", "0,40,40", "10,60,60", "20,200,200"]
}

test "only Download saves the unit, even if the step stays" {
  set_time_limit(120s)
  tab = tab_with(sagging_ceiling, sagging_ceiling)
  tab.click("Export")
  tab.click("Whole")
  tab.click("Cancel")
  expect export_settings(tab) == "Tenths, 0.5 A"
  _ = download(tab, "CSV", unit: "Whole")
  expect export_settings(tab) == "Whole, 0.5 A" and export_settings(open_tab("/")) == "Whole, 0.5 A"
  _ = download(tab, "CSV", unit: "Tenths")
  expect export_settings(tab) == "Tenths, 0.5 A"
}

test "the unit and the step outlast Undo, Redo, a reload and the sample" {
  set_time_limit(120s)
  tab = tab_with(sagging_ceiling, sagging_ceiling)
  press_all(tab, "5 enter e")
  tab.click("Whole")
  tab.type("Controller step in amps", "2")
  tab.click("Download")
  tab.press("ctrl+z")
  expect row_of(tab, 0) == "20.0 20.0" and export_settings(tab) == "Whole, 2 A"
  tab.press("ctrl+shift+z")
  expect row_of(tab, 0) == "5.0 20.0" and export_settings(tab) == "Whole, 2 A"
  tab.reload()
  expect export_settings(tab) == "Whole, 2 A"
  tab.press("o")
  tab.click("Bring back the sample")
  expect row_of(tab, 0).starts_with("12.5") and export_settings(tab) == "Whole, 2 A"
}

test "Undo after an export takes back the last edit, and not the controller's step" {
  tab = passing_tab()
  press_all(tab, "ctrl+home 5 enter e")
  tab.type("Controller step in amps", "2")
  tab.click("Download")
  press_all(tab, "ctrl+z e enter")
  expect tab.downloads()[1].text().starts_with("steps of 2000 mA")
  expect cell(tab, 0, 0) == "12.5"
}

test "the format outlasts Cancel but not a reload, and the unit and the step outlast neither" {
  tab = level_tab(40)
  tab.click("Export")
  tab.click("C header")
  tab.click("Whole")
  tab.type("Controller step in amps", "2")
  tab.click("Cancel")
  tab.click("Export")
  expect text_of(tab, `dialog [aria-pressed="true"]`) == "Tenths C header"
  expect tab.value("Controller step in amps") == "0.5"
  tab.click("Download")
  expect tab.downloads().map(file => file.name) == ["charge-limits.h"]
  tab.reload()
  tab.click("Export")
  expect text_of(tab, `dialog [aria-pressed="true"]`) == "Tenths CSV"
}
