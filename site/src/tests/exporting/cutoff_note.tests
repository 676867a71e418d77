// The note on charging beyond the cut-offs, by the verdict and in the export, and the cut-offs that
// the files give with it.
import test_tabs { BrowserTab, open_tab }
import ../driving { allow, constants, download, press_all, text_of, verdict }
import ../fixtures {
  made_up_box, mend_sample, ridged_map, sagging_ceiling, straight_map, tab_with, table_of,
}

with test_tabs

const preface = "Beyond the ceiling, the map still charges at up to "

// The note beside the verdict, which the export dialog has to repeat. It's "" if there's none.
fn note(tab: BrowserTab) -> Text {
  shown = text_of(tab, "header .beyond")
  tab.click("Export")
  expect text_of(tab, "dialog .beyond") == shown
  tab.click("Cancel")
  shown
}

test "the mended sample would go on charging below -20 and above 50 °C" {
  tab = open_tab("/")
  press_all(tab, mend_sample)
  expect note(tab) == preface + "12.5 A below -20 °C and 133.0 A above 50 °C."
  header = download(tab, "C header", box: made_up_box)
  expect constants(header)
    == ["BELOW_TEMPERATURE -200", "ABOVE_TEMPERATURE 500", "BELOW_LEVEL 0", "ABOVE_LEVEL 1000"]
}

const constants_of_sagging: List<Text> = [
  "BELOW_TEMPERATURE 0",
  "ABOVE_TEMPERATURE 200",
  "BELOW_LEVEL 0",
  "ABOVE_LEVEL 1000",
]

const stop_of_sagging =
  "Charging must be stopped outside the ceiling's range of 0 to 20 degC and 0 to 100 %"

test "the edges are the ceiling's, even where the map ends sooner" {
  tab = tab_with(table_of("0:20 10:30"), sagging_ceiling)
  expect verdict(tab) == "Passes"
  expect note(tab) == preface + "20.0 A below 0 °C and 30.0 A above 20 °C."
  expect download(tab, "CSV").lines() == [
    "steps of 500 mA by 0.1 degC (down) and 0.1 % (across). {stop_of_sagging},0,1000",
    "0,40,40",
    "100,60,60",
  ]

  expect constants(download(tab, "C header")) == constants_of_sagging
  expect tab.downloads().map(file => file.name) == ["charge-limits.csv", "charge-limits.h"]
}

test "an edge of charge is named unless it's 0 or 100 %, and one at 0 A is left out" {
  tab = tab_with(
    table_of("0:0 10:50,30 20:40,20", charges: "10,90"),
    table_of("0:20 20:100", charges: "10,90"),
  )
  expect verdict(tab) == "Passes"
  expect note(tab) == preface + "40.0 A above 20 °C, 50.0 A below 10 % and 30.0 A above 90 %."
}

test "a map that stops by itself has no note, but its files still give the range" {
  tab = tab_with(table_of("0:0 10:30 20:0"), sagging_ceiling)
  expect verdict(tab) == "Passes" and note(tab) == ""
  expect download(tab, "CSV").contains(stop_of_sagging)
  expect constants(download(tab, "C header")) == constants_of_sagging
}

test "a map that doesn't pass has no note" {
  tab = tab_with(each(straight_map, table_of("0:5 30:5")), sagging_ceiling)
  expect verdict(tab).starts_with("Doesn't pass") and note(tab) == ""
}

const moved_preface = "Beyond the cut-offs, the map still charges at up to "

test "the note has the currents at the moved cut-offs, though the map's edges are at 0 A" {
  tab = tab_with(ridged_map, sagging_ceiling)
  allow(tab, "2", "3", "5")
  expect verdict(tab) == "Passes"
  expect note(tab) == moved_preface + "4.0 A below 2 °C and 4.0 A above 18 °C."
}

test "cut-offs of charge move too, unless they're at 0 or 100 %" {
  tab = tab_with(
    table_of("0:0 10:20 20:0", charges: "10,90"),
    table_of("0:20 10:30 20:100", charges: "10,90"),
  )
  allow(tab, "2", "3", "5")
  expect note(tab)
    == moved_preface
      + "4.0 A below 2 °C, 4.0 A above 18 °C, 20.0 A below 13 % and 20.0 A above 87 %."
  expect constants(download(tab, "C header"))
    == ["BELOW_TEMPERATURE 20", "ABOVE_TEMPERATURE 180", "BELOW_LEVEL 130", "ABOVE_LEVEL 870"]
}

const file_preface = "Beyond its cut-offs, this file still charges at up to "
const flat_ceiling = table_of("0:100 40:100")

// The export's note in this unit, or "" if there's none.
fn note_in(tab: BrowserTab, unit: Str) -> Text {
  tab.click(unit)
  text_of(tab, "dialog .beyond")
}

test "on Whole, the export's note is about the file, though the map stops by itself" {
  set_time_limit(120s)
  (rows, whole_note) = each(
    (
      "0:0 1.4:0 5:90 30:90 38.6:0 40:0",
      file_preface + "22.5 A below 2 °C and 10.0 A above 38 °C.",
    ),
    ("0:0 1.4:0 20:50 38.6:0 40:0", file_preface + "2.7 A below 2 °C and 2.7 A above 38 °C."),
    ("0:0 2:0 20:50 38:0 40:0", Text("")),
  )

  tab = tab_with(table_of(rows), flat_ceiling)
  allow(tab, "1.4", "0", "0")
  expect verdict(tab) == "Passes" and note(tab) == ""
  tab.click("Export")
  expect note_in(tab, "Whole") == whole_note and text_of(tab, "header .beyond") == ""
  expect note_in(tab, "Tenths") == ""
}

test "that note has the file's own cut-offs and steps, and the others keep the map's" {
  tab = tab_with(
    table_of("0:50.4 40:50.4", charges: "10,90"),
    table_of("0:100 40:100", charges: "10,90"),
  )
  allow(tab, "1.7", "2.6", "0")
  map_note = moved_preface
    + "50.4 A below 1.7 °C, 50.4 A above 38.3 °C, 50.4 A below 12.6 % and 50.4 A above 87.4 %."
  expect note(tab) == map_note
  tab.click("Export")
  whole_note =
    file_preface + "50.0 A below 2 °C, 50.0 A above 38 °C, 50.0 A below 13 % and 50.0 A above 87 %."
  expect note_in(tab, "Whole") == whole_note and text_of(tab, "header .beyond") == map_note
  tab.type("Controller step in amps", "4")
  expect text_of(tab, "dialog .beyond") == whole_note.replace("50.0", "48.0")
  expect note_in(tab, "Tenths") == map_note
}

test "a Whole file that's marked has its note, unless the map itself doesn't pass" {
  (ceiling_end, whole_note) =
    each(("20.5", file_preface + "5.0 A below 0 °C and 5.0 A above 20 °C."), ("20", Text("")))
  tab = tab_with(table_of("0:5 20.5:5"), table_of("0:9 {ceiling_end}:9"))
  tab.click("Export")
  expect note_in(tab, "Whole") == whole_note
    and text_of(tab, "dialog figure").contains("NOT PASSED")
}

test "where Whole offers no file, the export keeps the map's note" {
  tab = tab_with(table_of("0:5 11.5:5 12.4:5"), flat_ceiling)
  tab.click("Export")
  expect note_in(tab, "Whole") == preface + "5.0 A below 0 °C and 5.0 A above 40 °C."
  expect tab.is_disabled("Download")
}
