// What the page makes of a map, once there are allowances.
import test_tabs { BrowserTab, css, open_tab }
import ../driving { allow, ceiling_in, constants, download, press_all, row_of, text_of, verdict }
import ../fixtures { made_up_box, mend_sample, tab_with, table_of }

with test_tabs

fn worst(tab: BrowserTab) -> Text { tab.texts(css(".findings .worst"))[0] }

const peak = table_of("0:20 20:100 40:60")

test "a map that's on the ceiling overshoots with an error, and still uses all of it" {
  tab = tab_with(peak, peak)
  expect verdict(tab) == "Passes"
  allow(tab, "2", "0", "0")
  expect verdict(tab) == "Doesn't pass: 1 overshoot" and worst(tab) == "8.0 A over"
  expect text_of(tab, ".usage") == "Uses 100.0 % of the tested capacity"
  expect text_of(tab, "#cell-1-0 small") == "of 92.0"
  expect tab.attribute(css("#cell-0-0 .mark"), "aria-label") == "2 °C, 0 %: 8.0 A over"
}

test "a map may follow the allowed current up to its peak, and not a tenth further" {
  (amps, expected) = each(("94", "Passes"), ("94.1", "Doesn't pass: 1 overshoot"))
  tab = tab_with(table_of("0:20 2:20 20:92 21:{amps} 22:92 38:60 40:60"), peak)
  allow(tab, "2", "0", "0")
  expect verdict(tab) == expected
}

test "an overshoot that's on neither table's axis stops the export until it's fitted" {
  tab = tab_with(table_of("0:48 20:30"), table_of("0:100 10:40 20:100"))
  allow(tab, "1", "0", "0")
  expect verdict(tab) == "Passes"
  expect text_of(tab, "header .beyond").ends_with(" 48.0 A below 1 °C and 30.9 A above 19 °C.")
  allow(tab, "2", "0", "0")
  expect verdict(tab) == "Doesn't pass: 1 overshoot" and worst(tab) == "0.8 A over"
  press_all(tab, "e enter")
  expect tab.has_text(css("dialog"), "A map that overshoots the allowed current can't be exported.")
  expect tab.is_disabled("Download") and tab.downloads().is_empty()
  tab.press("escape")
  tab.click("Fit 8 °C, 0 to 100 %")
  press_all(tab, "e enter")
  expect tab.downloads().map(file => file.name) == ["charge-limits.csv"]
}

test "the margin rounds the ceiling down, for the check, for Raise and for what's unused" {
  tab = tab_with(table_of("0:11.3 20:11.3"), table_of("0:12.5 20:12.5"))
  allow(tab, "0", "0", "10")
  expect verdict(tab) == "Doesn't pass: 1 overshoot"
  press_all(tab, "ctrl+a 1 1 . 2 enter")
  expect verdict(tab) == "Passes"

  // 9 A leaves 28 % of the ceiling spare, but under 20 % of the allowed current.
  press_all(tab, "9 enter")
  expect tab.is_visible("No crossing is over the allowed current, untested or far below it.")
  press_all(tab, "5 enter escape l ctrl+a r")
  expect (row_of(tab, 0), row_of(tab, 1)) == ("5.0 11.2", "11.2 11.2")
}

fn read_at(tab: BrowserTab, temperature: Str) -> Text {
  tab.press("p")
  tab.type("Temperature in °C", temperature)
  tab.press("enter")
  text_of(tab, ".readout > *")
}

const blank_at_30 = table_of("0:50 10:50 20:50 30:")

test "a reading is untested once its error reaches past the last tested row" {
  tab = tab_with(table_of("0:40 30:40"), blank_at_30)
  allow(tab, "2", "0", "0")
  expect read_at(tab, "18") == "Limit 40.0 A Allowed 50.0 A Ceiling 50.0 A 10.0 A spare"
  expect read_at(tab, "18.1") == "Limit 40.0 A Allowed 50.0 A Ceiling 50.0 A untested"

  // The ceiling's own table still has that row as it was measured.
  tab.press("g")
  expect text_of(tab, "#cell-2-0 > :is(.current, small)") == "50.0 map 40.0"
}

test "an untested spot doesn't excuse an overshoot, so no tick box lets it out" {
  tab = tab_with(table_of("0:40 18:40 20:60 30:60"), blank_at_30)
  allow(tab, "2", "0", "0")
  expect verdict(tab) == "Doesn't pass: 1 overshoot and 1 untested region"
  expect text_of(tab, "#cell-2-0 small") == "of 50.0"
  press_all(tab, "e enter")
  expect tab.count(css(`dialog [type="checkbox"]`)) == 0
  expect tab.is_disabled("Download") and tab.downloads().is_empty()
}

test "the mended sample fails with real sensors, and Fit mends it again" {
  set_time_limit(120s)
  tab = open_tab("/")
  measured = ceiling_in(tab)
  press_all(tab, mend_sample)
  allow(tab, "2", "3", "0")
  expect verdict(tab).starts_with("Doesn't pass") and worst(tab) == "26.3 A over"
  allow(tab, "2", "3", "5")
  press_all(tab, "ctrl+a f")
  expect verdict(tab) == "Passes" and tab.is_visible("against a made-up ceiling")
  expect constants(download(tab, "C header", box: made_up_box))
    == ["BELOW_TEMPERATURE -180", "ABOVE_TEMPERATURE 480", "BELOW_LEVEL 0", "ABOVE_LEVEL 1000"]
  expect ceiling_in(tab) == measured
}
