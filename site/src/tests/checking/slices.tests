// The readout at a spot, and the slices through it.
import test_tabs { BrowserTab, css, open_tab }
import ../driving { allow, pick, press_all, text_of }
import ../fixtures { tab_with, table_of }

with test_tabs

fn readout(tab: BrowserTab) -> Text { text_of(tab, `[aria-label="Slices"] :is(h2, .readout > *)`) }

test "the readout and the slices follow the cursor" {
  tab = open_tab("/")
  pick(tab, 5, 6)
  expect readout(tab) == "At 25 °C, 60 % Limit 183.0 A Ceiling 185.0 A 2.0 A spare"
  expect tab.texts(css("figcaption")) == ["By charge, at 25 °C", "By temperature, at 60 %"]
  expect text_of(tab, "#slice-charge .tick") == "0 A 100 A 200 A 300 A"

  // 65 % is at 40 + 0.65 × 362, and 163.5 A is at 150 - 163.5 / 300 × 140.
  expect tab.attribute(css("#slice-charge .overshoot"), "d")?.starts_with("M275.3 73.7") == true

  // At 0 %, the map has 180 A and the ceiling 270 A.
  expect tab.attribute(css("#slice-charge .limit"), "d")?.starts_with("M40.0 66.0") == true
  expect tab.attribute(css("#slice-charge .ceiling"), "d")?.starts_with("M40.0 24.0") == true
  expect tab.count(css("#slice-temperature .overshoot")) == 0
  pick(tab, 8, 0)
  expect readout(tab) == "At 55 °C, 0 % Limit 50.0 A untested"
}

test "choosing a finding slices through its worst crossing" {
  tab = open_tab("/")
  tab.click("0 °C, 0 to 55 %")
  expect readout(tab) == "At 0 °C, 20 % Limit 88.0 A Ceiling 81.0 A 7.0 A over"
  expect tab.count(css("#slice-charge .overshoot")) == 9
}

test "the pointer probes the margin map until it leaves" {
  tab = open_tab("/")
  tab.point_at(css("#margins"), 419.0, 240.8)
  expect readout(tab) == "At 35 °C, 85 % Limit 107.5 A Ceiling 104.0 A 3.5 A over"
  tab.hover(css("h1"))
  expect readout(tab).starts_with("At -20 °C, 0 %")
}

test "the keys take the probe back from a resting pointer" {
  tab = open_tab("/")
  tab.point_at(css("#margins"), 419.0, 240.8)
  tab.press("down")
  expect readout(tab).starts_with("At -10 °C, 0 %")
}

test "a spot that the tables no longer reach is let go" {
  tab = open_tab("/")
  tab.click("55 °C, 0 to 100 %")
  expect readout(tab).starts_with("At 55 °C, 0 %")
  press_all(tab, "t 5 0 enter")
  expect readout(tab).starts_with("At 50 °C, 0 %")
}

test "the keys can read a diamond that's no cell of either table, and no finding's worst" {
  tab = open_tab("/")
  press_all(tab, "p 0 tab 3 0 enter")
  expect readout(tab) == "At 0 °C, 30 % Limit 82.0 A Ceiling 75.0 A 7.0 A over"
}

test "wherever the pointer can probe, the keys read the same" {
  set_time_limit(120s)
  (temperature, charge) = (each(-20, 7, 55), each(0, 33, 100))
  tab = open_tab("/")

  // A hair inside the map's edges, which still rounds to them.
  x = (62.0 + 4.2 * F64(charge)).clamp(63.0, 481.0)
  y = (34.0 + 3.76 * F64(temperature + 20)).clamp(35.0, 315.0)
  tab.point_at(css("#margins"), x, y)
  pointed = readout(tab)
  tab.hover(css("h1"))
  tab.press("p")
  tab.type("Temperature in °C", "{temperature}")
  tab.type("Charge in %", "{charge}")
  tab.press("enter")
  expect readout(tab) == pointed and pointed.starts_with("At {temperature} °C, {charge} %")
}

test "a spot that's mistyped or beyond both tables isn't probed" {
  tab = open_tab("/")
  tab.press("p")
  tab.type("Temperature in °C", each("55.1", "", "cold"))
  expect tab.is_disabled("Read")
  press_all(tab, "enter escape")
  expect readout(tab).starts_with("At -20 °C, 0 %")
}

test "with allowances, a spot gives the allowed current beside the measured ceiling" {
  tab = tab_with(table_of("0:10 20:10"), table_of("0:40,20 20:120,60"))
  expect tab.count(css(".allowed")) == 0
  allow(tab, "5", "10", "20")
  press_all(tab, "p 1 0 tab 5 0 enter")
  expect readout(tab) == "At 10 °C, 50 % Limit 10.0 A Allowed 33.6 A Ceiling 60.0 A 23.6 A spare"

  // At 0 %, the ceiling's 80 A is the top of the chart, and 45.6 A is at 150 - 45.6 / 80 × 140.
  expect tab.attribute(css("#slice-charge .ceiling"), "d")?.starts_with("M40.0 10.0") == true
  expect tab.attribute(css("#slice-charge .allowed"), "d")?.starts_with("M40.0 70.2") == true
  expect text_of(tab, "#table small") == "of 30.4 of 16.0 of 76.0 of 40.0"
}
