// Helpers that act on the page, and read back what it shows.
import test_tabs { BrowserTab, css }

pub fn drop_file(tab: BrowserTab, layer: Str, contents: [u8]) {
  tab.add_file("lab.csv", "text/csv", contents)
  tab.press("o")
  tab.drop_files(css("#drop-{layer}"), ["lab.csv"])
}

// The ceiling as Save gives it, with the same corner as these tests' own tables.
pub fn ceiling_in(tab: BrowserTab) -> Text {
  tab.click("Tables")
  tab.click("Save the tested ceiling")
  tab.click("Close")
  file = tab.downloads().last() else panic("nothing was saved")
  file.text().replace("A by degC and %", "T").replace(".0", "")
}

// Exports a file, and returns its text. With `box`, Download has to wait for that tick box.
pub fn download(tab: BrowserTab, format: Str, unit: Str? = none, box: Str? = none) -> Text {
  tab.click("Export")
  if unit is some(label) { tab.click(label) }
  tab.click(format)
  if box is some(label) {
    expect tab.is_disabled("Download")
    tab.click(label)
  }

  tab.click("Download")
  (tab.downloads().last() else panic("nothing was downloaded")).text()
}

// The unit and the step that the export opens on.
pub fn export_settings(tab: BrowserTab) -> Text {
  tab.click("Export")
  unit = text_of(tab, `.unit [aria-pressed="true"]`)
  step = tab.value("Controller step in amps")
  tab.click("Cancel")
  "{unit}, {step} A"
}

// A header's four cut-offs.
pub fn constants(header: Str) -> List<Text> {
  header.lines()
    .filter_map(line => line.strip_prefix("#define CHARGE_STOP_").map(rest => Text(rest)))
}

pub fn allow(tab: BrowserTab, temperature: Str, charge: Str, margin: Str) {
  tab.press("m")
  type_allowances(tab, temperature, charge, margin)
  tab.press("enter")
}

pub fn type_allowances(tab: BrowserTab, temperature: Str, charge: Str, margin: Str) {
  tab.type("Temperature error in °C", temperature)
  tab.type("Charge-level error in points of %", charge)
  tab.type("Safety margin in % of the ceiling", margin)
}

pub fn allowances_in(tab: BrowserTab) -> Text { text_of(tab, "header .allowances") }

pub fn pick(tab: BrowserTab, row: Int, column: Int) {
  tab.click(css("#cell-{row}-{column} .current"))
}

// Presses each of the keys, which are separated by spaces.
pub fn press_all(tab: BrowserTab, keys: Str) {
  for key in keys.words() { tab.press(key) }
}

pub fn cell(tab: BrowserTab, row: Int, column: Int) -> Text {
  text_of(tab, "#cell-{row}-{column} .current")
}

// The currents in one row of the table.
pub fn row_of(tab: BrowserTab, row: Int) -> Text {
  text_of(tab, "#table tbody tr:nth-child({row + 1}) .current")
}

// The currents in the whole table, such as "20 20, 20 12.5".
pub fn rows(tab: BrowserTab) -> Text {
  lines = List.filled_by(tab.count(css("#table tbody tr")), row => row_of(tab, row))
  lines.join(", ").replace(".0", "")
}

pub fn verdict(tab: BrowserTab) -> Text { text_of(tab, "header .verdict") }

pub fn news(tab: BrowserTab) -> Text { text_of(tab, ".news") }

pub fn selected(tab: BrowserTab) -> Int { tab.count(css(`#table td[aria-selected="true"]`)) }

pub fn text_of(tab: BrowserTab, selector: Str) -> Text { tab.texts(css(selector)).join(" ") }
