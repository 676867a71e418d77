// The example in README.md runs as it's shown.
import test_tabs { BrowserTab, open_tab }
import ./driving { press_all, rows, text_of, verdict }

with test_tabs

const readme: Str = embed "../../../README.md"

// The text of each CSV file that README.md shows.
fn files_shown() -> List<Text> {
  readme.split_text("   ```csv\n").list()[1..].map(rest => {
    rest.cut_text("   ```").0.lines().map(line => "{line.trim()}\n").join("")
  })
}

fn open_as(tab: BrowserTab, table: Str, text: Str) {
  tab.add_file("{table}.csv", "text/csv", text)
  tab.click("Tables")
  tab.type("Open a {table}", "{table}.csv")
}

test "the README's two tables overshoot between cells, and are fitted and exported as it says" {
  [ceiling, map, exported] = files_shown() else panic("the example has three files")
  tab = open_tab("/")
  open_as(tab, "tested ceiling", ceiling)
  open_as(tab, "limit map", map)
  expect verdict(tab) == "Doesn't pass: 1 overshoot" and tab.is_visible("Hidden between cells")
  expect text_of(tab, ".findings .worst") == "20.0 A over"
  press_all(tab, "m 2 tab 3 tab 5 enter")
  expect text_of(tab, ".findings .worst") == "26.6 A over"
  press_all(tab, "ctrl+a f")
  expect rows(tab) == "62.4 28, 88.4 39.1" and verdict(tab) == "Passes"
  tab.press("e")
  tab.click("Download")
  expect tab.downloads().map(file => file.name) == ["charge-limits.csv"]
  expect tab.downloads()[0].text() == exported
}
