// When the page says that the ceiling is made up.
import test_tabs { BrowserTab, open_tab }
import ../driving { drop_file, press_all, text_of, verdict }
import ../fixtures { mend_sample, table_of }

with test_tabs

test "her own map doesn't pass against the sample's ceiling without a word about that" {
  tab = open_tab("/")
  drop_file(tab, "limits", table_of("-20:1 0:1 25:50,10 45:50,10"))
  expect verdict(tab) == "Passes"
  expect text_of(tab, "header").contains("made-up")
  tab.press("e")
  expect text_of(tab, "dialog").contains("made-up")
}

// Whether the verdict and the export each say that the ceiling is made up.
fn cautions(tab: BrowserTab) -> (Bool, Bool) {
  tab.click("Export")
  found = (text_of(tab, "header").contains("made-up"), text_of(tab, "dialog").contains("made-up"))
  tab.click("Cancel")
  found
}

test "the sample's ceiling is called made up, through any change to the map or to part of it" {
  set_time_limit(120s)
  tab = open_tab("/")
  press_all(
    tab,
    each(
      "",
      "ctrl+a f",
      "ctrl+a 1 enter",
      mend_sample,
      "g 1 3 enter",
      "g shift+end 9 enter",
      "g ctrl+end c 9 9 enter",
      "g ctrl+a 3 0 0 enter ctrl+z",
    ),
  )
  tab.reload()
  expect cautions(tab) == (true, true)
}

test "a ceiling that's opened or typed in isn't called made up, until the sample is back" {
  tab = open_tab("/")
  if each(true, false) {
    drop_file(tab, "ceiling", table_of("-20:14,2 50:140,30"))
  } else {
    press_all(tab, "g ctrl+a 1 4 enter")
  }

  expect cautions(tab) == (false, false)
  tab.press("o")
  tab.click("Bring back the sample")
  expect cautions(tab) == (true, true)
}
