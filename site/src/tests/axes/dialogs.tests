// Moving, adding and removing axis points in the dialogs.
import test_tabs { BrowserTab, css, open_tab }
import ../driving { cell, pick, press_all, row_of, selected, text_of, verdict }
import ../fixtures { level_tab, sagging_ceiling, straight_map, tab_with, table_of }

with test_tabs

fn temperatures(tab: BrowserTab) -> Text { text_of(tab, "#table tbody th").replace(" °C", "") }

test "the sample passes once its hottest row is moved and it's fitted, all from the keys" {
  tab = open_tab("/")
  press_all(tab, "ctrl+down t 5 0 enter")
  expect temperatures(tab) == "-20 -10 -5 5 15 25 35 45 50"
  expect row_of(tab, 8) == "133.0 133.0 132.5 131.5 128.0 121.0 111.0 96.0 76.0 53.0 27.5"
  expect verdict(tab) == "Doesn't pass: 3 overshoots"
  press_all(tab, "ctrl+a f")
  expect verdict(tab) == "Passes"
}

test "a point can't be moved onto or past its neighbor" {
  tab = open_tab("/")
  tab.click("25 °C")
  tab.type("Temperature in °C", each("35", "36", "15"))
  expect text_of(tab, ".outcome") == "Temperature points have to strictly increase."
  expect tab.is_disabled("Move row")
  press_all(tab, "enter escape")
  expect tab.is_disabled("Undo")
}

fn charges(tab: BrowserTab) -> Text { text_of(tab, "#table thead th").replace(" %", "") }

test "a column is added halfway to the next" {
  tab = open_tab("/")
  tab.click("60 %")
  tab.click("Add")
  tab.click("Add column")
  expect charges(tab) == "0 10 20 30 40 50 60 65 70 80 90 100"
  expect cell(tab, 5, 7) == "163.5"
}

test "removing the coldest row is caught, since the vehicle then holds the next one" {
  tab = open_tab("/")
  tab.click("-20 °C")
  tab.click("Remove")
  expect text_of(tab, ".outcome p") == "Doesn't pass: 4 overshoots and 1 untested region"
  tab.click("Remove row")
  expect tab.attribute(css("#cell-0-10 .mark"), "aria-label") == "-20 °C, 100 %: 2.5 A over"
}

test "the cursor stays in the table when its row is removed" {
  tab = open_tab("/")
  press_all(tab, "ctrl+end t")
  tab.click("Remove")
  press_all(tab, "enter 9 enter")
  expect selected(tab) == 1 and cell(tab, 7, 10) == "9.0"
}

test "a row with a locked cell can't be moved or removed" {
  tab = open_tab("/")
  pick(tab, 5, 3)
  press_all(tab, "l t 2 6")
  refusal = "That would lose the locked cell at 25 °C, 30 %. Unlock it first."
  expect text_of(tab, ".outcome") == refusal
  tab.click("Remove")
  expect text_of(tab, ".outcome") == refusal and tab.is_disabled("Remove row")
}

test "both axes are resampled as one step" {
  tab = open_tab("/")
  tab.press("a")
  tab.click(css(`[aria-label="Temperature"] button`, text: "Match the ceiling"))
  tab.type("Charge points in %", "0 20 100")
  tab.click(css(`[aria-label="Charge"] button`, text: "Evenly, one more"))
  tab.click("Change the axes")
  expect (temperatures(tab), charges(tab)) == ("-20 -10 0 10 25 35 45 50", "0 33.3 66.6 100")
  expect cell(tab, 2, 0) == "90.5"
  tab.click("Undo")
  expect temperatures(tab) == "-20 -10 -5 5 15 25 35 45 55" and tab.is_disabled("Undo")
}

test "a row that's added to the ceiling is untested until it's filled in" {
  tab = open_tab("/")
  press_all(tab, "g ctrl+down t")
  tab.click("Add")
  press_all(tab, "5 5 enter")
  expect cell(tab, 8, 0) == "–"
    and verdict(tab) == "Doesn't pass: 3 overshoots and 1 untested region"
  press_all(tab, "down shift+end 6 0 enter")
  expect verdict(tab) == "Doesn't pass: 3 overshoots"
}

test "another tab's change closes a dialog whose row may have gone" {
  tab = open_tab("/")
  tab.click("55 °C")
  other = open_tab("/")
  other.click("55 °C")
  other.click("Remove")
  other.click("Remove row")
  expect tab.count(css("dialog")) == 0 and temperatures(tab).ends_with("45")
}

test "a decimal comma in a list of points doesn't make two points of one" {
  tab = open_tab("/")
  tab.press("a")
  tab.type("Temperature points in °C", "-20; -7,5; 25; 50")
  tab.press("enter")
  expect temperatures(tab) != "-20 -7 5 25 50"
  expect text_of(tab, ".outcome").starts_with("“-7,5” could be one point or two.")
}

// Tries to submit the open dialog, which has to refuse, give her the two ways on, and save nothing.
fn expect_gap_is_refused(tab: BrowserTab) {
  before = tab.stored(:local, "project")
  expect tab.is_disabled(css("dialog button.primary"))
  reason = text_of(tab, ".outcome")
  expect reason.contains("Clearing those cells marks them untested")
  expect reason.contains("a corrected ceiling can be opened from a file")
  press_all(tab, "enter escape")
  expect tab.stored(:local, "project") == before and tab.is_disabled("Undo")
}

test "a row can't be removed from inside the ceiling, even if it has blank cells" {
  set_time_limit(120s)
  (row, expected) = each(
    ("10:30", "Doesn't pass: 1 overshoot"),
    ("10:30,", "Doesn't pass: 1 overshoot and 1 untested region"),
    ("10:", "Doesn't pass: 1 untested region"),
  )
  tab = tab_with(straight_map, table_of("0:20 {row} 20:100"))
  expect verdict(tab) == expected
  press_all(tab, "g down t")
  tab.click("Remove")
  expect_gap_is_refused(tab)
  expect temperatures(tab) == "0 10 20" and verdict(tab) == expected
}

test "a row can't be left out of the ceiling's list of temperatures" {
  tab = tab_with(straight_map, sagging_ceiling)
  press_all(tab, "g a")
  tab.type("Temperature points in °C", each("0 20", "-5 0 20"))
  expect_gap_is_refused(tab)
  expect temperatures(tab) == "0 10 20" and verdict(tab) == "Doesn't pass: 1 overshoot"
}

test "a column can't be removed from inside the ceiling" {
  tab = tab_with(straight_map, table_of("0:20,10,20 20:100,50,100", charges: "0,50,100"))
  press_all(tab, "g right c")
  tab.click("Remove")
  expect_gap_is_refused(tab)
  expect charges(tab) == "0 50 100" and verdict(tab) == "Doesn't pass: 1 overshoot"
}

test "a row of the ceiling can be moved or replaced, which leaves it untested" {
  tab = tab_with(straight_map, sagging_ceiling)
  if each(true, false) {
    press_all(tab, "g down t 5 enter")
  } else {
    press_all(tab, "g a")
    tab.type("Temperature points in °C", "0 5 20")
    tab.press("enter")
  }

  expect temperatures(tab) == "0 5 20" and row_of(tab, 1) == "– –"
  expect verdict(tab) == "Doesn't pass: 1 untested region"
}

test "a row can be removed from the ceiling's end" {
  tab = tab_with(straight_map, sagging_ceiling)
  press_all(tab, "g t")
  tab.click("Remove")
  tab.click("Remove row")
  expect temperatures(tab) == "10 20"
  expect verdict(tab) == "Doesn't pass: 1 overshoot and 1 untested region"
}

test "a point may have a decimal comma, but not with three digits after it" {
  tab = level_tab(40)
  tab.press("t")
  for text in ["12,500", "0,500"] {
    tab.type("Temperature in °C", text)
    expect tab.is_disabled("Move row")
    expect text_of(tab, ".outcome")
      == "“{text}” isn't a number from -100 to 200 °C, with at most one decimal."
  }

  tab.type("Temperature in °C", each("12,5", "12,50"))
  tab.press("enter")
  expect temperatures(tab) == "12.5 20 40"
}
