import ./edits
import ./tables { blank, ceiling_of, random_ceiling, random_limits, tenths_in }

fn reason_for(text: Str) -> Text {
  _ = read_limits(text) catch refusal { return refusal.reason }
  "accepted"
}

test "a ceiling's blank cells are untested" {
  expect read_ceiling("T,0,100\n-10,5,\n25,50,20\n\n")
    == ceiling_of([-10, 25], [0, 100], [[5, blank], [50, 20]])
}

test "a spreadsheet's semicolons, decimal commas and units are read" {
  limits = read_limits("\u{feff};0 %;100 %\r\n-10 °C;5,59;1\r\n25 °C;50;20\r\n;;\r\n")
  expect tenths_in(limits) == [[55, 10], [500, 200]]
  expect limits.temperatures.points == [-100, 250]
}

test "a file that's wrong is refused, with the place and the reason" {
  expect reason_for("") == "There's no table in that file."
  expect reason_for("T,0,100\n0,5,\n25,5,5") == "At 0 °C, 100 %: A limit can't be blank."
  expect reason_for("T,0,100\n25,5,5\n0,5,5") == "Temperature points have to strictly increase."
  expect reason_for("T,0,100\n0,5,5") == "Temperature needs at least 2 points."
  expect reason_for("T,0,100\n0,5\n25,5,5")
    == "The row that starts with “0” doesn't have as many cells as the first row."
  expect reason_for("T,0,1000\n0,5,5\n25,5,5")
    == "“1000” isn't a number from 0 to 100 %, with at most one decimal."
}

test "a controller's corner is refused before anything else, however a spreadsheet saved it" {
  corner = "NOT PASSED: the ceiling is made up. steps of 500 mA by 1 degC (down) and 1 % (across)"
  text = each(
    "{corner},0,100\n0,5,5\n25,5,5",
    "\u{feff}\"{corner}\";0;100\r\n0;5;5\r\n25;5;5\r\n",
    "\n{corner}\t0\t1000\n0\t5",
  )
  expect reason_for(text) == "It's a controller's file, which is in steps and not amps."
}

test "a corner of her own is accepted" {
  corner = each("", "Temperature / SOC", "Amps in steps of 5 degC", "A (to 100 mA) by 1 degC")
  expect reason_for("{corner},0,100\n0,5,5\n25,5,5") == "accepted"
}

test "what's written reads back" (seed: u32) {
  limits = edits.with_locks(random_limits(seed), random_limits(seed).whole(), false)
  expect read_limits(write(limit_texts(limits))) == limits
  expect read_ceiling(write(ceiling_texts(random_ceiling(seed)))) == random_ceiling(seed)
}

test "no text makes the reader panic" (text: Text) { _ = reason_for(text) }

test "a decimal comma may have any number of digits after it" {
  ceiling = read_ceiling("T;0;100\n0;33,3333;20\n20;80;0,125")
  expect write(ceiling_texts(ceiling)) == "A by degC and %,0,100\n0,33.3,20.0\n20,80.0,0.1\n"
}
