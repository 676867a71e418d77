// Reads what a person types, pastes or opens, and says what's wrong with it if anything is.
import ./allowances { Allowances, max_charge_error, max_margin, max_temperature_error }
import ./axis { Axis, AxisError, Point, max_points }
import ./grid { Side }
import ./surface { Current, max_current }
import ./tenths { TwoWays }

// Why something wasn't done, as a sentence to show.
pub data Refusal { reason: Text }

pub fn refuse(reason: Str) -> never fails Refusal { fail Refusal { reason } }

pub fn read_current(text: Str) -> Current {
  if text.is_blank() { refuse("A limit can't be blank.") }
  amps = text.trim().strip_suffix("A") else text
  number = tenths.read_rounding_down(amps) catch TwoWays(ways) {
    refuse("“{text.trim()}” could be read two ways. Write {ways.decimal} or {ways.thousands}.")
  }

  if number is some(found) and Current.of(found) is some(current) { return current }
  refuse("“{text.trim()}” isn't a current from 0 to {tenths.short(max_current)} A.")
}

// A blank cell of the ceiling, or one with a dash, wasn't tested.
pub fn read_tested(text: Str) -> Current? {
  if text.trim() is "" | "-" | "–" | "—" { none } else { read_current(text) }
}

pub fn read_point(side: Side, text: Str) -> Point {
  range = "from {tenths.short(side.least)} to {side.show(side.most)}"
  side.read(text) else refuse("“{text.trim()}” isn't a number {range}, with at most one decimal.")
}

// Reads points that are separated by spaces, commas or semicolons. Unless commas alone separate
// them, one that's inside a number may be a decimal comma, as it is in any other field.
pub fn read_axis(side: Side, text: Str) -> Axis {
  words = words_in(text.replace(";", " "))
  if words.size > 1 and words.first_where(word => split_at_commas(word).size > 1) is some(word) {
    refuse(
      "“{word}” could be one point or two. Write a decimal with a dot, and put a space between points."
    )
  }

  axis_from(side, words.flat_map(word => split_at_commas(word)))
}

fn words_in(text: Str) -> List<Text> { text.words().map(word => Text(word)).list() }

fn split_at_commas(word: Str) -> List<Text> { words_in(word.replace(",", " ")) }

pub fn axis_from(side: Side, texts: [Text]) -> Axis {
  points = texts.map(text => read_point(side, text))
  Axis(points) catch error { refuse(explain(side, error)) }
}

pub fn explain(side: Side, error: AxisError) -> Text {
  match error {
    :too_few => "{side.label} needs at least 2 points."
    :too_many => "{side.label} can have at most {max_points} points."
    :out_of_order => "{side.label} points have to strictly increase."
  }
}

pub fn read_allowances(temperature: Str, charge: Str, margin: Str) -> Allowances {
  Allowances {
    temperature: read_allowance(temperature, "temperature error", max_temperature_error, "°C"),
    charge: read_allowance(charge, "charge-level error", max_charge_error, "%"),
    margin: read_allowance(margin, "safety margin", max_margin, "%"),
  }
}

fn read_allowance(text: Str, name: Str, most: Int, unit: Str) -> Int {
  number = tenths.read_exact(text.trim().strip_suffix(unit) else text)
  if number is some(amount) and 0 <= amount <= most { return amount }
  refuse("The {name} has to be from 0 to {tenths.short(most)} {unit}, with at most one decimal.")
}

expect read_current(" 12.59 A") == 125
expect read_current(each("", "-1", "10000", "high")) fails Refusal { .. }
expect read_tested(" – ") is none and read_tested("0") == 0
expect read_axis(:temperature, "-20, -7.5;0  25").points == [-200, -75, 0, 250]

expect read_axis(:charge, "0 50 50") fails Refusal {
  reason: "Charge points have to strictly increase.",
}
