// Every quantity is a whole number of tenths: of a degree, of a percent or of an amp. So the check
// is exact, and no rounding error can decide whether a map passes.

type Tenths = Decimal(1)

// Writes 125 as "12.5", and 120 as "12.0".
pub fn fixed(tenths: Int) -> Text { Tenths.units(tenths).text() }

// Writes 125 as "12.5", and 120 as "12".
pub fn short(tenths: Int) -> Text {
  claim not result.has(',') and not result.has('\n')  // So it can go in a CSV's cell.

  fixed(tenths).without_trailing_zeros()
}

// A comma is read as a decimal comma, unless it may mark thousands. The two readers below differ on
// when that is, since only a current can have a use for a third decimal.

// Reads a number that has at most one decimal place, such as a point, an allowance or a step.
pub fn read_exact(text: Str) -> Int? {
  // Any further digits would have to be zeros, so nothing is lost by refusing all that look like
  // thousands, even "0,500".
  if text.trim().cut(',').1 is some(decimals) and decimals.size >= 3 { return none }
  Tenths.read(respelled(text))?.units
}

// A number whose comma could mark either decimals or thousands, written without it each way.
pub data TwoWays { decimal: Text, thousands: Text }

// Reads a current that isn't negative, and drops whatever is finer than a tenth. For a limit and
// for a ceiling alike, the lower current is the safer one.
pub fn read_rounding_down(text: Str) -> Int? {
  // A spreadsheet gives a current any number of decimals, so "0,125" and "33,3333" have to be read.
  if may_mark_thousands(text) {
    fail TwoWays { decimal: text.trim().replace(",", "."), thousands: text.trim().replace(",", "") }
  }

  number = try respelled(text).to_float()
  if number < 0.0 { return none }
  Tenths.from_float(number, :down)?.units
}

// Its comma has just three digits after it and a number other than 0 before it, as in "1,200".
fn may_mark_thousands(text: Str) -> Bool {
  (before, some(after)) = text.trim().cut(',') else return false
  whole = before.to_int() else return false
  whole != 0 and after.size == 3 and after.parse_digits(10) is not none
}

// Accepts a typographic minus and a decimal comma.
fn respelled(text: Str) -> Text { text.trim().replace("−", "-").replace(",", ".") }

expect fixed(120) == "12.0" and fixed(-5) == "-0.5"
expect short(1000) == "100" and short(125) == "12.5" and short(0) == "0"
expect read_exact(" −7,5 ") == -75
expect read_exact(each("7.55", "1,200", "0,500")) is none
expect read_rounding_down("12.39") == 123
expect read_rounding_down("0.3") == 3
expect read_rounding_down(each(",125", "00,125", "1,25E-01")) == 1

test "text that isn't a current is refused" {
  expect read_rounding_down(each("", "-0.01", "1e99", "NaN", "a")) is none
  expect read_rounding_down("1,200") fails TwoWays { decimal: "1.200", thousands: "1200" }
}

test "what's written reads back" (tenths: u16) {
  expect read_exact(short(-Int(tenths))) == -Int(tenths)
  expect read_rounding_down(fixed(tenths)) == Int(tenths)
}
