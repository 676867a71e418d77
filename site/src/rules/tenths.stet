// Every quantity is a whole number of tenths: of a degree, of a percent or of an amp. So the check
// is exact, and no rounding error can decide whether a map passes.

type Tenths = Decimal(1)

// Writes 125 as "12.5", and 120 as "12.0".
pub fn fixed(tenths: Int) -> Text { Tenths.units(tenths).text() }

// Writes 125 as "12.5", and 120 as "12".
pub fn short(tenths: Int) -> Text {
  claim not result.has(',') and not result.has('\n')  // So it can go in a CSV's cell.

  fixed(tenths).without_trailing_zeros()
}

// Reads a number that has at most one decimal place.
pub fn read_exact(text: Str) -> Int? {
  // Three digits after a comma may be thousands, even if the last two are zeros.
  if text.trim().cut(',').1 is some(decimals) and decimals.size >= 3 { return none }
  Tenths.read(respelled(text))?.units
}

// Reads a number that isn't negative, and drops whatever is finer than a tenth. For a limit and
// for a ceiling alike, the lower current is the safer one.
pub fn read_rounding_down(text: Str) -> Int? {
  if is_ambiguous(text) { return none }
  number = try respelled(text).to_float()
  if number < 0.0 { return none }
  Tenths.from_float(number, :down)?.units
}

// Whether its comma could mark either decimals or thousands, as in "1,200" but not "0,125".
pub fn is_ambiguous(text: Str) -> Bool {
  (before, some(after)) = text.trim().cut(',') else return false
  whole = before.to_int() else return false
  whole != 0 and after.size == 3 and after.parse_digits(10) is not none
}

// Accepts a typographic minus and a decimal comma.
fn respelled(text: Str) -> Text { text.trim().replace("−", "-").replace(",", ".") }

expect fixed(120) == "12.0" and fixed(-5) == "-0.5"
expect short(1000) == "100" and short(125) == "12.5" and short(0) == "0"
expect read_exact(" −7,5 ") == -75
expect read_exact(each("7.55", "1,200")) is none
expect read_rounding_down("12.39") == 123
expect read_rounding_down("0.3") == 3
expect read_rounding_down(each(",125", "00,125", "1,25E-01")) == 1

test "text that isn't a current is refused" {
  expect read_rounding_down(each("", "-0.01", "1,200", "1e99", "NaN", "a")) is none
}

test "what's written reads back" (tenths: u16) {
  expect read_exact(short(-Int(tenths))) == -Int(tenths)
  expect read_rounding_down(fixed(tenths)) == Int(tenths)
}
