import random
import ./tables { Length, scattered_axis }

fn written(axis: Axis, separator: Str, decimal_mark: Str) -> Text {
  axis.points.map(point => tenths.short(point).replace(".", decimal_mark)).join(separator)
}

test "a list of points reads back, however it's separated" (seed: u32, side: Side, length: Length) {
  var rng = random.new(seed)
  axis = scattered_axis(edit rng, side, length)
  expect read_axis(side, written(axis, each(",", ", ", " ", ";", "; ", "\t"), ".")) == axis
}

type Inner = Int where -999 <= it <= 1999

// Only one point has tenths, since a longer misreading would seldom increase, and so be refused.
test "a list with a decimal comma is never read as other points" (middle: Inner) {
  axis = Axis([-1000, middle, 2000])
  text = written(axis, each(", ", " ", ";", "; ", "\t"), ",")
  expect (read_axis(:temperature, text) catch Refusal(_) { return }) == axis
}

test "each allowance is read in tenths, up to its own limit" {
  expect read_allowances("10 °C", "20%", "50")
    == Allowances { temperature: 100, charge: 200, margin: 500 }
  expect read_allowances("0", "0,1", " 2.5") == Allowances { charge: 1, margin: 25 }
  expect read_allowances("0", each("20.1", "-0.1", "0.05", " "), "0") fails Refusal { .. }
  expect read_allowances("0", "0", each("50.1", "-0.1", "0.05", "%")) fails Refusal { .. }
}

type Digit = Int where 0 <= it <= 9
type Amps = Int where 0 <= it <= 9999
type Places = Int where 1 <= it <= 8

fn reason_for(text: Str) -> Text {
  _ = read_current(text) catch refusal { return refusal.reason }
  "accepted"
}

test "a current with a decimal comma is read, unless that could mark thousands" (
  amps: Amps,
  digits: [Digit; 8],
  places: Places,
) {
  decimals = digits[..places].map(digit => "{digit}").join("")
  text = "{amps},{decimals}{each("", " ", "A", " A")}"
  if places == 3 and amps != 0 {
    expect reason_for(text).contains("could be read two ways")
  } else {
    expect read_current(text) == amps * 10 + digits[0]
  }
}

test "a comma beside a dot or another comma is never read" (parts: [Amps; 3]) {
  (first, second) = each((",", ","), (",", "."), (".", ","))
  expect reason_for("{parts[0]}{first}{parts[1]}{second}{parts[2]}").contains("isn't a current")
}
