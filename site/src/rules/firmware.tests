import ./controller { Overshoots }
import ./surface { Ceiling, Limits }
import ./tables { blank, ceiling_of, limits_of }

fn limits() -> Limits { limits_of([-10, 25], [0, 100], [[2, 5], [149, 44]]) }
fn ceiling(corner: Int) -> Ceiling { ceiling_of([-10, 25], [0, 100], [[9, 9], [9999, corner]]) }

test "the CSV has whole steps, rounded down" {
  table = Export(limits(), ceiling(44), 25)
  expect file_name(table, :csv) == "charge-limits.csv"
  expect write(table, :csv).lines()
    == ["steps of 2500 mA by 0.1 degC (down) and 0.1 % (across),0,1000", "-100,0,2", "250,59,17"]
}

test "the header has the same numbers" {
  lines = write(Export(limits(), ceiling(44), 25), :header).lines()
  expect lines[3].starts_with("/* Passed")
  expect lines[5] == "#define CHARGE_LIMIT_STEP_MA 2500"
  expect lines[8] == `static const int16_t charge_limit_temperatures[2] = { -100, 250 };`
  expect lines[11] == `static const int16_t charge_limit_levels[2] = { 0, 1000 };`
  expect lines[14..].join("|")
    == `static const uint16_t charge_limit_steps[2][2] = {|  {    0,    2 },|  {   59,   17 },|};`
}

test "steps that don't fit in 16 bits get a wider type" {
  high = limits_of([-10, 25], [0, 100], [[0, 0], [6554, 0]])
  expect write(Export(high, ceiling(44), 1), :header).contains("uint32_t charge_limit_steps")
}

test "a map that overshoots isn't exported" {
  expect Export(limits(), ceiling(43), 25) fails Overshoots {}
}

test "a map with an untested region says so in its name and its text" (format: Format) {
  table = Export(limits(), ceiling(blank), 25)
  expect file_name(table, format).contains("NOT-PASSED")
  expect write(table, format).contains("NOT PASSED")
}
