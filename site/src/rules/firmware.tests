import ./controller { Overshoots, Step }
import ./grid
import ./surface { Ceiling, Cell, Limits, max_current }
import ./tables { Length, bare, blank, ceiling_of, limits_of, scattered_limits }

fn limits() -> Limits { limits_of([-10, 25], [0, 100], [[2, 5], [149, 44]]) }
fn ceiling(corner: Int) -> Ceiling { ceiling_of([-10, 25], [0, 100], [[9, 9], [9999, corner]]) }

test "the CSV has whole steps, rounded down" {
  table = Export(limits(), bare(ceiling(44)), 25)
  expect file_name(table, :csv) == "charge-limits.csv"
  units = "steps of 2500 mA by 0.1 degC (down) and 0.1 % (across)"
  rule = "Charging must be stopped outside the ceiling's range of -10 to 25 degC and 0 to 100 %"
  expect write(table, :csv).lines() == ["{units}. {rule},0,1000", "-100,0,2", "250,59,17"]
}

test "the header has the same numbers" {
  lines = write(Export(limits(), bare(ceiling(44)), 25), :header).lines()
  expect lines[3].starts_with("/* Passed")
  expect lines[5] == "#define CHARGE_LIMIT_STEP_MA 2500"
  expect lines[15] == `static const int16_t charge_limit_temperatures[2] = { -100, 250 };`
  expect lines[18] == `static const int16_t charge_limit_levels[2] = { 0, 1000 };`
  expect lines[21..].join("|")
    == `static const uint16_t charge_limit_steps[2][2] = {|  {    0,    2 },|  {   59,   17 },|};`
}

test "steps that don't fit in 16 bits get a wider type" {
  high = limits_of([-10, 25], [0, 100], [[0, 0], [6554, 0]])
  expect write(Export(high, bare(ceiling(44)), 1), :header).contains("uint32_t charge_limit_steps")
}

test "the wider type begins at 65,536 steps, in any cell" {
  (row, column, steps) = (each(0, 1), each(0, 1), each(65_535, 65_536))
  var high = limits()
  high.set(row, column, Cell { current: steps })
  expect write(exported(high, 1), :header).contains("uint32_t") == (steps == 65_536)
}

test "a map that overshoots isn't exported" {
  expect Export(limits(), bare(ceiling(43)), 25) fails Overshoots {}
}

test "a map with an untested region says so in its name and its text" (format: Format) {
  table = Export(limits(), bare(ceiling(blank)), 25)
  expect file_name(table, format).contains("NOT-PASSED")
  expect write(table, format).contains("NOT PASSED")
}

// What a reader finds in either file.
data Numbers { step_ma: Int, temperatures: List<Int>, charges: List<Int>, rows: List<List<Int>> }

// The numbers that the files should have, worked out from the map and not from its Export.
fn numbers_for(map: Limits, step: Step) -> Numbers {
  Numbers {
    step_ma: step * 100,
    temperatures: map.temperatures.points.map(point => Int(point)),
    charges: map.charges.points.map(point => Int(point)),
    rows: map.rows.map(cells => cells.map(cell => cell.current / step)),
  }
}

// Exports a map under a ceiling that allows anything.
fn exported(map: Limits, step: Step) -> Export {
  generous: Ceiling = grid.filled(map.temperatures, map.charges, some(max_current))
  Export(map, bare(generous), step)
}

fn whole_number(text: Str) -> Int { text.trim().to_int() else panic("“{text}” isn't a number") }

fn numbers_in(list: Str) -> List<Int> { list.split(',').map(text => whole_number(text)).list() }

fn between(text: Str, start: Str, end: Str) -> Text {
  rest = text.cut_text(start).1 else panic("there's no “{start}”")
  (inside, some(_)) = rest.cut_text(end) else panic("there's no “{end}”")
  inside
}

fn read_csv(text: Str) -> Numbers {
  lines = text.lines()
  body = lines[1..].map(line => numbers_in(line))
  Numbers {
    step_ma: whole_number(between(lines[0], "steps of ", " mA")),
    temperatures: body.map(numbers => numbers[0]),
    charges: numbers_in(lines[0].cut(',').1 else ""),
    rows: body.map(numbers => copy numbers[1..]),
  }
}

// A C compiler pads a short array with zeros, so each has to be just as long as it's declared.
fn read_header(text: Str) -> Numbers {
  (temperature_sizes, temperatures) = array_in(text, "charge_limit_temperatures")
  (charge_sizes, charges) = array_in(text, "charge_limit_levels")
  (sizes, table) = array_in(text, "charge_limit_steps")
  found = Numbers {
    step_ma: whole_number(between(text, "#define CHARGE_LIMIT_STEP_MA ", "\n")),
    temperatures: numbers_in(temperatures),
    charges: numbers_in(charges),
    rows: table.trim().lines().map(line => numbers_in(between(line, `{`, `},`))),
  }

  expect temperature_sizes == [found.temperatures.size] and charge_sizes == [found.charges.size]
  for row in found.rows { expect sizes == [found.rows.size, row.size] }
  found
}

// An array's declared sizes, and what's between its outer braces.
fn array_in(text: Str, name: Str) -> (List<Int>, Text) {
  declaration = between(text, " {name}[", `};`)
  (sizes, some(items)) = declaration.cut_text(`] = {`) else panic("{name} has no items")
  (numbers_in(sizes.replace("][", ",")), items)
}

fn expect_reads_back(map: Limits, step: Step) {
  table = exported(map, step)
  expect read_csv(write(table, :csv)) == numbers_for(map, step)
  expect read_header(write(table, :header)) == numbers_for(map, step)
}

test "both files read back, for any shape" (seed: u32, height: Length, width: Length, step: Step) {
  expect_reads_back(scattered_limits(seed, height, width), step)
}

test "both files read back at the extremes of shape and step" {
  expect_reads_back(scattered_limits(1, each(2, 3, 32), each(2, 32)), each(1, 7, 1000))
}

// test/header.sh gives this same file to a C compiler.
const compiled_header: Str = embed "golden/charge-limits.h"

test "a table that isn't square gives the header that a C compiler is tried on" {
  map = limits_of([-10, 25], [0, 50, 100], [[2, 5, 8], [149, 90, 44]])
  expect write(exported(map, 25), :header) == compiled_header
}

test "only a header that passed says so, and only one that didn't has a warning" {
  (passed, untested) =
    (Export(limits(), bare(ceiling(44)), 25), Export(limits(), bare(ceiling(blank)), 25))
  expect not write(passed, each(Format.csv, :header)).contains("NOT PASSED")
  expect write(untested, :header).lines()[3].starts_with(`#warning "NOT PASSED`)
  expect not write(untested, :header).contains("Passed")
}

// The first and last temperature, and then charge level, that a file says charging must stop
// outside.
fn range_in(text: Str, format: Format) -> List<Int> {
  sentence =
    between(text, "Charging must be stopped outside ", if format == :csv { "," } else { "*/" })
  match format {
    :csv => sentence.words().filter_map(word => tenths.read_exact(word)).list()
    :header => ["BELOW_TEMPERATURE", "ABOVE_TEMPERATURE", "BELOW_LEVEL", "ABOVE_LEVEL"].map(
      name => whole_number(between(text, "#define CHARGE_STOP_{name} ", "\n"))
    )
  }
}

test "every file gives the ceiling's range, and not the map's, passed or not" (
  seed: u32,
  height: Length,
  width: Length,
  format: Format,
  is_same_shape: Bool,
) {
  shape = scattered_limits(seed, height, width)
  generous: Ceiling = grid.filled(shape.temperatures, shape.charges, some(max_current))
  table =
    Export(if is_same_shape { shape } else { scattered_limits(seed +% 1, 2, 2) }, bare(generous), 1)
  (temperatures, charges) = (shape.temperatures.points, shape.charges.points)
  expect range_in(write(table, format), format)
    == [Int(temperatures[0]), temperatures[height - 1], charges[0], charges[width - 1]]
}
