import codec
import random
import sha256
import ./allowances { Allowances }
import ./check
import ./controller { Obstacle, Step }
import ./envelope { Envelope }
import ./grid { Spot }
import ./model { plain_verdict }
import ./surface { Ceiling, Cell, Current, Limits, max_current }
import ./tables { Length, bare, blank, ceiling_of, limits_of, scattered_limits, tiny_case }

fn limits() -> Limits { limits_of([-10, 25], [0, 100], [[2, 5], [149, 44]]) }
fn ceiling(corner: Int) -> Ceiling { ceiling_of([-10, 25], [0, 100], [[9, 9], [9999, corner]]) }

test "the CSV has whole steps, rounded down" {
  table = Export(limits(), bare(ceiling(44)), 25, :tenths)
  expect file_name(table, :csv) == "charge-limits.csv"
  units = "steps of 2500 mA by 0.1 degC (down) and 0.1 % (across)"
  rule = "Charging must be stopped outside the ceiling's range of -10 to 25 degC and 0 to 100 %"
  expect write(table, :csv).lines() == ["{units}. {rule},0,1000", "-100,0,2", "250,59,17"]
}

test "the header has the same numbers" {
  lines = write(Export(limits(), bare(ceiling(44)), 25, :tenths), :header).lines()
  expect lines[3].starts_with("/* Passed")
  expect lines[5] == "#define CHARGE_LIMIT_STEP_MA 2500"
  expect lines[15] == `static const int16_t charge_limit_temperatures[2] = { -100, 250 };`
  expect lines[18] == `static const int16_t charge_limit_levels[2] = { 0, 1000 };`
  expect lines[21..].join("|")
    == `static const uint16_t charge_limit_steps[2][2] = {|  {    0,    2 },|  {   59,   17 },|};`
}

test "steps that don't fit in 16 bits get a wider type" {
  high = limits_of([-10, 25], [0, 100], [[0, 0], [6554, 0]])
  expect write(Export(high, bare(ceiling(44)), 1, :tenths), :header)
    .contains("uint32_t charge_limit_steps")
}

test "the wider type begins at 65,536 steps, in any cell" {
  (row, column, steps) = (each(0, 1), each(0, 1), each(65_535, 65_536))
  var high = limits()
  high.set(row, column, Cell { current: steps })
  expect write(exported(high, 1), :header).contains("uint32_t") == (steps == 65_536)
}

test "a map that overshoots isn't exported" {
  expect Export(limits(), bare(ceiling(43)), 25, :tenths) fails Obstacle.overshoots
}

test "a map with an untested region says so in its name and its text" (format: Format) {
  table = Export(limits(), bare(ceiling(blank)), 25, :tenths)
  expect file_name(table, format).contains("NOT-PASSED")
  expect write(table, format).contains("NOT PASSED")
}

// What a reader finds in either file.
data Numbers { step_ma: Int, temperatures: List<Int>, charges: List<Int>, rows: List<List<Int>> }

// The numbers that the files should have, worked out from the map and not from its Export.
fn numbers_for(map: Limits, step: Step) -> Numbers {
  Numbers {
    step_ma: step * 100,
    temperatures: map.temperatures.points.map(point => Int(point)),
    charges: map.charges.points.map(point => Int(point)),
    rows: map.rows.map(cells => cells.map(cell => cell.current / step)),
  }
}

// Exports a map under a ceiling that allows anything.
fn exported(map: Limits, step: Step) -> Export {
  generous: Ceiling = grid.filled(map.temperatures, map.charges, some(max_current))
  Export(map, bare(generous), step, :tenths)
}

fn whole_number(text: Str) -> Int { text.trim().to_int() else panic("“{text}” isn't a number") }

fn numbers_in(list: Str) -> List<Int> { list.split(',').map(text => whole_number(text)).list() }

fn between(text: Str, start: Str, end: Str) -> Text {
  rest = text.cut_text(start).1 else panic("there's no “{start}”")
  (inside, some(_)) = rest.cut_text(end) else panic("there's no “{end}”")
  inside
}

fn read_csv(text: Str) -> Numbers {
  lines = text.lines()
  body = lines[1..].map(line => numbers_in(line))
  Numbers {
    step_ma: whole_number(between(lines[0], "steps of ", " mA")),
    temperatures: body.map(numbers => numbers[0]),
    charges: numbers_in(lines[0].cut(',').1 else ""),
    rows: body.map(numbers => copy numbers[1..]),
  }
}

// A C compiler pads a short array with zeros, so each has to be just as long as it's declared.
fn read_header(text: Str) -> Numbers {
  (temperature_sizes, temperatures) = array_in(text, "charge_limit_temperatures")
  (charge_sizes, charges) = array_in(text, "charge_limit_levels")
  (sizes, table) = array_in(text, "charge_limit_steps")
  found = Numbers {
    step_ma: whole_number(between(text, "#define CHARGE_LIMIT_STEP_MA ", "\n")),
    temperatures: numbers_in(temperatures),
    charges: numbers_in(charges),
    rows: table.trim().lines().map(line => numbers_in(between(line, `{`, `},`))),
  }

  expect temperature_sizes == [found.temperatures.size] and charge_sizes == [found.charges.size]
  for row in found.rows { expect sizes == [found.rows.size, row.size] }
  found
}

// An array's declared sizes, and what's between its outer braces.
fn array_in(text: Str, name: Str) -> (List<Int>, Text) {
  declaration = between(text, " {name}[", `};`)
  (sizes, some(items)) = declaration.cut_text(`] = {`) else panic("{name} has no items")
  (numbers_in(sizes.replace("][", ",")), items)
}

fn expect_reads_back(map: Limits, step: Step) {
  table = exported(map, step)
  expect read_csv(write(table, :csv)) == numbers_for(map, step)
  expect read_header(write(table, :header)) == numbers_for(map, step)
}

test "both files read back, for any shape" (seed: u32, height: Length, width: Length, step: Step) {
  expect_reads_back(scattered_limits(seed, height, width), step)
}

test "both files read back at the extremes of shape and step" {
  expect_reads_back(scattered_limits(1, each(2, 3, 32), each(2, 32)), each(1, 7, 1000))
}

// test/header.sh gives this same file to a C compiler.
const compiled_header: Str = embed "golden/charge-limits.h"

test "a table that isn't square gives the header that a C compiler is tried on" {
  map = limits_of([-10, 25], [0, 50, 100], [[2, 5, 8], [149, 90, 44]])
  expect write(exported(map, 25), :header) == compiled_header
}

test "only a header that passed says so, and only one that didn't has a warning" {
  (passed, untested) = (
    Export(limits(), bare(ceiling(44)), 25, :tenths),
    Export(limits(), bare(ceiling(blank)), 25, :tenths),
  )
  expect not write(passed, each(Format.csv, :header)).contains("NOT PASSED")
  expect write(untested, :header).lines()[3].starts_with(`#warning "NOT PASSED`)
  expect not write(untested, :header).contains("Passed")
}

// The first and last temperature, and then charge level, that a file says charging must stop
// outside.
fn range_in(text: Str, format: Format) -> List<Int> {
  sentence = between(text, "Charging must be stopped ", if format == :csv { "," } else { "*/" })
  match format {
    :csv => sentence.words().filter_map(word => tenths.read_exact(word)).list()
    :header => ["BELOW_TEMPERATURE", "ABOVE_TEMPERATURE", "BELOW_LEVEL", "ABOVE_LEVEL"].map(
      name => whole_number(between(text, "#define CHARGE_STOP_{name} ", "\n"))
    )
  }
}

test "every file gives the ceiling's range, and not the map's, passed or not" (
  seed: u32,
  height: Length,
  width: Length,
  format: Format,
  is_same_shape: Bool,
) {
  shape = scattered_limits(seed, height, width)
  generous: Ceiling = grid.filled(shape.temperatures, shape.charges, some(max_current))
  table = Export(
    if is_same_shape { shape } else { scattered_limits(seed +% 1, 2, 2) },
    bare(generous),
    1,
    :tenths,
  )
  (temperatures, charges) = (shape.temperatures.points, shape.charges.points)
  expect range_in(write(table, format), format)
    == [Int(temperatures[0]), temperatures[height - 1], charges[0], charges[width - 1]]
}

test "with Tenths, the files are byte for byte those from before there was a choice" {
  var files = ""
  for seed in 0..200 {
    (map, measured, allowances) = tiny_case(u32(seed))
    table = Export(map, Envelope(measured, allowances), 1 + seed % 7, :tenths) catch _ { continue }
    for format in Format.all { files.add(file_name(table, format) + write(table, format)) }
  }

  // The same loop gave this in the last build that had only tenths.
  expect codec.hex(sha256.sha256(files))
    == "87d18d20326ab12083a5932d877c7fcaf20fd485d1a70df3dea0609c030cce41"
}

// Tables of a few degrees and percent, from -2 °C and 0 %, on the same axes. Each cell of the map
// is somewhat under the ceiling's, so moving its points may or may not do harm.
fn small_case(seed: Int) -> (Limits, Ceiling, Allowances) {
  var rng = random.new(seed)
  (temperatures, charges) = (small_axis(edit rng, -20), small_axis(edit rng, 0))
  measured: Ceiling = grid.build(temperatures, charges, (_, _) => {
    if rng.below(60) == 0 { none } else { Current.of(500 + rng.below(500)) }
  })

  share = 70 + rng.below(31)
  map = grid.build(temperatures, charges, (row, column) => {
    Cell { current: (measured.rows[row][column] else 0) * share / 100 }
  })

  (map, measured, Allowances { temperature: rng.below(2), charge: rng.below(2), margin: 10 })
}

fn small_axis(edit rng: random.Rng, least: Int) -> Axis {
  var points: List<axis.Point> = [least + rng.below(10)]
  for _ in 0..=rng.below(2) { points.push(points[points.size - 1] + 7 + rng.below(14)) }
  Axis(points) catch _ { panic("the points increase") }
}

// What a map comes to at every reading within its axes or the ceiling's, at worst.
fn plain_worst(map: Limits, measured: Ceiling, allowances: Allowances) -> check.Verdict {
  var worst = check.Verdict.passes
  for temperature in span_of(map.temperatures, measured.temperatures) {
    for charge in span_of(map.charges, measured.charges) {
      verdict = plain_verdict(map, measured, allowances, Spot { temperature, charge })
      if Int(verdict) > Int(worst) { worst = verdict }
    }
  }

  worst
}

fn span_of(one: Axis, other: Axis) -> List<Int> {
  first = min(one.first(), other.first())
  List.filled_by(max(one.last(), other.last()) - first + 1, index => first + index)
}

// The whole readings at which the battery can't be off this axis.
fn plain_readings(axis: Axis, error: Int, may_go_below: Bool) -> List<Int> {
  List.filled_by(20, index => index - 10).filter(whole => {
    lowest = if may_go_below { whole * 10 - error } else { max(whole * 10 - error, 0) }
    axis.covers(whole * 10) and lowest >= axis.first() and whole * 10 + error <= axis.last()
  })
}

fn plain_nearest(axis: Axis) -> List<Int> {
  axis.points.map(point => (F64(point) / 10.0).round().to_int() else panic("it's small"))
}

// Compares both files with what the rules' words give, and says how the export ended.
fn try_whole(map: Limits, measured: Ceiling, allowances: Allowances) -> Str {
  found: Export? = Export(map, Envelope(measured, allowances), 5, :whole) catch _ { none }
  numbers = Numbers {
    ..numbers_for(map, 5),
    temperatures: plain_nearest(map.temperatures),
    charges: plain_nearest(map.charges),
  }

  down = plain_readings(measured.temperatures, allowances.temperature, true)
  across = plain_readings(measured.charges, allowances.charge, false)
  before = plain_worst(map, measured, allowances)
  stored = stored_from(numbers)
  after = stored.map(limits => plain_worst(limits, measured, allowances))
  refusal: Str? = if before == :overshoots {
    "overshoots"
  } else if down.size < 2 or across.size < 2 {
    "no reading"
  } else if stored is none {
    "merges"
  } else if after == :overshoots {
    "overshoots once moved"
  } else {
    none
  }

  expect (found is none) == (refusal is not none)
  table = found else return refusal else ""
  expect read_csv(write(table, :csv)) == numbers and read_header(write(table, :header)) == numbers
  cutoffs = [down[0], down[down.size - 1], across[0], across[across.size - 1]]
  expect range_in(write(table, :header), :header) == cutoffs
  expect range_in(write(table, :csv), :csv) == cutoffs.map(whole => whole * 10)
  expect table.has_passed() == (before == :passes and after == :passes)
  if table.has_passed() { "passes" } else if before == :passes { "moved out" } else { "untested" }
}

// The table that a controller makes of a file in whole units, if its axes increase.
fn stored_from(numbers: Numbers) -> Limits? {
  (temperatures, charges) = (
    Axis(numbers.temperatures.map(whole => axis.Point(whole * 10))),
    Axis(numbers.charges.map(whole => axis.Point(whole * 10))),
  ) catch _ {
    return none
  }

  grid.build(temperatures, charges, (row, column) => {
    Cell { current: numbers.rows[row][column] * numbers.step_ma / 100 }
  })
}

test "whole files are refused, marked and written as a search of every reading says" {
  set_time_limit(120s)
  var endings = Set<Text>()
  for seed in 0..150 {
    (map, measured, allowances) = small_case(seed)
    _ = endings.add(try_whole(map, measured, allowances))
  }

  expect endings.size == 7  // So each way of ending was tried.
}
