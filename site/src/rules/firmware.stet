// Writes an export as a file of whole numbers.
import ./axis { Axis }
import ./controller { Export }
import ./sheet
import ./tenths
import ./units { AxisUnit }

pub table Format | label: Str | extension: Str | language: Str {
  csv            | "CSV"      | "csv"          | "text"
  header         | "C header" | "h"            | "c"
}

pub fn file_name(table: Export, format: Format) -> Text {
  claim table.has_passed() or result.starts_with("charge-limits-NOT-PASSED.")

  "charge-limits{if table.has_passed() { "" } else { "-NOT-PASSED" }}.{format.extension}"
}

pub fn write(table: Export, format: Format) -> Text {
  claim if format == :csv { is_csv_of(result, table) }
  claim if format == :csv and not table.has_passed() { result.starts_with("NOT PASSED") }
  claim if format == :csv {
    result.parts('\n')[0].parts(',')[0].contains(units_of(table))
      and result.parts('\n')[0].parts(',')[0].ends_with(stopping_rule(table))
  }

  // So Tables can tell it from a table in amps.
  claim if format == :csv { sheet.is_in_steps(result.parts('\n')[0].parts(',')[0]) }

  match format {
    :csv => write_csv(table)
    :header => write_header(table)
  }
}

// Split into lines and then at the commas, it reads back as the table's axes, in its unit, and
// its steps.
pub spec fn is_csv_of(text: [u8], table: Export) -> Bool {
  lines = text.parts('\n')
  (temperatures, charges) = (table.limits.temperatures.points, table.limits.charges.points)
  lines.size == temperatures.size + 2
    and lines[temperatures.size + 1].is_empty()
    and reads_as(lines[0].parts(',')[1..], charges.map(charge => charge / table.unit.size))
    and every row, temperature in temperatures {
      reads_as(
        lines[row + 1].parts(','),
        [temperature / table.unit.size]
          + table.limits.rows[row].map(cell => cell.current / table.step),
      )
    }
}

spec fn reads_as(fields: [[u8]], numbers: [Int]) -> Bool {
  fields.size == numbers.size
    and every index, number in numbers { parsed_int(fields[index]) == number }
}

fn write_csv(table: Export) -> Text {
  claim is_csv_of(result, table) and result.parts('\n')[0].parts(',')[0] == corner(table)
  claim table.has_passed() or result.starts_with("NOT PASSED")

  temperatures = counts_on(table.limits.temperatures, table.unit)
  heading = csv_line(corner(table), counts_on(table.limits.charges, table.unit))
  rows =
    List.filled_by(temperatures.size, row => csv_line("{temperatures[row]}", steps_in(table, row)))
  lines = [heading] + rows + [Text("")]
  proof splits_again(lines, "\n")
  lines.join("\n")
}

fn corner(table: Export) -> Text {
  claim not result.has(',') and not result.has('\n')
  claim table.has_passed() or result.starts_with("NOT PASSED")
  claim result.contains(units_of(table)) and result.ends_with(stopping_rule(table))
  claim sheet.is_in_steps(result)

  warning = if table.flaw is some(flaw) { "NOT PASSED: {flaw.in_file}. " } else { "" }
  allowing = if table.allowances.are_zero() { "" } else { "{allowances(table)}. " }
  "{warning}{units_of(table)}. {allowing}{stopping_rule(table)}"
}

fn units_of(table: Export) -> Text {
  unit = table.unit.written
  "steps of {table.step * 100} mA by {unit} degC (down) and {unit} % (across)"
}

fn allowances(table: Export) -> Text {
  claim not result.has(',') and not result.has('\n')

  temperature = "a temperature error of {tenths.short(table.allowances.temperature)} degC"
  charge = "a charge-level error of {tenths.short(table.allowances.charge)} %"
  margin = "a safety margin of {tenths.short(table.allowances.margin)} %"
  "Allows for {temperature} and {charge} with {margin}"
}

// The controller holds the edge's currents, so it's for the firmware's author to prevent that.
fn stopping_rule(table: Export) -> Text {
  claim not result.has(',') and not result.has('\n')

  (first, last) = (table.cutoffs.first, table.cutoffs.last)
  temperatures = "{tenths.short(first.temperature)} to {tenths.short(last.temperature)} degC"
  charges = "{tenths.short(first.charge)} to {tenths.short(last.charge)} %"
  place = if table.allowances.are_zero() {
    "outside the ceiling's range"
  } else {
    "at readings outside the cut-offs"
  }

  "Charging must be stopped {place} of {temperatures} and {charges}"
}

fn csv_line(label: Str, numbers: [Int]) -> Text {
  proved require not label.has(',') and not label.has('\n')
  claim not result.has('\n') and result.starts_with(label)
  claim result.parts(',')[0] == label and reads_as(result.parts(',')[1..], numbers)

  fields = [Text(label)] + numbers.map(number => "{number}")
  proof splits_again(fields, ",")
  fields.join(",")
}

proof fn splits_again(pieces: [Text], separator: Str) {
  require pieces.size > 0 and separator.size == 1
  require every piece in pieces { not piece.has(separator[0]) }
  claim pieces.join(separator).parts(separator[0]).size == pieces.size
  claim every index, piece in pieces { pieces.join(separator).parts(separator[0])[index] == piece }
}

fn write_header(table: Export) -> Text {
  (unit, first, last) = (table.unit, table.cutoffs.first, table.cutoffs.last)
  temperatures = counts_on(table.limits.temperatures, unit)
  charges = counts_on(table.limits.charges, unit)
  rows = List.filled_by(temperatures.size, row => steps_in(table, row))
  cell_type = if rows.any(row => row.any(steps => steps > 0xffff)) {
    "uint32_t"
  } else {
    "uint16_t"
  }

  lines = rows.map(row => "  \{ {row.map(steps => "{steps}".pad_start(4)).join(", ")} },")
  verdict = if table.flaw is some(flaw) {
    "#warning \"NOT PASSED: {flaw.in_file}\""
  } else {
    "/* Passed: at or under the tested ceiling across the whole table. */"
  }

  (allowing, ends) = if table.allowances.are_zero() {
    (Text(""), "its ends")
  } else {
    ("{allowances(table)}.\n   ", "the cut-offs")
  }

  """
    #pragma once
    #include <stdint.h>

    {verdict}

    #define CHARGE_LIMIT_STEP_MA {table.step * 100}

    /* {allowing}{stopping_rule(table)}.
       These are {ends}, in {unit.written} degC and {unit.written} % like the axes. */
    #define CHARGE_STOP_BELOW_TEMPERATURE {unit.count(first.temperature)}
    #define CHARGE_STOP_ABOVE_TEMPERATURE {unit.count(last.temperature)}
    #define CHARGE_STOP_BELOW_LEVEL {unit.count(first.charge)}
    #define CHARGE_STOP_ABOVE_LEVEL {unit.count(last.charge)}

    /* In {unit.written} degC. */
    static const int16_t charge_limit_temperatures[{temperatures.size}] = \{ {joined(temperatures, ", ")} };

    /* In {unit.written} % of full charge. */
    static const int16_t charge_limit_levels[{charges.size}] = \{ {joined(charges, ", ")} };

    /* In steps of {tenths.short(table.step)} A, rounded down. */
    static const {cell_type} charge_limit_steps[{temperatures.size}][{charges.size}] = \{
    {lines.join("\n")}
    };

    """
}

fn counts_on(axis: Axis, unit: AxisUnit) -> List<Int> {
  proved require every point in axis.points { unit.divides(point) }
  claim result == axis.points.map(point => point / unit.size)

  axis.points.map(point => unit.count(point))
}

fn steps_in(table: Export, row: Size) -> List<Int> {
  claim result == table.limits.rows[row].map(cell => cell.current / table.step)

  List.filled_by(table.limits.charges.size(), column => table.steps(row, column))
}

fn joined(numbers: [Int], separator: Str) -> Text {
  numbers.map(number => "{number}").join(separator)
}
