// Writes an export as a file of whole numbers.
import ./controller { Export }
import ./tenths

pub table Format | label: Str | extension: Str | language: Str {
  csv            | "CSV"      | "csv"          | "text"
  header         | "C header" | "h"            | "c"
}

pub fn file_name(table: Export, format: Format) -> Text {
  "charge-limits{if table.has_passed { "" } else { "-NOT-PASSED" }}.{format.extension}"
}

pub fn write(table: Export, format: Format) -> Text {
  match format {
    :csv => write_csv(table)
    :header => write_header(table)
  }
}

fn write_csv(table: Export) -> Text {
  warning = if table.has_passed { "" } else { "NOT PASSED: " }
  corner = "{warning}steps of {table.step * 100} mA by 0.1 degC (down) and 0.1 % (across)"
  var text = "{corner},{joined(table.limits.charges.points, ",")}\n"
  for row, temperature in table.limits.temperatures.points {
    text.add("{temperature},{joined(steps_in(table, row), ",")}\n")
  }

  text
}

fn write_header(table: Export) -> Text {
  (temperatures, charges) = (table.limits.temperatures.points, table.limits.charges.points)
  rows = List.filled_by(temperatures.size, row => steps_in(table, row))
  cell_type = if rows.any(row => row.any(steps => steps > 0xffff)) {
    "uint32_t"
  } else {
    "uint16_t"
  }

  lines = rows.map(row => "  \{ {row.map(steps => "{steps}".pad_start(4)).join(", ")} },")
  verdict = if table.has_passed {
    "/* Passed: at or under the tested ceiling across the whole table. */"
  } else {
    `#warning "NOT PASSED: part of this table has no tested ceiling"`
  }

  """
    #pragma once
    #include <stdint.h>

    {verdict}

    #define CHARGE_LIMIT_STEP_MA {table.step * 100}

    /* In 0.1 degC. */
    static const int16_t charge_limit_temperatures[{temperatures.size}] = \{ {joined(temperatures, ", ")} };

    /* In 0.1 % of full charge. */
    static const int16_t charge_limit_levels[{charges.size}] = \{ {joined(charges, ", ")} };

    /* In steps of {tenths.short(table.step)} A, rounded down. */
    static const {cell_type} charge_limit_steps[{temperatures.size}][{charges.size}] = \{
    {lines.join("\n")}
    };

    """
}

fn steps_in(table: Export, row: Size) -> List<Int> {
  List.filled_by(table.limits.charges.size(), column => table.steps(row, column))
}

fn joined(numbers: [Int], separator: Str) -> Text {
  numbers.map(number => "{number}").join(separator)
}
