// A table in amps as a spreadsheet has it, with charge levels along the top and temperatures down
// the left.
import csv
import ./grid { Grid }
import ./input { Refusal, refuse }
import ./surface { Ceiling, Cell, Current, Limits }
import ./tenths

pub fn read_limits(text: Str) -> Limits {
  read_grid(text, Cell { current: 0 }, cell => Cell { current: input.read_current(cell) })
}

pub fn read_ceiling(text: Str) -> Ceiling {
  read_grid<Current?>(text, none, cell => input.read_tested(cell))
}

// Each cell is `unread` until it's been read. One that's refused is named by its spot.
fn read_grid<T: Owned + Copy>(
  text: Str,
  unread: T,
  read_cell: fn(Str) -> T fails Refusal,
) -> Grid<T> {
  texts = read_texts(text)
  var table = grid.filled(texts.temperatures, texts.charges, unread)
  for row, cells in texts.rows {
    for column, cell in cells {
      found = read_cell(cell) catch refusal {
        refuse("At {texts.spot(row, column).show()}: {refusal.reason}")
      }

      table.set(row, column, found)
    }
  }

  table
}

// Whether this is the corner of a controller's CSV, in either axis unit, passed or not.
pub fn is_in_steps(corner: [u8]) -> Bool {
  corner.contains("steps of ") and corner.contains(" mA by ")
}

fn read_texts(text: Str) -> Grid<Text> {
  all_lines = csv.rows(text, csv.guess_separator(text)) catch error {
    refuse("That isn't CSV: {error}.")
  }

  lines = all_lines.filter(cells => not cells.all(cell => cell.is_blank()))
  header = lines.first() else refuse("There's no table in that file.")
  if is_in_steps(header[0]) {
    refuse("It's a controller's file, which is in steps and not amps.")
  }

  body = lines[1..]

  // A short row may have lost a cell from anywhere, which would put the rest in the wrong columns.
  if body.first_where(cells => cells.size != header.size) is some(cells) {
    refuse("The row that starts with “{cells[0]}” doesn't have as many cells as the first row.")
  }

  temperatures = input.axis_from(:temperature, body.map(cells => cells[0]))
  charges = input.axis_from(:charge, header[1..])
  grid.build(temperatures, charges, (row, column) => body[row][column + 1])
}

pub fn limit_texts(limits: Limits) -> Grid<Text> {
  grid.build(limits.temperatures, limits.charges, (row, column) => {
    tenths.fixed(limits.rows[row][column].current)
  })
}

pub fn ceiling_texts(ceiling: Ceiling) -> Grid<Text> {
  grid.build(ceiling.temperatures, ceiling.charges, (row, column) => {
    if ceiling.rows[row][column] is some(current) { tenths.fixed(current) } else { "" }
  })
}

pub fn write(texts: Grid<Text>) -> Text {
  var writer = csv.Writer.for_programs(',', line_ending: :lf)
  writer.write_row(
    [Text("A by degC and %")] + texts.charges.points.map(point => tenths.short(point))
  )
  for row, temperature in texts.temperatures.points {
    writer.write_row([tenths.short(temperature)] + texts.rows[row])
  }

  writer.take_text()
}
