// A table with a row for each temperature and a column for each charge level.
import json { Json }
import ./axis { Axis, Point }
import ./tenths

// The two directions of a table, with the range that a point may have in each.
pub table Side | label: Str    | line: Str | unit: Str | least: Point | most: Point {
  temperature  | "Temperature" | "row"     | "°C"      | -1000        | 2000
  charge       | "Charge"      | "column"  | "%"       | 0            | 1000
}

pub fn Side.show(self, point: Int) -> Text { "{tenths.short(point)} {@unit}" }

pub fn Side.read(self, text: Str) -> Point? {
  point = try tenths.read_exact(text.trim().strip_suffix(@unit) else text)
  if @least <= point <= @most { point } else { none }
}

// A temperature and a charge level, which needn't be on any table's axes.
pub data Spot { temperature: Point, charge: Point }

pub fn Spot.on(self, side: Side) -> Point {
  if side == :temperature { @temperature } else { @charge }
}

pub spec fn Spot.is_between(self, from: Spot, to: Spot) -> Bool {
  from.temperature <= @temperature <= to.temperature and from.charge <= @charge <= to.charge
}

pub fn Spot.show(self) -> Text {
  "{Side.temperature.show(@temperature)}, {Side.charge.show(@charge)}"
}

// A rectangle of cells, with its edges included.
pub data Range { top: Size, bottom: Size, left: Size, right: Size }
  where top <= bottom and left <= right

pub fn Range.has(self, row: Int, column: Int) -> Bool {
  @top <= row <= @bottom and @left <= column <= @right
}

// Whether it includes this row, or this column.
pub fn Range.spans(self, side: Side, index: Size) -> Bool {
  if side == :temperature { @top <= index <= @bottom } else { @left <= index <= @right }
}

pub fn Range.height(self) -> Int { @bottom - @top + 1 }
pub fn Range.width(self) -> Int { @right - @left + 1 }

pub type Grid<T> {
  pub readonly temperatures: Axis,
  pub readonly charges: Axis,
  pub readonly rows: List<List<T>>,
}
  claim @rows.size == @temperatures.points.size
  claim every row in @rows { row.size == @charges.points.size }

pub Grid<T: Json> is Json

pub fn filled<T: Owned + Copy>(temperatures: Axis, charges: Axis, cell: T) -> Grid<T> {
  claim result.temperatures == temperatures and result.charges == charges

  row = List.filled(charges.size(), cell)
  Grid { temperatures, charges, rows: List.filled(temperatures.size(), row) }
}

pub fn Grid.axis(self, side: Side) -> read Axis {
  if side == :temperature { @temperatures } else { @charges }
}

pub fn Grid.spot(self, row: Size, column: Size) -> Spot {
  Spot { temperature: @temperatures.points[row], charge: @charges.points[column] }
}

pub fn Grid.whole(self) -> Range {
  Range { top: 0, bottom: @temperatures.size() - 1, left: 0, right: @charges.size() - 1 }
}

// The cells that the box between two spots is interpolated from.
pub fn Grid.around(self, from: Spot, to: Spot) -> Range {
  Range {
    top: @temperatures.locate(from.temperature).low,
    bottom: @temperatures.locate(to.temperature).high,
    left: @charges.locate(from.charge).low,
    right: @charges.locate(to.charge).high,
  }
}

pub fn Grid.set(edit self, row: Size, column: Size, take cell: T) { @rows[row][column] = cell }

// Makes a table from a function of each cell's row and column.
pub fn build<T: Owned>(temperatures: Axis, charges: Axis, cell_at: fn(Size, Size) -> T) -> Grid<T> {
  rows = List.filled_by(temperatures.size(), row => {
    List.filled_by(charges.size(), column => cell_at(row, column))
  })

  Grid { temperatures, charges, rows }
}

expect Side.temperature.read("-7.5 °C") == -75
expect Side.charge.read("100%") == 1000
expect Side.charge.read(each("-1", "100.1", "5.25", "")) is none
