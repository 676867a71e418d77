// The two tables, and what each of them says between its cells.
import json { Json }
import ./axis { Axis, Point, Span }
import ./grid { Grid, Spot }

pub const max_current = 99_999

// Tenths of an amp. The range keeps the check's exact products within 64 bits.
pub type Current = Int where 0 <= it <= max_current

pub data Cell is Json { current: Current, is_locked: Bool = false }

// The currents that the vehicle may charge at.
pub type Limits = Grid<Cell>

// The highest currents that the battery cell was tested at. A cell is none if it wasn't tested.
pub type Ceiling = Grid<Current?>

// An interpolated current, kept as a fraction.
pub data Exact { sum: Int where 0 <= it <= 899_991_000_000, weight: Int where 1 <= it <= 9_000_000 }

pub fn Exact.exceeds(self, other: Exact) -> Bool { @sum * other.weight > other.sum * @weight }

pub fn Exact.rounded_down(self) -> Int { @sum / @weight }
pub fn Exact.rounded_up(self) -> Int { @sum.ceil_div(@weight) }

// In tenths of an amp. This is for drawing, and never decides a verdict.
pub fn Exact.approximate(self) -> F64 { F64(@sum) / F64(@weight) }

// Bilinear interpolation, between the top left, top right, bottom left and bottom right cells.
fn interpolate(rows: Span, columns: Span, corners: [Current; 4]) -> Exact {
  top = columns.low_weight * corners[0] + columns.high_weight * corners[1]
  bottom = columns.low_weight * corners[2] + columns.high_weight * corners[3]
  Exact {
    sum: rows.low_weight * top + rows.high_weight * bottom,
    weight: rows.total() * columns.total(),
  }
}

// The current that the vehicle allows at a spot.
pub fn limit_at(limits: Limits, spot: Spot) -> Exact {
  rows = limits.temperatures.locate(spot.temperature)
  columns = limits.charges.locate(spot.charge)
  top = limits.rows[rows.low]
  bottom = limits.rows[rows.high]
  interpolate(rows, columns, [
    top[columns.low].current,
    top[columns.high].current,
    bottom[columns.low].current,
    bottom[columns.high].current,
  ])
}

// Test results are never extended: there's no ceiling outside the tested axes, or wherever an
// untested cell would have a share in it.
pub fn ceiling_at(ceiling: Ceiling, spot: Spot) -> Exact? {
  claim (result is none) == (is_outside(ceiling, spot) or is_beside_untested(ceiling, spot))

  if not ceiling.temperatures.covers(spot.temperature) { return none }
  if not ceiling.charges.covers(spot.charge) { return none }
  rows = ceiling.temperatures.locate(spot.temperature)
  columns = ceiling.charges.locate(spot.charge)
  top = ceiling.rows[rows.low]
  bottom = ceiling.rows[rows.high]
  interpolate(rows, columns, [
    try top[columns.low],
    try top[columns.high],
    try bottom[columns.low],
    try bottom[columns.high],
  ])
}

pub spec fn is_outside(ceiling: Ceiling, spot: Spot) -> Bool {
  (temperatures, charges) = (ceiling.temperatures.points, ceiling.charges.points)
  spot.temperature < temperatures[0]
    or spot.temperature > temperatures[temperatures.size - 1]
    or spot.charge < charges[0]
    or spot.charge > charges[charges.size - 1]
}

pub spec fn is_beside_untested(ceiling: Ceiling, spot: Spot) -> Bool {
  any row in 0..ceiling.temperatures.points.size {
    any column in 0..ceiling.charges.points.size {
      ceiling.rows[row][column] is none
        and reaches(ceiling.temperatures, row, spot.temperature)
        and reaches(ceiling.charges, column, spot.charge)
    }
  }
}

// A row or a column has a share in everything that's short of its two neighbors.
pub spec fn reaches(axis: Axis, index: Int, point: Point) -> Bool {
  require 0 <= index < axis.points.size

  (index == 0 or axis.points[index - 1] < point)
    and (index == axis.points.size - 1 or point < axis.points[index + 1])
}
