// Helpers that make tables for tests. They take whole degrees, percents and amps.
import random
import ./allowances { Allowances }
import ./axis { Axis, Point, max_points }
import ./envelope { Envelope }
import ./grid { Range, Side, Spot }
import ./surface { Ceiling, Cell, Current, Limits, max_current }

// Stands for an untested cell in `ceiling_of`.
pub const blank = -1

pub fn axis_of(points: [Int]) -> Axis {
  Axis(points.map(point => Point(point * 10))) catch _ { panic("the test's axis is invalid") }
}

pub fn at(temperature: Int, charge: Int) -> Spot {
  Spot { temperature: temperature * 10, charge: charge * 10 }
}

pub fn limits_of(temperatures: [Int], charges: [Int], amps: [List<Int>]) -> Limits {
  grid.build(axis_of(temperatures), axis_of(charges), (row, column) => {
    Cell { current: amps[row][column] * 10 }
  })
}

pub fn ceiling_of(temperatures: [Int], charges: [Int], amps: [List<Int>]) -> Ceiling {
  grid.build(axis_of(temperatures), axis_of(charges), (row, column) => {
    Current.of(amps[row][column] * 10)
  })
}

// A ceiling with no allowances.
pub fn bare(ceiling: Ceiling) -> Envelope { Envelope(ceiling, Allowances {}) }

// The currents of a map, in tenths of an amp.
pub fn tenths_in(limits: Limits) -> List<List<Int>> {
  limits.rows.map(row => row.map(cell => Int(cell.current)))
}

pub fn one_cell(row: Size, column: Size) -> Range {
  Range { top: row, bottom: row, left: column, right: column }
}

// A small, uneven map that a seed repeats, with about one cell in five locked.
pub fn random_limits(seed: u32) -> Limits {
  var rng = random.new(seed)
  grid.build(random_axis(edit rng), random_axis(edit rng), (_, _) => {
    Cell { current: rng.below(2000), is_locked: rng.below(5) == 0 }
  })
}

// The same for a ceiling, with about one cell in twenty untested.
pub fn random_ceiling(seed: u32) -> Ceiling {
  var rng = random.new(Int(seed) + 1)
  grid.build(random_axis(edit rng), random_axis(edit rng), (_, _) => {
    if rng.below(20) == 0 { none } else { Current.of(rng.below(2000)) }
  })
}

fn random_axis(edit rng: random.Rng) -> Axis {
  var points: List<Int> = [rng.below(5)]
  for _ in 0..=rng.below(4) { points.push(points[points.size - 1] + 1 + rng.below(15)) }
  axis_of(points)
}

// How many points an axis may have.
pub type Length = Int where 2 <= it <= max_points

// An axis with this many points, at any tenth that a person may enter on this side.
pub fn scattered_axis(edit rng: random.Rng, side: Side, length: Length) -> Axis {
  var points = Set<Point>()
  while points.size < length {
    points.add(side.least + rng.below(side.most - side.least + 1))
  }

  var listed = List<Point>()
  for point in points { listed.push(point) }
  Axis(listed.sorted()) catch _ { panic("the points are distinct") }
}

// A map of any shape, whose points and currents come from the whole of their ranges.
pub fn scattered_limits(seed: u32, height: Length, width: Length) -> Limits {
  var rng = random.new(seed)
  temperatures = scattered_axis(edit rng, :temperature, height)
  charges = scattered_axis(edit rng, :charge, width)
  grid.build(temperatures, charges, (_, _) => {
    Cell { current: rng.below(max_current + 1), is_locked: rng.below(5) == 0 }
  })
}

// Tables and errors of a few tenths, so that a test can try every reading. Their points are all
// from 0 to `tiny_end`. About half of the maps have the ceiling's ends, and so may pass.
pub fn tiny_case(seed: u32) -> (Limits, Ceiling, Allowances) {
  var rng = random.new(seed)
  ceiling: Ceiling = grid.build(tiny_axis(edit rng), tiny_axis(edit rng), (_, _) => {
    if rng.below(15) == 0 { none } else { Current.of(500 + rng.below(1500)) }
  })

  (temperatures, charges) = if rng.below(2) == 0 {
    (tiny_axis(edit rng), tiny_axis(edit rng))
  } else {
    (ceiling.temperatures.respaced(2), ceiling.charges.respaced(2)) catch _ { panic("it has ends") }
  }

  most = 300 + rng.below(1500)
  limits = grid.build(temperatures, charges, (_, _) => Cell { current: rng.below(most) })
  (temperature, charge, margin) = (rng.below(4), rng.below(4), rng.below(2) * rng.below(501))
  (limits, ceiling, Allowances { temperature, charge, margin })
}

pub const tiny_end = 20

fn tiny_axis(edit rng: random.Rng) -> Axis {
  var points: List<Point> = [rng.below(3)]
  for _ in 0..=rng.below(3) { points.push(points[points.size - 1] + 1 + rng.below(6)) }
  Axis(points) catch _ { panic("the points increase") }
}
