// Helpers that make tables for tests. They take whole degrees, percents and amps.
import ./axis { Axis, Point }
import ./grid { Spot }
import ./surface { Ceiling, Cell, Current, Limits }

// Stands for an untested cell in `ceiling_of`.
pub const blank = -1

pub fn axis_of(points: [Int]) -> Axis {
  Axis(points.map(point => Point(point * 10))) catch _ { panic("the test's axis is invalid") }
}

pub fn at(temperature: Int, charge: Int) -> Spot {
  Spot { temperature: temperature * 10, charge: charge * 10 }
}

pub fn limits_of(temperatures: [Int], charges: [Int], amps: [List<Int>]) -> Limits {
  grid.build(axis_of(temperatures), axis_of(charges), (row, column) => {
    Cell { current: amps[row][column] * 10 }
  })
}

pub fn ceiling_of(temperatures: [Int], charges: [Int], amps: [List<Int>]) -> Ceiling {
  grid.build(axis_of(temperatures), axis_of(charges), (row, column) => {
    Current.of(amps[row][column] * 10)
  })
}
