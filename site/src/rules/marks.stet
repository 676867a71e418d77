// Works out where to flag, in a table's own grid, the failing crossings that aren't its cells.
import ./axis { Axis, Point }
import ./check { Check, Reading }
import ./findings { margin_of }

// `down` and `across` are 1 for a mark on the cell's bottom or right edge, and 0 for one in line
// with its middle. They're -1 for a crossing that comes before the table's first row or column.
pub data Mark { row: Size, column: Size, down: Int, across: Int, reading: Reading }

// One mark for each gap between cells that has a failing crossing, with the worst of them.
pub fn marks_of(check: Check, temperatures: Axis, charges: Axis) -> List<Mark> {
  var marks = Map<(Size, Size, Int, Int), Mark>()
  for readings in check.readings {
    for reading in readings {
      if reading.verdict() == :passes { continue }
      (row, down) = place(temperatures, reading.spot.temperature)
      (column, across) = place(charges, reading.spot.charge)
      if down == 0 and across == 0 { continue }
      gap = (row, column, down, across)
      if marks.get(gap) is some(mark) and excess(mark.reading) >= excess(reading) { continue }
      marks[gap] = Mark { row, column, down, across, reading }
    }
  }

  marks.values()
}

fn place(axis: Axis, point: Point) -> (Size, Int) {
  index = axis.locate(point).low
  (index, (point - axis.points[index]).clamp(-1, 1))
}

fn excess(reading: Reading) -> Int { -(margin_of(reading) else 0) }
