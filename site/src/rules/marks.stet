// Works out where to flag, in a table's own grid, the failing crossings that aren't its cells.
import ./axis { Axis, Point }
import ./check { Check, Reading }
import ./findings { headroom_of }
import ./grid { Spot }

// `down` and `across` are 1 for a mark on the cell's bottom or right edge, and 0 for one in line
// with its middle. They're -1 for a crossing that comes before the table's first row or column.
pub data Mark { row: Size, column: Size, down: Int, across: Int, reading: Reading }

// It shows one of the check's failing crossings, in the gap where that is.
spec fn Mark.is_true(self, check: Check, temperatures: Axis, charges: Axis) -> Bool {
  @reading.verdict() != :passes
    and check.has(@reading)
    and @is_at(temperatures, charges, @reading.spot)
}

spec fn Mark.is_at(self, temperatures: Axis, charges: Axis, spot: Spot) -> Bool {
  lies(temperatures, @row, @down, spot.temperature) and lies(charges, @column, @across, spot.charge)
}

// The point is on this line of the table, in the gap after it, or before the first line.
spec fn lies(axis: Axis, index: Size, offset: Int, point: Point) -> Bool {
  own = axis.points.get(index) else return false
  match offset {
    -1 => index == 0 and point < own
    0 => point == own
    1 => own < point and (index + 1 == axis.points.size or point < axis.points[index + 1])
    else => false
  }
}

spec fn is_cell(temperatures: Axis, charges: Axis, spot: Spot) -> Bool {
  temperatures.points.has(spot.temperature) and charges.points.has(spot.charge)
}

// One mark for each gap between cells that has a failing crossing, with the worst of them.
pub fn marks_of(check: Check, temperatures: Axis, charges: Axis) -> List<Mark> {
  claim every mark in result { mark.is_true(check, temperatures, charges) }

  // No failing crossing between cells goes unmarked, and no overshoot is marked as anything less.
  claim every readings in check.readings {
    every reading in readings {
      if reading.verdict() != :passes and not is_cell(temperatures, charges, reading.spot) {
        any mark in result {
          mark.is_at(temperatures, charges, reading.spot)
            and (reading.verdict() == :untested or mark.reading.verdict() == :overshoots)
        }
      }
    }
  }

  var marks = Marks()
  for done, readings in check.readings {
    invariant every _, mark in marks { mark.is_true(check, temperatures, charges) }
    invariant every earlier in check.readings[..done] {
      every reading in earlier { is_marked(marks, temperatures, charges, reading) }
    }

    for at, reading in readings {
      invariant every _, mark in marks { mark.is_true(check, temperatures, charges) }
      invariant every earlier in check.readings[..done] {
        every other in earlier { is_marked(marks, temperatures, charges, other) }
      }

      invariant every other in readings[..at] { is_marked(marks, temperatures, charges, other) }
      invariant every gap, mark in marks { gap == (mark.row, mark.column, mark.down, mark.across) }

      if reading.verdict() == :passes { continue }
      (row, down) = place(temperatures, reading.spot.temperature)
      (column, across) = place(charges, reading.spot.charge)
      if down == 0 and across == 0 { continue }
      gap = (row, column, down, across)
      if marks.get(gap) is some(mark) and excess(mark.reading) >= excess(reading) { continue }
      marks[gap] = Mark { row, column, down, across, reading }
    }
  }

  marks.values()
}

// The marks so far, by their row, column, down and across.
type Marks = Map<(Size, Size, Int, Int), Mark>

spec fn is_marked(marks: Marks, temperatures: Axis, charges: Axis, reading: Reading) -> Bool {
  (row, down) = place(temperatures, reading.spot.temperature)
  (column, across) = place(charges, reading.spot.charge)
  reading.verdict() == :passes
    or (down == 0 and across == 0)
    or (marks.get((row, column, down, across)) is some(mark)
      and (reading.verdict() == :untested or mark.reading.verdict() == :overshoots))
}

fn place(axis: Axis, point: Point) -> (Size, Int) {
  claim lies(axis, result.0, result.1, point)

  index = axis.locate(point).low
  (index, (point - axis.points[index]).clamp(-1, 1))
}

fn excess(reading: Reading) -> Int { -(headroom_of(reading) else 0) }
