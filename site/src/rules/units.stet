// The unit that a controller stores its axes in, and where points and cut-offs land in it.
import json { Json }
import ./axis { Axis, Point }
import ./cutoffs { Cutoffs }
import ./grid { Side, Spot }

// `size` is in tenths, and `written` is how a file gives that.
pub table AxisUnit | label: Str | size: Int | written: Str {
  tenths           | "Tenths"   | 1         | "0.1"
  whole            | "Whole"    | 10        | "1"
}

pub AxisUnit is Json

// The number that a controller stores for a point.
pub fn AxisUnit.count(self, point: Point) -> Int {
  proved require @divides(point)
  claim result * @size == point

  point / @size
}

pub spec fn AxisUnit.divides(self, point: Int) -> Bool { point % @size == 0 }

// Halves go away from zero.
pub fn AxisUnit.nearest(self, point: Point) -> Point {
  claim @divides(result) and 2 * (result - point).abs() <= @size
  claim if 2 * (result - point).abs() == @size { result.abs() > point.abs() }

  distance = (point.abs() + @size / 2) / @size * @size
  if point < 0 { -distance } else { distance }
}

// These two neighbors have the same nearest point, so the axis wouldn't strictly increase.
pub data PointsMerge { side: Side, low: Point, high: Point }

pub spec fn AxisUnit.merges(self, axis: Axis) -> Bool {
  any index in 1..axis.size() {
    @nearest(axis.points[index - 1]) == @nearest(axis.points[index])
  }
}

pub fn AxisUnit.rounded(self, axis: Axis, side: Side) -> Axis {
  claim fails == @merges(axis)
  claim if succeeds { result.points == axis.points.map(point => @nearest(point)) }

  for index in 1..axis.size() {
    (low, high) = (axis.points[index - 1], axis.points[index])
    if @nearest(low) == @nearest(high) { fail PointsMerge { side, low, high } }
  }

  Axis(axis.points.map(point => @nearest(point))) catch _ { panic("rounding keeps their order") }
}

// The widest cut-offs in this unit that allow no reading that `exact` doesn't. Each is the nearest
// unless that's further out, where the battery may be past the ceiling's axes. It's none if two of
// them meet or cross.
pub fn AxisUnit.within(self, exact: Cutoffs) -> Cutoffs? {
  claim every other: Cutoffs {
    if @states(other) and other.is_within(exact) {
      result is some(found) and other.is_within(found)
    }
  }

  claim if result is some(found) { @states(found) and found.is_within(exact) }

  first = Spot { temperature: @up(exact.first.temperature), charge: @up(exact.first.charge) }
  last = Spot { temperature: @down(exact.last.temperature), charge: @down(exact.last.charge) }
  if first.temperature >= last.temperature or first.charge >= last.charge { return none }
  Cutoffs { first, last }
}

// All four are whole numbers of this unit.
pub spec fn AxisUnit.states(self, cutoffs: Cutoffs) -> Bool {
  @divides(cutoffs.first.temperature)
    and @divides(cutoffs.last.temperature)
    and @divides(cutoffs.first.charge)
    and @divides(cutoffs.last.charge)
}

fn AxisUnit.up(self, point: Point) -> Point { point.ceil_div(@size) * @size }
fn AxisUnit.down(self, point: Point) -> Point { point.floor_div(@size) * @size }
