// The geometry behind between.stet: if one bilinear surface is under another at a tile's four
// corners, it's under it all across the tile. No code in this file runs.
import ./axis { Axis, Point, Span }
import ./grid { Spot }

// A table of plain numbers, whose value at a spot is `sum` divided by `weight`.
pub spec data Sheet { down: Axis, across: Axis, values: List<List<Int>> }

pub spec fn Sheet.is_whole(self) -> Bool {
  @values.size == @down.points.size and every row in @values { row.size == @across.points.size }
}

pub spec fn Sheet.sum(self, y: Point, x: Point) -> Int {
  opaque

  require @is_whole()

  (rows, columns) = (@down.locate(y), @across.locate(x))
  rows.low_weight * mix(columns, @values[rows.low])
    + rows.high_weight * mix(columns, @values[rows.high])
}

pub spec fn Sheet.weight(self, y: Point, x: Point) -> Int {
  @down.locate(y).total() * @across.locate(x).total()
}

pub spec fn mix(span: Span, values: [Int]) -> Int {
  require span.low < values.size and span.high < values.size

  span.low_weight * values[span.low] + span.high_weight * values[span.high]
}

pub spec fn is_under(lower: Sheet, upper: Sheet, y: Point, x: Point) -> Bool {
  opaque

  require lower.is_whole() and upper.is_whole()

  lower.sum(y, x) * upper.weight(y, x) <= upper.sum(y, x) * lower.weight(y, x)
}

// The three points are the same, or are in order with no point of the axis between the outer two.
pub spec fn is_straight(axis: Axis, from: Point, point: Point, to: Point) -> Bool {
  (from == point == to or from < point < to) and every at in axis.points { at <= from or at >= to }
}

pub proof fn under_inside_tile(
  lower: Sheet,
  upper: Sheet,
  spot: Spot,
  top: Point,
  bottom: Point,
  left: Point,
  right: Point,
) {
  spec (y, x) = (spot.temperature, spot.charge)

  require lower.is_whole() and upper.is_whole()
  require is_straight(lower.down, top, y, bottom) and is_straight(upper.down, top, y, bottom)
  require is_straight(lower.across, left, x, right) and is_straight(upper.across, left, x, right)
  require is_under(lower, upper, top, left) and is_under(lower, upper, top, right)
  require is_under(lower, upper, bottom, left) and is_under(lower, upper, bottom, right)

  claim is_under(lower, upper, y, x)

  // Go along the top and the bottom, and then down between them, which is across once it's turned.
  under_across(lower, upper, top, left, x, right)
  under_across(lower, upper, bottom, left, x, right)
  turning_changes_nothing(lower, upper, top, x)
  turning_changes_nothing(lower, upper, bottom, x)  // The other end of the way down.
  under_across(lower.turned(), upper.turned(), x, top, y, bottom)
  turning_changes_nothing(lower, upper, y, x)  // And turn the result back.
}

spec fn Sheet.turned(self) -> Sheet {
  opaque

  require @is_whole()
  claim result.is_whole() and result.down == @across and result.across == @down
  claim every row in 0..@down.points.size {
    every column in 0..@across.points.size { result.values[column][row] == @values[row][column] }
  }

  values = range_list(0, @across.points.size).map(column => @values.map(row => row[column]))
  Sheet { down: @across, across: @down, values }
}

proof fn turned_sum(sheet: Sheet, y: Point, x: Point) {
  require sheet.is_whole()
  claim sheet.turned().sum(x, y) == sheet.sum(y, x)
}

proof fn turning_changes_nothing(lower: Sheet, upper: Sheet, y: Point, x: Point) {
  require lower.is_whole() and upper.is_whole()
  claim is_under(lower.turned(), upper.turned(), x, y) == is_under(lower, upper, y, x)

  turned_sum(lower, y, x)
  turned_sum(upper, y, x)  // Both sheets are turned.
}

proof fn under_across(lower: Sheet, upper: Sheet, y: Point, from: Point, x: Point, to: Point) {
  require lower.is_whole() and upper.is_whole()
  require is_straight(lower.across, from, x, to) and is_straight(upper.across, from, x, to)
  require is_under(lower, upper, y, from) and is_under(lower, upper, y, to)
  claim is_under(lower, upper, y, x)

  if from < x {
    sum_is_straight(lower, y, from, x, to)
    sum_is_straight(upper, y, from, x, to)
    (lower_weight, upper_weight) = (lower.weight(y, x), upper.weight(y, x))
    end_is_under(lower, upper, y, from, x)
    end_is_under(lower, upper, y, to, x)  // The blend needs both ends.
    blend_is_under(
      lower.sum(y, x),
      lower.sum_for(y, from, x),
      lower.sum_for(y, to, x),
      lower_weight,
      upper.sum(y, x),
      upper.sum_for(y, from, x),
      upper.sum_for(y, to, x),
      upper_weight,
      to - x,
      x - from,
    )
  }
}

// A spot that's exactly on a column has a smaller weight than those beside it. This is what its sum
// and its weight are multiplied by to match those at `x`.
spec fn stretch(axis: Axis, end: Point, x: Point) -> Int {
  claim result >= 1

  if axis.locate(end).low == axis.locate(end).high { axis.locate(x).total() } else { 1 }
}

spec fn Sheet.sum_for(self, y: Point, end: Point, x: Point) -> Int {
  require @is_whole()

  stretch(@across, end, x) * @sum(y, end)
}

proof fn end_is_under(lower: Sheet, upper: Sheet, y: Point, end: Point, x: Point) {
  require lower.is_whole() and upper.is_whole() and is_under(lower, upper, y, end)
  require lower.weight(y, x) == stretch(lower.across, end, x) * lower.weight(y, end)
  require upper.weight(y, x) == stretch(upper.across, end, x) * upper.weight(y, end)
  claim lower.sum_for(y, end, x) * upper.weight(y, x)
    <= upper.sum_for(y, end, x) * lower.weight(y, x)

  mul_monotonic(
    lower.sum(y, end) * upper.weight(y, end),
    upper.sum(y, end) * lower.weight(y, end),
    stretch(lower.across, end, x) * stretch(upper.across, end, x),
  )
}

proof fn sum_is_straight(sheet: Sheet, y: Point, from: Point, x: Point, to: Point) {
  require sheet.is_whole() and from < x and is_straight(sheet.across, from, x, to)
  claim sheet.weight(y, x) == stretch(sheet.across, from, x) * sheet.weight(y, from)
  claim sheet.weight(y, x) == stretch(sheet.across, to, x) * sheet.weight(y, to)
  claim sheet.sum(y, x) * ((to - x) + (x - from))
    == sheet.sum_for(y, from, x) * (to - x) + sheet.sum_for(y, to, x) * (x - from)

  rows = sheet.down.locate(y)
  mix_is_straight(sheet.across, sheet.values[rows.low], from, x, to)
  mix_is_straight(sheet.across, sheet.values[rows.high], from, x, to)
}

proof fn mix_is_straight(axis: Axis, values: [Int], from: Point, x: Point, to: Point) {
  require values.size == axis.points.size and from < x and is_straight(axis, from, x, to)

  spec (start, span, end) = (axis.locate(from), axis.locate(x), axis.locate(to))
  spec at_start = stretch(axis, from, x) * mix(start, values)
  spec at_end = stretch(axis, to, x) * mix(end, values)
  claim span.total() == stretch(axis, from, x) * start.total()
  claim span.total() == stretch(axis, to, x) * end.total()
  claim mix(span, values) * (to - from) == at_start * (to - x) + at_end * (x - from)

  if axis.covers(x) {
    (low, high) = (axis.points[span.low], axis.points[span.high])
    prove low <= from and to <= high
    prove at_start == (high - from) * values[span.low] + (from - low) * values[span.high]

    prove at_end == (high - to) * values[span.low] + (to - low) * values[span.high]
  }
}

// Two fractions are each the same blend of their ends. If one is lower at both ends, it's lower.
proof fn blend_is_under(
  a: Int,
  a_start: Int,
  a_end: Int,
  a_weight: Int,
  b: Int,
  b_start: Int,
  b_end: Int,
  b_weight: Int,
  start_share: Int,
  end_share: Int,
) {
  require start_share > 0 and end_share > 0
  require a * (start_share + end_share) == a_start * start_share + a_end * end_share
  require b * (start_share + end_share) == b_start * start_share + b_end * end_share
  require a_start * b_weight <= b_start * a_weight and a_end * b_weight <= b_end * a_weight
  claim a * b_weight <= b * a_weight

  mul_monotonic(a_start * b_weight, b_start * a_weight, start_share)  // Each end keeps its order.
  mul_monotonic(a_end * b_weight, b_end * a_weight, end_share)
}
