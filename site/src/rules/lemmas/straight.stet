// The geometry behind between.stet: if one bilinear surface is under another at a tile's four
// corners, it's under it all across the tile. The two may be read at different spots, as the map
// and the ceiling are when a sensor is wrong. No code in this file runs.
import ../axis { Axis, Point, Span }

// A table of plain numbers, whose value at a spot is `sum` divided by `weight`.
pub spec data Mesh { down: Axis, across: Axis, values: List<List<Int>> }

pub spec fn Mesh.is_whole(self) -> Bool {
  @values.size == @down.points.size and every row in @values { row.size == @across.points.size }
}

pub spec fn Mesh.sum(self, y: Point, x: Point) -> Int {
  opaque

  require @is_whole()

  (rows, columns) = (@down.locate(y), @across.locate(x))
  rows.low_weight * mix(columns, @values[rows.low])
    + rows.high_weight * mix(columns, @values[rows.high])
}

pub spec fn Mesh.weight(self, y: Point, x: Point) -> Int {
  @down.locate(y).total() * @across.locate(x).total()
}

pub spec fn mix(span: Span, values: [Int]) -> Int {
  require span.low < values.size and span.high < values.size

  span.low_weight * values[span.low] + span.high_weight * values[span.high]
}

// `lower` at `y` and `x` is no higher than `upper` at `v` and `u`.
pub spec fn is_under(lower: Mesh, y: Point, x: Point, upper: Mesh, v: Point, u: Point) -> Bool {
  opaque

  require lower.is_whole() and upper.is_whole()

  lower.sum(y, x) * upper.weight(v, u) <= upper.sum(v, u) * lower.weight(y, x)
}

// A point, and the two sides of its tile.
pub data Run { from: Point, at: Point, to: Point }

pub spec fn still(at: Point) -> Run { Run { from: at, at, to: at } }

// The three points are the same, or are in order with no point of the axis between the outer two.
pub spec fn is_straight(axis: Axis, run: Run) -> Bool {
  (run.from == run.at == run.to or run.from < run.at < run.to)
    and every point in axis.points { point <= run.from or point >= run.to }
}

// One of them stands still, or they're the same but for a shift.
pub spec fn are_in_step(one: Run, other: Run) -> Bool {
  one.from == one.to
    or other.from == other.to
    or (one.at - one.from == other.at - other.from and one.to - one.at == other.to - other.at)
}

pub proof fn under_inside_tile(lower: Mesh, y: Run, x: Run, upper: Mesh, v: Run, u: Run) {
  require lower.is_whole() and upper.is_whole()
  require is_straight(lower.down, y) and is_straight(upper.down, v) and are_in_step(y, v)
  require is_straight(lower.across, x) and is_straight(upper.across, u) and are_in_step(x, u)
  require is_under(lower, y.from, x.from, upper, v.from, u.from)
  require is_under(lower, y.from, x.to, upper, v.from, u.to)
  require is_under(lower, y.to, x.from, upper, v.to, u.from)
  require is_under(lower, y.to, x.to, upper, v.to, u.to)

  claim is_under(lower, y.at, x.at, upper, v.at, u.at)

  // Go along the top and the bottom, and then down between them, which is across once it's turned.
  under_across(lower, y.from, x, upper, v.from, u)
  under_across(lower, y.to, x, upper, v.to, u)
  turning_changes_nothing(lower, y.from, x.at, upper, v.from, u.at)
  turning_changes_nothing(lower, y.to, x.at, upper, v.to, u.at)  // The other end of the way down.
  under_across(lower.turned(), x.at, y, upper.turned(), u.at, v)
  turning_changes_nothing(lower, y.at, x.at, upper, v.at, u.at)  // And turn the result back.
}

spec fn Mesh.turned(self) -> Mesh {
  opaque

  require @is_whole()
  claim result.is_whole() and result.down == @across and result.across == @down
  claim every row in 0..@down.points.size {
    every column in 0..@across.points.size { result.values[column][row] == @values[row][column] }
  }

  values = range_list(0, @across.points.size).map(column => @values.map(row => row[column]))
  Mesh { down: @across, across: @down, values }
}

proof fn turned_sum(mesh: Mesh, y: Point, x: Point) {
  require mesh.is_whole()
  claim mesh.turned().sum(x, y) == mesh.sum(y, x)
}

proof fn turning_changes_nothing(lower: Mesh, y: Point, x: Point, upper: Mesh, v: Point, u: Point) {
  require lower.is_whole() and upper.is_whole()
  claim is_under(lower.turned(), x, y, upper.turned(), u, v) == is_under(lower, y, x, upper, v, u)

  turned_sum(lower, y, x)
  turned_sum(upper, v, u)  // Both meshes are turned.
}

proof fn under_across(lower: Mesh, y: Point, x: Run, upper: Mesh, v: Point, u: Run) {
  require lower.is_whole() and upper.is_whole()
  require is_straight(lower.across, x) and is_straight(upper.across, u) and are_in_step(x, u)
  require is_under(lower, y, x.from, upper, v, u.from) and is_under(lower, y, x.to, upper, v, u.to)
  claim is_under(lower, y, x.at, upper, v, u.at)

  moving = if x.from < x.to { x } else { u }
  if moving.from < moving.to {
    (start_share, end_share) = (moving.to - moving.at, moving.at - moving.from)
    sum_is_blend(lower, y, x, start_share, end_share)
    sum_is_blend(upper, v, u, start_share, end_share)
    end_is_under(lower, y, x.from, x.at, upper, v, u.from, u.at)
    end_is_under(lower, y, x.to, x.at, upper, v, u.to, u.at)  // The blend needs both ends.
    blend_is_under(
      lower.sum(y, x.at),
      lower.sum_for(y, x.from, x.at),
      lower.sum_for(y, x.to, x.at),
      lower.weight(y, x.at),
      upper.sum(v, u.at),
      upper.sum_for(v, u.from, u.at),
      upper.sum_for(v, u.to, u.at),
      upper.weight(v, u.at),
      start_share,
      end_share,
    )
  }
}

// A spot that's exactly on a column has a smaller weight than those beside it. This is what its sum
// and its weight are multiplied by to match those at `x`.
spec fn stretch(axis: Axis, end: Point, x: Point) -> Int {
  claim result >= 1

  if axis.locate(end).low == axis.locate(end).high { axis.locate(x).total() } else { 1 }
}

spec fn Mesh.sum_for(self, y: Point, end: Point, x: Point) -> Int {
  require @is_whole()

  stretch(@across, end, x) * @sum(y, end)
}

proof fn end_is_under(
  lower: Mesh,
  y: Point,
  x_end: Point,
  x: Point,
  upper: Mesh,
  v: Point,
  u_end: Point,
  u: Point,
) {
  require lower.is_whole() and upper.is_whole() and is_under(lower, y, x_end, upper, v, u_end)
  require lower.weight(y, x) == stretch(lower.across, x_end, x) * lower.weight(y, x_end)
  require upper.weight(v, u) == stretch(upper.across, u_end, u) * upper.weight(v, u_end)
  claim lower.sum_for(y, x_end, x) * upper.weight(v, u)
    <= upper.sum_for(v, u_end, u) * lower.weight(y, x)

  mul_monotonic(
    lower.sum(y, x_end) * upper.weight(v, u_end),
    upper.sum(v, u_end) * lower.weight(y, x_end),
    stretch(lower.across, x_end, x) * stretch(upper.across, u_end, u),
  )
}

// A run that stands still is any blend of its ends.
proof fn sum_is_blend(mesh: Mesh, y: Point, x: Run, start_share: Int, end_share: Int) {
  require mesh.is_whole() and is_straight(mesh.across, x)
  require x.from == x.to or (start_share == x.to - x.at and end_share == x.at - x.from)
  claim mesh.weight(y, x.at) == stretch(mesh.across, x.from, x.at) * mesh.weight(y, x.from)
  claim mesh.weight(y, x.at) == stretch(mesh.across, x.to, x.at) * mesh.weight(y, x.to)
  claim mesh.sum(y, x.at) * (start_share + end_share)
    == mesh.sum_for(y, x.from, x.at) * start_share + mesh.sum_for(y, x.to, x.at) * end_share

  if x.from < x.to { sum_is_straight(mesh, y, x.from, x.at, x.to) }
}

proof fn sum_is_straight(mesh: Mesh, y: Point, from: Point, x: Point, to: Point) {
  require mesh.is_whole() and from < x and is_straight(mesh.across, Run { from, at: x, to })
  claim mesh.weight(y, x) == stretch(mesh.across, from, x) * mesh.weight(y, from)
  claim mesh.weight(y, x) == stretch(mesh.across, to, x) * mesh.weight(y, to)
  claim mesh.sum(y, x) * ((to - x) + (x - from))
    == mesh.sum_for(y, from, x) * (to - x) + mesh.sum_for(y, to, x) * (x - from)

  rows = mesh.down.locate(y)
  mix_is_straight(mesh.across, mesh.values[rows.low], from, x, to)
  mix_is_straight(mesh.across, mesh.values[rows.high], from, x, to)
}

proof fn mix_is_straight(axis: Axis, values: [Int], from: Point, x: Point, to: Point) {
  require values.size == axis.points.size
    and from < x
    and is_straight(axis, Run { from, at: x, to })

  spec (start, span, end) = (axis.locate(from), axis.locate(x), axis.locate(to))
  spec at_start = stretch(axis, from, x) * mix(start, values)
  spec at_end = stretch(axis, to, x) * mix(end, values)
  claim span.total() == stretch(axis, from, x) * start.total()
  claim span.total() == stretch(axis, to, x) * end.total()
  claim mix(span, values) * (to - from) == at_start * (to - x) + at_end * (x - from)

  if axis.covers(x) {
    (low, high) = (axis.points[span.low], axis.points[span.high])
    prove low <= from and to <= high
    prove at_start == (high - from) * values[span.low] + (from - low) * values[span.high]

    prove at_end == (high - to) * values[span.low] + (to - low) * values[span.high]
  }
}

// Two fractions are each the same blend of their ends. If one is lower at both ends, it's lower.
proof fn blend_is_under(
  a: Int,
  a_start: Int,
  a_end: Int,
  a_weight: Int,
  b: Int,
  b_start: Int,
  b_end: Int,
  b_weight: Int,
  start_share: Int,
  end_share: Int,
) {
  require start_share > 0 and end_share > 0
  require a * (start_share + end_share) == a_start * start_share + a_end * end_share
  require b * (start_share + end_share) == b_start * start_share + b_end * end_share
  require a_start * b_weight <= b_start * a_weight and a_end * b_weight <= b_end * a_weight
  claim a * b_weight <= b * a_weight

  mul_monotonic(a_start * b_weight, b_start * a_weight, start_share)  // Each end keeps its order.
  mul_monotonic(a_end * b_weight, b_end * a_weight, end_share)
}
