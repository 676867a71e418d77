// The temperatures or the charge levels along one side of a table.
import json { Json }

pub const max_points = 32
pub const least_point = -1000
pub const most_point = 2000

// Tenths of a degree or of a percent. The range keeps the check's exact products within 64 bits.
pub type Point = Int where least_point <= it <= most_point
pub type Weight = Int where 0 <= it <= 3000

pub type Axis { pub readonly points: List<Point> }
  claim 2 <= @points.size <= max_points
  claim increases(@points)

pub Axis is Json

pub type AxisError = too_few | too_many | out_of_order

// Each point is greater than all that come before it.
pub fn increases(points: [Point]) -> Bool {
  claim result == every later in 0..points.size {
    every earlier in 0..later { points[earlier] < points[later] }
  }

  for index in 1..points.size {
    if points[index - 1] >= points[index] { return false }
  }

  true
}

pub fn Axis.new(points: [Point]) -> Axis {
  claim succeeds == (2 <= points.size <= max_points and increases(points))
  claim if succeeds { result.points == points }

  if points.size < 2 { fail AxisError.too_few }
  if points.size > max_points { fail AxisError.too_many }
  if not increases(points) { fail AxisError.out_of_order }
  Axis { points }
}

pub fn Axis.size(self) -> Size { @points.size }
pub fn Axis.first(self) -> Point { @points[0] }
pub fn Axis.last(self) -> Point { @points[@points.size - 1] }
pub fn Axis.covers(self, point: Point) -> Bool { @first() <= point <= @last() }

// The two ends of a stretch, and the points between them, which are where a table may bend.
pub fn Axis.stops(self, from: Point, to: Point) -> List<Point> {
  claim every stop: Point {
    result.has(stop) == (stop == from or stop == to or (from < stop < to and @points.has(stop)))
  }

  [from] + @points.filter(point => from < point < to) + [to]
}

// A point can't reach or pass a neighbor.
pub fn Axis.moving(self, index: Size, to: Point) -> Axis {
  claim if succeeds { result.points == @points.with_item_at(index, to) }
  claim succeeds
    == ((index == 0 or @points[index - 1] < to)
      and (index + 1 == @size() or to < @points[index + 1]))

  var points = copy @points
  points[index] = to
  Axis(points)
}

// The nearest place to `wanted` that the point can move to, without closing within `gap` of a
// neighbor.
pub fn Axis.nearest_free(self, index: Size, wanted: Point, gap: Weight) -> Point {
  own = @points[index]
  least = if index > 0 { min(@points[index - 1] + gap, own) } else { min(wanted, own) }
  most = if index + 1 < @size() { max(@points[index + 1] - gap, own) } else { max(wanted, own) }
  wanted.clamp(least, most)
}

pub fn Axis.adding(self, point: Point) -> Axis {
  claim if succeeds { is_permutation(result.points, @points + [point]) }
  claim succeeds == (@size() < max_points and not @points.has(point))

  Axis((@points + [point]).sorted())
}

pub fn Axis.removing(self, index: Size) -> Axis {
  claim if succeeds { result.points == @points.without(index) }
  claim succeeds == (@size() > 2)

  Axis(@points[..index] + @points[index + 1..])
}

// Runs between the same ends, with `count` points that are as evenly spaced as tenths allow.
pub fn Axis.respaced(self, count: Int) -> Axis {
  if count < 2 { fail AxisError.too_few }
  if count > max_points { fail AxisError.too_many }
  Axis(List.filled_by(count, index => Point(@first() + (@last() - @first()) * index / (count - 1))))
}

// The two points that a value is interpolated from, and how much each of them counts.
pub data Span { low: Size, high: Size, low_weight: Weight, high_weight: Weight }
  where 1 <= low_weight + high_weight <= 3000

pub fn Span.exactly(index: Size) -> Span {
  Span { low: index, high: index, low_weight: 1, high_weight: 0 }
}

pub fn Span.total(self) -> Weight { @low_weight + @high_weight }

// Past either end of an axis, a controller holds the value at that end.
pub fn Axis.locate(self, point: Point) -> Span {
  claim result.low <= result.high < @points.size
  claim if point <= @first() { result == Span.exactly(0) }
  claim if point >= @last() { result == Span.exactly(@points.size - 1) }
  claim every index, at in @points {
    if at == point { result == Span.exactly(index) }
  }

  claim if @covers(point) and not @points.has(point) {
    result.high == result.low + 1
      and @points[result.low] < point < @points[result.high]
      and result.low_weight == @points[result.high] - point
      and result.high_weight == point - @points[result.low]
  }

  high = @points.find_where(at => at >= point) else return Span.exactly(@points.size - 1)
  if high == 0 or @points[high] == point { return Span.exactly(high) }
  low = high - 1
  Span { low, high, low_weight: @points[high] - point, high_weight: point - @points[low] }
}

// The points of an axis and some others, in order and once each.
pub fn merged(one: Axis, others: [Point]) -> List<Point> {
  claim increases(result) and result.size <= one.size() + others.size
  claim every point in one.points { result.has(point) }
  claim every point in others { result.has(point) }
  claim every point in result { one.points.has(point) or others.has(point) }

  var points = copy one.points
  for point in others {
    at = points.find_where(each => each >= point) else points.size
    if points.get(at) != point { points.insert(at, point) }
  }

  points
}
