// A cut through both surfaces, along one side and through one spot.
import ../rules/check { Check, Reading, reading_at }
import ../rules/envelope { Envelope }
import ../rules/grid { Side, Spot }
import ../rules/surface { Exact, Limits }
import ./pieces { flat_pieces }
import ./regions { Vertex, inside }
import ./scale { Scale, line, polygon }

// `readings` are at the crossings' points. `course` has those and more, so that nothing bends
// between one and the next, and straight lines draw it all exactly.
pub data Slice { side: Side, readings: List<Reading>, course: List<Reading> }

// The commands of each path in a slice's chart.
pub data Paths {
  limit: Text,
  ceiling: Text = "",
  allowed: Text = "",
  over: Text = "",
  untested: Text = "",
}

pub fn slice_through(
  limits: Limits,
  envelope: Envelope,
  check: Check,
  side: Side,
  spot: Spot,
) -> Slice {
  spots = match side {
    :temperature => check.temperatures.map(temperature => Spot { ..spot, temperature })
    :charge => check.charges.map(charge => Spot { ..spot, charge })
  }

  readings = spots.map(each => reading_at(limits, envelope, each))
  var course: List<Reading> = [readings[0]]
  for index in 1..readings.size {
    // The stretch between two readings is a tile with no width.
    (start, end) = (readings[index - 1], readings[index])
    corners = if side == :temperature { [start, start, end, end] } else { [start, end, end, start] }
    for piece in flat_pieces(limits, envelope, corners, (1, 1)) { course.push(piece[2]) }
  }

  Slice { side, readings, course }
}

pub fn Slice.points(self) -> List<Int> { @readings.map(reading => Int(reading.spot.on(@side))) }

pub fn Slice.highest(self) -> Int { @readings.map(reading => reading.highest()).max() else 0 }

pub fn Slice.paths(self, x: Scale, y: Scale) -> Paths {
  var paths = Paths {
    limit: line(@readings.map(it => (x.at(it.spot.on(@side)), y.place(it.limit.approximate())))),
  }

  for index in 1..@course.size {
    (start, end) = (@course[index - 1], @course[index])
    (left, right) = (x.at(start.spot.on(@side)), x.at(end.spot.on(@side)))
    if not (start.allowed.is_tested and end.allowed.is_tested) {
      paths.untested.add(polygon([
        (left, y.start),
        (left, y.end),
        (right, y.end),
        (right, y.start),
      ]))
    }

    if heights(y, start.ceiling, end.ceiling) is some((left_ceiling, right_ceiling)) {
      paths.ceiling.add(line([(left, left_ceiling), (right, right_ceiling)]))
    }

    (left_allowed, right_allowed) =
      heights(y, start.allowed.current, end.allowed.current) else continue
    paths.allowed.add(line([(left, left_allowed), (right, right_allowed)]))

    // A higher current has a smaller y.
    (left_limit, right_limit) =
      (y.place(start.limit.approximate()), y.place(end.limit.approximate()))
    (left_depth, right_depth) = (left_allowed - left_limit, right_allowed - right_limit)
    paths.over.add(polygon(inside([
      Vertex { x: left, y: left_limit, depth: left_depth },
      Vertex { x: right, y: right_limit, depth: right_depth },
      Vertex { x: right, y: right_allowed, depth: right_depth },
      Vertex { x: left, y: left_allowed, depth: left_depth },
    ])))
  }

  paths
}

fn heights(y: Scale, start: Exact?, end: Exact?) -> (F64, F64)? {
  (y.place((try start).approximate()), y.place((try end).approximate()))
}
