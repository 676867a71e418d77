// A cut through both surfaces, along one side and through one spot.
import ../rules/check { Check, Reading, reading_at }
import ../rules/envelope { Envelope }
import ../rules/grid { Side, Spot }
import ../rules/surface { Limits }
import ./regions { Vertex, inside }
import ./scale { Scale, line, polygon }

// Neither surface bends between two of the readings, so straight lines draw them exactly.
pub data Slice { side: Side, readings: List<Reading> }

// The commands of each path in a slice's chart.
pub data Paths { limit: Text, ceiling: Text = "", over: Text = "", untested: Text = "" }

pub fn slice_through(
  limits: Limits,
  envelope: Envelope,
  check: Check,
  side: Side,
  spot: Spot,
) -> Slice {
  spots = match side {
    :temperature => check.temperatures.map(temperature => Spot { ..spot, temperature })
    :charge => check.charges.map(charge => Spot { ..spot, charge })
  }

  Slice { side, readings: spots.map(each => reading_at(limits, envelope, each)) }
}

pub fn Slice.points(self) -> List<Int> { @readings.map(reading => Int(reading.spot.on(@side))) }

pub fn Slice.highest(self) -> Int { @readings.map(reading => reading.highest()).max() else 0 }

pub fn Slice.paths(self, x: Scale, y: Scale) -> Paths {
  limits = @readings.map(it => (x.at(it.spot.on(@side)), y.place(it.limit.approximate())))
  var paths = Paths { limit: line(limits) }
  for index in 1..@readings.size {
    ((left, left_limit), (right, right_limit)) = (limits[index - 1], limits[index])
    (some(start), some(end)) = (@readings[index - 1].ceiling, @readings[index].ceiling) else {
      paths.untested.add(polygon([
        (left, y.start),
        (left, y.end),
        (right, y.end),
        (right, y.start),
      ]))
      continue
    }

    (left_ceiling, right_ceiling) = (y.place(start.approximate()), y.place(end.approximate()))
    paths.ceiling.add(line([(left, left_ceiling), (right, right_ceiling)]))

    // A higher current has a smaller y.
    (left_depth, right_depth) = (left_ceiling - left_limit, right_ceiling - right_limit)
    paths.over.add(polygon(inside([
      Vertex { x: left, y: left_limit, depth: left_depth },
      Vertex { x: right, y: right_limit, depth: right_depth },
      Vertex { x: right, y: right_ceiling, depth: right_depth },
      Vertex { x: left, y: left_ceiling, depth: left_depth },
    ])))
  }

  paths
}
