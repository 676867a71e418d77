// What a sensor's error does along one of the ceiling's axes, which is called `tested` here.
import ./allowances { SensorError }
import ./axis { Axis, Point }
import ./lemmas/straight { Run, are_in_step, is_straight, still }
import ./lemmas/tiles { sides }

// The reading and the truth are both on the axis, and no further apart than the error.
pub spec fn may_read(tested: Axis, error: SensorError, reading: Point, truth: Point) -> Bool {
  tested.covers(reading) and tested.covers(truth) and reading - error <= truth <= reading + error
}

pub spec fn is_stop(tested: Axis, error: SensorError, reading: Point, stop: Point) -> Bool {
  may_read(tested, error, reading, stop)
    and (tested.points.has(stop) or stop == reading - error or stop == reading + error)
}

// The ends of the stretch where the battery may truly be, and the ceiling's points between them.
// The ceiling is straight from each to the next, so it's lowest at one of them. A reading that's
// off the axis stands for itself, and so is untested.
pub fn stops_near(tested: Axis, error: SensorError, reading: Point) -> List<Point> {
  claim result.size > 0
  claim if tested.covers(reading) {
    every stop: Point { result.has(stop) == is_stop(tested, error, reading, stop) }
  } else {
    result == [reading]
  }

  if error == 0 or not tested.covers(reading) { return [reading] }
  tested.stops(max(reading - error, tested.first()), min(reading + error, tested.last()))
}

// The stops on each side of the truth.
pub spec fn between_stops(tested: Axis, error: SensorError, reading: Point, truth: Point) -> Run {
  opaque

  spec stops = stops_near(tested, error, reading)

  require may_read(tested, error, reading, truth)

  claim result.at == truth and is_straight(tested, result)
  claim stops.has(result.from) and stops.has(result.to)

  prove stops.has(max(reading - error, tested.first()))
  prove stops.has(min(reading + error, tested.last()))
  sides(stops_near(tested, error, reading), truth)
}

// They're the readings that are on a point of the axis, or have one at the very end of their error.
pub spec fn are_bends(bends: [Point], tested: Axis, error: SensorError) -> Bool {
  (every point in tested.points {
    bends.has(point)
      and (point - error < tested.first() or bends.has(point - error))
      and (point + error > tested.last() or bends.has(point + error))
  })
    and every bend in bends {
      tested.covers(bend) and any point in tested.points {
        bend == point or bend == point - error or bend == point + error
      }
    }
}

// These are in no order, and may repeat.
pub fn bends_of(tested: Axis, error: SensorError) -> List<Point> {
  claim are_bends(result, tested, error) and result.size <= 3 * tested.size()

  below = tested.points.map(point => Point(max(point - error, tested.first())))
  above = tested.points.map(point => Point(min(point + error, tested.last())))
  tested.points + below + above
}

// Where a stop goes as its reading moves between two bends. One that's on a point of the axis stays
// there, and any other keeps its distance.
pub spec fn followed(
  tested: Axis,
  error: SensorError,
  bends: [Point],
  reading: Run,
  stop: Point,
) -> Run {
  opaque

  require are_bends(bends, tested, error) and is_stop(tested, error, reading.at, stop)
  require reading.from == reading.at == reading.to or reading.from < reading.at < reading.to
  require every bend in bends { bend <= reading.from or bend >= reading.to }
  claim result.at == stop and is_straight(tested, result) and are_in_step(reading, result)
  claim may_read(tested, error, reading.from, result.from)
  claim may_read(tested, error, reading.to, result.to)

  if tested.points.has(stop) { return still(stop) }
  Run { from: reading.from + stop - reading.at, at: stop, to: reading.to + stop - reading.at }
}
