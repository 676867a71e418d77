// What a sensor's error does along one of the ceiling's axes, which is called `tested` here.
import ./allowances { SensorError }
import ./axis { Axis, Point }
import ./straight { Run, is_straight }
import ./tiles { sides }

// The reading and the truth are both on the axis, and no further apart than the error.
pub spec fn may_read(tested: Axis, error: SensorError, reading: Point, truth: Point) -> Bool {
  tested.covers(reading) and tested.covers(truth) and reading - error <= truth <= reading + error
}

pub spec fn is_stop(tested: Axis, error: SensorError, reading: Point, stop: Point) -> Bool {
  may_read(tested, error, reading, stop)
    and (tested.points.has(stop) or stop == reading - error or stop == reading + error)
}

// The ends of the stretch where the battery may truly be, and the ceiling's points between them.
// The ceiling is straight from each to the next, so it's lowest at one of them. A reading that's
// off the axis stands for itself, and so is untested.
pub fn stops_near(tested: Axis, error: SensorError, reading: Point) -> List<Point> {
  claim if tested.covers(reading) {
    every stop: Point { result.has(stop) == is_stop(tested, error, reading, stop) }
  } else {
    result == [reading]
  }

  if error == 0 or not tested.covers(reading) { return [reading] }
  tested.stops(max(reading - error, tested.first()), min(reading + error, tested.last()))
}

// The stops on each side of the truth.
pub spec fn between_stops(tested: Axis, error: SensorError, reading: Point, truth: Point) -> Run {
  opaque

  spec stops = stops_near(tested, error, reading)

  require may_read(tested, error, reading, truth)
  claim result.at == truth and is_straight(tested, result)
  claim stops.has(result.from) and stops.has(result.to)

  prove stops.has(max(reading - error, tested.first()))
  prove stops.has(min(reading + error, tested.last()))
  sides(stops_near(tested, error, reading), truth)
}
