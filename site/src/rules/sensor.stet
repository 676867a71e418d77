// What a sensor's error does along one of the ceiling's axes, which is called `tested` here.
import ./allowances { SensorError }
import ./axis { Axis, Point }

// The ends of the stretch where the battery may truly be, and the ceiling's points between them.
// The ceiling is straight from each to the next, so it's lowest at one of them. A reading that's
// off the axis stands for itself, and so is untested.
pub fn stops_near(tested: Axis, error: SensorError, reading: Point) -> List<Point> {
  if error == 0 or not tested.covers(reading) { return [reading] }
  tested.stops(max(reading - error, tested.first()), min(reading + error, tested.last()))
}
