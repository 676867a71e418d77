import ./surface { max_current }
import ./tables { Length, ceiling_of, limits_of, scattered_limits }

// The most that the vehicle allows just past an edge, found by reading the map there.
fn read_beyond(limits: Limits, edge: Edge, point: Point) -> Int {
  past = if edge.is_low { point - 1 } else { point + 1 }
  spots = match edge.side {
    :temperature => limits.charges.points.map(charge => Spot { temperature: past, charge })
    :charge => limits.temperatures.points.map(temperature => Spot { temperature, charge: past })
  }

  spots.map(spot => limit_at(limits, spot).rounded_up()).max() else 0
}

test "an edge has the most that the vehicle allows past it" (
  seed: u32,
  height: Length,
  width: Length,
  edge: Edge,
) {
  limits = scattered_limits(seed, height, width)
  ceiling: Ceiling = grid.filled(limits.temperatures, limits.charges, some(max_current))
  overrun = overrun_at(limits, ceiling, edge) else return
  if -1000 < overrun.point < 2000 {
    expect overrun.current == read_beyond(limits, edge, overrun.point)
  }
}

test "0 and 100 are left out as charge levels, and not as temperatures" {
  limits = limits_of([0, 100], [0, 100], [[1, 2], [4, 3]])
  ceiling = ceiling_of([0, 100], [0, 100], [[9, 9], [9, 9]])
  expect Edge.all.filter_map(edge => overrun_at(limits, ceiling, edge)) == [
    Overrun { edge: :cold, point: 0, current: 20 },
    Overrun { edge: :hot, point: 1000, current: 40 },
  ]
}
