import ./tables { Length, at, limits_of, scattered_limits, tiny_case, tiny_end }

// The most that the vehicle allows just past an edge, found by reading the map there.
fn read_beyond(limits: Limits, edge: Edge, point: Point) -> Int {
  past = if edge.is_low { point - 1 } else { point + 1 }
  spots = match edge.side {
    :temperature => limits.charges.points.map(charge => Spot { temperature: past, charge })
    :charge => limits.temperatures.points.map(temperature => Spot { temperature, charge: past })
  }

  spots.map(spot => limit_at(limits, spot).rounded_up()).max() else 0
}

test "an edge has the most that the vehicle allows past it" (
  seed: u32,
  height: Length,
  width: Length,
  edge: Edge,
) {
  limits = scattered_limits(seed, height, width)
  cutoffs = Cutoffs { first: limits.spot(0, 0), last: limits.spot(height - 1, width - 1) }
  overrun = overrun_at(limits, cutoffs, edge) else return
  if -1000 < overrun.point < 2000 {
    expect overrun.current == read_beyond(limits, edge, overrun.point)
  }
}

test "0 and 100 are left out as charge levels, and not as temperatures" {
  limits = limits_of([0, 100], [0, 100], [[1, 2], [4, 3]])
  cutoffs = Cutoffs { first: at(0, 0), last: at(100, 100) }
  expect overruns_of(limits, cutoffs) == [
    Overrun { edge: :cold, point: 0, current: 20 },
    Overrun { edge: :hot, point: 1000, current: 40 },
  ]
}

test "a cut-off inside the map has the most of any reading at or beyond it" (
  seed: u32,
  edge: Edge,
) {
  (limits, _, _) = tiny_case(seed)
  cutoffs = Cutoffs {
    first: Spot { temperature: 5, charge: 4 },
    last: Spot { temperature: 7, charge: 8 },
  }

  var most = 0
  for temperature in 0..=tiny_end {
    for charge in 0..=tiny_end {
      is_past = [temperature <= 5, temperature >= 7, charge <= 4, charge >= 8][Int(edge)]
      if is_past {
        most = max(most, limit_at(limits, Spot { temperature, charge }).rounded_up())
      }
    }
  }

  expect (overrun_at(limits, cutoffs, edge)?.current else 0) == most
}
