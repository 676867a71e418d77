// What a map still allows at the cut-offs and beyond them, where it's for the vehicle to stop.
import ./axis { Point }
import ./cutoffs { Cutoffs }
import ./grid { Side, Spot }
import ./lemmas/tiles { is_at_most, no_peak_inside_tile, sides }
import ./surface { Current, Limits, limit_at }

pub table Edge | side: Side   | is_low: Bool {
  cold         | :temperature | true
  hot          | :temperature | false
  empty        | :charge      | true
  full         | :charge      | false
}

// At or beyond the cut-off at `point`, the map still charges at up to `current`.
pub data Overrun { edge: Edge, point: Point, current: Current }

pub fn overruns_of(limits: Limits, cutoffs: Cutoffs) -> List<Overrun> {
  claim warns_of_all(result, limits, cutoffs)

  Edge.all.filter_map(edge => overrun_at(limits, cutoffs, edge))
}

// The note names cut-offs of this table, which allows no more at or beyond each than the note
// gives, and nothing at one that it leaves out.
pub spec fn warns_of_all(note: [Overrun], limits: Limits, cutoffs: Cutoffs) -> Bool {
  (every overrun in note { is_true_of(overrun, limits, cutoffs) }) and every edge: Edge {
    (any overrun in note { overrun.edge == edge }) or stays_under(limits, cutoffs, edge, 0)
  }
}

spec fn is_true_of(overrun: Overrun, limits: Limits, cutoffs: Cutoffs) -> Bool {
  corner = if overrun.edge.is_low { cutoffs.first } else { cutoffs.last }
  overrun.point == corner.on(overrun.edge.side)
    and stays_under(limits, cutoffs, overrun.edge, overrun.current)
}

spec fn stays_under(limits: Limits, cutoffs: Cutoffs, edge: Edge, most: Int) -> Bool {
  every spot: Spot {
    if is_beyond(cutoffs, edge, spot) { is_at_most(limits, spot, most) }
  }
}

// It's none if the map doesn't charge there, or a battery can't get past that cut-off.
fn overrun_at(limits: Limits, cutoffs: Cutoffs, edge: Edge) -> Overrun? {
  // The map never allows more there than she's told, or anything if she's told nothing.
  claim every spot: Spot {
    if is_beyond(cutoffs, edge, spot) { is_at_most(limits, spot, result?.current else 0) }
  }

  claim if result is some(overrun) {
    overrun.edge == edge
      and overrun.current > 0
      and overrun.point
        == if edge.is_low { cutoffs.first.on(edge.side) } else { cutoffs.last.on(edge.side) }
  }

  point = if edge.is_low { cutoffs.first.on(edge.side) } else { cutoffs.last.on(edge.side) }
  if (edge == :empty and point == Side.charge.least)
      or (edge == :full and point == Side.charge.most) {
    return none
  }

  var from = Spot { temperature: axis.least_point, charge: axis.least_point }
  var to = Spot { temperature: axis.most_point, charge: axis.most_point }
  match edge {
    :cold => to.temperature = point
    :hot => from.temperature = point
    :empty => to.charge = point
    :full => from.charge = point
  }

  current = highest_between(limits, from, to)
  if current > 0 { Overrun { edge, point, current } } else { none }
}

// The reading is at or past this cut-off, which isn't one at 0 % or 100 %.
spec fn is_beyond(cutoffs: Cutoffs, edge: Edge, spot: Spot) -> Bool {
  match edge {
    :cold => spot.temperature <= cutoffs.first.temperature
    :hot => spot.temperature >= cutoffs.last.temperature
    :empty => spot.charge <= cutoffs.first.charge and cutoffs.first.charge != 0
    :full => spot.charge >= cutoffs.last.charge and cutoffs.last.charge != 1000
  }
}

// The most that the map allows in the box between two spots, rounded up.
fn highest_between(limits: Limits, from: Spot, to: Spot) -> Current {
  claim every spot: Spot {
    if spot.is_between(from, to) { is_at_most(limits, spot, result) }
  }

  temperatures = limits.temperatures.stops(from.temperature, to.temperature)
  charges = limits.charges.stops(from.charge, to.charge)
  most = highest_of(limits, temperatures, charges)
  prove every spot: Spot {
    if spot.is_between(from, to) { is_at_most(limits, spot, most) }
  } by {
    no_peak_inside_tile(
      limits,
      sides(temperatures, spot.temperature),
      sides(charges, spot.charge),
      most,
    )
  }

  most
}

fn highest_of(limits: Limits, temperatures: [Point], charges: [Point]) -> Current {
  claim every temperature in temperatures {
    every charge in charges { is_at_most(limits, Spot { temperature, charge }, result) }
  }

  var most = 0
  for temperature in temperatures {
    for charge in charges {
      most = max(most, limit_at(limits, Spot { temperature, charge }).rounded_up())
    }
  }

  most
}
