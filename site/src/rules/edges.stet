// What a map still allows beyond the ceiling, where the controller holds its edge's currents.
import ./allowances { Allowances }
import ./axis { Point }
import ./check { any_crossing, verdict_at }
import ./envelope { Envelope }
import ./grid { Side, Spot }
import ./surface { Ceiling, Current, Limits, limit_at }

pub table Edge | side: Side   | is_low: Bool {
  cold         | :temperature | true
  hot          | :temperature | false
  empty        | :charge      | true
  full         | :charge      | false
}

// Beyond the ceiling's edge at `point`, the map still charges at up to `current`.
pub data Overrun { edge: Edge, point: Point, current: Current }

// It's none if the map doesn't charge beyond that edge, or a battery can't get there. A map that
// passes is within the ceiling's axes, so it's the map's own edge that's held.
pub fn overrun_at(limits: Limits, ceiling: Ceiling, edge: Edge) -> Overrun? {
  spec is_within = not any_crossing(limits, Envelope(ceiling, Allowances {}), :untested)

  // The map never allows more there than she's told, or anything if she's told nothing.
  claim every spot: Spot {
    if is_within and is_beyond(ceiling, edge, spot) {
      limit_at(limits, spot).sum <= (result?.current else 0) * limit_at(limits, spot).weight
    }
  }

  claim if result is some(overrun) {
    overrun.edge == edge
      and overrun.current > 0
      and overrun.point
        == if edge.is_low {
          ceiling.axis(edge.side).first()
        } else {
          ceiling.axis(edge.side).last()
        }
  }

  axis = ceiling.axis(edge.side)
  point = if edge.is_low { axis.first() } else { axis.last() }
  if (edge == :empty and point == Side.charge.least)
      or (edge == :full and point == Side.charge.most) {
    return none
  }

  current = highest_along(limits, edge)
  prove every spot: Spot {
    if is_within and is_beyond(ceiling, edge, spot) {
      limit_at(limits, spot).sum <= current * limit_at(limits, spot).weight
    }
  } by {
    edge_is_held(limits, ceiling, edge, spot)
  }

  if current > 0 { Overrun { edge, point, current } } else { none }
}

// The spot is past this edge, at a charge level that a battery can have.
spec fn is_beyond(ceiling: Ceiling, edge: Edge, spot: Spot) -> Bool {
  0 <= spot.charge <= 1000 and match edge {
    :cold => spot.temperature < ceiling.temperatures.first()
    :hot => spot.temperature > ceiling.temperatures.last()
    :empty => spot.charge < ceiling.charges.first()
    :full => spot.charge > ceiling.charges.last()
  }
}

fn highest_along(limits: Limits, edge: Edge) -> Current {
  last = limits.whole()
  currents = match edge {
    :cold => limits.rows[0].map(cell => cell.current)
    :hot => limits.rows[last.bottom].map(cell => cell.current)
    :empty => limits.rows.map(cells => cells[0].current)
    :full => limits.rows.map(cells => cells[last.right].current)
  }

  currents.max() else panic("a table has cells")
}

proof fn edge_is_held(limits: Limits, ceiling: Ceiling, edge: Edge, spot: Spot) {
  require not any_crossing(limits, Envelope(ceiling, Allowances {}), :untested)
    and is_beyond(ceiling, edge, spot)
  claim limit_at(limits, spot).sum <= highest_along(limits, edge) * limit_at(limits, spot).weight

  // The map's corners are tested, so the spot is past the map's edge too.
  prove verdict_at(limits, Envelope(ceiling, Allowances {}), limits.spot(0, 0)) != :untested
  prove verdict_at(
    limits,
    Envelope(ceiling, Allowances {}),
    limits.spot(limits.whole().bottom, limits.whole().right),
  ) != :untested

  blend_is_bounded(limits, spot, highest_along(limits, edge))
}

proof fn blend_is_bounded(limits: Limits, spot: Spot, most: Current) {
  spec (rows, columns) =
    (limits.temperatures.locate(spot.temperature), limits.charges.locate(spot.charge))

  require every row in [rows.low, rows.high] {
    every column in [columns.low, columns.high] { limits.rows[row][column].current <= most }
  }

  claim limit_at(limits, spot).sum <= most * limit_at(limits, spot).weight
}
