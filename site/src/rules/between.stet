// The proof that checking the crossings is enough. No code in this file runs.
//
// The crossings cut the plane into tiles, and neither table bends inside a tile. So along any line
// of constant temperature or charge, the gap between the two is straight from one side of a tile to
// the other, and can't be positive in the middle unless it is at an end.
import ./axis { Axis, Point }
import ./check { any_crossing, verdict_at }
import ./grid { Spot }
import ./surface { Ceiling, Limits, ceiling_at, limit_at }

import ./straight { Run, Sheet, is_straight, is_under, under_inside_tile }

// If no crossing is over the ceiling, then no other spot is.
pub proof fn no_overshoot_hides(limits: Limits, ceiling: Ceiling, spot: Spot) {
  require not any_crossing(limits, ceiling, :overshoots)
  claim verdict_at(limits, ceiling, spot) != :overshoots

  if verdict_at(limits, ceiling, spot) != :untested {
    (cold, warm) = sides(limits.temperatures, ceiling.temperatures, spot.temperature)
    (low, high) = sides(limits.charges, ceiling.charges, spot.charge)
    corner_is_under(limits, ceiling, spot, Spot { temperature: cold, charge: low })
    corner_is_under(limits, ceiling, spot, Spot { temperature: cold, charge: high })
    corner_is_under(limits, ceiling, spot, Spot { temperature: warm, charge: low })
    corner_is_under(limits, ceiling, spot, Spot { temperature: warm, charge: high })
    y = Run { from: cold, at: spot.temperature, to: warm }
    x = Run { from: low, at: spot.charge, to: high }
    under_inside_tile(limit_sheet(limits), y, x, ceiling_sheet(ceiling), y, x)
    passes_if_under(limits, ceiling, spot)
  }
}

// If no crossing is untested, then no spot is that's within the axes of either table.
pub proof fn no_gap_hides(limits: Limits, ceiling: Ceiling, spot: Spot) {
  require not any_crossing(limits, ceiling, :untested)
  require is_checked(limits, ceiling, spot)
  claim verdict_at(limits, ceiling, spot) != :untested

  tested_if_corners_are(limits, ceiling, spot)
}

proof fn tested_if_corners_are(limits: Limits, ceiling: Ceiling, spot: Spot) {
  require is_checked(limits, ceiling, spot)
  require every corner: Spot {
    if is_corner(limits, ceiling, corner, spot) { verdict_at(limits, ceiling, corner) != :untested }
  }

  claim verdict_at(limits, ceiling, spot) != :untested

  (cold, warm) = sides(limits.temperatures, ceiling.temperatures, spot.temperature)
  (low, high) = sides(limits.charges, ceiling.charges, spot.charge)
  prove verdict_at(limits, ceiling, Spot { temperature: cold, charge: low }) != :untested
  prove verdict_at(limits, ceiling, Spot { temperature: cold, charge: high }) != :untested
  prove verdict_at(limits, ceiling, Spot { temperature: warm, charge: low }) != :untested
  prove verdict_at(limits, ceiling, Spot { temperature: warm, charge: high }) != :untested

  // The cells that the spot is interpolated from are among those of its tile's corners.
  (rows, columns) = (ceiling.temperatures, ceiling.charges)
  prove rows.locate(spot.temperature).low == rows.locate(cold).low
    and rows.locate(spot.temperature).high == rows.locate(warm).high
    and columns.locate(spot.charge).low == columns.locate(low).low
    and columns.locate(spot.charge).high == columns.locate(high).high
}

// The spot is within the axes of one table or the other, in each direction.
pub spec fn is_checked(limits: Limits, ceiling: Ceiling, spot: Spot) -> Bool {
  (limits.temperatures.covers(spot.temperature) or ceiling.temperatures.covers(spot.temperature))
    and (limits.charges.covers(spot.charge) or ceiling.charges.covers(spot.charge))
}

// `side` is a point of either axis, and no other comes between it and `point`.
pub spec fn is_side(one: Axis, other: Axis, side: Point, point: Point) -> Bool {
  (one.points + other.points).has(side)
    and every at in one.points + other.points { not (side < at <= point or point <= at < side) }
}

pub spec fn is_corner(limits: Limits, ceiling: Ceiling, corner: Spot, spot: Spot) -> Bool {
  is_side(limits.temperatures, ceiling.temperatures, corner.temperature, spot.temperature)
    and is_side(limits.charges, ceiling.charges, corner.charge, spot.charge)
}

// A spot passes if its own tile's corners do, whatever the other crossings say.
pub proof fn passes_if_corners_do(limits: Limits, ceiling: Ceiling, spot: Spot) {
  require is_checked(limits, ceiling, spot)
  require every corner: Spot {
    if is_corner(limits, ceiling, corner, spot) { verdict_at(limits, ceiling, corner) == :passes }
  }

  claim verdict_at(limits, ceiling, spot) == :passes

  (cold, warm) = sides(limits.temperatures, ceiling.temperatures, spot.temperature)
  (low, high) = sides(limits.charges, ceiling.charges, spot.charge)
  passes_if_under(limits, ceiling, Spot { temperature: cold, charge: low })
  passes_if_under(limits, ceiling, Spot { temperature: cold, charge: high })
  passes_if_under(limits, ceiling, Spot { temperature: warm, charge: low })
  passes_if_under(limits, ceiling, Spot { temperature: warm, charge: high })
  y = Run { from: cold, at: spot.temperature, to: warm }
  x = Run { from: low, at: spot.charge, to: high }
  under_inside_tile(limit_sheet(limits), y, x, ceiling_sheet(ceiling), y, x)
  tested_if_corners_are(limits, ceiling, spot)
  passes_if_under(limits, ceiling, spot)  // It's tested and under, so it passes.
}

// The nearest points of either axis on each side of `point`, which are both `point` if it's one.
spec fn sides(one: Axis, other: Axis, point: Point) -> (Point, Point) {
  opaque

  require one.covers(point) or other.covers(point)
  claim is_straight(one, Run { from: result.0, at: point, to: result.1 })
    and is_straight(other, Run { from: result.0, at: point, to: result.1 })
  claim is_side(one, other, result.0, point) and is_side(one, other, result.1, point)

  points = one.points + other.points
  (
    points.filter(at => at <= point).max() else point,
    points.filter(at => at >= point).min() else point,
  )
}

spec fn limit_sheet(limits: Limits) -> Sheet {
  claim result.is_whole()

  values = limits.rows.map(row => row.map(cell => Int(cell.current)))
  Sheet { down: limits.temperatures, across: limits.charges, values }
}

// The zero that stands for an untested cell never has a share in a tested spot.
spec fn ceiling_sheet(ceiling: Ceiling) -> Sheet {
  claim result.is_whole()

  values = ceiling.rows.map(row => row.map(cell => Int(cell else 0)))
  Sheet { down: ceiling.temperatures, across: ceiling.charges, values }
}

// The code's interpolation is the textbook's.
proof fn limit_is_bilinear(limits: Limits, spot: Spot) {
  claim limit_at(limits, spot).sum == limit_sheet(limits).sum(spot.temperature, spot.charge)
  claim limit_at(limits, spot).weight == limit_sheet(limits).weight(spot.temperature, spot.charge)
}

proof fn ceiling_is_bilinear(ceiling: Ceiling, spot: Spot) {
  claim if ceiling_at(ceiling, spot) is some(tested) {
    tested.sum == ceiling_sheet(ceiling).sum(spot.temperature, spot.charge)
      and tested.weight == ceiling_sheet(ceiling).weight(spot.temperature, spot.charge)
  }
}

proof fn passes_if_under(limits: Limits, ceiling: Ceiling, spot: Spot) {
  require verdict_at(limits, ceiling, spot) != :untested
  claim (verdict_at(limits, ceiling, spot) == :passes) == is_under(
    limit_sheet(limits),
    spot.temperature,
    spot.charge,
    ceiling_sheet(ceiling),
    spot.temperature,
    spot.charge,
  )

  limit_is_bilinear(limits, spot)
  ceiling_is_bilinear(ceiling, spot)
}

// A corner of a tested spot's tile is tested too, so if it isn't over the ceiling, it's under.
proof fn corner_is_under(limits: Limits, ceiling: Ceiling, spot: Spot, corner: Spot) {
  require not any_crossing(limits, ceiling, :overshoots)
  require verdict_at(limits, ceiling, spot) != :untested
  require (limits.temperatures.points + ceiling.temperatures.points).has(corner.temperature)
  require (limits.charges.points + ceiling.charges.points).has(corner.charge)
  require uses_no_more(ceiling.temperatures, corner.temperature, spot.temperature)
  require uses_no_more(ceiling.charges, corner.charge, spot.charge)
  claim is_under(
    limit_sheet(limits),
    corner.temperature,
    corner.charge,
    ceiling_sheet(ceiling),
    corner.temperature,
    corner.charge,
  )

  passes_if_under(limits, ceiling, corner)
}

// Interpolating at `side` reads none but the points that interpolating at `point` does.
spec fn uses_no_more(axis: Axis, side: Point, point: Point) -> Bool {
  (inner, outer) = (axis.locate(side), axis.locate(point))
  axis.covers(side)
    and [inner.low, inner.high].all(index => index == outer.low or index == outer.high)
}
