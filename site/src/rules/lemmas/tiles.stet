// What a tile's four corners settle about the two tables inside it. No code in this file runs.
import ../axis { Axis, Point }
import ../grid { Spot }
import ../surface { Ceiling, Current, Limits, ceiling_at, limit_at }
import ./straight { Mesh, Run, are_in_step, is_straight, is_under, still, under_inside_tile }

pub spec fn spot_at(temperature: Point, charge: Point) -> Spot { Spot { temperature, charge } }

pub spec fn is_tested(ceiling: Ceiling, y: Point, x: Point) -> Bool {
  ceiling_at(ceiling, spot_at(y, x)) is not none
}

pub proof fn tested_with_corners(ceiling: Ceiling, y: Run, x: Run) {
  require is_straight(ceiling.temperatures, y) and is_straight(ceiling.charges, x)
  claim is_tested(ceiling, y.at, x.at)
    == (is_tested(ceiling, y.from, x.from)
      and is_tested(ceiling, y.from, x.to)
      and is_tested(ceiling, y.to, x.from)
      and is_tested(ceiling, y.to, x.to))

  ends_use_the_same_points(ceiling.temperatures, y)
  ends_use_the_same_points(ceiling.charges, x)
}

proof fn ends_use_the_same_points(axis: Axis, run: Run) {
  spec (start, span, end) = (axis.locate(run.from), axis.locate(run.at), axis.locate(run.to))

  require is_straight(axis, run)

  claim axis.covers(run.at) == (axis.covers(run.from) and axis.covers(run.to))
  claim start.low == span.low and (start.high == span.low or start.high == span.high)
  claim end.high == span.high and (end.low == span.low or end.low == span.high)
}

// The ceiling is tested at `truth`, and the map at `reading` isn't over it.
pub spec fn fits(limits: Limits, reading: Spot, ceiling: Ceiling, truth: Spot) -> Bool {
  ceiling_at(ceiling, truth) is some(tested) and not limit_at(limits, reading).exceeds(tested)
}

pub proof fn fits_inside_tile(limits: Limits, y: Run, x: Run, ceiling: Ceiling, v: Run, u: Run) {
  require is_straight(limits.temperatures, y) and is_straight(limits.charges, x)
  require is_straight(ceiling.temperatures, v) and is_straight(ceiling.charges, u)
  require are_in_step(y, v) and are_in_step(x, u)
  require fits(limits, spot_at(y.from, x.from), ceiling, spot_at(v.from, u.from))
  require fits(limits, spot_at(y.from, x.to), ceiling, spot_at(v.from, u.to))
  require fits(limits, spot_at(y.to, x.from), ceiling, spot_at(v.to, u.from))
  require fits(limits, spot_at(y.to, x.to), ceiling, spot_at(v.to, u.to))
  claim fits(limits, spot_at(y.at, x.at), ceiling, spot_at(v.at, u.at))

  fits_if_under(limits, y.from, x.from, ceiling, v.from, u.from)
  fits_if_under(limits, y.from, x.to, ceiling, v.from, u.to)
  fits_if_under(limits, y.to, x.from, ceiling, v.to, u.from)
  fits_if_under(limits, y.to, x.to, ceiling, v.to, u.to)
  under_inside_tile(limit_mesh(limits), y, x, ceiling_mesh(ceiling), v, u)
  tested_with_corners(ceiling, v, u)
  fits_if_under(limits, y.at, x.at, ceiling, v.at, u.at)  // It's tested and under, so it fits.
}

proof fn fits_if_under(limits: Limits, y: Point, x: Point, ceiling: Ceiling, v: Point, u: Point) {
  require is_tested(ceiling, v, u)
  claim fits(limits, spot_at(y, x), ceiling, spot_at(v, u))
    == is_under(limit_mesh(limits), y, x, ceiling_mesh(ceiling), v, u)

  limit_is_bilinear(limits, spot_at(y, x))
  ceiling_is_bilinear(ceiling, spot_at(v, u))
}

// The ceiling is tested at both spots, and is no higher at `low`.
pub spec fn is_lower(ceiling: Ceiling, low: Spot, y: Point, x: Point) -> Bool {
  ceiling_at(ceiling, low) is some(least)
    and ceiling_at(ceiling, spot_at(y, x)) is some(other)
    and not least.exceeds(other)
}

pub proof fn no_dip_inside_tile(ceiling: Ceiling, low: Spot, y: Run, x: Run) {
  require is_straight(ceiling.temperatures, y) and is_straight(ceiling.charges, x)
  require is_lower(ceiling, low, y.from, x.from) and is_lower(ceiling, low, y.from, x.to)
  require is_lower(ceiling, low, y.to, x.from) and is_lower(ceiling, low, y.to, x.to)
  claim is_lower(ceiling, low, y.at, x.at)

  lower_if_under(ceiling, low, y.from, x.from)
  lower_if_under(ceiling, low, y.from, x.to)
  lower_if_under(ceiling, low, y.to, x.from)
  lower_if_under(ceiling, low, y.to, x.to)  // The tile needs all four corners.
  mesh = ceiling_mesh(ceiling)
  under_inside_tile(mesh, still(low.temperature), still(low.charge), mesh, y, x)
  tested_with_corners(ceiling, y, x)
  lower_if_under(ceiling, low, y.at, x.at)  // It's tested and under, so it's lower.
}

proof fn lower_if_under(ceiling: Ceiling, low: Spot, y: Point, x: Point) {
  spec mesh = ceiling_mesh(ceiling)

  require ceiling_at(ceiling, low) is not none and is_tested(ceiling, y, x)

  claim is_lower(ceiling, low, y, x) == is_under(mesh, low.temperature, low.charge, mesh, y, x)

  ceiling_is_bilinear(ceiling, low)
  ceiling_is_bilinear(ceiling, spot_at(y, x))  // Both spots are read from the mesh.
}

pub spec fn is_at_most(limits: Limits, spot: Spot, most: Int) -> Bool {
  limit_at(limits, spot).sum <= most * limit_at(limits, spot).weight
}

pub proof fn no_peak_inside_tile(limits: Limits, y: Run, x: Run, most: Current) {
  require is_straight(limits.temperatures, y) and is_straight(limits.charges, x)
  require is_at_most(limits, spot_at(y.from, x.from), most)
  require is_at_most(limits, spot_at(y.from, x.to), most)
  require is_at_most(limits, spot_at(y.to, x.from), most)
  require is_at_most(limits, spot_at(y.to, x.to), most)
  claim is_at_most(limits, spot_at(y.at, x.at), most)

  // Compare it with the first cell of a table that has `most` everywhere.
  flat = Mesh { ..limit_mesh(limits), values: limits.rows.map(row => row.map(_ => Int(most))) }
  (top, left) = (limits.temperatures.first(), limits.charges.first())
  prove flat.sum(top, left) == most and flat.weight(top, left) == 1
  limit_is_bilinear(limits, spot_at(y.from, x.from))
  limit_is_bilinear(limits, spot_at(y.from, x.to))
  limit_is_bilinear(limits, spot_at(y.to, x.from))
  limit_is_bilinear(limits, spot_at(y.to, x.to))
  under_inside_tile(limit_mesh(limits), y, x, flat, still(top), still(left))
  limit_is_bilinear(limits, spot_at(y.at, x.at))
}

// `side` is one of the points, and no other comes between it and `point`.
pub spec fn is_side(points: [Point], side: Point, point: Point) -> Bool {
  points.has(side) and every at in points { not (side < at <= point or point <= at < side) }
}

// The nearest of the points on each side of `at`, which are both `at` if it's one.
pub spec fn sides(points: [Point], at: Point) -> Run {
  opaque

  require (any point in points { point <= at }) and any point in points { point >= at }
  claim result.at == at and (result.from == at == result.to or result.from < at < result.to)
  claim is_side(points, result.from, at) and is_side(points, result.to, at)

  Run {
    from: points.filter(point => point <= at).max() else at,
    at,
    to: points.filter(point => point >= at).min() else at,
  }
}

spec fn limit_mesh(limits: Limits) -> Mesh {
  claim result.is_whole()

  values = limits.rows.map(row => row.map(cell => Int(cell.current)))
  Mesh { down: limits.temperatures, across: limits.charges, values }
}

// The zero that stands for an untested cell never has a share in a tested spot.
spec fn ceiling_mesh(ceiling: Ceiling) -> Mesh {
  claim result.is_whole()

  values = ceiling.rows.map(row => row.map(cell => Int(cell else 0)))
  Mesh { down: ceiling.temperatures, across: ceiling.charges, values }
}

// The code's interpolation is the textbook's.
proof fn limit_is_bilinear(limits: Limits, spot: Spot) {
  claim limit_at(limits, spot).sum == limit_mesh(limits).sum(spot.temperature, spot.charge)
  claim limit_at(limits, spot).weight == limit_mesh(limits).weight(spot.temperature, spot.charge)
}

proof fn ceiling_is_bilinear(ceiling: Ceiling, spot: Spot) {
  claim if ceiling_at(ceiling, spot) is some(tested) {
    tested.sum == ceiling_mesh(ceiling).sum(spot.temperature, spot.charge)
      and tested.weight == ceiling_mesh(ceiling).weight(spot.temperature, spot.charge)
  }
}
