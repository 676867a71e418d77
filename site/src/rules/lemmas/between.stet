// The proof that checking the crossings is enough. No code in this file runs.
//
// The crossings cut the plane into tiles. As a reading moves across its tile, each of its stops
// either stays on a point of the ceiling, or moves with the reading and passes no such point. So
// neither the map nor the ceiling at that stop bends. Along any line of constant temperature or
// charge, the gap between them is straight, and can't be positive in the middle unless it is at an
// end.
import ../check { any_crossing, verdict_at }
import ../envelope { Envelope, no_spot_is_missed }
import ../grid { Spot }
import ../sensor { followed }
import ../surface { Exact, Limits, ceiling_at, is_outside, limit_at }
import ./straight { Run, is_straight }
import ./tiles { fits, fits_inside_tile, is_side, sides, spot_at, tested_with_corners }

// If no crossing is over the allowed current, then no other reading is.
pub proof fn no_overshoot_hides(limits: Limits, envelope: Envelope, spot: Spot) {
  require not any_crossing(limits, envelope, :overshoots)
  claim verdict_at(limits, envelope, spot) != :overshoots

  under_if_corners_are(limits, envelope, spot)
}

// If every crossing passes, then so does every reading that's within the axes of either table.
pub proof fn nothing_hides(limits: Limits, envelope: Envelope, spot: Spot) {
  require not any_crossing(limits, envelope, :overshoots)
  require not any_crossing(limits, envelope, :untested)
  require is_checked(limits, envelope, spot)
  claim verdict_at(limits, envelope, spot) == :passes

  passes_if_corners_do(limits, envelope, spot)
}

// A reading passes if its own tile's corners do, whatever the other crossings say.
pub proof fn passes_if_corners_do(limits: Limits, envelope: Envelope, spot: Spot) {
  require is_checked(limits, envelope, spot)
  require every corner: Spot {
    if is_corner(limits, envelope, corner, spot) { verdict_at(limits, envelope, corner) == :passes }
  }

  claim verdict_at(limits, envelope, spot) == :passes

  no_gap_hides(limits, envelope, spot)
  under_if_corners_are(limits, envelope, spot)
}

// A reading has no untested spot unless a crossing at a corner of its tile has one.
pub proof fn no_gap_hides(limits: Limits, envelope: Envelope, spot: Spot) {
  require is_checked(limits, envelope, spot)
  require every corner: Spot {
    if is_corner(limits, envelope, corner, spot) { envelope.allowed_at(corner).is_tested }
  }

  claim envelope.allowed_at(spot).is_tested

  (y, x) = tile_of(limits, envelope, spot)
  prove envelope.allowed_at(spot_at(y.from, x.from)).is_tested
  prove envelope.allowed_at(spot_at(y.to, x.to)).is_tested
  if not envelope.allowed_at(spot).is_tested {
    (v, u) = tile_of_stop(limits, envelope, spot, envelope.stop_with(spot, none))
    no_spot_is_missed(envelope, spot_at(y.from, x.from), spot_at(v.from, u.from))
    no_spot_is_missed(envelope, spot_at(y.from, x.to), spot_at(v.from, u.to))
    no_spot_is_missed(envelope, spot_at(y.to, x.from), spot_at(v.to, u.from))
    no_spot_is_missed(envelope, spot_at(y.to, x.to), spot_at(v.to, u.to))
    tested_with_corners(envelope.reduced, v, u)
  }
}

proof fn under_if_corners_are(limits: Limits, envelope: Envelope, spot: Spot) {
  require every corner: Spot {
    if is_corner(limits, envelope, corner, spot) {
      verdict_at(limits, envelope, corner) != :overshoots
    }
  }

  claim verdict_at(limits, envelope, spot) != :overshoots

  allowed = envelope.allowed_at(spot).current
  if allowed is not none {
    (y, x) = tile_of(limits, envelope, spot)
    (v, u) = tile_of_stop(limits, envelope, spot, envelope.stop_with(spot, allowed))
    tested_with_corners(envelope.reduced, v, u)
    fits_wherever_it_is(limits, envelope, spot_at(y.from, x.from), spot_at(v.from, u.from))
    fits_wherever_it_is(limits, envelope, spot_at(y.from, x.to), spot_at(v.from, u.to))
    fits_wherever_it_is(limits, envelope, spot_at(y.to, x.from), spot_at(v.to, u.from))
    fits_wherever_it_is(limits, envelope, spot_at(y.to, x.to), spot_at(v.to, u.to))
    fits_inside_tile(limits, y, x, envelope.reduced, v, u)
  }
}

// A reading that doesn't overshoot is under the reduced ceiling at any tested spot that it may be.
pub proof fn fits_wherever_it_is(limits: Limits, envelope: Envelope, reading: Spot, truth: Spot) {
  require verdict_at(limits, envelope, reading) != :overshoots
  require envelope.may_be_at(reading, truth) and ceiling_at(envelope.reduced, truth) is not none
  claim fits(limits, reading, envelope.reduced, truth)

  no_spot_is_missed(envelope, reading, truth)
  if envelope.allowed_at(reading).current is some(allowed)
      and ceiling_at(envelope.reduced, truth) is some(tested) {
    order_is_passed_on(limit_at(limits, reading), allowed, tested)
  }
}

pub proof fn order_is_passed_on(low: Exact, middle: Exact, high: Exact) {
  require not low.exceeds(middle) and not middle.exceeds(high)
  claim not low.exceeds(high)
}

// The spot is within the axes of one table or the other, in each direction.
pub spec fn is_checked(limits: Limits, envelope: Envelope, spot: Spot) -> Bool {
  ceiling = envelope.measured
  (limits.temperatures.covers(spot.temperature) or ceiling.temperatures.covers(spot.temperature))
    and (limits.charges.covers(spot.charge) or ceiling.charges.covers(spot.charge))
}

pub spec fn is_corner(limits: Limits, envelope: Envelope, corner: Spot, spot: Spot) -> Bool {
  is_side(limits.temperatures.points + envelope.temperatures, corner.temperature, spot.temperature)
    and is_side(limits.charges.points + envelope.charges, corner.charge, spot.charge)
}

spec fn tile_of(limits: Limits, envelope: Envelope, spot: Spot) -> (Run, Run) {
  require is_checked(limits, envelope, spot)
  claim is_straight(limits.temperatures, result.0) and is_straight(limits.charges, result.1)

  (
    sides(limits.temperatures.points + envelope.temperatures, spot.temperature),
    sides(limits.charges.points + envelope.charges, spot.charge),
  )
}

// Where one of a reading's stops goes, as the reading moves about its tile.
spec fn tile_of_stop(limits: Limits, envelope: Envelope, spot: Spot, stop: Spot) -> (Run, Run) {
  require not is_outside(envelope.measured, spot)
  require envelope.temperatures_near(spot.temperature).has(stop.temperature)
  require envelope.charges_near(spot.charge).has(stop.charge)

  (y, x) = tile_of(limits, envelope, spot)
  (ceiling, errors) = (envelope.measured, envelope.allowances)
  (
    followed(ceiling.temperatures, errors.temperature, envelope.temperatures, y, stop.temperature),
    followed(ceiling.charges, errors.charge, envelope.charges, x, stop.charge),
  )
}
