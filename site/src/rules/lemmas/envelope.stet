// Shows that looking at the stops is as good as looking at every spot where the battery may be.
part of envelope

// The allowed current is no higher than the reduced ceiling at any such spot, and the reading isn't
// tested if that spot isn't.
pub proof fn no_spot_is_missed(envelope: Envelope, reading: Spot, truth: Spot) {
  require envelope.may_be_at(reading, truth)
  claim envelope.allowed_at(reading).heeds(envelope.allowed_by(truth))

  (ceiling, allowances) = (envelope.reduced, envelope.allowances)
  y = between_stops(
    ceiling.temperatures, allowances.temperature, reading.temperature, truth.temperature,
  )
  x = between_stops(ceiling.charges, allowances.charge, reading.charge, truth.charge)
  allowed = envelope.allowed_at(reading)
  prove allowed.heeds(envelope.allowed_by(spot_at(y.from, x.from)))
  prove allowed.heeds(envelope.allowed_by(spot_at(y.from, x.to)))
  prove allowed.heeds(envelope.allowed_by(spot_at(y.to, x.from)))
  prove allowed.heeds(envelope.allowed_by(spot_at(y.to, x.to)))
  tested_with_corners(ceiling, y, x)
  if ceiling_at(ceiling, truth) is not none {
    no_dip_inside_tile(ceiling, envelope.stop_with(reading, allowed.current), y, x)
  }
}

// One of a reading's stops that has this reduced ceiling, or that's untested if it's none.
pub spec fn Envelope.stop_with(self, reading: Spot, current: Exact?) -> Spot {
  opaque

  require @has_stop_with(reading, current)
  claim @temperatures_near(reading.temperature).has(result.temperature)
  claim @charges_near(reading.charge).has(result.charge)
  claim ceiling_at(@reduced, result) == current

  charges = @charges_near(reading.charge)
  y = @temperatures_near(reading.temperature).first_where(temperature => {
    any charge in charges {
      ceiling_at(@reduced, Spot { temperature, charge }) == current
    }
  }) else 0

  spot_at(y, charges.first_where(x => ceiling_at(@reduced, spot_at(y, x)) == current) else 0)
}
