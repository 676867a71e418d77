// What a verdict means for the battery, whatever the allowances. No code in this file runs.
import ./between { fits_wherever_it_is }
import ./check { verdict_at }
import ./envelope { Envelope, no_spot_is_missed }
import ./grid { Spot }
import ./surface { Limits, ceiling_at, is_beside_untested, is_outside, limit_at }

pub proof fn overshoots_just_when(limits: Limits, envelope: Envelope, reading: Spot) {
  claim (verdict_at(limits, envelope, reading) == :overshoots) == any truth: Spot {
    is_over(limits, envelope, reading, truth)
  }

  if verdict_at(limits, envelope, reading) == :overshoots {
    lowest = envelope.stop_with(reading, envelope.allowed_at(reading).current)
    prove is_over(limits, envelope, reading, lowest)
  } else {
    prove every truth: Spot { not is_over(limits, envelope, reading, truth) } by {
      if is_over(limits, envelope, reading, truth) { fits_wherever_it_is(limits, envelope, reading, truth) }
    }
  }
}

// The battery may be at `truth`, where the reduced ceiling is lower than what the map gives it.
spec fn is_over(limits: Limits, envelope: Envelope, reading: Spot, truth: Spot) -> Bool {
  envelope.may_be_at(reading, truth)
    and ceiling_at(envelope.reduced, truth) is some(reduced)
    and limit_at(limits, reading).exceeds(reduced)
}

pub proof fn is_untested_just_when(limits: Limits, envelope: Envelope, reading: Spot) {
  require verdict_at(limits, envelope, reading) != :overshoots
  claim (verdict_at(limits, envelope, reading) == :untested)
    == (is_outside(envelope.measured, reading) or any truth: Spot { is_gap(envelope, reading, truth) })

  if verdict_at(limits, envelope, reading) == :passes {
    prove every truth: Spot { not is_gap(envelope, reading, truth) } by {
      if envelope.may_be_at(reading, truth) { no_spot_is_missed(envelope, reading, truth) }
      margin_blanks_nothing(envelope, truth)
    }
  } else if not is_outside(envelope.measured, reading) {
    margin_blanks_nothing(envelope, envelope.stop_with(reading, none))
    prove is_gap(envelope, reading, envelope.stop_with(reading, none))
  }
}

// The battery may be at `truth`, in which a blank cell has a share.
spec fn is_gap(envelope: Envelope, reading: Spot, truth: Spot) -> Bool {
  envelope.may_be_at(reading, truth) and is_beside_untested(envelope.measured, truth)
}

proof fn margin_blanks_nothing(envelope: Envelope, spot: Spot) {
  claim (ceiling_at(envelope.reduced, spot) is none) == (ceiling_at(envelope.measured, spot) is none)
}
