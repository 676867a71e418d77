// Shows that the checks which an export makes at the crossings cover every reading of its file.
part of controller

proof fn file_is_safe(limits: Limits, envelope: Envelope, table: Export) {
  // With Tenths, the map's own check stands for the file, whose currents are only lower.
  spec checked = if table.unit == :whole { table.limits } else { limits }

  require table.is_of(limits, envelope) and not any_crossing(checked, envelope, :overshoots)

  claim every spot: Spot { verdict_at(table.limits, envelope, spot) != :overshoots } by {
    no_overshoot_hides(checked, envelope, spot)
    if table.unit == :tenths {
      lowering_adds_no_overshoot(limits, table.limits, envelope, spot)
    }
  }

  claim every spot: Spot {
    if not says_untested(table.flaw) and is_checked(table.limits, envelope, spot) {
      verdict_at(table.limits, envelope, spot) != :untested
    }
  } by {
    nothing_hides(checked, envelope, spot)
  }

  claim every reading: Spot {
    every truth: Spot {
      if not says_untested(table.flaw) and table.may_charge(reading, truth) {
        is_safe(table.limits, envelope, reading, truth)
      }
    }
  } by {
    if cutoffs_of(envelope) is some(exact) {
      passing_is_safe(table.limits, envelope, exact, reading, truth)
    }
  }
}
