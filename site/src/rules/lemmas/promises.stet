// What a verdict means for the battery, whatever the allowances. No code in this file runs.
import ../allowances { Allowances, Margin }
import ../axis { Span }
import ../check { any_crossing, verdict_at }
import ../controller { Step, is_file_refused, is_map_refused, rounded }
import ../cutoffs { Cutoffs, cutoffs_of }
import ../envelope { Envelope, no_spot_is_missed }
import ../grid { Spot }
import ../surface { Ceiling, Exact, Limits, ceiling_at, is_beside_untested, is_outside, limit_at }
import ../units { AxisUnit }
import ./between {
  fits_wherever_it_is, is_checked, no_overshoot_hides, nothing_hides, order_is_passed_on,
}
import ./tiles { fits }

pub proof fn overshoots_just_when(limits: Limits, envelope: Envelope, reading: Spot) {
  claim (verdict_at(limits, envelope, reading) == :overshoots)
    == any truth: Spot { is_over(limits, envelope, reading, truth) }

  if verdict_at(limits, envelope, reading) == :overshoots {
    // It's over at the spot that the allowed current comes from.
    lowest = envelope.stop_with(reading, envelope.allowed_at(reading).current)
    prove is_over(limits, envelope, reading, lowest)
  } else {
    prove every truth: Spot { not is_over(limits, envelope, reading, truth) } by {
      if is_over(limits, envelope, reading, truth) {
        fits_wherever_it_is(limits, envelope, reading, truth)
      }
    }
  }
}

// The battery may be at `truth`, where the reduced ceiling is lower than what the map gives it.
spec fn is_over(limits: Limits, envelope: Envelope, reading: Spot, truth: Spot) -> Bool {
  envelope.may_be_at(reading, truth)
    and ceiling_at(envelope.reduced, truth) is some(reduced)
    and limit_at(limits, reading).exceeds(reduced)
}

pub proof fn is_untested_just_when(limits: Limits, envelope: Envelope, reading: Spot) {
  require verdict_at(limits, envelope, reading) != :overshoots
  claim (verdict_at(limits, envelope, reading) == :untested)
    == (is_outside(envelope.measured, reading)
      or any truth: Spot { is_gap(envelope, reading, truth) })

  if verdict_at(limits, envelope, reading) == :passes {
    prove every truth: Spot { not is_gap(envelope, reading, truth) } by {
      if envelope.may_be_at(reading, truth) { no_spot_is_missed(envelope, reading, truth) }
      margin_blanks_nothing(envelope, truth)
    }
  } else if not is_outside(envelope.measured, reading) {
    prove is_gap(envelope, reading, envelope.stop_with(reading, none))
  }
}

// The battery may be at `truth`, in which a blank cell has a share.
spec fn is_gap(envelope: Envelope, reading: Spot, truth: Spot) -> Bool {
  envelope.may_be_at(reading, truth) and is_beside_untested(envelope.measured, truth)
}

proof fn margin_blanks_nothing(envelope: Envelope, spot: Spot) {
  claim (ceiling_at(envelope.reduced, spot) is none)
    == (ceiling_at(envelope.measured, spot) is none)
}

// The sensors may give this reading for a battery at `truth`, on the ceiling's axes or not.
pub spec fn is_within_errors(allowances: Allowances, reading: Spot, truth: Spot) -> Bool {
  0 <= truth.charge <= 1000
    and (reading.temperature - truth.temperature).abs() <= allowances.temperature
    and (reading.charge - truth.charge).abs() <= allowances.charge
}

// `truth` was tested, and the map's current at `reading` leaves the margin of its ceiling spare.
pub spec fn is_safe(limits: Limits, envelope: Envelope, reading: Spot, truth: Spot) -> Bool {
  fits(limits, reading, envelope.reduced, truth)
    and ceiling_at(envelope.measured, truth) is some(measured)
    and leaves_margin(limit_at(limits, reading), measured, envelope.allowances.margin)
}

spec fn leaves_margin(current: Exact, measured: Exact, margin: Margin) -> Bool {
  1000 * current.sum * measured.weight <= (1000 - margin) * measured.sum * current.weight
}

pub proof fn passing_is_safe(
  limits: Limits,
  envelope: Envelope,
  cutoffs: Cutoffs,
  reading: Spot,
  truth: Spot,
) {
  require cutoffs_of(envelope) == cutoffs and reading.is_between(cutoffs.first, cutoffs.last)
  require verdict_at(limits, envelope, reading) == :passes
  require is_within_errors(envelope.allowances, reading, truth)
  claim is_safe(limits, envelope, reading, truth)

  // The cut-offs keep the battery on the ceiling's axes.
  no_spot_is_missed(envelope, reading, truth)
  fits_wherever_it_is(limits, envelope, reading, truth)
  margin = envelope.allowances.margin
  cells_bound_the_surface(envelope.reduced, envelope.measured, 1000 - margin, truth)
}

// If each cell of `lower` is at most `share` thousandths of `upper`'s, so is each spot between.
proof fn cells_bound_the_surface(lower: Ceiling, upper: Ceiling, share: Int, spot: Spot) {
  require lower.temperatures == upper.temperatures and lower.charges == upper.charges
  require every row, cells in upper.rows {
    every column, cell in cells {
      if cell is some(high) {
        lower.rows[row][column] is some(low) and 1000 * low <= share * high
      } else {
        lower.rows[row][column] is none
      }
    }
  }

  claim if ceiling_at(upper, spot) is some(high) {
    ceiling_at(lower, spot) is some(low)
      and low.weight == high.weight
      and 1000 * low.sum <= share * high.sum
  } else {
    ceiling_at(lower, spot) is none
  }

  (rows, columns) = (upper.temperatures.locate(spot.temperature), upper.charges.locate(spot.charge))
  (some(low), some(high)) = (ceiling_at(lower, spot), ceiling_at(upper, spot)) else return
  (low_top, low_bottom) = (mix_of(lower, rows.low, columns), mix_of(lower, rows.high, columns))
  (top, bottom) = (mix_of(upper, rows.low, columns), mix_of(upper, rows.high, columns))

  // Both are the same blend of two rows, and the bound holds along each row.
  prove low.sum == rows.low_weight * low_top + rows.high_weight * low_bottom
  prove high.sum == rows.low_weight * top + rows.high_weight * bottom
  prove 1000 * low_top <= share * top
  prove 1000 * low_bottom <= share * bottom  // The blend needs both rows.
  ends_bound_the_blend(rows, share, low_top, low_bottom, low.sum, top, bottom, high.sum)
}

proof fn ends_bound_the_blend(
  span: Span,
  share: Int,
  a_start: Int,
  a_end: Int,
  a: Int,
  b_start: Int,
  b_end: Int,
  b: Int,
) {
  require a == span.low_weight * a_start + span.high_weight * a_end
  require b == span.low_weight * b_start + span.high_weight * b_end
  require 1000 * a_start <= share * b_start and 1000 * a_end <= share * b_end
  claim 1000 * a <= share * b
}

spec fn mix_of(ceiling: Ceiling, row: Size, columns: Span) -> Int {
  require row < ceiling.rows.size and columns.low <= columns.high < ceiling.charges.points.size

  cells = ceiling.rows[row]
  columns.low_weight * (cells[columns.low] else 0)
    + columns.high_weight * (cells[columns.high] else 0)
}

// It has the same ceiling as `before`, and none of its allowances is smaller.
spec fn is_raised(before: Envelope, after: Envelope) -> Bool {
  after.measured == before.measured
    and after.allowances.temperature >= before.allowances.temperature
    and after.allowances.charge >= before.allowances.charge
    and after.allowances.margin >= before.allowances.margin
}

spec fn passes(limits: Limits, envelope: Envelope) -> Bool {
  not any_crossing(limits, envelope, :overshoots) and not any_crossing(limits, envelope, :untested)
}

// Raising an allowance never makes a failing map pass, or lets out a file that was refused.
pub proof fn raising_excuses_nothing(limits: Limits, before: Envelope, after: Envelope) {
  require is_raised(before, after)
  claim if passes(limits, after) { passes(limits, before) }
  claim if any_crossing(limits, before, :overshoots) { any_crossing(limits, after, :overshoots) }
  claim if is_map_refused(limits, before) { is_map_refused(limits, after) }

  if not any_crossing(limits, after, :overshoots) {
    prove every spot: Spot { verdict_at(limits, before, spot) != :overshoots } by {
      no_overshoot_hides(limits, after, spot)
      no_reading_improves(limits, before, after, spot)
    }
  }

  if passes(limits, after) {
    prove every spot: Spot {
      if is_checked(limits, after, spot) { verdict_at(limits, before, spot) == :passes }
    } by {
      nothing_hides(limits, after, spot)
      no_reading_improves(limits, before, after, spot)  // It passes now, so it did before.
    }
  }
}

// The same goes for a file in either axis unit.
pub proof fn raising_lets_out_no_file(
  limits: Limits,
  before: Envelope,
  after: Envelope,
  step: Step,
  unit: AxisUnit,
) {
  require is_raised(before, after) and is_file_refused(unit, limits, before, step)
  claim is_file_refused(unit, limits, after, step)

  raising_excuses_nothing(limits, before, after)
  if not unit.merges(limits.temperatures) and not unit.merges(limits.charges) {
    raising_excuses_nothing(rounded(limits, step, unit), before, after)
  }
}

proof fn no_reading_improves(limits: Limits, before: Envelope, after: Envelope, reading: Spot) {
  spec (was, now) = (verdict_at(limits, before, reading), verdict_at(limits, after, reading))

  require is_raised(before, after)

  claim if was == :overshoots { now == :overshoots }
  claim if was == :untested { now != :passes }

  // Wherever the battery could be before, it still can.
  if was == :overshoots and now != :overshoots {
    truth = before.stop_with(reading, before.allowed_at(reading).current)
    cells_bound_the_surface(after.reduced, before.reduced, 1000, truth)
    fits_wherever_it_is(limits, after, reading, truth)
    if ceiling_at(after.reduced, truth) is some(low)
        and ceiling_at(before.reduced, truth) is some(high) {
      order_is_passed_on(limit_at(limits, reading), low, high)
    }
  } else if was == :untested and not is_outside(before.measured, reading) {
    gap = before.stop_with(reading, none)
    cells_bound_the_surface(after.reduced, before.reduced, 1000, gap)
    no_spot_is_missed(after, reading, gap)
  }
}
