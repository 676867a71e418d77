// The table as the controller gets it, in whole steps of current.
import ./allowances { Allowances }
import ./between { is_checked, no_overshoot_hides, nothing_hides }
import ./check { Check, any_crossing, verdict_at }
import ./cutoffs { Cutoffs, cutoffs_of }
import ./envelope { Envelope }
import ./grid { Spot }
import ./lowering { lowering_adds_no_overshoot }
import ./project
import ./promises { is_safe, is_within_errors, passing_is_safe }
import ./surface { Ceiling, Cell, Current, Limits }

// The controller's smallest change of current, in tenths of an amp.
pub type Step = Int where 1 <= it <= 1000

pub data Overshoots {}
pub data NoReadingLeft {}

// `limits` has the currents that the controller will really allow. It hasn't passed if the ceiling
// is made up or some of the map is untested, and the files then say which.
pub type Export {
  pub readonly limits: Limits,
  pub readonly step: Step,
  pub readonly is_made_up: Bool,
  pub readonly is_untested: Bool,
  pub readonly cutoffs: Cutoffs,
  pub readonly allowances: Allowances,
}

pub fn Export.has_passed(self) -> Bool { not @is_made_up and not @is_untested }

pub spec fn is_refused(limits: Limits, envelope: Envelope) -> Bool {
  any_crossing(limits, envelope, :overshoots) or cutoffs_of(envelope) is none
}

pub fn Export.new(limits: Limits, envelope: Envelope, step: Step) -> Export {
  claim fails == is_refused(limits, envelope)
  claim if succeeds {
    result.step == step and is_rounded_down(limits, result.limits, step)
  }

  claim if succeeds {
    result.is_made_up == project.is_made_up(envelope.measured)
      and result.is_untested == any_crossing(limits, envelope, :untested)
  }

  claim if succeeds { result.has_terms_of(envelope) }

  // Whatever the rules above say, the vehicle is never told to charge above a tested ceiling, and
  // is only told that a map is tested if all of it is.
  claim every spot: Spot {
    if succeeds { verdict_at(result.limits, envelope, spot) != :overshoots }
  }

  claim every spot: Spot {
    if succeeds and not result.is_untested and is_checked(limits, envelope, spot) {
      verdict_at(result.limits, envelope, spot) == :passes
    }
  }

  // However its sensors are wrong, it charges only where the battery was tested, with the margin.
  claim every reading: Spot {
    every truth: Spot {
      if succeeds and not result.is_untested and result.may_charge(reading, truth) {
        is_safe(result.limits, envelope, reading, truth)
      }
    }
  }

  cutoffs = cutoffs_of(envelope) else fail NoReadingLeft {}
  verdict = Check(limits, envelope).verdict
  if verdict == :overshoots { fail Overshoots {} }
  rounded = rounded_down(limits, step)
  prove every spot: Spot { verdict_at(rounded, envelope, spot) != :overshoots } by {
    no_overshoot_hides(limits, envelope, spot)
    lowering_adds_no_overshoot(limits, rounded, envelope, spot)
  }

  prove every spot: Spot {
    if verdict == :passes and is_checked(limits, envelope, spot) {
      verdict_at(rounded, envelope, spot) != :untested
    }
  } by {
    nothing_hides(limits, envelope, spot)
  }

  table = Export {
    limits: rounded,
    step,
    is_made_up: project.is_made_up(envelope.measured),
    is_untested: verdict == :untested,
    cutoffs,
    allowances: envelope.allowances,
  }

  prove every reading: Spot {
    every truth: Spot {
      if verdict == :passes and table.may_charge(reading, truth) {
        is_safe(table.limits, envelope, reading, truth)
      }
    }
  } by {
    passing_is_safe(table.limits, envelope, table.cutoffs, reading, truth)
  }

  table
}

// The number that the controller stores for a cell.
pub fn Export.steps(self, row: Size, column: Size) -> Int {
  claim result * @step <= @limits.rows[row][column].current < (result + 1) * @step

  @limits.rows[row][column].current / @step
}

pub spec fn Export.has_terms_of(self, envelope: Envelope) -> Bool {
  cutoffs_of(envelope) == @cutoffs and @allowances == envelope.allowances
}

spec fn Export.may_charge(self, reading: Spot, truth: Spot) -> Bool {
  reading.is_between(@cutoffs.first, @cutoffs.last)
    and is_within_errors(@allowances, reading, truth)
}

// Each current is a whole number of steps, is no higher than it was, and has lost less than a step.
pub spec fn is_rounded_down(before: Limits, after: Limits, step: Step) -> Bool {
  after.temperatures == before.temperatures
    and after.charges == before.charges
    and every row, cells in before.rows {
      every column, cell in cells {
        after.rows[row][column].current % step == 0
          and cell.current - step < after.rows[row][column].current <= cell.current
      }
    }
}

fn rounded_down(limits: Limits, step: Step) -> Limits {
  claim is_rounded_down(limits, result, step)

  grid.build(limits.temperatures, limits.charges, (row, column) => {
    Cell { current: whole_steps(limits.rows[row][column].current, step) }
  })
}

fn whole_steps(current: Current, step: Step) -> Current {
  claim result % step == 0 and current - step < result <= current

  current / step * step
}
