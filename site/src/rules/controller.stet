// The table as the controller gets it, in whole steps of current and whole units along its axes.
import ./allowances { Allowances }
import ./check { Check, Reading, any_crossing, verdict_at }
import ./cutoffs { Cutoffs, cutoffs_of }
import ./envelope { Envelope }
import ./findings { headroom_of }
import ./flaws { Flaw, flaw_of, says_made_up, says_map_is_untested, says_untested }
import ./grid { Spot }
import ./lemmas/between { is_checked, no_overshoot_hides, nothing_hides }
import ./lemmas/lowering { lowering_adds_no_overshoot }
import ./lemmas/promises { is_safe, is_within_errors, passing_is_safe }
import ./sample
import ./surface { Ceiling, Cell, Current, Limits }
import ./units { AxisUnit, PointsMerge }

part lemmas/controller

// The controller's smallest change of current, in tenths of an amp.
pub type Step = Int where 1 <= it <= 1000

// Why there's no export. The last three come of rounding to whole units.
pub type Obstacle =
  | invalid_step
  | overshoots
  | no_reading_left
  | no_whole_reading_left
  | points_merge(PointsMerge)
  | overshoots_once_moved(worst: Reading)

// `limits` and `cutoffs` are what the controller will really go by, still counted in tenths.
pub type Export {
  pub readonly limits: Limits,
  pub readonly step: Step,
  pub readonly unit: AxisUnit,
  pub readonly flaw: Flaw?,
  pub readonly cutoffs: Cutoffs,
  pub readonly allowances: Allowances,
}
  // Its axes and cut-offs are all whole numbers of the one unit.
  claim every point in @limits.temperatures.points { @unit.divides(point) }
  claim every point in @limits.charges.points { @unit.divides(point) }
  claim @unit.states(@cutoffs)

pub fn Export.has_passed(self) -> Bool { @flaw is none }

// The map as it stands rules out any file, whatever the unit and the step.
pub spec fn is_map_refused(limits: Limits, envelope: Envelope) -> Bool {
  any_crossing(limits, envelope, :overshoots) or cutoffs_of(envelope) is none
}

// There's no file in this unit and step. Whole units excuse nothing that's wrong with the map, and
// the table and the cut-offs also have to be sound once they're rounded.
pub spec fn is_file_refused(
  unit: AxisUnit,
  limits: Limits,
  envelope: Envelope,
  step: Step,
) -> Bool {
  if unit == :tenths { return is_map_refused(limits, envelope) }
  stored = rounded(limits, step, unit) catch PointsMerge(_) { return true }
  is_map_refused(limits, envelope)
    or any_crossing(stored, envelope, :overshoots)
    or (cutoffs_of(envelope) is some(exact) and unit.within(exact) is none)
}

pub fn Export.new(limits: Limits, envelope: Envelope, step: Step, unit: AxisUnit) -> Export {
  claim fails == is_file_refused(unit, limits, envelope, step)
  claim if succeeds {
    result.step == step and result.unit == unit and result.is_of(limits, envelope)
  }

  // Tenths move no point and no cut-off.
  claim if succeeds and unit == :tenths {
    result.limits.temperatures == limits.temperatures
      and result.limits.charges == limits.charges
      and cutoffs_of(envelope) == result.cutoffs
  }

  // Whatever the rules above say, the vehicle is never told to charge above a tested ceiling, and
  // is only told that a map is tested if all of it is.
  claim every spot: Spot {
    if succeeds { verdict_at(result.limits, envelope, spot) != :overshoots }
  }

  claim every spot: Spot {
    if succeeds and not says_untested(result.flaw) and is_checked(result.limits, envelope, spot) {
      verdict_at(result.limits, envelope, spot) == :passes
    }
  }

  // However its sensors are wrong, it charges only where the battery was tested, with the margin.
  claim every reading: Spot {
    every truth: Spot {
      if succeeds and not says_untested(result.flaw) and result.may_charge(reading, truth) {
        is_safe(result.limits, envelope, reading, truth)
      }
    }
  }

  exact = cutoffs_of(envelope) else fail Obstacle.no_reading_left
  map_check = Check(limits, envelope)
  map_verdict = map_check.verdict
  if map_verdict == :overshoots { fail Obstacle.overshoots }
  cutoffs = unit.within(exact) else fail Obstacle.no_whole_reading_left
  stored = rounded(limits, step, unit) catch PointsMerge(merge) {
    fail Obstacle.points_merge(merge)
  }

  // Lowering currents can do no harm, but moving points can, so that table is checked afresh.
  file_check = if unit == :whole { Check(stored, envelope) } else { map_check }
  if file_check.verdict == :overshoots {
    fail Obstacle.overshoots_once_moved(worst_overshoot(file_check))
  }

  flaw = flaw_of(sample.is_made_up(envelope.measured), map_verdict, file_check.verdict)
  table = Export { limits: stored, step, unit, flaw, cutoffs, allowances: envelope.allowances }
  proof file_is_safe(limits, envelope, table)
  table
}

fn worst_overshoot(check: Check) -> Reading {
  check.overshoots().min_by(reading => headroom_of(reading) else panic("it's over something"))
    else panic("some crossing overshoots")
}

// The number that the controller stores for a cell.
pub fn Export.steps(self, row: Size, column: Size) -> Int {
  claim result * @step <= @limits.rows[row][column].current < (result + 1) * @step

  @limits.rows[row][column].current / @step
}

// It has this map's cells, and this ceiling's cut-offs, allowances and marks.
pub spec fn Export.is_of(self, limits: Limits, envelope: Envelope) -> Bool {
  is_rounded(limits, @limits, @step, @unit)
    and cutoffs_of(envelope) is some(exact)
    and @unit.within(exact) == @cutoffs
    and @allowances == envelope.allowances
    and says_made_up(@flaw) == sample.is_made_up(envelope.measured)
    and says_map_is_untested(@flaw) == any_crossing(limits, envelope, :untested)
    and says_untested(@flaw)
      == (any_crossing(limits, envelope, :untested)
        or (@unit == :whole and any_crossing(@limits, envelope, :untested)))
}

spec fn Export.may_charge(self, reading: Spot, truth: Spot) -> Bool {
  reading.is_between(@cutoffs.first, @cutoffs.last)
    and is_within_errors(@allowances, reading, truth)
}

// Each point is the nearest in the unit. Each current is a whole number of steps, is no higher than
// it was, and has lost less than a step.
spec fn is_rounded(before: Limits, after: Limits, step: Step, unit: AxisUnit) -> Bool {
  after.temperatures.points == before.temperatures.points.map(point => unit.nearest(point))
    and after.charges.points == before.charges.points.map(point => unit.nearest(point))
    and every row, cells in before.rows {
      every column, cell in cells {
        after.rows[row][column].current % step == 0
          and cell.current - step < after.rows[row][column].current <= cell.current
      }
    }
}

pub fn rounded(limits: Limits, step: Step, unit: AxisUnit) -> Limits {
  claim fails == (unit.merges(limits.temperatures) or unit.merges(limits.charges))
  claim if succeeds { is_rounded(limits, result, step, unit) }

  temperatures = unit.rounded(limits.temperatures, :temperature)
  charges = unit.rounded(limits.charges, :charge)
  grid.build(temperatures, charges, (row, column) => {
    Cell { current: whole_steps(limits.rows[row][column].current, step) }
  })
}

fn whole_steps(current: Current, step: Step) -> Current {
  claim result % step == 0 and current - step < result <= current

  current / step * step
}
