// The rule for the allowed current, worked out slowly from its words, for tests to compare with.
import ./allowances { Allowances }
import ./check { Verdict }
import ./grid { Spot }
import ./surface { Ceiling, Current, Exact, Limits, ceiling_at, limit_at }

// The allowed current, and whether each spot where the battery may be is tested.
pub fn plain_allowed(ceiling: Ceiling, allowances: Allowances, reading: Spot) -> (Exact?, Bool) {
  if not is_on_axes(ceiling, reading) { return (none, false) }
  reduced = grid.build(ceiling.temperatures, ceiling.charges, (row, column) => {
    ceiling.rows[row][column].map(cell => Current(cell - (cell * allowances.margin).ceil_div(1000)))
  })

  var currents = List<Exact?>()
  for down in -allowances.temperature..=allowances.temperature {
    for across in -allowances.charge..=allowances.charge {
      spot = Spot { temperature: reading.temperature + down, charge: reading.charge + across }
      if is_on_axes(ceiling, spot) { currents.push(ceiling_at(reduced, spot)) }
    }
  }

  tested = currents.filter_map(current => current)
  (tested.min_by(current => current.approximate()), tested.size == currents.size)
}

pub fn plain_verdict(
  limits: Limits,
  ceiling: Ceiling,
  allowances: Allowances,
  reading: Spot,
) -> Verdict {
  (allowed, is_tested) = plain_allowed(ceiling, allowances, reading)
  if limit_at(limits, reading).exceeds(allowed else return :untested) { return :overshoots }
  if is_tested { :passes } else { :untested }
}

fn is_on_axes(ceiling: Ceiling, spot: Spot) -> Bool {
  ceiling.temperatures.covers(spot.temperature) and ceiling.charges.covers(spot.charge)
}
