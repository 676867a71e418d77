// Shows that Raise is safe between the crossings, as well as at them.
part of fit

// The cells that have a share in the four tiles around this crossing are the same in `after`.
spec fn is_held_around(
  limits: Limits,
  after: Limits,
  check: Check,
  row: Size,
  column: Size,
) -> Bool {
  require row < check.temperatures.size and column < check.charges.size

  near = cells_around(limits, check, row, column)
  after.temperatures == limits.temperatures
    and after.charges == limits.charges
    and every y, cells in limits.rows {
      every x, cell in cells {
        if near.has(y, x) { after.rows[y][x].current == cell.current }
      }
    }
}

// Each crossing that passed still does, and nothing has moved around those that didn't.
spec fn is_safe_at_crossings(
  limits: Limits,
  after: Limits,
  envelope: Envelope,
  check: Check,
) -> Bool {
  every row, temperature in check.temperatures {
    every column, charge in check.charges {
      if check.readings[row][column].verdict() == :passes {
        verdict_at(after, envelope, Spot { temperature, charge }) == :passes
      } else {
        is_held_around(limits, after, check, row, column)
      }
    }
  }
}

proof fn passing_crossings_still_pass(
  limits: Limits,
  envelope: Envelope,
  check: Check,
  budgets: [Budget],
  after: Limits,
  currents: Currents,
) {
  require check.is_of(limits, envelope) and are_budgets_of(limits, check, budgets)
  require after.temperatures == limits.temperatures and after.charges == limits.charges
  require has_currents(after, currents) and stays_within(budgets, currents_of(limits), currents)
  claim every row, temperature in check.temperatures {
    every column, charge in check.charges {
      if check.readings[row][column].verdict() == :passes {
        verdict_at(after, envelope, Spot { temperature, charge }) == :passes
      }
    }
  } by {
    spot = Spot { temperature, charge }
    if budget_for(limits, check.readings[row][column]) is some(budget) {
      prove budgets.has(budget)
      budget_decides(limits, envelope, spot, budget, limits, currents_of(limits))
      budget_decides(limits, envelope, spot, budget, after, currents)
    }
  }
}

// A spot's tile either has a corner that failed, which holds it still, or passes at all its
// corners.
proof fn is_safe_between(
  limits: Limits,
  after: Limits,
  envelope: Envelope,
  check: Check,
  spot: Spot,
) {
  require check.is_of(limits, envelope) and is_safe_at_crossings(limits, after, envelope, check)
  require after.temperatures == limits.temperatures and after.charges == limits.charges
  require is_checked(limits, envelope, spot)
  claim limit_at(after, spot) == limit_at(limits, spot)
    or verdict_at(after, envelope, spot) == :passes

  if limit_at(after, spot) != limit_at(limits, spot) {
    prove every corner: Spot {
      if is_corner(after, envelope, corner, spot) { verdict_at(after, envelope, corner) == :passes }
    } by {
      if check.temperatures.find(corner.temperature) is some(row)
          and check.charges.find(corner.charge) is some(column) {
        reach_covers(
          limits.temperatures, envelope.temperatures, check.temperatures, row, spot.temperature,
        )
        reach_covers(limits.charges, envelope.charges, check.charges, column, spot.charge)
        prove not is_held_around(limits, after, check, row, column)
      }
    }

    passes_if_corners_do(after, envelope, spot)
  }
}

proof fn reach_covers(own: Axis, other: [Point], points: [Point], index: Size, point: Point) {
  require index < points.size and axis.increases(points) and is_same_set(points, own.points + other)
  require points[0] <= point <= points[points.size - 1]
    and is_side(own.points + other, points[index], point)
  claim reach(own, points, index).0 <= own.locate(point).low
  claim own.locate(point).high <= reach(own, points, index).1

  // The point lies between the crossing's two neighbors.
  prove points[max(index - 1, 0)] <= point <= points[min(index + 1, points.size - 1)]
}
