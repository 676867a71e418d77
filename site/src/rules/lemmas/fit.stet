// Ties the currents and the budgets that Fit and Raise work on to the check's verdicts.
part of fit

spec fn has_currents(limits: Limits, currents: Currents) -> Bool {
  currents.size == limits.rows.size and every row, cells in limits.rows {
    currents[row].size == cells.size
      and every column, cell in cells { currents[row][column] == cell.current }
  }
}

// They have the same shape, and each current is from zero up to its cap.
spec fn is_within(currents: Currents, caps: Currents) -> Bool {
  currents.size == caps.size and every row in 0..caps.size {
    currents[row].size == caps[row].size
      and every column in 0..caps[row].size { 0 <= currents[row][column] <= caps[row][column] }
  }
}

spec fn current_in(currents: Currents, row: Size, column: Size) -> Int {
  if row < currents.size and column < currents[row].size { currents[row][column] } else { 0 }
}

// What `weighted_sum` works out.
spec fn load(currents: Currents, shares: [Share]) -> Int {
  shares.sum(share => share.weight * current_in(currents, share.row, share.column))
}

spec fn bilinear(currents: Currents, rows: Span, columns: Span) -> Int {
  rows.low_weight * columns.low_weight * current_in(currents, rows.low, columns.low)
    + rows.low_weight * columns.high_weight * current_in(currents, rows.low, columns.high)
    + rows.high_weight * columns.low_weight * current_in(currents, rows.high, columns.low)
    + rows.high_weight * columns.high_weight * current_in(currents, rows.high, columns.high)
}

spec fn are_distinct(shares: [Share]) -> Bool {
  every later in 0..shares.size {
    every earlier in 0..later {
      shares[earlier].row != shares[later].row or shares[earlier].column != shares[later].column
    }
  }
}

spec fn Budget.is_met(self, currents: Currents) -> Bool { load(currents, @shares) <= @most }

// If it was met, it still is.
spec fn Budget.allows(self, before: Currents, after: Currents) -> Bool {
  @is_met(after) or not @is_met(before)
}

spec fn stays_within(budgets: [Budget], before: Currents, after: Currents) -> Bool {
  every budget in budgets { budget.allows(before, after) }
}

// The budget that `entry` names has room for a cell of that weight to go up by `rise`.
spec fn has_room(budgets: [Budget], currents: Currents, entry: (Size, Int), rise: Int) -> Bool {
  budget = budgets.get(entry.0) else return true
  rise <= 0 or entry.1 <= 0 or load(currents, budget.shares) + entry.1 * rise <= budget.most
}

spec fn differs_only_at(before: Currents, after: Currents, row: Size, column: Size) -> Bool {
  every y: Size {
    every x: Size {
      (y == row and x == column) or current_in(after, y, x) == current_in(before, y, x)
    }
  }
}

// Changing one cell changes a load by that cell's share alone.
proof fn one_cell_changes(
  shares: [Share],
  before: Currents,
  after: Currents,
  row: Size,
  column: Size,
) {
  spec change = current_in(after, row, column) - current_in(before, row, column)

  require are_distinct(shares) and differs_only_at(before, after, row, column)

  claim every share in shares {
    if share.row == row and share.column == column {
      load(after, shares) == load(before, shares) + share.weight * change
    }
  }

  claim if every share in shares { share.row != row or share.column != column } {
    load(after, shares) == load(before, shares)
  }

  if shares.size > 0 {
    one_cell_changes(shares[..shares.size - 1], before, after, row, column)
  }
}

proof fn rise_is_allowed(
  budgets: [Budget],
  index: Size,
  weights: [(Size, Int)],
  before: Currents,
  after: Currents,
  row: Size,
  column: Size,
  rise: Int,
) {
  spec change = current_in(after, row, column) - current_in(before, row, column)

  require index < budgets.size and differs_only_at(before, after, row, column)
  require 0 <= change <= max(rise, 0)
  require every entry in weights { has_room(budgets, before, entry, rise) }
  require every share in budgets[index].shares {
    if share.row == row and share.column == column { weights.has((index, share.weight)) }
  }

  claim budgets[index].allows(before, after)

  shares = budgets[index].shares
  one_cell_changes(shares, before, after, row, column)
  if shares.first_where(share => share.row == row and share.column == column) is some(share) {
    prove has_room(budgets, before, (index, share.weight), rise)
  }
}

// A crossing's budget is met just when the check would pass that crossing.
proof fn budget_decides(
  limits: Limits,
  ceiling: Ceiling,
  spot: Spot,
  budget: Budget,
  after: Limits,
  currents: Currents,
) {
  require budget_for(limits, reading_at(limits, ceiling, spot)) == budget
  require after.temperatures == limits.temperatures and after.charges == limits.charges
  require has_currents(after, currents)
  claim verdict_at(after, ceiling, spot)
    == if budget.is_met(currents) { Verdict.passes } else { :overshoots }

  (rows, columns) =
    (limits.temperatures.locate(spot.temperature), limits.charges.locate(spot.charge))
  prove load(currents, budget.shares) == bilinear(currents, rows, columns)
  prove bilinear(currents, rows, columns) == limit_at(after, spot).sum
  prove limit_at(after, spot).weight == limit_at(limits, spot).weight
  if ceiling_at(ceiling, spot) is some(tested) {
    floor_decides(limit_at(after, spot), tested, budget.most)
  }
}

proof fn floor_decides(limit: Exact, tested: Exact, most: Int) {
  require most == tested.sum * limit.weight / tested.weight
  claim limit.exceeds(tested) == (limit.sum > most)
}

// The cells that have a share in the four tiles around this crossing are the same in `after`.
spec fn is_held_around(
  limits: Limits,
  after: Limits,
  check: Check,
  row: Size,
  column: Size,
) -> Bool {
  require row < check.temperatures.size and column < check.charges.size

  near = cells_around(limits, check, row, column)
  after.temperatures == limits.temperatures
    and after.charges == limits.charges
    and every y, cells in limits.rows {
      every x, cell in cells {
        if near.has(y, x) { after.rows[y][x].current == cell.current }
      }
    }
}

// Each crossing that passed still does, and nothing has moved around those that didn't.
spec fn is_safe_at_crossings(
  limits: Limits,
  after: Limits,
  ceiling: Ceiling,
  check: Check,
) -> Bool {
  every row, temperature in check.temperatures {
    every column, charge in check.charges {
      if check.readings[row][column].verdict() == :passes {
        verdict_at(after, ceiling, Spot { temperature, charge }) == :passes
      } else {
        is_held_around(limits, after, check, row, column)
      }
    }
  }
}

// A spot's tile either has a corner that failed, which holds it still, or passes at all its
// corners.
proof fn is_safe_between(
  limits: Limits,
  after: Limits,
  ceiling: Ceiling,
  check: Check,
  spot: Spot,
) {
  require check.is_of(limits, ceiling) and is_safe_at_crossings(limits, after, ceiling, check)
  require after.temperatures == limits.temperatures and after.charges == limits.charges
  require is_checked(limits, ceiling, spot)
  claim limit_at(after, spot) == limit_at(limits, spot)
    or verdict_at(after, ceiling, spot) == :passes

  if limit_at(after, spot) != limit_at(limits, spot) {
    prove every corner: Spot {
      if is_corner(after, ceiling, corner, spot) { verdict_at(after, ceiling, corner) == :passes }
    } by {
      if check.temperatures.find(corner.temperature) is some(row)
          and check.charges.find(corner.charge) is some(column) {
        reach_covers(
          limits.temperatures, ceiling.temperatures, check.temperatures, row, spot.temperature,
        )
        reach_covers(limits.charges, ceiling.charges, check.charges, column, spot.charge)
        prove not is_held_around(limits, after, check, row, column)
      }
    }

    passes_if_corners_do(after, ceiling, spot)
  }
}

proof fn reach_covers(own: Axis, other: Axis, points: [Point], index: Size, point: Point) {
  require index < points.size
    and axis.increases(points)
    and is_same_set(points, own.points + other.points)
  require (own.covers(point) or other.covers(point)) and is_side(own, other, points[index], point)
  claim reach(own, points, index).0 <= own.locate(point).low
  claim own.locate(point).high <= reach(own, points, index).1

  // The point lies between the crossing's two neighbors.
  prove points[max(index - 1, 0)] <= point <= points[min(index + 1, points.size - 1)]
}

spec fn differs_only_in(before: Currents, after: Currents, shares: [Share]) -> Bool {
  every row: Size {
    every column: Size {
      current_in(after, row, column) == current_in(before, row, column)
        or any share in shares { share.row == row and share.column == column }
    }
  }
}

spec fn is_fixed(limits: Limits, range: Range, row: Size, column: Size) -> Bool {
  row < limits.rows.size
    and column < limits.rows[row].size
    and not is_free(limits, range, row, column)
}

spec fn moves_only_free(limits: Limits, range: Range, currents: Currents) -> Bool {
  every row, cells in limits.rows {
    every column, cell in cells {
      is_free(limits, range, row, column) or current_in(currents, row, column) == cell.current
    }
  }
}

// The part of a load that comes from cells that are locked or outside the range.
spec fn fixed_load(limits: Limits, range: Range, shares: [Share]) -> Int {
  shares.sum(share => {
    if is_fixed(limits, range, share.row, share.column) {
      share.weight * limits.rows[share.row][share.column].current
    } else {
      0
    }
  })
}

spec fn Budget.is_hopeless(self, limits: Limits, range: Range) -> Bool {
  fixed_load(limits, range, @shares) > @most
}

proof fn load_splits(
  limits: Limits,
  range: Range,
  currents: Currents,
  shares: [Share],
  free: [Share],
) {
  require is_within(currents, currents_of(limits)) and moves_only_free(limits, range, currents)
  require free == shares.filter(share => is_free(limits, range, share.row, share.column))
  claim load(currents, shares) == fixed_load(limits, range, shares) + load(currents, free)
}

proof fn load_is_monotonic(lower: Currents, upper: Currents, shares: [Share]) {
  require is_within(lower, upper) and every share in shares { share.weight > 0 }
  claim load(lower, shares) <= load(upper, shares)
}

proof fn load_includes_fixed(limits: Limits, range: Range, currents: Currents, shares: [Share]) {
  require is_within(currents, currents) and moves_only_free(limits, range, currents)
  require every share in shares { share.weight > 0 }
  claim fixed_load(limits, range, shares) <= load(currents, shares)
}

proof fn all_are_met(limits: Limits, ceiling: Ceiling, check: Check, budgets: [Budget]) {
  require check.is_of(limits, ceiling) and not any_crossing(limits, ceiling, :overshoots)
  require are_budgets_of(limits, check, budgets)
  claim every budget in budgets { budget.is_met(currents_of(limits)) }

  prove every row, temperature in check.temperatures {
    every column, charge in check.charges {
      if budget_for(limits, check.readings[row][column]) is some(budget) {
        budget.is_met(currents_of(limits))
      }
    }
  } by {
    if budget_for(limits, check.readings[row][column]) is some(budget) {
      budget_decides(
        limits,
        ceiling,
        Spot { temperature, charge },
        budget,
        limits,
        currents_of(limits),
      )
    }
  }
}

proof fn none_does_better(
  limits: Limits,
  ceiling: Ceiling,
  range: Range,
  check: Check,
  budgets: [Budget],
  after: Limits,
  currents: Currents,
  other: Limits,
) {
  require check.is_of(limits, ceiling) and are_budgets_of(limits, check, budgets)
  require respects_locks(limits, after, range) and respects_locks(limits, other, range)
  require has_currents(after, currents)
  require every budget in budgets { budget.is_met(currents) or budget.is_hopeless(limits, range) }

  claim mends_as_much(after, other, ceiling)

  prove every row, temperature in check.temperatures {
    every column, charge in check.charges {
      if verdict_at(after, ceiling, Spot { temperature, charge }) == :overshoots {
        verdict_at(other, ceiling, Spot { temperature, charge }) == :overshoots
      }
    }
  } by {
    spot = Spot { temperature, charge }
    if budget_for(limits, check.readings[row][column]) is some(budget) {
      budget_decides(limits, ceiling, spot, budget, after, currents)
      budget_decides(limits, ceiling, spot, budget, other, currents_of(other))
      load_includes_fixed(limits, range, currents_of(other), budget.shares)
    }
  }
}

// There's one for each tested crossing, and no others.
spec fn are_budgets_of(limits: Limits, check: Check, budgets: [Budget]) -> Bool {
  (every readings in check.readings {
    every reading in readings {
      if budget_for(limits, reading) is some(budget) { budgets.has(budget) }
    }
  })
    and every budget in budgets {
      any readings in check.readings {
        any reading in readings { budget_for(limits, reading) == budget }
      }
    }
}
