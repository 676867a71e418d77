// Ties the currents and the budgets that Fit and Raise work on to the check's verdicts.
part of fit

spec fn has_currents(limits: Limits, currents: Currents) -> Bool {
  currents.size == limits.rows.size and every row, cells in limits.rows {
    currents[row].size == cells.size
      and every column, cell in cells { currents[row][column] == cell.current }
  }
}

// They have the same shape, and each current is from zero up to its cap.
spec fn is_within(currents: Currents, caps: Currents) -> Bool {
  currents.size == caps.size and every row in 0..caps.size {
    currents[row].size == caps[row].size
      and every column in 0..caps[row].size { 0 <= currents[row][column] <= caps[row][column] }
  }
}

spec fn current_in(currents: Currents, row: Size, column: Size) -> Int {
  if row < currents.size and column < currents[row].size { currents[row][column] } else { 0 }
}

// What `weighted_sum` works out.
spec fn load(currents: Currents, shares: [Share]) -> Int {
  shares.sum(share => share.weight * current_in(currents, share.row, share.column))
}

spec fn bilinear(currents: Currents, rows: Span, columns: Span) -> Int {
  rows.low_weight * columns.low_weight * current_in(currents, rows.low, columns.low)
    + rows.low_weight * columns.high_weight * current_in(currents, rows.low, columns.high)
    + rows.high_weight * columns.low_weight * current_in(currents, rows.high, columns.low)
    + rows.high_weight * columns.high_weight * current_in(currents, rows.high, columns.high)
}

spec fn are_distinct(shares: [Share]) -> Bool {
  every later in 0..shares.size {
    every earlier in 0..later {
      shares[earlier].row != shares[later].row or shares[earlier].column != shares[later].column
    }
  }
}

spec fn Budget.is_met(self, currents: Currents) -> Bool { load(currents, @shares) <= @most }

// A crossing's budget is met just when that crossing doesn't overshoot.
proof fn budget_decides(
  limits: Limits,
  envelope: Envelope,
  spot: Spot,
  budget: Budget,
  after: Limits,
  currents: Currents,
) {
  require budget_for(limits, reading_at(limits, envelope, spot)) == budget
  require after.temperatures == limits.temperatures and after.charges == limits.charges
  require has_currents(after, currents)
  claim (verdict_at(after, envelope, spot) == :overshoots) == not budget.is_met(currents)
  claim if budget.is_met(currents) and verdict_at(limits, envelope, spot) == :passes {
    verdict_at(after, envelope, spot) == :passes
  }

  (rows, columns) =
    (limits.temperatures.locate(spot.temperature), limits.charges.locate(spot.charge))
  prove load(currents, budget.shares) == bilinear(currents, rows, columns)

  // So the load is the top of the limit's fraction, whose bottom is the same as it was.
  prove bilinear(currents, rows, columns) == limit_at(after, spot).sum
  prove limit_at(after, spot).weight == limit_at(limits, spot).weight
  if envelope.allowed_at(spot).current is some(tested) {
    floor_decides(limit_at(after, spot), tested, budget.most)
  }
}

proof fn floor_decides(limit: Exact, tested: Exact, most: Int) {
  require most == tested.sum * limit.weight / tested.weight
  claim limit.exceeds(tested) == (limit.sum > most)
}

// There's one for each crossing that has an allowed current, and no others.
spec fn are_budgets_of(limits: Limits, check: Check, budgets: [Budget]) -> Bool {
  (every readings in check.readings {
    every reading in readings {
      if budget_for(limits, reading) is some(budget) { budgets.has(budget) }
    }
  })
    and every budget in budgets {
      any readings in check.readings {
        any reading in readings { budget_for(limits, reading) == budget }
      }
    }
}
