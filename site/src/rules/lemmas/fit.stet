// Shows that Fit leaves a budget unmet only if its locked and unselected cells alone exceed it.
part of fit

spec fn differs_only_in(before: Currents, after: Currents, shares: [Share]) -> Bool {
  every row: Size {
    every column: Size {
      current_in(after, row, column) == current_in(before, row, column)
        or any share in shares { share.row == row and share.column == column }
    }
  }
}

spec fn is_fixed(limits: Limits, range: Range, row: Size, column: Size) -> Bool {
  row < limits.rows.size
    and column < limits.rows[row].size
    and not is_free(limits, range, row, column)
}

spec fn moves_only_free(limits: Limits, range: Range, currents: Currents) -> Bool {
  every row, cells in limits.rows {
    every column, cell in cells {
      is_free(limits, range, row, column) or current_in(currents, row, column) == cell.current
    }
  }
}

// The part of a load that comes from cells that are locked or outside the range.
spec fn fixed_load(limits: Limits, range: Range, shares: [Share]) -> Int {
  shares.sum(share => {
    if is_fixed(limits, range, share.row, share.column) {
      share.weight * limits.rows[share.row][share.column].current
    } else {
      0
    }
  })
}

spec fn Budget.is_hopeless(self, limits: Limits, range: Range) -> Bool {
  fixed_load(limits, range, @shares) > @most
}

proof fn load_splits(
  limits: Limits,
  range: Range,
  currents: Currents,
  shares: [Share],
  free: [Share],
) {
  require is_within(currents, currents_of(limits)) and moves_only_free(limits, range, currents)
  require free == shares.filter(share => is_free(limits, range, share.row, share.column))
  claim load(currents, shares) == fixed_load(limits, range, shares) + load(currents, free)
}

proof fn load_is_monotonic(lower: Currents, upper: Currents, shares: [Share]) {
  require is_within(lower, upper) and every share in shares { share.weight > 0 }
  claim load(lower, shares) <= load(upper, shares)
}

proof fn load_includes_fixed(limits: Limits, range: Range, currents: Currents, shares: [Share]) {
  require is_within(currents, currents) and moves_only_free(limits, range, currents)
  require every share in shares { share.weight > 0 }
  claim fixed_load(limits, range, shares) <= load(currents, shares)
}

proof fn all_are_met(limits: Limits, envelope: Envelope, check: Check, budgets: [Budget]) {
  require check.is_of(limits, envelope) and not any_crossing(limits, envelope, :overshoots)
  require are_budgets_of(limits, check, budgets)
  claim every budget in budgets { budget.is_met(currents_of(limits)) }

  prove every row, temperature in check.temperatures {
    every column, charge in check.charges {
      if budget_for(limits, check.readings[row][column]) is some(budget) {
        budget.is_met(currents_of(limits))
      }
    }
  } by {
    if budget_for(limits, check.readings[row][column]) is some(budget) {
      budget_decides(
        limits,
        envelope,
        Spot { temperature, charge },
        budget,
        limits,
        currents_of(limits),
      )
    }
  }
}

proof fn none_does_better(
  limits: Limits,
  envelope: Envelope,
  range: Range,
  check: Check,
  budgets: [Budget],
  after: Limits,
  currents: Currents,
  other: Limits,
) {
  require check.is_of(limits, envelope) and are_budgets_of(limits, check, budgets)
  require respects_locks(limits, after, range) and respects_locks(limits, other, range)
  require has_currents(after, currents)
  require every budget in budgets { budget.is_met(currents) or budget.is_hopeless(limits, range) }

  claim mends_as_much(after, other, envelope)

  prove every row, temperature in check.temperatures {
    every column, charge in check.charges {
      if verdict_at(after, envelope, Spot { temperature, charge }) == :overshoots {
        verdict_at(other, envelope, Spot { temperature, charge }) == :overshoots
      }
    }
  } by {
    spot = Spot { temperature, charge }
    if budget_for(limits, check.readings[row][column]) is some(budget) {
      budget_decides(limits, envelope, spot, budget, after, currents)
      budget_decides(limits, envelope, spot, budget, other, currents_of(other))
      load_includes_fixed(limits, range, currents_of(other), budget.shares)
    }
  }
}
