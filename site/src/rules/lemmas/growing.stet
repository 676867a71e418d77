// Shows that raising one cell by the room that it has breaks no budget that was met.
part of fit

// If it was met, it still is.
spec fn Budget.allows(self, before: Currents, after: Currents) -> Bool {
  @is_met(after) or not @is_met(before)
}

spec fn stays_within(budgets: [Budget], before: Currents, after: Currents) -> Bool {
  every budget in budgets { budget.allows(before, after) }
}

// The budget that `entry` names has room for a cell of that weight to go up by `rise`.
spec fn has_room(budgets: [Budget], currents: Currents, entry: (Size, Int), rise: Int) -> Bool {
  budget = budgets.get(entry.0) else return true
  rise <= 0 or entry.1 <= 0 or load(currents, budget.shares) + entry.1 * rise <= budget.most
}

spec fn differs_only_at(before: Currents, after: Currents, row: Size, column: Size) -> Bool {
  every y: Size {
    every x: Size {
      (y == row and x == column) or current_in(after, y, x) == current_in(before, y, x)
    }
  }
}

// Changing one cell changes a load by that cell's share alone.
proof fn one_cell_changes(
  shares: [Share],
  before: Currents,
  after: Currents,
  row: Size,
  column: Size,
) {
  spec change = current_in(after, row, column) - current_in(before, row, column)

  require are_distinct(shares) and differs_only_at(before, after, row, column)

  claim every share in shares {
    if share.row == row and share.column == column {
      load(after, shares) == load(before, shares) + share.weight * change
    }
  }

  claim if every share in shares { share.row != row or share.column != column } {
    load(after, shares) == load(before, shares)
  }

  if shares.size > 0 {
    one_cell_changes(shares[..shares.size - 1], before, after, row, column)
  }
}

proof fn rise_is_allowed(
  budgets: [Budget],
  index: Size,
  weights: [(Size, Int)],
  before: Currents,
  after: Currents,
  row: Size,
  column: Size,
  rise: Int,
) {
  spec change = current_in(after, row, column) - current_in(before, row, column)

  require index < budgets.size and differs_only_at(before, after, row, column)
  require 0 <= change <= max(rise, 0)
  require every entry in weights { has_room(budgets, before, entry, rise) }
  require every share in budgets[index].shares {
    if share.row == row and share.column == column { weights.has((index, share.weight)) }
  }

  claim budgets[index].allows(before, after)

  shares = budgets[index].shares
  one_cell_changes(shares, before, after, row, column)
  if shares.first_where(share => share.row == row and share.column == column) is some(share) {
    prove has_room(budgets, before, (index, share.weight), rise)
  }
}
