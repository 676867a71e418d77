// Moves the limits toward the allowed current: down where they overshoot, or up where there's room.
// Each crossing that has such a current is a budget for the cells that it's interpolated from.
import ./axis { Axis, Point, Span }
import ./check { Check, Reading, Verdict, any_crossing, is_same_set, reading_at, verdict_at }
import ./edits { is_free, respects_locks, revised }
import ./envelope { Envelope }
import ./grid { Range, Spot }
import ./lemmas/between { is_checked, is_corner, passes_if_corners_do }
import ./lemmas/lowering { lowering_adds_no_overshoot, no_cell_rises }
import ./lemmas/tiles { is_side }
import ./surface { Exact, Limits, limit_at, max_current }

part lemmas/budgets
part lemmas/fit
part lemmas/growing
part lemmas/raise

// Room is handed out a part at a time, so that the first cell doesn't take its neighbors' share.
const rounds = 8

type Currents = List<List<Int>>

// How much one cell counts at a crossing.
data Share { row: Size, column: Size, weight: Int }

// A crossing overshoots if its cells' weighted sum is more than `most`.
type Budget { shares: List<Share>, most: Int }
  claim every share in @shares { share.weight > 0 }
  claim are_distinct(@shares)

// Lowers unlocked cells in the range until nothing that they can mend overshoots. No cell is left
// lower than it has to be, given its neighbors.
pub fn lowered(limits: Limits, envelope: Envelope, range: Range) -> Limits {
  claim respects_locks(limits, result, range)
  claim no_cell_rises(limits, result)
  claim every spot: Spot {
    if verdict_at(result, envelope, spot) == :overshoots {
      verdict_at(limits, envelope, spot) == :overshoots
    }
  }

  // A map that has no overshoot is left alone.
  claim any_crossing(limits, envelope, :overshoots) or result == limits

  // No other change to the same cells could have mended a crossing that still overshoots.
  claim every other: Limits {
    if respects_locks(limits, other, range) { mends_as_much(result, other, envelope) }
  }

  check = Check(limits, envelope)
  budgets = budgets_of(limits, check)
  original = currents_of(limits)
  var currents = cut_to_fit(limits, range, budgets)

  // A later cut may have made an earlier one needless. A crossing that can't be mended has no say
  // in that.
  met = budgets.filter(budget => budget.room(currents) >= 0)
  grow(edit currents, met, original)
  after = revised(limits, range, (row, column) => currents[row][column])
  prove no_cell_rises(limits, after) and has_currents(after, currents)
  prove if not any_crossing(limits, envelope, :overshoots) { after == limits } by {
    all_are_met(limits, envelope, check, budgets)
  }

  prove every other: Limits {
    if respects_locks(limits, other, range) { mends_as_much(after, other, envelope) }
  } by {
    none_does_better(limits, envelope, range, check, budgets, after, currents, other)
  }

  prove every spot: Spot {
    if verdict_at(limits, envelope, spot) != :overshoots {
      verdict_at(after, envelope, spot) != :overshoots
    }
  } by {
    lowering_adds_no_overshoot(limits, after, envelope, spot)
  }

  after
}

// Each crossing that overshoots in `one` does in `other` too.
spec fn mends_as_much(one: Limits, other: Limits, envelope: Envelope) -> Bool {
  every temperature in one.temperatures.points + envelope.temperatures {
    every charge in one.charges.points + envelope.charges {
      verdict_at(one, envelope, Spot { temperature, charge }) != :overshoots
        or verdict_at(other, envelope, Spot { temperature, charge }) == :overshoots
    }
  }
}

// Raises unlocked cells in the range as far as the allowed current lets them go. A cell that has
// any share in an overshoot or an untested region stays as it is.
pub fn raised(limits: Limits, envelope: Envelope, range: Range) -> Limits {
  claim respects_locks(limits, result, range)
  claim no_cell_rises(result, limits)

  // Wherever the vehicle's current changes, between the cells too, it's tested and no higher than
  // the allowed current.
  claim every spot: Spot {
    if is_checked(limits, envelope, spot) and limit_at(result, spot) != limit_at(limits, spot) {
      verdict_at(result, envelope, spot) == :passes
    }
  }

  claim every spot: Spot {
    if verdict_at(result, envelope, spot) == :overshoots {
      verdict_at(limits, envelope, spot) == :overshoots
    }
  }

  check = Check(limits, envelope)
  budgets = budgets_of(limits, check)
  var currents = currents_of(limits)
  failing = cells_near_failures(limits, check)
  grow(edit currents, budgets, caps_of(limits, range, failing))
  after = revised(limits, range, (row, column) => currents[row][column])
  prove has_currents(after, currents)
  proof passing_crossings_still_pass(limits, envelope, check, budgets, after, currents)
  prove every row, readings in check.readings {
    every column, reading in readings {
      reading.verdict() == :passes or is_held_around(limits, after, check, row, column)
    }
  } by {
    prove failing.has(cells_around(limits, check, row, column))
  }

  prove every spot: Spot {
    if is_checked(limits, envelope, spot) {
      limit_at(after, spot) == limit_at(limits, spot)
        or verdict_at(after, envelope, spot) == :passes
    }
  } by {
    is_safe_between(limits, after, envelope, check, spot)
  }

  after
}

// How high each cell may be raised, if its budgets have room.
fn caps_of(limits: Limits, range: Range, failing: [Range]) -> Currents {
  claim is_within(currents_of(limits), result)
  claim every row, cells in limits.rows {
    every column, cell in cells {
      result[row][column]
        == if is_free(limits, range, row, column)
            and not failing.any(near => near.has(row, column)) {
              max_current
            } else {
              cell.current
            }
    }
  }

  List.filled_by(limits.temperatures.size(), row => {
    List.filled_by(limits.charges.size(), column => {
      may_rise =
        is_free(limits, range, row, column) and not failing.any(near => near.has(row, column))
      if may_rise { max_current } else { Int(limits.rows[row][column].current) }
    })
  })
}

fn currents_of(limits: Limits) -> Currents {
  claim has_currents(limits, result)

  limits.rows.map(cells => cells.map(cell => Int(cell.current)))
}

// Those with the fewest cells come first, since they leave the least choice.
fn budgets_of(limits: Limits, check: Check) -> List<Budget> {
  claim are_budgets_of(limits, check, result)

  budgets = check.readings.flat_map(row => row.filter_map(reading => budget_for(limits, reading)))
  budgets.sorted_by(budget => budget.shares.size)
}

fn budget_for(limits: Limits, reading: Reading) -> Budget? {
  allowed = try reading.allowed.current
  rows = limits.temperatures.locate(reading.spot.temperature)
  columns = limits.charges.locate(reading.spot.charge)
  most = allowed.sum * reading.limit.weight / allowed.weight
  Budget { shares: shares_of(rows, columns), most }
}

fn shares_of(rows: Span, columns: Span) -> List<Share> {
  proved require rows.low != rows.high or rows.high_weight == 0
  proved require columns.low != columns.high or columns.high_weight == 0
  claim are_distinct(result) and every share in result { share.weight > 0 }
  claim every currents: Currents { load(currents, result) == bilinear(currents, rows, columns) }

  [
    Share { row: rows.low, column: columns.low, weight: rows.low_weight * columns.low_weight },
    Share { row: rows.low, column: columns.high, weight: rows.low_weight * columns.high_weight },
    Share { row: rows.high, column: columns.low, weight: rows.high_weight * columns.low_weight },
    Share { row: rows.high, column: columns.high, weight: rows.high_weight * columns.high_weight },
  ].filter(share => share.weight > 0)
}

fn weighted_sum(currents: Currents, shares: [Share]) -> Int {
  claim result == load(currents, shares)

  shares.sum(share => share.weight * currents[share.row][share.column])
}

// This is negative if the crossing is over the allowed current.
fn Budget.room(self, currents: Currents) -> Int { @most - weighted_sum(currents, @shares) }

// Meets each budget in turn, if the unlocked cells in the range can.
fn cut_to_fit(limits: Limits, range: Range, budgets: [Budget]) -> Currents {
  claim is_within(result, currents_of(limits)) and moves_only_free(limits, range, result)
  claim every budget in budgets { budget.is_met(result) or budget.is_hopeless(limits, range) }
  claim if every budget in budgets { budget.is_met(currents_of(limits)) } {
    result == currents_of(limits)
  }

  var currents = currents_of(limits)
  for done, budget in budgets {
    invariant is_within(currents, currents_of(limits)) and moves_only_free(limits, range, currents)
    invariant every earlier in budgets[..done] {
      earlier.is_met(currents) or earlier.is_hopeless(limits, range)
    }

    invariant if every other in budgets { other.is_met(currents_of(limits)) } {
      currents == currents_of(limits)
    }

    spec before = currents
    free = budget.shares.filter(share => is_free(limits, range, share.row, share.column))
    proof load_splits(limits, range, currents, budget.shares, free)
    cut(edit currents, budget, free)
    prove every other in budgets { other.allows(before, currents) } by {
      load_is_monotonic(currents, before, other.shares)
    }
  }

  currents
}

// Takes most from the cells that count most, which is the smallest change that meets the budget.
// If even zeros in the `free` cells wouldn't meet it, they're left alone.
fn cut(edit currents: Currents, budget: Budget, free: [Share]) {
  proved require is_within(currents, currents) and every share in free { share.weight > 0 }
  claim is_within(currents, old currents) and differs_only_in(old currents, currents, free)
  claim budget.is_met(currents)
    or load(old currents, budget.shares) - load(old currents, free) > budget.most
  claim if budget.is_met(old currents) { currents == old currents }

  if budget.room(currents) + weighted_sum(currents, free) < 0 { return }
  while budget.room(currents) < 0 {
    excess = -budget.room(currents)
    givers = free.filter(share => currents[share.row][share.column] > 0)
    squares = givers.sum(share => share.weight * share.weight)
    for share in givers {
      invariant is_within(currents, old currents) and differs_only_in(old currents, currents, free)

      edit current = currents[share.row][share.column]
      current -= min(current, (excess * share.weight).ceil_div(squares))
    }
  }
}

// Raises each cell toward its cap, without using more room than any of its crossings has.
fn grow(edit currents: Currents, budgets: [Budget], caps: Currents) {
  proved require is_within(currents, caps)
  claim is_within(old currents, currents) and is_within(currents, caps)
  claim stays_within(budgets, old currents, currents)

  weights_by_cell = weights_of(budgets)
  for parts in reverse 1..=rounds {
    invariant is_within(old currents, currents) and is_within(currents, caps)
    invariant stays_within(budgets, old currents, currents)

    for place, weights in weights_by_cell {
      invariant is_within(old currents, currents) and is_within(currents, caps)
      invariant stays_within(budgets, old currents, currents)

      (row, column) = place
      var rise = caps[row][column] - currents[row][column]
      for done, (index, weight) in weights {
        invariant rise <= caps[row][column] - currents[row][column]
        invariant every entry in weights[..done] { has_room(budgets, currents, entry, rise) }

        rise = min(rise, budgets[index].room(currents) / weight)
      }

      spec before = currents
      currents[row][column] += max(rise, 0) / parts
      prove every index, budget in budgets { budget.allows(before, currents) } by {
        rise_is_allowed(budgets, index, weights, before, currents, row, column, rise)
      }
    }
  }
}

// For each cell, the budgets that it counts in, by their index, and its weight in each.
fn weights_of(budgets: [Budget]) -> Map<(Size, Size), List<(Size, Int)>> {
  claim every index, budget in budgets {
    every share in budget.shares {
      result.get((share.row, share.column)) is some(weights) and weights.has((index, share.weight))
    }
  }

  var weights_by_cell = Map<(Size, Size), List<(Size, Int)>>()
  for index, budget in budgets {
    for share in budget.shares {
      weights_by_cell.get_or_insert((share.row, share.column), []).push((index, share.weight))
    }
  }

  weights_by_cell
}

// For each crossing that doesn't pass, the cells that have a share in the four tiles around it.
fn cells_near_failures(limits: Limits, check: Check) -> List<Range> {
  claim every row, readings in check.readings {
    every column, reading in readings {
      reading.verdict() == :passes or result.has(cells_around(limits, check, row, column))
    }
  }

  var ranges = List<Range>()
  for row, readings in check.readings {
    for column, reading in readings {
      if reading.verdict() == :passes { continue }
      ranges.push(cells_around(limits, check, row, column))
    }
  }

  ranges
}

fn cells_around(limits: Limits, check: Check, row: Size, column: Size) -> Range {
  (top, bottom) = reach(limits.temperatures, check.temperatures, row)
  (left, right) = reach(limits.charges, check.charges, column)
  Range { top, bottom, left, right }
}

fn reach(own: Axis, points: [Point], index: Size) -> (Size, Size) {
  before = points[max(index - 1, 0)]
  after = points[min(index + 1, points.size - 1)]
  (own.locate(before).low, own.locate(after).high)
}
