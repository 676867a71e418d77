// Puts a table on new axes, as when a point is moved, added or removed.
import ./axis { Axis, Point }
import ./grid { Grid, Side, Spot }
import ./surface { Ceiling, Cell, Exact, Limits, ceiling_at, limit_at }

// The new axes have no place for the locked cell at this spot.
pub data DropsLock { spot: Spot }

// The new axes would have the ceiling interpolated across this point of the old ones.
pub data SkipsPoint { side: Side, point: Point }

// A cell that's on the new axes too is kept as it is. A new one takes the current that the vehicle
// would have used there, rounded down.
pub fn resampled(limits: Limits, temperatures: Axis, charges: Axis) -> Limits {
  claim if succeeds {
    result.temperatures == temperatures and result.charges == charges
  }

  claim if succeeds { keeps_locked_cells(limits, result) }
  claim fails == not has_room_for_locks(limits, temperatures, charges)
  claim if succeeds { keeps_shared_cells(limits, result) }
  claim if succeeds {
    every row, cells in result.rows {
      every column, cell in cells {
        if not has_cell(limits, result.spot(row, column)) {
          not cell.is_locked and is_floor(cell.current, limit_at(limits, result.spot(row, column)))
        }
      }
    }
  }

  if dropped_lock(limits, temperatures, charges) is some(spot) { fail DropsLock { spot } }
  grid.build(temperatures, charges, (row, column) => {
    resampled_cell(limits, Spot {
      temperature: temperatures.points[row],
      charge: charges.points[column],
    })
  })
}

fn resampled_cell(limits: Limits, spot: Spot) -> Cell {
  claim if cell_at(limits, spot) is some(kept) {
    result == kept
  } else {
    not result.is_locked and is_floor(result.current, limit_at(limits, spot))
  }

  cell_at(limits, spot) else Cell { current: limit_at(limits, spot).rounded_down() }
}

// Each locked cell is still there, at the same temperature and charge level.
pub spec fn keeps_locked_cells(before: Limits, after: Limits) -> Bool {
  every row, cells in before.rows {
    every column, cell in cells {
      if cell.is_locked { cell_at(after, before.spot(row, column)) == some(cell) }
    }
  }
}

// The same, except that a cell may have been unlocked.
pub spec fn keeps_locked_currents(before: Limits, after: Limits) -> Bool {
  every row, cells in before.rows {
    every column, cell in cells {
      if cell.is_locked {
        cell_at(after, before.spot(row, column))?.current == cell.current
      }
    }
  }
}

pub proof fn locks_are_passed_on(first: Limits, second: Limits, third: Limits) {
  require keeps_locked_cells(first, second) and keeps_locked_cells(second, third)
  claim keeps_locked_cells(first, third)
}

// Each locked cell's temperature and charge level are on these axes.
pub spec fn has_room_for_locks(limits: Limits, temperatures: Axis, charges: Axis) -> Bool {
  every row, cells in limits.rows {
    every column, cell in cells {
      if cell.is_locked {
        temperatures.points.has(limits.temperatures.points[row])
          and charges.points.has(limits.charges.points[column])
      }
    }
  }
}

// Wherever both tables have a cell, it's the same.
pub spec fn keeps_shared_cells<T: Copy + Equal>(before: Grid<T>, after: Grid<T>) -> Bool {
  every row, cells in after.rows {
    every column, cell in cells {
      if cell_at(before, after.spot(row, column)) is some(kept) { cell == kept }
    }
  }
}

spec fn has_cell<T>(table: Grid<T>, spot: Spot) -> Bool {
  table.temperatures.points.has(spot.temperature) and table.charges.points.has(spot.charge)
}

spec fn is_floor(current: Int, exact: Exact) -> Bool {
  current * exact.weight <= exact.sum < (current + 1) * exact.weight
}

// Every spot that's tested was tested before, and has the same ceiling.
pub spec fn tests_nothing_new(before: Ceiling, after: Ceiling) -> Bool {
  every spot: Spot {
    ceiling_at(after, spot) is none or ceiling_at(after, spot) == ceiling_at(before, spot)
  }
}

// Two of the old points are side by side, though they had another between them.
pub spec fn skips_point(before: Axis, after: Axis) -> Bool {
  any index in 1..after.points.size {
    before.points.has(after.points[index - 1])
      and before.points.has(after.points[index])
      and any point in before.points { after.points[index - 1] < point < after.points[index] }
  }
}

// Measurements can't be made up, so a cell that wasn't on the old axes is untested, and one that
// was can't give way to a straight line between its neighbors.
pub fn regridded(ceiling: Ceiling, temperatures: Axis, charges: Axis) -> Ceiling {
  claim fails
    == (skips_point(ceiling.temperatures, temperatures) or skips_point(ceiling.charges, charges))
  claim if succeeds {
    result.temperatures == temperatures and result.charges == charges
  }

  claim if succeeds { keeps_shared_cells(ceiling, result) }
  claim if succeeds { tests_nothing_new(ceiling, result) }
  claim if succeeds {
    every row, cells in result.rows {
      every column, cell in cells { cell is none or has_cell(ceiling, result.spot(row, column)) }
    }
  }

  if skipped_point(ceiling.temperatures, temperatures) is some(point) {
    fail SkipsPoint { side: :temperature, point }
  }

  if skipped_point(ceiling.charges, charges) is some(point) {
    fail SkipsPoint { side: :charge, point }
  }

  grid.build(temperatures, charges, (row, column) => {
    spot = Spot { temperature: temperatures.points[row], charge: charges.points[column] }
    cell_at(ceiling, spot) else none
  })
}

fn skipped_point(before: Axis, after: Axis) -> Point? {
  claim (result is none) == not skips_point(before, after)

  for index in 1..after.size() {
    low = before.points.find(after.points[index - 1]) else continue
    high = before.points.find(after.points[index]) else continue
    if high > low + 1 { return before.points[low + 1] }
  }

  none
}

pub fn cell_at<T: Copy + Equal>(table: Grid<T>, spot: Spot) -> T? {
  claim (result is none) == not has_cell(table, spot)
  claim every row, cells in table.rows {
    every column, cell in cells {
      if table.spot(row, column) == spot { result == some(cell) }
    }
  }

  row = try table.temperatures.points.find(spot.temperature)
  column = try table.charges.points.find(spot.charge)
  some(table.rows[row][column])
}

fn dropped_lock(limits: Limits, temperatures: Axis, charges: Axis) -> Spot? {
  claim (result is none) == has_room_for_locks(limits, temperatures, charges)

  for row, cells in limits.rows {
    for column, cell in cells {
      spot = limits.spot(row, column)
      is_kept = temperatures.points.has(spot.temperature) and charges.points.has(spot.charge)
      if cell.is_locked and not is_kept { return spot }
    }
  }

  none
}
