// Puts a table on new axes, as when a point is moved, added or removed.
import ./axis { Axis }
import ./grid { Grid, Spot }
import ./surface { Ceiling, Cell, Limits, limit_at }

// The new axes have no place for the locked cell at this spot.
pub data DropsLock { spot: Spot }

// A cell that's on the new axes too is kept as it is. A new one takes the current that the vehicle
// would have used there, rounded down.
pub fn resampled(limits: Limits, temperatures: Axis, charges: Axis) -> Limits {
  claim if succeeds {
    result.temperatures == temperatures and result.charges == charges
  }

  claim if succeeds { keeps_locked_cells(limits, result) }

  if dropped_lock(limits, temperatures, charges) is some(spot) { fail DropsLock { spot } }
  grid.build(temperatures, charges, (row, column) => {
    resampled_cell(limits, Spot {
      temperature: temperatures.points[row],
      charge: charges.points[column],
    })
  })
}

fn resampled_cell(limits: Limits, spot: Spot) -> Cell {
  cell_at(limits, spot) else Cell { current: limit_at(limits, spot).rounded_down() }
}

// Each locked cell is still there, at the same temperature and charge level.
pub spec fn keeps_locked_cells(before: Limits, after: Limits) -> Bool {
  every row, cells in before.rows {
    every column, cell in cells {
      if cell.is_locked { cell_at(after, before.spot(row, column)) == some(cell) }
    }
  }
}

// Measurements can't be made up, so a cell that wasn't on the old axes is untested.
pub fn regridded(ceiling: Ceiling, temperatures: Axis, charges: Axis) -> Ceiling {
  grid.build(temperatures, charges, (row, column) => {
    spot = Spot { temperature: temperatures.points[row], charge: charges.points[column] }
    cell_at(ceiling, spot) else none
  })
}

pub fn cell_at<T: Copy>(table: Grid<T>, spot: Spot) -> T? {
  row = try table.temperatures.points.find(spot.temperature)
  column = try table.charges.points.find(spot.charge)
  some(table.rows[row][column])
}

fn dropped_lock(limits: Limits, temperatures: Axis, charges: Axis) -> Spot? {
  claim if result is none {
    every row, cells in limits.rows {
      every column, cell in cells {
        if cell.is_locked {
          temperatures.points.has(limits.temperatures.points[row])
            and charges.points.has(limits.charges.points[column])
        }
      }
    }
  }

  for row, cells in limits.rows {
    for column, cell in cells {
      spot = limits.spot(row, column)
      is_kept = temperatures.points.has(spot.temperature) and charges.points.has(spot.charge)
      if cell.is_locked and not is_kept { return spot }
    }
  }

  none
}
