// The changes that can be made to a selected range of the limits.
import ./axis { Axis }
import ./grid { Range }
import ./surface { Cell, Limits, max_current }

// Only the currents of unlocked cells inside the range differ.
pub spec fn respects_locks(before: Limits, after: Limits, range: Range) -> Bool {
  after.temperatures == before.temperatures
    and after.charges == before.charges
    and every row, cells in before.rows {
      every column, cell in cells {
        if cell.is_locked or not range.has(row, column) {
          after.rows[row][column] == cell
        } else {
          not after.rows[row][column].is_locked
        }
      }
    }
}

pub fn is_free(limits: Limits, range: Range, row: Size, column: Size) -> Bool {
  range.has(row, column) and not limits.rows[row][column].is_locked
}

// Every change to currents goes through here, so it can propose anything and still spare the locks.
pub fn revised(limits: Limits, range: Range, propose: fn(Size, Size) -> Int) -> Limits {
  claim respects_locks(limits, result, range)
  claim every row, cells in result.rows {
    every column, cell in cells {
      if is_free(limits, range, row, column) {
        cell.current == propose(row, column).clamp(0, max_current)
      }
    }
  }

  var after = copy limits
  for row, cells in limits.rows {
    invariant respects_locks(limits, after, range)

    for column, cell in cells {
      if cell.is_locked or not range.has(row, column) { continue }
      after.set(row, column, Cell { current: propose(row, column).clamp(0, max_current) })
    }
  }

  after
}

// Adds tenths of an amp, or takes them away.
pub fn shifted(limits: Limits, range: Range, change: Int) -> Limits {
  claim respects_locks(limits, result, range)
  claim every row, cells in limits.rows {
    every column, cell in cells {
      if is_free(limits, range, row, column) {
        result.rows[row][column].current == min(max(cell.current + change, 0), max_current)
      }
    }
  }

  revised(limits, range, (row, column) => limits.rows[row][column].current + change)
}

// `share` is in tenths of a percent, so 1000 changes nothing.
pub fn scaled(limits: Limits, range: Range, share: Int) -> Limits {
  claim respects_locks(limits, result, range)
  claim every row, cells in limits.rows {
    every column, cell in cells {
      if is_free(limits, range, row, column) and share >= 0 {
        result.rows[row][column].current == min(cell.current * share / 1000, max_current)
      }
    }
  }

  revised(limits, range, (row, column) => limits.rows[row][column].current * share / 1000)
}

// Which cells a blend runs between: the ends of each row, the ends of each column, or the corners.
pub type Blend = across | down | corners

pub fn blended(limits: Limits, range: Range, blend: Blend) -> Limits {
  claim respects_locks(limits, result, range)

  revised(limits, range, (row, column) => match blend {
    :across => along_row(limits, row, range.left, column, range.right)
    :down => along_column(limits, column, range.top, row, range.bottom)
    :corners => {
      top = along_row(limits, range.top, range.left, column, range.right)
      bottom = along_row(limits, range.bottom, range.left, column, range.right)
      on_line(limits.temperatures, (range.top, top), row, (range.bottom, bottom))
    }
  })
}

// Moves each cell halfway toward the straight lines through its neighbors, so an even slope stays
// as it is, however its points are spaced. Neighbors that are locked or outside the range count
// too.
pub fn smoothed(limits: Limits, range: Range) -> Limits {
  claim respects_locks(limits, result, range)

  whole = limits.whole()
  revised(limits, range, (row, column) => {
    own = limits.rows[row][column].current
    across = if 0 < column < whole.right {
      along_row(limits, row, column - 1, column, column + 1)
    } else {
      own
    }

    down = if 0 < row < whole.bottom {
      along_column(limits, column, row - 1, row, row + 1)
    } else {
      own
    }

    // The 2 rounds to the nearest tenth, so that smoothing again and again doesn't drift downward.
    (2 * own + across + down + 2) / 4
  })
}

pub fn with_locks(limits: Limits, range: Range, is_locked: Bool) -> Limits {
  claim result.temperatures == limits.temperatures and result.charges == limits.charges
  claim every row, cells in limits.rows {
    every column, cell in cells {
      result.rows[row][column]
        == if range.has(row, column) { Cell { current: cell.current, is_locked } } else { cell }
    }
  }

  grid.build(limits.temperatures, limits.charges, (row, column) => {
    cell = limits.rows[row][column]
    if range.has(row, column) { Cell { ..cell, is_locked } } else { cell }
  })
}

pub fn count_locked(limits: Limits, range: Range) -> Int {
  limits.rows[range.top..=range.bottom].sum(cells => {
    cells[range.left..=range.right].count(cell => cell.is_locked)
  })
}

fn along_row(limits: Limits, row: Size, from: Size, column: Size, to: Size) -> Int {
  cells = limits.rows[row]
  on_line(limits.charges, (from, cells[from].current), column, (to, cells[to].current))
}

fn along_column(limits: Limits, column: Size, from: Size, row: Size, to: Size) -> Int {
  (start, end) = (limits.rows[from][column].current, limits.rows[to][column].current)
  on_line(limits.temperatures, (from, start), row, (to, end))
}

// The current at `index` on the straight line between two ends, each an index and its current.
fn on_line(axis: Axis, start: (Size, Int), index: Size, end: (Size, Int)) -> Int {
  if start.0 == end.0 { return start.1 }
  (from, at, to) = (axis.points[start.0], axis.points[index], axis.points[end.0])
  (start.1 * (to - at) + end.1 * (at - from)) / (to - from)
}
