import ./edits
import ./tables { at, axis_of, blank, ceiling_of, limits_of, one_cell, tenths_in }

fn ridge() -> Limits {
  limits_of([0, 30, 60], [0, 100], [[0, 10], [100, 20], [40, 20]])
}

test "a moved point takes the currents that were interpolated there, rounded down" {
  moved = resampled(ridge(), axis_of([0, 20, 60]), ridge().charges)
  expect tenths_in(moved) == [[0, 100], [666, 166], [400, 200]]
}

test "a point that's moved past the end takes the currents that were held there" {
  moved = resampled(ridge(), axis_of([0, 30, 70]), ridge().charges)
  expect tenths_in(moved) == tenths_in(ridge())
}

test "adding and removing points leaves the other cells as they were" {
  changed = resampled(ridge(), axis_of([0, 60]), axis_of([0, 50, 100]))
  expect tenths_in(changed) == [[0, 50, 100], [400, 300, 200]]
}

test "a locked cell can't be resampled away, and keeps its lock" {
  locked = edits.with_locks(ridge(), one_cell(1, 0), true)
  expect resampled(locked, axis_of([0, 31, 60]), locked.charges) fails DropsLock { spot: at(30, 0) }
  wider = resampled(locked, axis_of([0, 10, 30, 60]), locked.charges)
  expect wider.rows[2][0] == Cell { current: 1000, is_locked: true }
  expect edits.count_locked(wider, wider.whole()) == 1
}

test "a ceiling's new points are untested" {
  ceiling = ceiling_of([0, 20], [0, 100], [[1, 2], [3, blank]])
  expect regridded(ceiling, axis_of([0, 10, 20]), ceiling.charges)
    == ceiling_of([0, 10, 20], [0, 100], [[1, 2], [blank, blank], [3, blank]])
}

test "a ceiling's inner points can give way to a new one, but not to nothing" {
  ceiling: Ceiling = grid.filled(axis_of([0, 10, 20, 30]), axis_of([0, 50, 100]), some(1))
  _ = regridded(ceiling, axis_of([0, 15, 30]), axis_of([50, 100]))
  expect regridded(ceiling, axis_of([0, 30]), ceiling.charges) fails SkipsPoint {
    side: :temperature,
    point: 100,
  }

  expect regridded(ceiling, axis_of([0, 5, 10, 30]), ceiling.charges) fails SkipsPoint {
    side: :temperature,
    point: 200,
  }

  expect regridded(ceiling, ceiling.temperatures, axis_of([0, 100])) fails SkipsPoint {
    side: :charge,
    point: 500,
  }
}
