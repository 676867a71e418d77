// Everything that's saved. Undo brings back all of it but the controller's step and axis unit.
import json { Json }
import ./allowances { Allowances }
import ./axis { Axis, AxisError, Point }
import ./controller { Step }
import ./edits { respects_locks }
import ./envelope { Envelope }
import ./findings { Slack }
import ./grid { Grid, Range, Side }
import ./input
import ./resample {
  DropsLock, SkipsPoint, has_room_for_locks, keeps_locked_cells, keeps_shared_cells, skips_point,
  tests_nothing_new,
}
import ./sheet
import ./surface { Ceiling, Limits }
import ./units { AxisUnit }

// Which of the two tables.
pub table Layer | label: Str {
  limits        | "Limit map"
  ceiling       | "Tested ceiling"
}

pub data Project is Json {
  limits: Limits,
  ceiling: Ceiling,
  step: Step,
  slack: Slack,
  allowances: Allowances = Allowances {},
  axis_unit: AxisUnit = :tenths,
}

pub fn Project.envelope(self) -> Envelope { Envelope(@ceiling, @allowances) }

// The step and the axis unit belong to her controller and not to the map.
pub fn Project.with_controller_of(self, other: Project) -> Project {
  claim result.limits == @limits and result.ceiling == @ceiling

  Project { ..self, step: other.step, axis_unit: other.axis_unit }
}

pub fn Project.axis(self, layer: Layer, side: Side) -> read Axis {
  if layer == :limits { @limits.axis(side) } else { @ceiling.axis(side) }
}

pub fn Project.texts(self, layer: Layer) -> Grid<Text> {
  if layer == :limits { sheet.limit_texts(@limits) } else { sheet.ceiling_texts(@ceiling) }
}

// The other table and the settings are the same in `next`.
pub spec fn Project.differs_only_in(self, layer: Layer, next: Project) -> Bool {
  match layer {
    :limits => next == Project { ..self, limits: next.limits }
    :ceiling => next == Project { ..self, ceiling: next.ceiling }
  }
}

// What's asked of any edit: it keeps the locked cells, the measurements and the allowances.
pub spec fn Project.allows_edit(self, next: Project, shown: Layer) -> Bool {
  keeps_locked_cells(@limits, next.limits)
    and @respects_ceiling(next, shown)
    and next.allowances == @allowances
}

// An edit changes the ceiling only while that's shown, and then changes nothing else. If it changes
// the ceiling's axes, it leaves no spot tested that wasn't, or with another ceiling.
spec fn Project.respects_ceiling(self, next: Project, shown: Layer) -> Bool {
  has_same_axes =
    next.ceiling.temperatures == @ceiling.temperatures and next.ceiling.charges == @ceiling.charges
  next.ceiling == @ceiling
    or (shown == :ceiling
      and @differs_only_in(:ceiling, next)
      and (has_same_axes or tests_nothing_new(@ceiling, next.ceiling)))
}

// No measurement outside the range is touched.
spec fn keeps_outside(before: Ceiling, after: Ceiling, range: Range) -> Bool {
  after.temperatures == before.temperatures
    and after.charges == before.charges
    and every row, cells in before.rows {
      every column, cell in cells { range.has(row, column) or after.rows[row][column] == cell }
    }
}

// Puts each text in the cell at the same place in the range. Locked cells are skipped, and if any
// text isn't a current, nothing changes.
pub fn Project.entering(self, layer: Layer, range: Range, texts: [List<Text>]) -> Project {
  require texts.size == range.height() and every line in texts { line.size == range.width() }
  claim if succeeds {
    @differs_only_in(layer, result) and respects_locks(@limits, result.limits, range)
  }

  claim if succeeds { keeps_outside(@ceiling, result.ceiling, range) }
  claim if succeeds and layer == :limits {
    every row, cells in result.limits.rows {
      every column, cell in cells {
        if range.has(row, column) and not cell.is_locked {
          cell.current == input.read_current(texts[row - range.top][column - range.left])
        }
      }
    }
  }

  claim if succeeds and layer == :ceiling {
    every row, cells in result.ceiling.rows {
      every column, cell in cells {
        if range.has(row, column) {
          cell == input.read_tested(texts[row - range.top][column - range.left])
        }
      }
    }
  }

  if layer == :limits {
    currents = texts.map(line => line.map(text => input.read_current(text)))
    limits =
      edits.revised(@limits, range, (row, column) => currents[row - range.top][column - range.left])
    return Project { ..self, limits }
  }

  tested = texts.map(line => line.map(text => input.read_tested(text)))
  ceiling = grid.build(@ceiling.temperatures, @ceiling.charges, (row, column) => {
    if range.has(row, column) {
      tested[row - range.top][column - range.left]
    } else {
      @ceiling.rows[row][column]
    }
  })

  Project { ..self, ceiling }
}

pub fn Project.filling(self, layer: Layer, range: Range, text: Str) -> Project {
  claim if succeeds {
    @differs_only_in(layer, result) and respects_locks(@limits, result.limits, range)
  }

  claim if succeeds { keeps_outside(@ceiling, result.ceiling, range) }

  @entering(layer, range, List.filled(range.height(), List.filled(range.width(), Text(text))))
}

// How many of a table's currents differ in `next`, which has the same axes.
pub fn Project.count_changes(self, next: Project, layer: Layer) -> Int {
  (before, after) =
    (@texts(layer).rows.flat_map(row => row), next.texts(layer).rows.flat_map(row => row))
  var count = 0
  for index, text in before {
    if after[index] != text { count += 1 }
  }

  count
}

// No locked cell is lost, and no cell of either table changes if `next` still has a place for it.
// Nor does the ceiling come to say anything that wasn't measured.
spec fn Project.keeps_cells_in(self, next: Project) -> Bool {
  keeps_locked_cells(@limits, next.limits)
    and keeps_shared_cells(@limits, next.limits)
    and keeps_shared_cells(@ceiling, next.ceiling)
    and tests_nothing_new(@ceiling, next.ceiling)
}

pub fn Project.with_axes(self, layer: Layer, temperatures: Axis, charges: Axis) -> Project {
  claim fails == match layer {
    :limits => not has_room_for_locks(@limits, temperatures, charges)
    :ceiling =>
      skips_point(@ceiling.temperatures, temperatures) or skips_point(@ceiling.charges, charges)
  }

  claim if succeeds {
    result.axis(layer, :temperature) == temperatures and result.axis(layer, :charge) == charges
  }

  claim if succeeds { @differs_only_in(layer, result) and @keeps_cells_in(result) }

  if layer == :ceiling {
    ceiling = resample.regridded(@ceiling, temperatures, charges) catch SkipsPoint(skip) {
      input.refuse(
        "That would interpolate the ceiling across its {skip.side.line} at {skip.side.show(skip.point)}. "
          + "Clearing those cells marks them untested, and a corrected ceiling can be opened from a file."
      )
    }

    return Project { ..self, ceiling }
  }

  limits = resample.resampled(@limits, temperatures, charges) catch DropsLock(lock) {
    input.refuse("That would lose the locked cell at {lock.spot.show()}. Unlock it first.")
  }

  Project { ..self, limits }
}

pub type PointChange = move(index: Size, to: Point) | add(Point) | remove(index: Size)

pub fn Project.changing_point(self, layer: Layer, side: Side, change: PointChange) -> Project {
  claim if succeeds { @differs_only_in(layer, result) and @keeps_cells_in(result) }
  claim every other: Side {
    if succeeds and other != side { result.axis(layer, other) == @axis(layer, other) }
  }

  before = @axis(layer, side)
  after = match change {
    :move(index, to) => before.moving(index, to)
    :add(point) => before.adding(point)
    :remove(index) => before.removing(index)
  } catch AxisError(error) {
    input.refuse(input.explain(side, error))
  }

  match side {
    :temperature => @with_axes(layer, after, @axis(layer, :charge))
    :charge => @with_axes(layer, @axis(layer, :temperature), after)
  }
}
