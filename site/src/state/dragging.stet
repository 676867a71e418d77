// An axis point of the limits that's being dragged. Nothing is saved until it's let go.
import ../rules/grid { Side, Spot }
import ../rules/input { Refusal }
import ../rules/project { Project }
import ../rules/resample { keeps_locked_cells }
import ./analysis
import ./document
import ./news
import ./selection

// Every move resamples `before`, so passing through other values on the way loses nothing.
// `extent` is the corners of the margin map when the drag began, which hold still until it ends.
pub type Drag {
  pub readonly side: Side,
  pub readonly index: Size,
  pub readonly extent: (Spot, Spot),
  before: Project,
  after: Project,
}
  claim keeps_locked_cells(@before.limits, @after.limits)
  claim @after.ceiling == @before.ceiling and @after.allowances == @before.allowances

// What the drag makes of the saved project. It's none if the drag began from another.
pub fn Drag.applied_to(self, saved: Project) -> Project? {
  claim if result is some(moved) {
    keeps_locked_cells(saved.limits, moved.limits)
      and moved.ceiling == saved.ceiling
      and moved.allowances == saved.allowances
  }

  if saved == @before { @after } else { none }
}

pub var drag: Drag? = none

pub fn grab(side: Side, index: Size) {
  selection.show(:limits)
  extent = (analysis.check.first_spot(), analysis.check.last_spot())
  project = document.current
  @drag = Drag { side, index, extent, before: project, after: project }
}

// The point stops a whole unit short of its neighbors.
pub fn move_to(wanted: Int) {
  edit held = @drag else return
  to = held.before.limits.axis(held.side).nearest_free(held.index, wanted, gap: 10)
  held.after = held.before.changing_point(
    :limits,
    held.side,
    :move(held.index, to),
  ) catch Refusal(refusal) {
    return news.warn(refusal.reason)
  }
}

// Saves the project as it's shown, which ends the drag.
pub fn drop() {
  held = @drag else return
  point = held.after.limits.axis(held.side).points[held.index]
  if document.commit(document.current) {
    news.tell("Moved a {held.side.line} to {held.side.show(point)}.")
  }

  selection.focus_table()
}

pub fn cancel() { @drag = none }
