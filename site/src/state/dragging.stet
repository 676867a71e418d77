// An axis point of the limits that's being dragged. Nothing is saved until it's let go.
import ../rules/entry { Refusal }
import ../rules/grid { Side, Spot }
import ../rules/project { Project }
import ./document
import ./news
import ./selection
import ./typing

// Every move resamples `before`, so passing through other values on the way loses nothing.
// `extent` is the corners of the margin map when the drag began, which hold still until it ends.
pub data Drag { side: Side, index: Size, extent: (Spot, Spot), before: Project, after: Project }

pub var drag: Drag? = none

pub fn grab(side: Side, index: Size) {
  typing.leave()
  selection.show(:limits)
  extent = (document.check.first_spot(), document.check.last_spot())
  @drag = Drag { side, index, extent, before: document.current, after: document.current }
}

// The point stops a whole unit short of its neighbors.
pub fn move_to(wanted: Int) {
  edit held = @drag else return
  to = held.before.limits.axis(held.side).nearest_free(held.index, wanted, gap: 10)
  held.after = held.before.changing_point(
    :limits,
    held.side,
    :move(held.index, to),
  ) catch Refusal(refusal) {
    return news.warn(refusal.reason)
  }
}

pub fn drop() {
  held = replace(edit @drag, none) else return
  point = held.after.limits.axis(held.side).points[held.index]
  if document.commit(held.after) {
    news.tell("Moved a {held.side.line} to {held.side.show(point)}.")
  }

  selection.focus_table()
}

pub fn cancel() { @drag = none }
