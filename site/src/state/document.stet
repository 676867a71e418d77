// The project, which is saved in the browser, and all that's worked out from it.
import storage
import extra/undo
import ../rules/check { Check }
import ../rules/findings { findings_of }
import ../rules/project { Project, sample }
import ./dialogs
import ./dragging
import ./typing

live saved = storage.slot("project", sample(), on.outside_change: follow_other_tab())
var history = undo.History<Project>.new(max_steps: 200)

// While a point is being dragged, this is the project as it would be if it were let go.
pub live current = dragging.drag?.after else @saved.value
pub live check = Check(@current.limits, @current.ceiling)
pub live findings = findings_of(@check, @current.limits, @current.slack)
pub live is_unreadable = @saved.is_unreadable
pub live is_sample = @saved.value == sample()
pub live can_undo = @history.can_undo()
pub live can_redo = @history.can_redo()

// Saves the project as one step for Undo. Returns false if it's no different.
pub fn commit(next: Project) -> ignorable Bool {
  dragging.cancel()
  if next == @saved.value { return false }
  @history.record(@saved.value)
  @saved.set(next)
  true
}

pub fn go_back() {
  dragging.cancel()
  var project = copy @saved.value
  if @history.undo(edit project) { @saved.set(project) }
}

pub fn go_forward() {
  dragging.cancel()
  var project = copy @saved.value
  if @history.redo(edit project) { @saved.set(project) }
}

// Undo would erase the other tab's work, and a change under way may be to cells that have gone.
fn follow_other_tab() {
  @history.clear()
  typing.cancel()
  dragging.cancel()
  if dialogs.current is some(:point(_, _) | :axes) { dialogs.close() }
}
