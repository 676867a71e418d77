// The project, which is saved in the browser, and its history for Undo.
import router
import storage
import extra/undo
import widgets/toasts
import ../rules/allowances { Allowances }
import ../rules/controller { Step }
import ../rules/edits
import ../rules/grid { Range }
import ../rules/project { Layer, Project }
import ../rules/resample { locks_are_passed_on }
import ../rules/sample
import ../rules/saves { Change }
import ../rules/units { AxisUnit }
import ./dialogs
import ./dragging
import ./selection
import ./typing

live saved = storage.slot("project", sample.new_project(), on.outside_change: follow_other_tab())
var history = undo.History<Project>.new(max_steps: 200)

// While a point is being dragged, this is the project as it would be if it were let go.
pub live current = dragging.drag?.applied_to(@saved.value) else @saved.value

pub live is_unreadable = @saved.is_unreadable
pub live is_sample = @saved.value == sample.new_project().with_controller_of(@saved.value)
pub live has_made_up_ceiling = sample.is_made_up(@saved.value.ceiling)
pub live can_undo = @history.can_undo()
pub live can_redo = @history.can_redo()

task hold_unsaved_work {
  run while @saved.has_failed

  await router.ask_before_leaving("Your changes couldn't be saved. Leave without them?")
}

// Saves an edit as one step for Undo. Returns false if it's no different, or if this tab was behind
// another.
pub fn commit(next: Project) -> ignorable Bool {
  proved require @current.allows_edit(next, selection.layer)

  // These differ during a drag. They're read here since a proof step can't read a var itself.
  (was, shown) = (@saved.value, @current)
  proof locks_are_passed_on(was.limits, shown.limits, next.limits)
  save_step(:edited(selection.layer), next)
}

// This is the only edit that takes a lock off, and even it leaves a locked cell's current alone.
pub fn set_locks(range: Range, is_locked: Bool) -> Bool {
  limits = edits.with_locks(@current.limits, range, is_locked)
  save_step(:locks, Project { ..@current, limits })
}

// This is the only edit that changes the allowances, and it changes nothing else.
pub fn set_allowances(allowances: Allowances) -> Bool {
  save_step(:allowances, Project { ..@saved.value, allowances })
}

// Saves a table that she opened in place of this one, whatever was locked or measured in it.
pub fn replace_table(layer: Layer, next: Project) -> Bool {
  proved require @current.differs_only_in(layer, next)

  (was, shown) = (@saved.value, @current)
  prove shown.ceiling == was.ceiling  // A drag moves only the map's points.
  save_step(:opened(layer), next)
}

pub fn start_over() -> Bool {
  save_step(:sample, Project { ..sample.new_project(), allowances: @saved.value.allowances })
}

fn save_step(change: Change, next: Project) -> Bool {
  proved require change is not :history | :controller
  proved require change.allows(@saved.value, next.with_controller_of(@saved.value))

  (before, after) = (copy @saved.value, next.with_controller_of(@saved.value))
  is_saved = after != before and write(change, after)
  if is_saved { @history.record(before) }
  dragging.cancel()
  is_saved
}

pub fn go_back() -> Bool {
  dragging.cancel()
  var project = copy @saved.value
  @history.undo(edit project) and write(:history, project.with_controller_of(@saved.value))
}

pub fn go_forward() -> Bool {
  dragging.cancel()
  var project = copy @saved.value
  @history.redo(edit project) and write(:history, project.with_controller_of(@saved.value))
}

// This is all that changes the step and the axis unit. It isn't an edit, and Undo passes over it.
pub fn set_controller(step: Step, axis_unit: AxisUnit) {
  next = Project { ..@saved.value, step, axis_unit }
  if next != @saved.value { _ = write(:controller, next) }
}

// A tab that was frozen may have missed another's save. It then takes that project in place of
// erasing it, and returns false.
fn write(change: Change, next: Project) -> Bool {
  proved require change.allows(@saved.value, next)

  known = copy @saved.value
  is_written = @saved.change(stored => {
    if stored != known { return false }
    stored = copy next
    true
  })

  if not is_written {
    follow_other_tab()
    toasts.show(
      "Another tab had changed the tables, so your last change wasn't made. These are the newer ones.",
      kind: :warning,
      duration: 12s,
    )
  }

  is_written
}

// Undo would erase the other tab's work, and a change under way may be to cells that have gone.
fn follow_other_tab() {
  @history.clear()
  typing.drop()
  dragging.cancel()
  if dialogs.current is some(:point(_, _) | :axes | :allowances) { dialogs.close() }
}
