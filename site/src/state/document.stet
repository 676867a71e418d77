// The project, which is saved in the browser, and all that's worked out from it.
import router
import storage
import extra/undo
import widgets/toasts
import ../rules/allowances { Allowances }
import ../rules/check { Check }
import ../rules/controller { Step }
import ../rules/cutoffs { cutoffs_of }
import ../rules/edges { overruns_of }
import ../rules/edits
import ../rules/findings { findings_of }
import ../rules/grid { Range }
import ../rules/project { Layer, Project, is_made_up, sample }
import ../rules/resample { keeps_locked_cells, keeps_locked_currents, locks_are_passed_on }
import ../rules/units { AxisUnit }
import ./dialogs
import ./dragging
import ./selection
import ./typing

live saved = storage.slot("project", sample(), on.outside_change: follow_other_tab())
var history = undo.History<Project>.new(max_steps: 200)

// While a point is being dragged, this is the project as it would be if it were let go.
pub live current = dragging.drag?.applied_to(@saved.value) else @saved.value
pub live envelope = @current.envelope()
pub live check = Check(@current.limits, @envelope)
pub live findings = findings_of(@check, @current.limits, @current.slack)
pub live cutoffs = cutoffs_of(@envelope)

pub live overruns = if @check.verdict == :passes and @cutoffs is some(cutoffs) {
  overruns_of(@current.limits, cutoffs)
} else {
  []
}

pub live is_unreadable = @saved.is_unreadable
pub live is_sample = @saved.value == with_saved_controller(sample())
pub live has_made_up_ceiling = is_made_up(@saved.value.ceiling)
pub live can_undo = @history.can_undo()
pub live can_redo = @history.can_redo()

task hold_unsaved_work {
  run while @saved.has_failed

  await router.ask_before_leaving("Your changes couldn't be saved. Leave without them?")
}

// Saves an edit as one step for Undo. Returns false if it's no different, or if this tab was behind
// another. Every caller has to prove that its edit keeps the locked cells, the measurements and the
// allowances.
pub fn commit(next: Project) -> ignorable Bool {
  proved require keeps_locked_cells(@current.limits, next.limits)
  proved require @current.respects_ceiling(next, selection.layer)
  proved require next.allowances == @current.allowances

  // These differ during a drag. They're read here since a proof step can't read a var itself.
  (was, shown) = (@saved.value, @current)
  proof locks_are_passed_on(was.limits, shown.limits, next.limits)
  save_step(next, :kept, may_change_ceiling: selection.layer == :ceiling)
}

// This is the only edit that takes a lock off, and even it leaves a locked cell's current alone.
pub fn set_locks(range: Range, is_locked: Bool) -> Bool {
  limits = edits.with_locks(@current.limits, range, is_locked)
  save_step(Project { ..@current, limits }, :may_be_unlocked)
}

// This is the only edit that changes the allowances, and it changes nothing else.
pub fn set_allowances(allowances: Allowances) -> Bool {
  save_step(Project { ..@saved.value, allowances }, :kept, may_change_allowances: true)
}

// Saves a table that she opened in place of this one, whatever was locked or measured in it.
pub fn replace_table(layer: Layer, next: Project) -> Bool {
  proved require @current.differs_only_in(layer, next)

  (was, shown) = (@saved.value, @current)
  prove shown.ceiling == was.ceiling  // A drag moves only the map's points.
  match layer {
    :limits => save_step(next, :may_be_replaced)
    :ceiling => save_step(next, :kept, may_change_ceiling: true)
  }
}

pub fn start_over() -> Bool {
  next = Project { ..sample(), allowances: @saved.value.allowances }
  save_step(next, :may_be_replaced, may_change_ceiling: true)
}

// What a step may do to the locked cells that are saved.
type Locks = kept | may_be_unlocked | may_be_replaced

fn save_step(
  next: Project,
  locks: Locks,
  may_change_ceiling: Bool = false,
  may_change_allowances: Bool = false,
) -> Bool {
  proved require if may_change_allowances {
    next == Project { ..@saved.value, allowances: next.allowances }
  } else {
    next.allowances == @saved.value.allowances
  }

  proved require may_change_ceiling or next.ceiling == @saved.value.ceiling
  proved require match locks {
    :kept => keeps_locked_cells(@saved.value.limits, next.limits)
    :may_be_unlocked => keeps_locked_currents(@saved.value.limits, next.limits)
    :may_be_replaced => true
  }

  dragging.cancel()
  (before, after) = (copy @saved.value, with_saved_controller(next))
  if after == before or not write(after) { return false }
  @history.record(before)
  true
}

pub fn go_back() -> Bool {
  dragging.cancel()
  var project = copy @saved.value
  @history.undo(edit project) and write(with_saved_controller(project))
}

pub fn go_forward() -> Bool {
  dragging.cancel()
  var project = copy @saved.value
  @history.redo(edit project) and write(with_saved_controller(project))
}

// The step and the axis unit belong to her controller and not to the map, so this is all that
// changes them. It isn't an edit, and Undo passes over it.
pub fn set_controller(step: Step, axis_unit: AxisUnit) {
  next = Project { ..@saved.value, step, axis_unit }
  if next != @saved.value { _ = write(next, is_export: true) }
}

fn with_saved_controller(project: Project) -> Project {
  claim result.limits == project.limits and result.ceiling == project.ceiling

  Project { ..project, step: @saved.value.step, axis_unit: @saved.value.axis_unit }
}

// A tab that was frozen may have missed another's save. It then takes that project in place of
// erasing it, and returns false.
fn write(next: Project, is_export: Bool = false) -> Bool {
  // The step and the axis unit say what the numbers in her files mean, so only an export changes
  // them, and it changes nothing else.
  proved require if is_export {
    next == Project { ..@saved.value, step: next.step, axis_unit: next.axis_unit }
  } else {
    next.step == @saved.value.step and next.axis_unit == @saved.value.axis_unit
  }

  known = copy @saved.value
  is_written = @saved.change(stored => {
    if stored != known { return false }
    stored = copy next
    true
  })

  if not is_written {
    follow_other_tab()
    toasts.show(
      "Another tab had changed the tables, so your last change wasn't made. These are the newer ones.",
      kind: :warning,
      duration: 12s,
    )
  }

  is_written
}

// Undo would erase the other tab's work, and a change under way may be to cells that have gone.
fn follow_other_tab() {
  @history.clear()
  typing.drop()
  dragging.cancel()
  if dialogs.current is some(:point(_, _) | :axes | :allowances) { dialogs.close() }
}
