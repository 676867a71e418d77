// The kinds of change that are saved, and what each of them has to leave alone.
import ./project { Layer, Project }
import ./resample { keeps_locked_cells, keeps_locked_currents }

pub type Change =
  | edited(shown: Layer)
  | opened(Layer)
  | locks
  | allowances
  | sample
  | history
  | controller

pub spec fn Change.allows(self, before: Project, after: Project) -> Bool {
  keeps_locks = keeps_locked_cells(before.limits, after.limits)
  keeps_ceiling = after.ceiling == before.ceiling

  // The step and the axis unit say what the numbers in her files mean, so only an export changes
  // them, and it changes nothing else.
  keeps_controller = after.step == before.step and after.axis_unit == before.axis_unit
  keeps_settings = keeps_controller and after.allowances == before.allowances

  match self {
    :edited(:limits) => keeps_settings and keeps_ceiling and keeps_locks
    :edited(:ceiling) | :opened(:ceiling) => keeps_settings and keeps_locks
    :opened(:limits) => keeps_settings and keeps_ceiling
    :locks =>
      keeps_settings and keeps_ceiling and keeps_locked_currents(before.limits, after.limits)
    :allowances => after == Project { ..before, allowances: after.allowances }
    :sample => keeps_settings
    :history => keeps_controller
    :controller => after == Project { ..before, step: after.step, axis_unit: after.axis_unit }
  }
}
