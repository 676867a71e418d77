// The commands that reshape the selected limits.
import ../rules/edits { Blend }
import ../rules/fit
import ../rules/project { Project }
import ../rules/resample { keeps_locked_cells }
import ../rules/surface { Limits }
import ./analysis
import ./changes
import ./document
import ./news
import ./selection

live limits = document.current.limits

pub live is_all_locked = edits.count_locked(@limits, selection.range) == selection.size

fn apply(verb: Str, next: Limits) {
  proved require keeps_locked_cells(@limits, next)

  changes.apply(verb, :limits, selection.range, Project { ..document.current, limits: next })
}

pub fn scale(share: Int) {
  apply("Scaled", edits.scaled(@limits, selection.range, share))
}

pub fn step_by(steps: Int) {
  next = edits.shifted(@limits, selection.range, steps * document.current.step)
  apply(if steps > 0 { "Raised" } else { "Lowered" }, next)
}

pub fn smooth() { apply("Smoothed", edits.smoothed(@limits, selection.range)) }

pub fn blend(how: Blend) {
  range = selection.range
  length = match how {
    :across => range.width()
    :down => range.height()
    :corners => max(range.width(), range.height())
  }

  if length < 3 {
    return news.warn("Select at least three cells in that direction to blend between the ends.")
  }

  apply("Blended", edits.blended(@limits, range, how))
}

pub fn toggle_locks() {
  is_locking = not @is_all_locked
  verb = if is_locking { "Locked" } else { "Unlocked" }
  has_changed = document.set_locks(selection.range, is_locking)
  news.report(has_changed, "{verb} {selection.size.with_noun("cell", "cells")}.")
}

pub fn fit_under_ceiling() {
  apply("Lowered", fit.lowered(@limits, analysis.envelope, selection.range))
  if analysis.check.verdict == :overshoots {
    news.add("What still overshoots needs cells that are locked or not selected.")
  }
}

pub fn raise_to_ceiling() {
  next = fit.raised(@limits, analysis.envelope, selection.range)
  if next == @limits {
    bound = document.current.allowances.bound_name()
    news.report_no_change()
    return news.add("These cells are at the {bound}, locked, or beside a place that doesn't pass.")
  }

  apply("Raised", next)
}
