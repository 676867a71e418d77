// Downloads the table for the controller, if the check and the person allow it.
import ../rules/check { any_crossing }
import ../rules/controller { Export, Obstacle, Step, is_file_refused }
import ../rules/cutoffs { cutoffs_of }
import ../rules/edges { Overrun, overruns_of, warns_of_all }
import ../rules/firmware { Format }
import ../rules/project { Project }
import ../rules/sample
import ../rules/units { AxisUnit }
import ./analysis
import ./dialogs
import ./document
import ./files
import ./news

// The person's word that one project may go out though it hasn't passed. Any change to it voids
// that.
pub type Agreement { project: Project }

pub fn agree() -> Agreement {
  claim result.project == document.current

  Agreement { project: document.current }
}

pub fn is_agreed(agreement: Agreement?) -> Bool { agreement?.project == document.current }

pub type Prepared = ready(Export) | refused(Obstacle)

fn prepare(project: Project, step: Step, unit: AxisUnit) -> Prepared {
  claim (result is :refused(_)) == is_file_refused(unit, project.limits, project.envelope(), step)
  claim if result is :ready(table) {
    table.step == step and table.unit == unit and table.is_of(project.limits, project.envelope())
  }

  :ready(Export(project.limits, project.envelope(), step, unit)) catch obstacle {
    :refused(obstacle)
  }
}

// What the dialog has to offer. `step` is none while what's typed isn't one. That comes before an
// overshoot, but after cut-offs that meet.
pub fn offer_for(step: Step?, unit: AxisUnit) -> Prepared {
  if step is some(valid) { return prepare(document.current, valid, unit) }
  :refused(if analysis.cutoffs is none { :no_reading_left } else { :invalid_step })
}

// What the export says is still allowed at the cut-offs, by the file or else by the map.
pub data Note { overruns: List<Overrun>, is_of_file: Bool }

pub fn note_for(prepared: Prepared) -> Note {
  // She goes by this when she tells the firmware's author whether a stop is needed.
  claim if prepared is :ready(table)
      and table.unit == :whole
      and analysis.check.verdict == :passes {
    warns_of_all(result.overruns, table.limits, table.cutoffs)
  }

  // Whole moves the points and the cut-offs, so its file can allow more there than the map does.
  if prepared is :ready(table) and table.unit == :whole and analysis.check.verdict == :passes {
    return Note { overruns: overruns_of(table.limits, table.cutoffs), is_of_file: true }
  }

  Note { overruns: analysis.overruns, is_of_file: false }
}

pub fn is_ready(table: Export, agreement: Agreement?) -> Bool {
  table.has_passed() or is_agreed(agreement)
}

pub fn download(step: Step, unit: AxisUnit, format: Format, agreement: Agreement?) {
  claim never uses Storage.set except [document.set_controller]

  name = offer_checked(step, unit, format, agreement) else return
  document.set_controller(step, unit)
  news.tell("Exported {name}.")
  dialogs.close()
}

// Returns the file's name, or none if it may not go out.
fn offer_checked(step: Step, unit: AxisUnit, format: Format, agreement: Agreement?) -> Text? {
  spec limits = document.current.limits
  spec ceiling = document.current.ceiling
  spec envelope = document.current.envelope()

  claim before files.offer(_, _) { not any_crossing(limits, envelope, :overshoots) }
  claim before files.offer(_, _) { cutoffs_of(envelope) is not none }
  claim before files.offer(_, _) {
    not any_crossing(limits, envelope, :untested) or agreement?.project == document.current
  }

  // Nothing goes out against a made-up ceiling unless she agreed to that, and its name says so.
  claim before files.offer(name, _) {
    if sample.is_made_up(ceiling) {
      agreement?.project == document.current and name.starts_with("charge-limits-NOT-PASSED.")
    }
  }

  // The file is made from the map that was checked. Its own table, whose points may have moved,
  // keeps the same rules.
  claim before files.offer(name, text) {
    prepare(document.current, step, unit) is :ready(table)
      and name == firmware.file_name(table, format)
      and text == firmware.write(table, format)
      and (table.has_passed() or agreement?.project == document.current)
  }

  :ready(table) = prepare(document.current, step, unit) else return none
  if not is_ready(table, agreement) { return none }
  name = firmware.file_name(table, format)
  files.offer(name, firmware.write(table, format))
  name
}
