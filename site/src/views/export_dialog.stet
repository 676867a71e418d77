// Previews and downloads the table for the controller.
import extra/code_view
import ../rules/controller { Export, Obstacle, Step }
import ../rules/firmware { Format }
import ../rules/flaws { Flaw }
import ../rules/tenths
import ../rules/units { AxisUnit }
import ../state/document
import ../state/exporting { Agreement }
import ./forms { CancelButton, Modal }
import ./words

var format = Format.csv

pub view ExportDialog() {
  var step_text = tenths.short(document.current.step)
  var unit = document.current.axis_unit
  var agreement: Agreement? = none
  live step = read_step(@step_text)
  live prepared = exporting.offer_for(@step, @unit)
  live note = exporting.note_for(@prepared)
  live is_ready = @prepared is :ready(table) and exporting.is_ready(table, @agreement)

  <Modal title="Export for the controller" is_wide>
    <form on.submit={exporting.download(@step else return, @unit, @format, @agreement)}>
      <div class="settings">
        <label>
          "Controller step in amps"
          <input inputmode="decimal" autocomplete="off" value={edit @step_text}/>
        </label>
        <div class="unit">
          <span id="axis-unit">"Axis unit"</span>
          <div class="segmented" role="group" aria-labelledby="axis-unit">
            for choice in AxisUnit.all {
              <button type="button" aria-pressed={choice == @unit} on.click={@unit = choice}>
                {choice.label}
              </button>
            }
          </div>
        </div>
        <div class="segmented" role="group" aria-label="Format">
          for choice in Format.all {
            <button type="button" aria-pressed={choice == @format} on.click={@format = choice}>
              {choice.label}
            </button>
          }
        </div>
      </div>
      if document.has_made_up_ceiling {
        <p class="alert warning">
          "The ceiling has the sample's made-up figures, so this file isn't for a real battery. "
          "Open your own tested ceiling with Tables."
        </p>
      }
      if not @note.overruns.is_empty() {
        <p class="alert warning beyond">
          if @note.is_of_file {
            {words.file_overruns(@note.overruns)}
          } else {
            {words.overruns(@note.overruns, document.current.allowances)}
          }
        </p>
      }
      match @prepared {
        :ready(table) => {
          <Preview table={table}/>
          if table.flaw is some(flaw) { <AgreementBox flaw={flaw} agreement={edit @agreement}/> }
        }
        :refused(obstacle) => <p class="alert danger" role="alert">
          {explain(obstacle, document.current.allowances.bound_name())}
        </p>
      }
      <footer>
        <CancelButton/>
        <button class="primary" disabled={not @is_ready}>"Download"</button>
      </footer>
    </form>
  </Modal>
}

// `bound` is what the page calls the current that a map has to stay under.
fn explain(obstacle: Obstacle, bound: Str) -> Text {
  match obstacle {
    :invalid_step => "The step has to be from 0.1 to 100 A, in tenths of an amp."
    :no_reading_left => "{words.no_reading_left} There's nothing to export."
    :overshoots => "A map that overshoots the {bound} can't be exported. "
      + "To lower it just enough, select all of it and press F."
    :no_whole_reading_left => "Rounded inward to whole numbers, two cut-offs meet or cross, "
      + "so no reading is left to charge at. This map can only be exported in Tenths."
    :points_merge(merge) => {
      (side, whole) = (merge.side, AxisUnit.whole.nearest(merge.low))
      "The {side.line}s at {side.show(merge.low)} and {side.show(merge.high)} would both be at "
        + "{side.show(whole)}. Move or remove one of them, or choose Tenths."
    }
    :overshoots_once_moved(worst) => "With whole axes, the map would be {words.standing(worst)} the {bound} at {worst.spot.show()}. "
      + "Move its points to whole numbers and fit it, or choose Tenths."
  }
}

view AgreementBox(flaw: Flaw, edit agreement: Agreement?) {
  <label class="alert warning">
    <input
      type="checkbox"
      checked={exporting.is_agreed(@agreement)}
      on.change={@agreement = if checked { exporting.agree() } else { none }}
    />
    "{flaw.on_page} Export it marked NOT PASSED."
  </label>
}

// This has no Copy button, which would get around the tick box.
view Preview(table: Export) {
  live usage = words.usage(table.limits, document.current.ceiling)

  <figure>
    <figcaption>{firmware.file_name(table, @format)}</figcaption>
    <code_view.Lines
      text={firmware.write(table, @format)}
      language={@format.language}
      line_numbers={false}
    />
  </figure>
  <p class="rounding">
    "Every current is rounded down to whole steps of {words.amps(table.step)}. {@usage}."
  </p>
  if table.unit == :whole {
    <p class="rounding">"Axis points go to the nearest whole number, and cut-offs round inward."</p>
  }
}

fn read_step(text: Str) -> Step? { Step.of(try tenths.read_exact(text)) }
