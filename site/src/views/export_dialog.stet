// Previews and downloads the table for the controller.
import extra/code_view
import ../rules/controller { Export, Step }
import ../rules/firmware { Format }
import ../rules/tenths
import ../state/document
import ../state/exporting { Agreement }
import ./forms { CancelButton, Modal }
import ./words

var format = Format.csv

pub view ExportDialog() {
  var step_text = tenths.short(document.current.step)
  var agreement: Agreement? = none
  live step = read_step(@step_text)
  live table = @step.map(step => exporting.prepare(document.current, step)) else none
  live is_ready = @table is some(table) and exporting.is_ready(table, @agreement)

  <Modal title="Export for the controller" is_wide>
    <form on.submit={exporting.download(@step else return, @format, @agreement)}>
      <div class="settings">
        <label>
          "Controller step in amps"
          <input inputmode="decimal" autocomplete="off" value={edit @step_text}/>
        </label>
        <div class="segmented" role="group" aria-label="Format">
          for choice in Format.all {
            <button type="button" aria-pressed={choice == @format} on.click={@format = choice}>
              {choice.label}
            </button>
          }
        </div>
      </div>
      if document.has_made_up_ceiling {
        <p class="alert warning">
          "The ceiling has the sample's made-up figures, so this file isn't for a real battery. "
          "Open your own tested ceiling with Tables."
        </p>
      }
      if not document.overruns.is_empty() {
        <p class="alert warning beyond">
          {words.overruns(document.overruns, document.current.allowances)}
        </p>
      }
      if @table is some(table) {
        <Preview table={table}/>
        if not table.has_passed() {
          <AgreementBox table={table} agreement={edit @agreement}/>
        }
      } else if document.cutoffs is none {
        <p class="alert danger" role="alert">
          "{words.no_reading_left} There's nothing to export."
        </p>
      } else if @step is none {
        <p class="alert danger" role="alert">
          "The step has to be from 0.1 to 100 A, in tenths of an amp."
        </p>
      } else {
        <p class="alert danger" role="alert">
          "A map that overshoots the {document.current.allowances.bound_name()} can't be exported. "
          "To lower it just enough, select all of it and press F."
        </p>
      }
      <footer>
        <CancelButton/>
        <button class="primary" disabled={not @is_ready}>"Download"</button>
      </footer>
    </form>
  </Modal>
}

view AgreementBox(table: Export, edit agreement: Agreement?) {
  <label class="alert warning">
    <input
      type="checkbox"
      checked={exporting.is_agreed(@agreement)}
      on.change={@agreement = if checked { exporting.agree() } else { none }}
    />
    "{reason(table)} Export it marked NOT PASSED."
  </label>
}

fn reason(table: Export) -> Str {
  if not table.is_made_up { return "Part of the map is untested." }
  if not table.is_untested { return "The ceiling is made up." }
  "The ceiling is made up, and part of the map is untested."
}

// This has no Copy button, which would get around the tick box.
view Preview(table: Export) {
  live usage = words.usage(table.limits, document.current.ceiling)

  <figure>
    <figcaption>{firmware.file_name(table, @format)}</figcaption>
    <code_view.Lines
      text={firmware.write(table, @format)}
      language={@format.language}
      line_numbers={false}
    />
  </figure>
  <p class="rounding">
    "Every current is rounded down to whole steps of {words.amps(table.step)}. {@usage}."
  </p>
}

fn read_step(text: Str) -> Step? { Step.of(try tenths.read_exact(text)) }
