// Sets the sensors' errors and the safety margin.
import browser
import ../rules/input { Refusal, read_allowances }
import ../rules/project { Project }
import ../rules/tenths
import ../state/dialogs
import ../state/document
import ../state/news
import ./forms { CancelButton, Modal, Outcome, Proposal, select_all }

pub view AllowancesDialog() {
  var temperature = tenths.short(document.current.allowances.temperature)
  var charge = tenths.short(document.current.allowances.charge)
  var margin = tenths.short(document.current.allowances.margin)
  live proposal = propose(document.current, @temperature, @charge, @margin)

  fn submit() {
    :ready(next) = @proposal else return
    news.report(document.set_allowances(next.allowances), "Set the allowances.")
    dialogs.close()
  }

  <Modal title="Sensor errors and safety margin">
    <form on.submit={submit()}>
      <label>
        "Temperature error in °C"
        <input
          autofocus
          inputmode="decimal"
          autocomplete="off"
          value={edit @temperature}
          on.mount={select_all(element)}
        />
      </label>
      <label>
        "Charge-level error in points of %"
        <input inputmode="decimal" autocomplete="off" value={edit @charge}/>
      </label>
      <label>
        "Safety margin in % of the ceiling"
        <input inputmode="decimal" autocomplete="off" value={edit @margin}/>
      </label>
      <small class="muted">
        "A reading is allowed the lowest ceiling that's within both errors of it, either way, less "
        "the margin. Neither table changes."
      </small>
      <Outcome proposal={@proposal}/>
      <footer>
        <CancelButton/>
        <button class="primary" disabled={@proposal is :refused(_)}>"Set the allowances"</button>
      </footer>
    </form>
  </Modal>
}

fn propose(project: Project, temperature: Str, charge: Str, margin: Str) -> Proposal {
  allowances = read_allowances(temperature, charge, margin) catch Refusal(refusal) {
    return :refused(refusal.reason)
  }

  :ready(Project { ..project, allowances })
}
