// Puts the probe at a spot that's typed, as a click on the margin map does.
import browser
import ../rules/check { Check }
import ../rules/grid { Side, Spot }
import ../rules/tenths
import ../state/analysis
import ../state/dialogs
import ../state/probe
import ../state/requests
import ./forms { CancelButton, Modal, select_all }
import ./words

pub view ProbeDialog() {
  var temperature = tenths.short(probe.spot.temperature)
  var charge = tenths.short(probe.spot.charge)
  live spot = read_spot(analysis.check, @temperature, @charge)

  fn submit() {
    requests.pin(@spot else return)
    dialogs.close()
  }

  <Modal title="Read both tables at a spot">
    <form on.submit={submit()}>
      <label>
        "Temperature in °C"
        <input
          autofocus
          autocomplete="off"
          value={edit @temperature}
          on.mount={select_all(element)}
        />
      </label>
      <label>"Charge in %" <input autocomplete="off" value={edit @charge}/></label>
      <small class="muted">
        "Anywhere in {words.region(analysis.check.first_spot(), analysis.check.last_spot())}, to a tenth."
      </small>
      <footer>
        <CancelButton/>
        <button class="primary" disabled={@spot is none}>"Read"</button>
      </footer>
    </form>
  </Modal>
}

fn read_spot(check: Check, temperature: Str, charge: Str) -> Spot? {
  spot = Spot {
    temperature: try Side.temperature.read(temperature),
    charge: try Side.charge.read(charge),
  }

  if check.covers(spot) { spot } else { none }
}
