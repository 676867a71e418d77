// Puts a table on two new axes at once.
import ../rules/axis { Axis, AxisError }
import ../rules/grid { Side }
import ../rules/input { Refusal, read_axis }
import ../rules/project { Layer, Project }
import ../rules/tenths
import ../state/document
import ../state/selection
import ./forms { CancelButton, Modal, Outcome, Proposal, accept }

pub view AxesDialog() {
  var temperatures = listed(selection.texts.temperatures)
  var charges = listed(selection.texts.charges)
  live proposal = propose(document.current, selection.layer, @temperatures, @charges)
  live is_limits = selection.layer == :limits

  <Modal title={if @is_limits { "Resample the limit map" } else { "The ceiling's axes" }} is_wide>
    <form on.submit={accept(@proposal, "Changed the axes.")}>
      <AxisField side={:temperature} text={edit @temperatures}/>
      <AxisField side={:charge} text={edit @charges}/>
      <small class="muted">
        "Cells that are on the new axes too keep their currents. "
        if @is_limits {
          "The others are interpolated, and rounded down."
        } else {
          "The others will be untested."
        }
      </small>
      <Outcome proposal={@proposal}/>
      <footer>
        <CancelButton/>
        <button class="primary" disabled={@proposal is :refused(_)}>"Change the axes"</button>
      </footer>
    </form>
  </Modal>
}

view AxisField(side: Side, edit text: Text) {
  <div class="stack" style.--gap="0.5rem" role="group" aria-label={side.label}>
    <label>
      "{side.label} points in {side.unit}"
      <input autofocus={side == :temperature} autocomplete="off" value={edit @text}/>
    </label>
    if selection.layer == :limits {
      <div class="row">
        <button
          type="button"
          class="small"
          on.click={@text = listed(document.current.ceiling.axis(side))}
        >
          "Match the ceiling"
        </button>
        for (label, change) in [
          ("Space evenly", 0), ("Evenly, one fewer", -1), ("Evenly, one more", 1),
        ]
            key label {
          respacing = respaced(side, @text, change)
          <button
            type="button"
            class="small"
            disabled={respacing is none}
            on.click={@text = respacing else return}
          >
            {label}
          </button>
        }
      </div>
    }
  </div>
}

fn listed(axis: Axis) -> Text { axis.points.map(point => tenths.short(point)).join(", ") }

// The typed axis, evenly spaced with `change` more points. It's none if there's no such axis.
fn respaced(side: Side, text: Str, change: Int) -> Text? {
  axis = read_axis(side, text) catch Refusal(_) { return none }
  listed(axis.respaced(axis.size() + change) catch AxisError(_) { return none })
}

fn propose(project: Project, layer: Layer, temperatures: Str, charges: Str) -> Proposal {
  Proposal.ready(
    project.with_axes(layer, read_axis(:temperature, temperatures), read_axis(:charge, charges))
  ) catch Refusal(refusal) {
    :refused(refusal.reason)
  }
}
