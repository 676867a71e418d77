// Moves or removes one point of an axis, or adds another.
import browser
import ../rules/axis { Axis }
import ../rules/grid { Side }
import ../rules/input { Refusal, read_point }
import ../rules/project { Layer, PointChange, Project }
import ../rules/tenths
import ../state/document
import ../state/selection
import ./forms { CancelButton, Modal, Outcome, Proposal, accept, select_all }

table Intent | verb: Str | done: Str {
  move       | "Move"    | "Moved"
  add        | "Add"     | "Added"
  remove     | "Remove"  | "Removed"
}

pub view PointDialog(side: Side, index: Size) {
  var axis = document.current.axis(selection.layer, side)
  var intent = Intent.move
  var text = tenths.short(@axis.points[index])
  live proposal = propose(document.current, selection.layer, side, index, @intent, @text)

  fn choose(next: Intent) {
    @intent = next
    @text = tenths.short(if next == :add { halfway(@axis, index) } else { @axis.points[index] })
    Window.focus(if next == :remove { "accept" } else { "point" })
  }

  <Modal title="The {side.line} at {side.show(@axis.points[index])}">
    <form on.submit={accept(@proposal, "{@intent.done} a {side.line}.")}>
      <div class="segmented" role="group" aria-label="What to do">
        for choice in Intent.all {
          <button type="button" aria-pressed={choice == @intent} on.click={choose(choice)}>
            {choice.verb}
          </button>
        }
      </div>
      if @intent != :remove {
        <label>
          "{side.label} in {side.unit}"
          <input
            id="point"
            autofocus
            autocomplete="off"
            value={edit @text}
            key={@intent}
            on.mount={select_all(element)}
          />
        </label>
      }
      <small class="muted">{consequence(selection.layer, @intent)}</small>
      <Outcome proposal={@proposal}/>
      <footer>
        <CancelButton/>
        <button id="accept" class="primary" disabled={@proposal is :refused(_)}>
          "{@intent.verb} {side.line}"
        </button>
      </footer>
    </form>
  </Modal>
}

fn propose(
  project: Project,
  layer: Layer,
  side: Side,
  index: Size,
  intent: Intent,
  text: Str,
) -> Proposal {
  {
    change: PointChange = match intent {
      :move => :move(index, read_point(side, text))
      :add => :add(read_point(side, text))
      :remove => :remove(index)
    }

    :ready(project.changing_point(layer, side, change))
  } catch Refusal(refusal) {
    :refused(refusal.reason)
  }
}

// Halfway to the next point, or to the one before if this is the last.
fn halfway(axis: Axis, index: Size) -> Int {
  (axis.points[index] + (axis.points.get(index + 1) else axis.points[index - 1])) / 2
}

table consequence(layer: Layer, intent: Intent) -> Str {
  :limits  | :remove => "The vehicle will interpolate across the gap, or hold the new edge's currents."
  :limits  | _       => "It takes the currents that the vehicle uses there now, rounded down."
  :ceiling | :remove => "Its measurements go. Only one at an end can be removed."
  :ceiling | _       => "Its cells will be untested until you enter their measurements."
}
