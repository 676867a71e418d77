import ../rules/edits
import ../rules/grid { Range }
import ../rules/project { Project }
import ../rules/tenths
import ../state/dialogs
import ../state/document
import ../state/selection
import ../state/shaping
import ./forms { CancelButton, Modal, Outcome, Proposal }

pub view ScaleDialog() {
  var text = ""
  live share = read_share(@text)

  fn submit() {
    shaping.scale(@share else return)
    dialogs.close()
  }

  <Modal title="Scale {selection.size.with_noun("cell", "cells")}">
    <form on.submit={submit()}>
      <label>
        "Percentage"
        <input
          aria-label="Percentage"
          autofocus
          inputmode="decimal"
          autocomplete="off"
          placeholder="100"
          value={edit @text}
        />
        <small>"95 takes a twentieth off, and so does -5. +5 adds a twentieth."</small>
      </label>
      <Outcome proposal={propose(document.current, selection.range, @share)}/>
      <footer>
        <CancelButton/>
        <button class="primary" disabled={@share is none}>"Scale"</button>
      </footer>
    </form>
  </Modal>
}

// In tenths of a percent. With a sign, the number is a change from 100.
fn read_share(text: Str) -> Int? {
  if text.is_blank() { return 1000 }
  typed = text.trim().strip_suffix("%") else text.trim()
  number = try tenths.read_exact(typed)
  if not (-1000 <= number <= 10_000) { return none }
  if number < 0 or typed.starts_with("+") or typed.starts_with("-") {
    1000 + number
  } else {
    number
  }
}

fn propose(project: Project, range: Range, share: Int?) -> Proposal {
  valid = share else return :refused("Enter a percentage from 0 to 1000, with at most one decimal.")
  :ready(Project { ..project, limits: edits.scaled(project.limits, range, valid) })
}

expect [read_share("95"), read_share("-5 %"), read_share("+2.5"), read_share("-0")]
  == [950, 950, 1025, 1000]

expect read_share(each("-101", "1001", "half")) is none
