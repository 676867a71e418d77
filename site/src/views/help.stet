import widgets/shortcuts
import ../state/commands
import ./forms { CancelButton, Modal }

pub view HelpDialog() {
  <Modal title="Keys" is_wide>
    <p>
      "The arrows move, and with Shift they select a range. Type a number to put it in every "
      "selected cell. Ctrl or ⌘ with A, C and V selects all, copies and pastes. Edits leave "
      "locked cells alone."
    </p>
    <div class="sheet"><shortcuts.Sheet commands={commands.available}/></div>
    <footer><CancelButton label="Close"/></footer>
  </Modal>
}
