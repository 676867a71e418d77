import icons { Icon }
import ../state/changes
import ../state/document
import ./words

pub view TopBar() {
  <header>
    <h1><Icon name={icons.battery_charging}/>"Battery Current Limit Map"</h1>
    <p class="verdict" role="status" data-verdict={document.check.verdict}>
      <Icon
        name={
          if document.check.verdict == :passes { icons.shield_check } else { icons.shield_alert }
        }
      />
      {words.verdict(document.check, document.findings)}
    </p>
    <div class="row end">
      <button
        class="ghost icon"
        aria-label="Undo"
        disabled={not document.can_undo}
        on.click={changes.undo()}
      >
        <Icon name={icons.undo_2}/>
      </button>
      <button
        class="ghost icon"
        aria-label="Redo"
        disabled={not document.can_redo}
        on.click={changes.redo()}
      >
        <Icon name={icons.redo_2}/>
      </button>
    </div>
  </header>
}
