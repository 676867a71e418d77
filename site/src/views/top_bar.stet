import icons { Icon }
import ../state/document
import ./words

pub view TopBar() {
  <header>
    <h1><Icon name={icons.battery_charging}/>"Battery Current Limit Map"</h1>
    <p class="verdict" role="status" data-verdict={document.check.verdict}>
      <Icon
        name={
          if document.check.verdict == :passes { icons.shield_check } else { icons.shield_alert }
        }
      />
      {words.verdict(document.check, document.findings)}
    </p>
  </header>
}
