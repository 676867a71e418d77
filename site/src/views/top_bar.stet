import icons { Icon }
import ../state/analysis
import ../state/document
import ../state/requests
import ./toolbar { IconCommand }
import ./words

pub view TopBar() {
  <header>
    <h1><Icon name={icons.battery_charging}/>"Battery Current Limit Map"</h1>
    <p class="verdict" role="status" data-verdict={analysis.check.verdict}>
      <Icon
        name={
          if analysis.check.verdict == :passes { icons.shield_check } else { icons.shield_alert }
        }
      />
      {words.verdict(analysis.check, analysis.findings)}
    </p>
    if document.has_made_up_ceiling { <p class="made-up">"against a made-up ceiling"</p> }
    <div class="terms">
      if not document.current.allowances.are_zero() {
        <p class="allowances">{words.allowing(document.current.allowances)}</p>
      }
      if analysis.cutoffs is none { <p class="beyond closed">{words.no_reading_left}</p> }
      if not analysis.overruns.is_empty() {
        <p class="beyond">{words.overruns(analysis.overruns, document.current.allowances)}</p>
      }
    </div>
    <div class="row end">
      <IconCommand command={:undo} disabled={not document.can_undo}>
        <Icon name={icons.undo_2}/>
      </IconCommand>
      <IconCommand command={:redo} disabled={not document.can_redo}>
        <Icon name={icons.redo_2}/>
      </IconCommand>
      <IconCommand command={:palette}><Icon name={icons.search}/></IconCommand>
      <IconCommand command={:help}><Icon name={icons.keyboard}/></IconCommand>
      <button on.click={requests.run(:files)}><Icon name={icons.folder_open}/>"Tables"</button>
      <button class="primary" on.click={requests.run(:export_table)}>
        <Icon name={icons.cpu}/>"Export"
      </button>
    </div>
  </header>
}
