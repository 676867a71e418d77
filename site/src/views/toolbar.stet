import icons { Icon }
import widgets/shortcuts { KeyCaps }
import ../state/commands { Command }
import ../state/requests
import ../state/selection
import ../state/shaping

pub view Toolbar() {
  <div class="tools" role="group" aria-label="Change the selection">
    if selection.layer == :limits {
      <Tool command={:scale}>"Scale"</Tool>
      <Tool command={:smooth}>"Smooth"</Tool>
      // A label that changed could rewrap the toolbar, and move the cells under a held pointer.
      <Tool command={:lock} aria-pressed={shaping.is_all_locked}>"Lock"</Tool>
      <span class="group">"Blend"</span>
      <Tool command={:blend_across}><Icon name={icons.move_horizontal}/></Tool>
      <Tool command={:blend_down}><Icon name={icons.move_vertical}/></Tool>
      <Tool command={:blend_corners}><Icon name={icons.expand}/></Tool>
      <span class="group">"Ceiling"</span>
      <Tool command={:fit}>"Fit under"</Tool>
      <Tool command={:raise}>"Raise"</Tool>
    } else {
      <p>"Type or paste the highest currents that were tested. Delete marks a cell as untested."</p>
    }
  </div>
}

pub view AllowancesTool() {
  <div class="tools"><Tool command={:allowances}>"Allowances"</Tool></div>
}

pub view AxisTools() {
  <div class="tools" role="group" aria-label="Change the axes">
    <span class="group">"Axes"</span>
    <Tool command={:edit_row}>"Row"</Tool>
    <Tool command={:edit_column}>"Column"</Tool>
    <Tool command={:resample}>
      if selection.layer == :limits { "Resample" } else { "Both" }
    </Tool>
  </div>
}

view Tool(command: Command, children: view(), ...button) {
  <button
    class="small"
    aria-label={command.label}
    data-tip={command.label}
    on.click={requests.run(command)}
    ...
  >
    children()
    <KeyCaps keys={command.keys}/>
  </button>
}

// A button that shows only an icon.
pub view IconCommand(command: Command, children: view(), ...button) {
  <button
    class="ghost icon"
    aria-label={command.label}
    data-tip={command.label}
    on.click={requests.run(command)}
    ...
  >
    children()
  </button>
}
