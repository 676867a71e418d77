// One list of commands feeds the keys, the toolbar, the palette and the help sheet.
import widgets/shortcuts
import ../rules/findings { Finding }
import ../rules/project { Layer }
import ./changes
import ./dialogs
import ./probe
import ./selection
import ./shaping
import ./typing

// `layer` is the table that a command needs to be showing. Measurements aren't for shaping.
pub table Command | label: Str                        | keys: Str     | layer: Layer? {
  scale           | "Scale by a percentage"           | "*"           | :limits
  step_up         | "Raise by one controller step"    | "plus"        | :limits
  step_down       | "Lower by one controller step"    | "-"           | :limits
  blend_across    | "Blend between the rows' ends"    | "h"           | :limits
  blend_down      | "Blend between the columns' ends" | "v"           | :limits
  blend_corners   | "Blend between the corners"       | "b"           | :limits
  smooth          | "Smooth"                          | "s"           | :limits
  lock            | "Lock or unlock"                  | "l"           | :limits
  fit             | "Fit under the ceiling"           | "f"           | :limits
  raise           | "Raise to the ceiling"            | "r"           | :limits
  edit_row        | "Move, add or remove a row"       | "t"           | none
  edit_column     | "Move, add or remove a column"    | "c"           | none
  resample        | "Change both axes"                | "a"           | none
  switch_table    | "Show the other table"            | "g"           | none
  probe           | "Read both tables at a spot"      | "p"           | none
  allowances      | "Allowances for error and margin" | "m"           | none
  files           | "Open and save tables"            | "o"           | none
  export_table    | "Export for the controller"       | "e"           | none
  undo            | "Undo"                            | "mod+z"       | none
  redo            | "Redo"                            | "mod+shift+z" | none
  palette         | "Find a command"                  | "mod+k"       | none
  help            | "Show the keys"                   | "?"           | none
}

pub fn Command.applies_to(self, layer: Layer) -> Bool { @layer is none or @layer == layer }

pub live available = Command.all
  .filter(command => command.applies_to(selection.layer))
  .map(command => shortcuts.Command { id: command, label: command.label, keys: command.keys })

// On most keyboards + needs Shift, which makes it another shortcut than the keypad's.
pub live bindings = @available.flat_map(command => {
  if command.keys == "plus" {
    [command, shortcuts.Command { ..command, keys: "shift+plus" }]
  } else {
    [command]
  }
})

// It acts on the selection, or else on the cells that cause `finding`.
pub fn perform(command: Command, finding: Finding? = none) {
  proved require typing.entry is none

  if finding is some(chosen) { probe.inspect(chosen) }
  selection.focus_table()
  match command {
    :scale => dialogs.open(:scale)
    :step_up => shaping.step_by(1)
    :step_down => shaping.step_by(-1)
    :blend_across => shaping.blend(:across)
    :blend_down => shaping.blend(:down)
    :blend_corners => shaping.blend(:corners)
    :smooth => shaping.smooth()
    :lock => shaping.toggle_locks()
    :fit => shaping.fit_under_ceiling()
    :raise => shaping.raise_to_ceiling()
    :edit_row => dialogs.open(:point(:temperature, selection.cursor.line))
    :edit_column => dialogs.open(:point(:charge, selection.cursor.column))
    :resample => dialogs.open(:axes)
    :switch_table => selection.show(if selection.layer == :limits { :ceiling } else { :limits })
    :probe => dialogs.open(:probe)
    :allowances => dialogs.open(:allowances)
    :files => dialogs.open(:files)
    :export_table => dialogs.open(:export_table)
    :undo => changes.undo()
    :redo => changes.redo()
    :palette => dialogs.open(:palette)
    :help => dialogs.open(:help)
  }
}
