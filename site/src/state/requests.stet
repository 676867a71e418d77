// What the page's controls and shortcuts ask for. Any of these may come while an entry is open, so
// each keeps it first, and goes no further if it's held. The code that they call has no need to.
import ../rules/findings { Finding, Slack }
import ../rules/grid { Side, Spot }
import ../rules/input { Refusal }
import ../rules/project { Layer, Project }
import ./changes
import ./commands { Command }
import ./dialogs
import ./document
import ./dragging
import ./files
import ./news
import ./probe
import ./selection
import ./typing

pub fn run(command: Command) {
  if typing.keep_or_hold() { commands.perform(command) }
}

pub fn paste(text: Str) {
  if not typing.keep_or_hold() { return }
  changes.paste(text) catch Refusal(refusal) { news.warn(refusal.reason) }
}

pub fn show_table(layer: Layer) {
  if layer == selection.layer { return }
  dragging.cancel()  // Keeping the entry would otherwise save the drag with it.
  if typing.keep_or_hold() { selection.start_in(layer) }
}

pub fn extend_selection(row: Size, column: Size) {
  if typing.keep_or_hold() { selection.go_to(row, column, extend: true) }
}

pub fn edit_point(side: Side, index: Size) {
  if typing.keep_or_hold() { dialogs.open(:point(side, index)) }
}

pub fn grab_point(side: Side, index: Size) {
  if typing.keep_or_hold() { dragging.grab(side, index) }
}

pub fn pin(spot: Spot) {
  if typing.keep_or_hold() { probe.pin(spot) }
}

pub fn inspect(finding: Finding) {
  if typing.keep_or_hold() { probe.inspect(finding) }
}

pub fn mend(finding: Finding, command: Command) {
  if typing.keep_or_hold() { commands.perform(command, finding: finding) }
}

pub fn set_slack(slack: Slack) {
  if typing.keep_or_hold() { document.commit(Project { ..document.current, slack }) }
}

pub fn restore_sample() {
  if typing.keep_or_hold() { files.restore_sample() }
}
