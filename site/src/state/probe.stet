// The spot that the readout and the slices are about.
import ../rules/check { reading_at }
import ../rules/findings { Finding }
import ../rules/grid { Spot }
import ./analysis
import ./document
import ./selection

var hovered: Spot? = none

pub live spot = @hovered else selection.spot
pub live reading = reading_at(document.current.limits, analysis.envelope, @spot)

pub fn hover(over: Spot?) { @hovered = over }

// Stays on a spot after the pointer has left, and selects the cells around it.
pub fn pin(chosen: Spot) {
  selection.surround(chosen, chosen, pin: chosen)
  selection.focus_table()
}

// Selects the limits that a finding is interpolated from, ready for a command.
pub fn inspect(finding: Finding) {
  selection.show(:limits)
  selection.surround(finding.from, finding.to, pin: finding.worst.spot)
  selection.focus_table()
}
