// The phrases that several views share.
import ../rules/allowances { Allowances }
import ../rules/check { Check, Reading }
import ../rules/edges { Overrun }
import ../rules/envelope { Envelope }
import ../rules/findings { Finding, headroom_of, percent_used }
import ../rules/grid { Side, Spot }
import ../rules/surface { Ceiling, Limits }
import ../rules/tenths

pub const no_reading_left =
  "The errors make two cut-offs meet or cross, so no reading is left to charge at."

pub fn amps(current: Int) -> Text { "{tenths.fixed(current)} A" }

// How the limit compares with the allowed current at one spot.
pub fn standing(reading: Reading) -> Text {
  headroom = headroom_of(reading) else return "untested"
  if headroom < 0 { "{amps(-headroom)} over" } else { "{amps(headroom)} spare" }
}

// Such as "3 overshoots and 1 untested region", or "" if there are none.
pub fn failures(findings: [Finding]) -> Text {
  overshoots = findings.count(finding => finding.kind == :overshoot)
  untested = findings.count(finding => finding.kind == :untested)
  var parts = List<Text>()
  if overshoots > 0 { parts.push(overshoots.with_noun("overshoot", "overshoots")) }
  if untested > 0 {
    parts.push(untested.with_noun("untested region", "untested regions"))
  }

  parts.join(" and ")
}

pub fn verdict(check: Check, findings: [Finding]) -> Text {
  if check.verdict == :passes { "Passes" } else { "Doesn't pass: {failures(findings)}" }
}

pub fn allowing(allowances: Allowances) -> Text {
  errors = Side.all.map(side => "±{side.show(allowances.error(side))}").join(", ")
  "Allowing for {errors} and a margin of {tenths.short(allowances.margin)} %."
}

pub fn overruns(found: [Overrun], allowances: Allowances) -> Text {
  end = if allowances.are_zero() { "ceiling" } else { "cut-offs" }
  "Beyond the {end}, the map still charges at up to {listed(found)}."
}

pub fn file_overruns(found: [Overrun]) -> Text {
  "Beyond its cut-offs, this file still charges at up to {listed(found)}."
}

// There has to be at least one.
fn listed(found: [Overrun]) -> Text {
  parts = found.map(overrun => {
    direction = if overrun.edge.is_low { "below" } else { "above" }
    "{amps(overrun.current)} {direction} {overrun.edge.side.show(overrun.point)}"
  })

  (others, last) = (parts[..parts.size - 1], parts[parts.size - 1])
  if others.is_empty() { last } else { "{others.join(", ")} and {last}" }
}

// This goes by the measured ceiling, so it shows what the allowances cost.
pub fn usage(limits: Limits, ceiling: Ceiling) -> Text {
  check = Check(limits, Envelope(ceiling, Allowances {}))
  percent = percent_used(check) else return "There's no tested capacity to use"
  "Uses {percent.to_fixed(1)} % of the tested capacity"
}

pub fn coverage(check: Check) -> Text {
  (first, last) = (check.first_spot(), check.last_spot())
  counts = "{check.count(:passes).with_commas()} of {check.size().with_commas()}"
  "{counts} crossings pass, over {region(first, last)}. Nothing beyond that is tested."
}

// The box between two spots, such as "0 °C, 10 to 35 %".
pub fn region(from: Spot, to: Spot) -> Text {
  Side.all.map(side => extent(side, from.on(side), to.on(side))).join(", ")
}

fn extent(side: Side, from: Int, to: Int) -> Text {
  if from == to { side.show(to) } else { "{tenths.short(from)} to {side.show(to)}" }
}
