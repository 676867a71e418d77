// Sums up a check for a person: neighboring crossings with the same trouble make one finding.
import ./axis { Point }
import ./check { Check, Reading }
import ./grid { Spot }
import ./surface { Exact, Limits }

part lemmas/findings

// In order of how much they matter. Unused capacity is only advice, and doesn't fail the check.
pub table Kind | label: Str {
  overshoot    | "Overshoot"
  untested     | "Untested"
  unused       | "Unused"
}

// Capacity counts as unused where more than this percentage of the allowed current is left.
pub type Slack = Int where 1 <= it <= 99

pub fn kind_of(reading: Reading, slack: Slack) -> Kind? {
  claim (result == :overshoot) == (reading.verdict() == :overshoots)
  claim (result == :untested) == (reading.verdict() == :untested)

  if reading.verdict() == :overshoots { return :overshoot }
  (some(most), true) = (reading.allowed.current, reading.allowed.is_tested) else return :untested
  used = i128(reading.limit.sum * most.weight) * 100
  allowed = i128(most.sum * reading.limit.weight) * (100 - slack)
  if used < allowed { :unused } else { none }
}

// How far the limit is under the allowed current, in tenths of an amp. It rounds down, so even the
// smallest overshoot shows as one.
pub fn headroom_of(reading: Reading) -> Int? {
  claim (result is none) == (reading.verdict() == :untested)
  claim if result is some(headroom) { (headroom < 0) == (reading.verdict() == :overshoots) }

  if reading.verdict() == :untested { return none }
  (limit, allowed) = (reading.limit, try reading.allowed.current)
  (allowed.sum * limit.weight - limit.sum * allowed.weight).floor_div(limit.weight * allowed.weight)
}

// `from` and `to` are the corners of the smallest box around its crossings. `is_hidden` says that
// none of them is a cell of the limits, so that reading the table would never show it.
pub data Finding { kind: Kind, worst: Reading, from: Spot, to: Spot, is_hidden: Bool }

spec fn Finding.surrounds(self, spot: Spot) -> Bool {
  @from.temperature <= spot.temperature <= @to.temperature
    and @from.charge <= spot.charge <= @to.charge
}

// It shows one of the check's crossings, which really has that trouble.
spec fn Finding.is_true(self, check: Check, slack: Slack) -> Bool {
  check.has(@worst) and kind_of(@worst, slack) == @kind and @surrounds(@worst.spot)
}

// If a crossing has any trouble, it's within a finding of that kind.
spec fn is_reported(findings: [Finding], reading: Reading, slack: Slack) -> Bool {
  kind = kind_of(reading, slack) else return true
  any finding in findings { finding.kind == kind and finding.surrounds(reading.spot) }
}

// The worst come first.
pub fn findings_of(check: Check, limits: Limits, slack: Slack) -> List<Finding> {
  claim every finding in result { finding.is_true(check, slack) }
  claim every row in check.readings {
    every reading in row { is_reported(result, reading, slack) }
  }

  var kinds = check.readings.map(row => row.map(reading => kind_of(reading, slack)))
  var findings = List<Finding>()
  for row in 0..check.temperatures.size {
    // Nothing is cleared without being reported, and by the end everything is cleared.
    invariant is_waiting_or_reported(kinds, findings, check, slack)
    invariant every finding in findings { finding.is_true(check, slack) }
    invariant every y in 0..row {
      every x in 0..check.charges.size { kinds[y][x] is none }
    }

    for column in 0..check.charges.size {
      invariant is_waiting_or_reported(kinds, findings, check, slack)
      invariant every finding in findings { finding.is_true(check, slack) }
      invariant every y in 0..row {
        every x in 0..check.charges.size { kinds[y][x] is none }
      }

      invariant every x in 0..column { kinds[row][x] is none }  // This row is cleared so far.

      kind = kinds[row][column] else continue
      region = take_region(edit kinds, kind, row, column)
      findings.push(sum_up(kind, region.map(at => check.readings[at.0][at.1]), limits))
    }
  }

  findings.sorted_by(finding => (Int(finding.kind), -severity(finding.worst)))
}

// Returns the crossings of this kind that are joined to the first, and clears them from `kinds`.
fn take_region(
  edit kinds: List<List<Kind?>>,
  kind: Kind,
  row: Int,
  column: Int,
) -> List<(Int, Int)> {
  proved require 0 <= row < kinds.size and 0 <= column < kinds[row].size
  proved require kinds[row][column] == kind
  claim is_taken(old kinds, kinds, kind, result) and result.has((row, column))

  var region = List<(Int, Int)>(), waiting: List<(Int, Int)> = [(row, column)]
  while waiting.pop() is some((y, x)) {
    invariant if region.is_empty() {
      waiting == [(row, column)]
    } else {
      region[0] == (row, column)
    }

    if not (0 <= y < kinds.size and 0 <= x < kinds[y].size) or kinds[y][x] != kind { continue }
    kinds[y][x] = none
    region.push((y, x))
    waiting.extend([(y - 1, x), (y + 1, x), (y, x - 1), (y, x + 1)])
  }

  region.sorted()
}

fn sum_up(kind: Kind, readings: [Reading], limits: Limits) -> Finding {
  claim result.kind == kind and readings.has(result.worst)
  claim every reading in readings { result.surrounds(reading.spot) }

  temperatures = readings.map(reading => reading.spot.temperature).sorted()
  charges = readings.map(reading => reading.spot.charge).sorted()
  last = readings.size - 1
  Finding {
    kind,
    worst: readings.sorted_by(reading => -severity(reading))[0],
    from: Spot { temperature: temperatures[0], charge: charges[0] },
    to: Spot { temperature: temperatures[last], charge: charges[last] },
    is_hidden: not readings.any(reading => is_on_cell(limits, reading.spot)),
  }
}

// Where there's no allowed current to compare with, the highest current is the worst.
fn severity(reading: Reading) -> Int {
  headroom_of(reading)?.abs() else reading.limit.rounded_down()
}

fn is_on_cell(limits: Limits, spot: Spot) -> Bool {
  limits.temperatures.points.has(spot.temperature) and limits.charges.points.has(spot.charge)
}

// The volume under the limits as a percentage of that under the ceiling, over the tested tiles.
// Current that's over the ceiling earns nothing. It's none if there's no volume to use.
pub fn percent_used(check: Check) -> F64? {
  var used = 0.0, available = 0.0
  for row in 1..check.temperatures.size {
    for column in 1..check.charges.size {
      corners = tile_corners(check, row, column) else continue
      area = F64(gap_before(check.temperatures, row) * gap_before(check.charges, column))
      for (limit, ceiling) in corners {
        used += area * min(limit.approximate(), ceiling.approximate())
        available += area * ceiling.approximate()
      }
    }
  }

  if available > 0.0 { 100.0 * used / available } else { none }
}

// The limit and the ceiling at each corner of a tile. It's none for one that isn't wholly tested.
fn tile_corners(check: Check, row: Size, column: Size) -> List<(Exact, Exact)>? {
  var corners = List<(Exact, Exact)>()
  for reading in check.tile(row, column) { corners.push((reading.limit, try reading.ceiling)) }

  corners
}

fn gap_before(points: [Point], index: Size) -> Int { points[index] - points[index - 1] }
