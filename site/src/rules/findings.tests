import ./check { reading_at }
import ./resample
import ./tables { at, bare, blank, ceiling_of, limits_of, random_ceiling, random_limits }

fn flat(amps: Int) -> Limits { limits_of([0, 20], [0, 100], [[amps, amps], [amps, amps]]) }

test "separate dips are separate findings, the worst first" {
  ceiling = ceiling_of([0, 20], [0, 20, 50, 80, 100], [[50, 45, 50, 40, 50], [50, 50, 50, 30, 50]])
  found = findings_of(Check(flat(50), bare(ceiling)), flat(50), 20)
  expect found.map(it => (it.kind, it.worst.spot, headroom_of(it.worst), it.is_hidden))
    == [(:overshoot, at(20, 80), -200, true), (:overshoot, at(0, 20), -50, true)]
  expect (found[0].from, found[0].to) == (at(0, 80), at(20, 80))
}

test "overshoots come before untested regions, and those before unused capacity" {
  ceiling = ceiling_of([0, 20], [0, 100], [[99, blank], [50, 40]])
  found = findings_of(Check(flat(50), bare(ceiling)), flat(50), 20)
  expect found.map(it => (it.kind, it.is_hidden))
    == [(:overshoot, false), (:untested, false), (:unused, false)]
}

test "capacity is unused only past the slack" {
  ceiling = ceiling_of([0, 20], [0, 100], [[100, 100], [100, 100]])
  expect kind_of(reading_at(flat(80), bare(ceiling), at(5, 5)), 20) is none
  expect kind_of(reading_at(flat(79), bare(ceiling), at(5, 5)), 20) == :unused
}

test "an overshoot of less than a tenth doesn't show as zero" {
  limits = limits_of([0, 100], [0, 100], [[10, 10], [11, 11]])
  ceiling = ceiling_of([0, 100], [0, 100], [[10, 10], [10, 10]])
  expect headroom_of(reading_at(limits, bare(ceiling), at(1, 0))) == -1
}

test "the share that's used is weighted by area, and leaves out overshoots and untested tiles" {
  // The first tile has 20 * 50 of 20 * 50, and the second 80 * 50 of 80 * 100.
  ceiling = ceiling_of([0, 20, 30], [0, 20, 100], [[50, 50, 150], [50, 50, 150], [blank, blank, 9]])
  expect percent_used(Check(flat(50), bare(ceiling)))?.to_fixed(1) == "55.6"
  expect percent_used(Check(flat(999), bare(ceiling))) == 100.0
  expect percent_used(Check(flat(50), bare(ceiling_of([0, 20], [0, 100], [[1, 1], [1, blank]]))))
    is none
}

// A slow way to find the regions: each crossing takes the lowest label of its like neighbors, until
// none changes.
fn plain_regions(check: Check, slack: Slack) -> List<List<Reading>> {
  readings = check.readings.flat_map(row => row)
  width = check.charges.size
  var labels = List.filled_by(readings.size, index => Int(index))
  var is_settled = false
  while not is_settled {
    is_settled = true
    for one in 0..readings.size {
      for other in 0..readings.size {
        distance = (one / width - other / width).abs() + (one % width - other % width).abs()
        if distance != 1 or labels[one] <= labels[other] { continue }
        if kind_of(readings[one], slack) != kind_of(readings[other], slack) { continue }
        (labels[one], is_settled) = (labels[other], false)
      }
    }
  }

  var regions = Map<Int, List<Reading>>()
  for index, reading in readings {
    if kind_of(reading, slack) is not none {
      regions.get_or_insert(labels[index], []).push(reading)
    }
  }

  regions.values()
}

test "each region is one finding, with its own box and its worst crossing" (
  seed: u32,
  slack: Slack,
) {
  limits = random_limits(seed)
  check = Check(limits, bare(random_ceiling(seed)))
  (found, regions) = (findings_of(check, limits, slack), plain_regions(check, slack))
  expect found.size == regions.size
  for region in regions {
    [finding] = found.filter(it => region.has(it.worst)) else panic("it needs exactly one finding")
    (ys, xs) = (region.map(it => it.spot.temperature), region.map(it => it.spot.charge))
    expect ys.min() == finding.from.temperature and ys.max() == finding.to.temperature
    expect xs.min() == finding.from.charge and xs.max() == finding.to.charge
    expect region.filter_map(it => headroom_of(it)?.abs()).max()
      == headroom_of(finding.worst)?.abs()
    expect finding.is_hidden == region.all(it => resample.cell_at(limits, it.spot) is none)
  }
}
