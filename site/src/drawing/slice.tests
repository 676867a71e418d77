import ../rules/allowances { Allowances }
import ../rules/tables { at, bare, blank, ceiling_of, limits_of, tiny_case }

test "a slice shows where the limit cuts across a dip, and where the ceiling stops" {
  limits = limits_of([0, 10], [0, 100], [[40, 40], [60, 60]])
  ceiling = ceiling_of([0, 10], [0, 20, 40, 100], [[60, 40, 60, 60], [60, 40, 60, blank]])
  slice = slice_through(limits, bare(ceiling), Check(limits, bare(ceiling)), :charge, at(5, 0))
  paths = slice.paths(scale.across([0, 1000], 0.0, 100.0), scale.across([0, 1000], 100.0, 0.0))
  expect slice.highest() == 600
  expect paths.limit == "M0.0 50.0L20.0 50.0L40.0 50.0L100.0 50.0"
  expect paths.ceiling == "M0.0 40.0L20.0 60.0M20.0 60.0L40.0 40.0"
  expect paths.over
    == "M10.0 50.0L20.0 50.0L20.0 60.0L10.0 50.0ZM20.0 50.0L30.0 50.0L30.0 50.0L20.0 60.0Z"
  expect paths.untested == "M40.0 100.0L40.0 0.0L100.0 0.0L100.0 100.0Z"
}

test "a slice draws the measured ceiling, and the allowed current with its peak between crossings" {
  limits = limits_of([0, 30], [0, 100], [[0, 0], [0, 0]])
  ceiling = ceiling_of([0, 10, 20, 30], [0, 100], [[0, 0], [100, 100], [100, 100], [0, 0]])
  envelope = Envelope(ceiling, Allowances { temperature: 100 })
  slice = slice_through(limits, envelope, Check(limits, envelope), :temperature, at(0, 0))
  paths = slice.paths(scale.across([0, 300], 0.0, 30.0), scale.across([0, 1000], 0.0, 100.0))
  expect paths.allowed
    == "M0.0 0.0L10.0 0.0M10.0 0.0L15.0 50.0M15.0 50.0L20.0 0.0M20.0 0.0L30.0 0.0"
  expect paths.ceiling.starts_with("M0.0 0.0L10.0 100.0")
}

test "a slice's lines give the allowed current at every reading" (seed: u32, across: u8) {
  (limits, ceiling, allowances) = tiny_case(seed)
  (envelope, spot) = (Envelope(ceiling, allowances), Spot { temperature: 0, charge: across % 12 })
  course = slice_through(limits, envelope, Check(limits, envelope), :temperature, spot).course
  for index in 1..course.size {
    (from, to) = (course[index - 1].spot.temperature, course[index].spot.temperature)
    ends = course[index - 1..=index].filter_map(it => it.allowed.current?.approximate())
    for temperature in from + 1..to {
      allowed = envelope.allowed_at(Spot { ..spot, temperature }).current
      expect (allowed is none) == (ends.size < 2)
      current = allowed?.approximate() else continue
      expect (scale.across([from, to], ends[0], ends[1]).at(temperature) - current).abs() < 0.1
    }
  }
}
