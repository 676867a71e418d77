import ./model { plain_allowed }
import ./tables { at, blank, ceiling_of, tiny_case }

fn amps_at(envelope: Envelope, reading: Spot) -> F64? {
  (try envelope.allowed_at(reading).current).approximate() / 10.0
}

test "the allowed current is the lowest within the error, and peaks between the ceiling's rows" {
  ceiling = ceiling_of([0, 20, 40], [0, 100], [[20, 20], [100, 100], [60, 60]])
  envelope = Envelope(ceiling, Allowances { temperature: 20 })
  expect [0, 10, 20, 21, 40].filter_map(temperature => amps_at(envelope, at(temperature, 50)))
    == [20.0, 52.0, 92.0, 94.0, 60.0]
}

test "both errors and the margin count together, as far as the ceiling's axes go" {
  ceiling = ceiling_of([0, 20], [0, 100], [[40, 20], [120, 60]])
  envelope = Envelope(ceiling, Allowances { temperature: 50, charge: 100, margin: 200 })
  expect [at(10, 50), at(20, 0), at(0, 100)].filter_map(reading => amps_at(envelope, reading))
    == [33.6, 76.0, 16.0]
  expect envelope.allowed_at(at(21, 50)) == Allowed { current: none, is_tested: false }
}

test "the margin rounds each cell down to a tenth" {
  var ceiling = ceiling_of([0, 20], [0, 100], [[0, 9999], [blank, 0]])
  ceiling.set(0, 0, 125)
  expect Envelope(ceiling, Allowances { margin: 100 }).reduced.rows == [[112, 89_991], [none, 0]]
}

test "a reading that may be at an untested spot still has the current of the tested ones" {
  ceiling = ceiling_of([0, 20, 30], [0, 100], [[50, 50], [50, 50], [blank, blank]])
  envelope = Envelope(ceiling, Allowances { temperature: 20 })
  readings = [180, 181, 220, 221].map(temperature => Spot { temperature, charge: 0 })
  expect readings.map(it => envelope.allowed_at(it).is_tested) == [true, false, false, false]
  expect readings.map(it => amps_at(envelope, it)) == [50.0, 50.0, 50.0, none]
}

test "the allowed current is what trying every spot finds" (seed: u32, down: u8, across: u8) {
  (_, ceiling, allowances) = tiny_case(seed)
  reading = Spot { temperature: down % 16, charge: across % 16 }
  found = Envelope(ceiling, allowances).allowed_at(reading)
  (current, is_tested) = plain_allowed(ceiling, allowances, reading)
  expect found.current?.approximate() == current?.approximate() and found.is_tested == is_tested
}
