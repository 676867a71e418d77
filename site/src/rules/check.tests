import ./allowances { Allowances }
import ./model { plain_verdict }
import ./surface { Cell }
import ./tables {
  at, bare, blank, ceiling_of, limits_of, random_ceiling, random_limits, tiny_case, tiny_end,
}

test "an overshoot is found where one table's row crosses the other's column" {
  // The limits have a ridge along 10 °C, and the ceiling has a valley along 50 %. Every cell of
  // either table passes.
  limits = limits_of([0, 10, 20], [0, 100], [[10, 10], [50, 50], [10, 10]])
  ceiling = ceiling_of([0, 20], [0, 50, 100], [[60, 40, 60], [60, 40, 60]])
  check = Check(limits, bare(ceiling))
  expect check.verdict == :overshoots
  expect (check.size(), check.count(:overshoots), check.count(:passes)) == (9, 1, 8)
  expect verdict_at(limits, bare(ceiling), at(10, 50)) == :overshoots
}

test "a limit may equal the ceiling, but not pass it by the smallest fraction" {
  ceiling = ceiling_of([0, 1, 100], [0, 100], [[10, 10], [10, 10], [99, 99]])
  var limits = limits_of([0, 100], [0, 100], [[10, 10], [10, 10]])
  expect Check(limits, bare(ceiling)).verdict == :passes
  limits.set(1, 1, Cell { current: 101 })
  expect Check(limits, bare(ceiling)).count(:overshoots) == 1
}

test "an untested region doesn't pass, even at zero amps" {
  limits = limits_of([0, 20], [0, 100], [[0, 0], [0, 0]])
  with_hole = ceiling_of([0, 10, 20], [0, 100], [[9, 9], [9, blank], [9, 9]])
  too_narrow = ceiling_of([0, 19], [0, 100], [[9, 9], [9, 9]])
  expect Check(limits, bare(with_hole)).verdict == :untested
  expect Check(limits, bare(too_narrow)).verdict == :untested
}

test "past the map's edge, the current that's held there is checked" {
  limits = limits_of([0, 20], [0, 100], [[30, 30], [30, 30]])
  ceiling = ceiling_of([-20, 0, 20], [0, 100], [[5, 5], [30, 30], [30, 30]])
  expect Check(limits, bare(ceiling)).count(:overshoots) == 2
}

test "an overshoot is reported ahead of an untested region" {
  limits = limits_of([0, 20], [0, 100], [[10, 0], [0, 0]])
  expect Check(limits, bare(ceiling_of([0, 20], [0, 100], [[9, 9], [9, blank]]))).verdict
    == :overshoots
}

test "the counts take in each crossing once" (seed: u32, verdict: Verdict) {
  (limits, ceiling) = (random_limits(seed), random_ceiling(seed))
  var verdicts = List<Verdict>()
  for temperature in Set.of(limits.temperatures.points + ceiling.temperatures.points) {
    for charge in Set.of(limits.charges.points + ceiling.charges.points) {
      verdicts.push(verdict_at(limits, bare(ceiling), Spot { temperature, charge }))
    }
  }

  check = Check(limits, bare(ceiling))
  expect check.size() == verdicts.size
  expect check.count(verdict) == verdicts.count(it => it == verdict)
  expect check.overshoots().size == verdicts.count(it => it == :overshoots)
}

test "an overshoot is found where the error just reaches a dip, on neither table's axis" {
  limits = limits_of([0, 20], [0, 100], [[48, 48], [30, 30]])
  ceiling = ceiling_of([0, 10, 20], [0, 100], [[100, 100], [40, 40], [100, 100]])
  expect Check(limits, Envelope(ceiling, Allowances { temperature: 10 })).verdict == :passes
  over = Check(limits, Envelope(ceiling, Allowances { temperature: 20 })).overshoots()
  expect over.map(reading => reading.spot) == [at(8, 0), at(8, 100)]
}

test "the verdict is the worst that trying every spot of every reading finds" (seed: u32) {
  (limits, ceiling, allowances) = tiny_case(seed)
  envelope = Envelope(ceiling, allowances)
  check = Check(limits, envelope)
  var worst = Verdict.passes
  for temperature in 0..=tiny_end {
    for charge in 0..=tiny_end {
      reading = Spot { temperature, charge }
      if not check.covers(reading) { continue }
      verdict = plain_verdict(limits, ceiling, allowances, reading)
      expect verdict_at(limits, envelope, reading) == verdict
      if Int(verdict) > Int(worst) { worst = verdict }
    }
  }

  expect check.verdict == worst
}
