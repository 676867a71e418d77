import ./tables { at, blank, ceiling_of, limits_of }

test "the vehicle interpolates in both directions, and holds its edges" {
  limits = limits_of([0, 20], [0, 100], [[10, 30], [50, 150]])
  expect limit_at(limits, at(0, 25)).approximate() == 150.0
  expect limit_at(limits, at(5, 0)).approximate() == 200.0
  expect limit_at(limits, at(5, 25)).approximate() == 300.0
  expect limit_at(limits, at(-40, 25)).approximate() == 150.0
  expect limit_at(limits, at(60, 100)).approximate() == 1500.0
}

test "there's no ceiling outside the tested axes, or next to an untested cell" {
  ceiling = ceiling_of([0, 20, 40], [10, 90], [[10, blank], [30, 20], [50, 40]])
  expect ceiling_at(ceiling, at(10, 10))?.rounded_down() == 200
  expect ceiling_at(ceiling, at(20, 50))?.rounded_down() == 250
  expect ceiling_at(ceiling, each(at(19, 11), at(41, 50), at(-1, 10), at(30, 9), at(30, 91)))
    is none
}

test "the widest and highest tables compare without overflow" {
  widest = Exact { sum: max_current * 9_000_000, weight: 9_000_000 }
  expect widest.exceeds(Exact { sum: widest.sum - 1, weight: 9_000_000 })
  expect not widest.exceeds(widest)
}
