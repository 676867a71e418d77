// Maps tenths onto a drawing's coordinates, and back.

pub data Scale { from: Int, to: Int, start: F64, end: F64 } where from < to

// Runs from the first of some increasing points to the last.
pub fn across(points: [Int], start: F64, end: F64) -> Scale {
  Scale { from: points[0], to: points[points.size - 1], start, end }
}

pub fn Scale.place(self, value: F64) -> F64 {
  @start + (@end - @start) * (value - F64(@from)) / F64(@to - @from)
}

pub fn Scale.at(self, value: Int) -> F64 { @place(F64(value)) }

// How many tenths fit in a length of the drawing, and at least one.
pub fn Scale.tenths_in(self, length: F64) -> Int {
  (length * F64(@to - @from) / (@end - @start).abs()).to_int_clamped(1, @to - @from)
}

// The nearest whole degree or percent that's on the scale.
pub fn Scale.value_at(self, place: F64) -> Int {
  value = F64(@from) + F64(@to - @from) * (place - @start) / (@end - @start)
  ((value / 10.0).round() * 10.0).to_int_clamped(@from, @to)
}

// The points that have room for a label. The last always does.
pub fn Scale.labeled(self, points: [Int], gap: F64) -> List<Int> {
  var kept = List<Int>()
  for _, point in reverse points {
    if kept.last() is some(next) and (@at(next) - @at(point)).abs() < gap { continue }
    kept.push(point)
  }

  kept.reversed()
}

// Round numbers from zero that reach `highest` in at most four steps.
pub fn ticks_up_to(highest: Int) -> List<Int> {
  var power = 1
  loop {
    if [power, 2 * power, 5 * power].first_where(step => 4 * step >= highest) is some(step) {
      return List.filled_by(max(highest.ceil_div(step), 1) + 1, index => index * step)
    }

    power *= 10
  }
}

// A path's commands for a line through the points.
pub fn line(points: [(F64, F64)]) -> Text {
  "M" + points.map(((x, y)) => "{x.to_fixed(1)} {y.to_fixed(1)}").join("L")
}

pub fn polygon(points: [(F64, F64)]) -> Text {
  if points.size < 3 { "" } else { "{line(points)}Z" }
}

test "a place reads back as a whole unit on the scale" {
  scale = across([-205, 0, 795], 50.0, 150.0)
  expect scale.at(295) == 100.0
  expect [scale.value_at(0.0), scale.value_at(100.2), scale.value_at(999.0)] == [-205, 300, 795]
  expect scale.labeled([-205, 0, 20, 795], 5.0) == [-205, 20, 795]
}

expect ticks_up_to(2900) == [0, 1000, 2000, 3000] and ticks_up_to(0) == [0, 1]
