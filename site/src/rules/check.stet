// Compares the limits with the ceiling at every crossing of both tables' axis points. Why that's
// enough for all the spots between the crossings is proved in between.stet.
import ./axis { Point, increases, max_points }
import ./grid { Side, Spot }
import ./surface { Ceiling, Exact, Limits, ceiling_at, limit_at }

part lemmas/check

pub type Verdict = passes | untested | overshoots

// What both tables say at one spot.
pub data Reading { spot: Spot, limit: Exact, ceiling: Exact? }

pub fn reading_at(limits: Limits, ceiling: Ceiling, spot: Spot) -> Reading {
  claim result.spot == spot
  claim result.limit == limit_at(limits, spot) and result.ceiling == ceiling_at(ceiling, spot)

  Reading { spot, limit: limit_at(limits, spot), ceiling: ceiling_at(ceiling, spot) }
}

// A limit may equal the ceiling. An untested spot doesn't pass, even with a limit of zero.
pub fn Reading.verdict(self) -> Verdict {
  ceiling = @ceiling else return :untested
  if @limit.exceeds(ceiling) { :overshoots } else { :passes }
}

pub fn Reading.highest(self) -> Int { max(@limit.rounded_up(), @ceiling?.rounded_up() else 0) }

pub fn verdict_at(limits: Limits, ceiling: Ceiling, spot: Spot) -> Verdict {
  claim (result == :untested)
    == (surface.is_outside(ceiling, spot) or surface.is_beside_untested(ceiling, spot))

  reading_at(limits, ceiling, spot).verdict()
}

// Whether any spot with a temperature from either table, and a charge level from either table,
// gets this verdict.
pub spec fn any_crossing(limits: Limits, ceiling: Ceiling, verdict: Verdict) -> Bool {
  any temperature in limits.temperatures.points + ceiling.temperatures.points {
    any charge in limits.charges.points + ceiling.charges.points {
      verdict_at(limits, ceiling, Spot { temperature, charge }) == verdict
    }
  }
}

// `readings` has a row for each of `temperatures`, and in that a reading for each of `charges`.
pub type Check {
  pub readonly temperatures: List<Point>,
  pub readonly charges: List<Point>,
  pub readonly readings: List<List<Reading>>,
  pub readonly verdict: Verdict,
}
  claim 2 <= @temperatures.size <= 2 * max_points and increases(@temperatures)
  claim 2 <= @charges.size <= 2 * max_points and increases(@charges)
  claim @readings.size == @temperatures.size
  claim every row in @readings { row.size == @charges.size }
  claim every row, temperature in @temperatures {
    every column, charge in @charges { @readings[row][column].spot == Spot { temperature, charge } }
  }

  // The verdict is the worst of the readings, which is what the marks and the findings are made of.
  claim (@verdict == :overshoots) == any_reading(@readings, :overshoots)
  claim (@verdict == :passes) == every row in @readings {
    every reading in row { reading.verdict() == :passes }
  }

// It has the points of both tables and no others, and what both tables say at each crossing.
pub spec fn Check.is_of(self, limits: Limits, ceiling: Ceiling) -> Bool {
  is_same_set(@temperatures, limits.temperatures.points + ceiling.temperatures.points)
    and is_same_set(@charges, limits.charges.points + ceiling.charges.points)
    and every row, temperature in @temperatures {
      every column, charge in @charges {
        @readings[row][column] == reading_at(limits, ceiling, Spot { temperature, charge })
      }
    }
}

pub spec fn Check.has(self, reading: Reading) -> Bool {
  any row in @readings { row.has(reading) }
}

pub spec fn is_same_set(one: [Point], other: [Point]) -> Bool {
  (every point in one { other.has(point) }) and every point in other { one.has(point) }
}

pub fn Check.new(limits: Limits, ceiling: Ceiling) -> Check {
  claim result.is_of(limits, ceiling)
  claim (result.verdict == :overshoots) == any_crossing(limits, ceiling, :overshoots)
  claim (result.verdict == :passes)
    == (not any_crossing(limits, ceiling, :overshoots)
      and not any_crossing(limits, ceiling, :untested))

  temperatures = axis.merged(limits.temperatures, ceiling.temperatures)
  charges = axis.merged(limits.charges, ceiling.charges)
  readings = temperatures.map(temperature => {
    charges.map(charge => reading_at(limits, ceiling, Spot { temperature, charge }))
  })

  proof covers_every_crossing(limits, ceiling, temperatures, charges, readings, :overshoots)
  proof covers_every_crossing(limits, ceiling, temperatures, charges, readings, :untested)
  Check { temperatures, charges, readings, verdict: worst_of(readings) }
}

fn worst_of(readings: [List<Reading>]) -> Verdict {
  if any_reading(readings, :overshoots) { return :overshoots }
  if any_reading(readings, :untested) { :untested } else { :passes }
}

fn any_reading(readings: [List<Reading>], verdict: Verdict) -> Bool {
  readings.any(row => row.any(reading => reading.verdict() == verdict))
}

// How many crossings get this verdict.
pub fn Check.count(self, verdict: Verdict) -> Int {
  claim (result > 0) == any_reading(@readings, verdict)
  claim (result == @size()) == every row in @readings {
    every reading in row { reading.verdict() == verdict }
  }

  proof count_is_full(@readings, @charges.size, verdict)
  @readings.sum(row => row.count(reading => reading.verdict() == verdict))
}

pub fn Check.size(self) -> Int { @temperatures.size * @charges.size }

pub fn Check.overshoots(self) -> List<Reading> {
  claim every reading in result { reading.verdict() == :overshoots and @has(reading) }
  claim every row in @readings {
    every reading in row { reading.verdict() != :overshoots or result.has(reading) }
  }

  @readings.flat_map(row => row.filter(reading => reading.verdict() == :overshoots))
}

// The corners of the tile that ends at this crossing, clockwise from the top left.
pub fn Check.tile(self, row: Size, column: Size) -> List<Reading> {
  above = @readings[row - 1]
  own = @readings[row]
  [above[column - 1], above[column], own[column], own[column - 1]]
}

// The two far corners of what was checked.
pub fn Check.first_spot(self) -> Spot { @readings[0][0].spot }
pub fn Check.last_spot(self) -> Spot { @readings[@temperatures.size - 1][@charges.size - 1].spot }

pub fn Check.covers(self, spot: Spot) -> Bool {
  claim result
    == (@temperatures[0] <= spot.temperature <= @temperatures[@temperatures.size - 1]
      and @charges[0] <= spot.charge <= @charges[@charges.size - 1])

  Side.all.all(side => @first_spot().on(side) <= spot.on(side) <= @last_spot().on(side))
}

// The highest current in either table.
pub fn Check.highest(self) -> Int {
  @readings.flat_map(row => row.map(reading => reading.highest())).max() else 0
}
