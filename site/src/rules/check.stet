// Compares the limits with the allowed current at every crossing of their points and the
// envelope's. Why that's enough for all the readings between is proved in lemmas/between.stet.
import ./axis { Point, increases, max_points }
import ./envelope { Allowed, Envelope }
import ./grid { Side, Spot }
import ./surface { Exact, Limits, ceiling_at, limit_at }

part lemmas/check

pub type Verdict = passes | untested | overshoots

// What both tables say at one spot, and what's allowed when the vehicle reads that it's there.
pub data Reading { spot: Spot, limit: Exact, ceiling: Exact?, allowed: Allowed }

pub fn reading_at(limits: Limits, envelope: Envelope, spot: Spot) -> Reading {
  claim result.spot == spot and result.allowed == envelope.allowed_at(spot)
  claim result.limit == limit_at(limits, spot)
    and result.ceiling == ceiling_at(envelope.measured, spot)

  Reading {
    spot,
    limit: limit_at(limits, spot),
    ceiling: ceiling_at(envelope.measured, spot),
    allowed: envelope.allowed_at(spot),
  }
}

// A limit may equal the allowed current. A reading that may be at an untested spot doesn't pass,
// even with a limit of zero.
pub fn Reading.verdict(self) -> Verdict {
  allowed = @allowed.current else return :untested
  if @limit.exceeds(allowed) { return :overshoots }
  if @allowed.is_tested { :passes } else { :untested }
}

pub fn Reading.highest(self) -> Int { max(@limit.rounded_up(), @ceiling?.rounded_up() else 0) }

pub fn verdict_at(limits: Limits, envelope: Envelope, spot: Spot) -> Verdict {
  reading_at(limits, envelope, spot).verdict()
}

// Whether any reading whose temperature and charge level are each the map's or the envelope's
// gets this verdict.
pub spec fn any_crossing(limits: Limits, envelope: Envelope, verdict: Verdict) -> Bool {
  any temperature in limits.temperatures.points + envelope.temperatures {
    any charge in limits.charges.points + envelope.charges {
      verdict_at(limits, envelope, Spot { temperature, charge }) == verdict
    }
  }
}

// `readings` has a row for each of `temperatures`, and in that a reading for each of `charges`.
pub type Check {
  pub readonly temperatures: List<Point>,
  pub readonly charges: List<Point>,
  pub readonly readings: List<List<Reading>>,
  pub readonly verdict: Verdict,
}
  claim 2 <= @temperatures.size <= 4 * max_points and increases(@temperatures)
  claim 2 <= @charges.size <= 4 * max_points and increases(@charges)
  claim @readings.size == @temperatures.size
  claim every row in @readings { row.size == @charges.size }
  claim every row, temperature in @temperatures {
    every column, charge in @charges { @readings[row][column].spot == Spot { temperature, charge } }
  }

  // The verdict is the worst of the readings, which is what the marks and the findings are made of.
  claim (@verdict == :overshoots) == any_reading(@readings, :overshoots)
  claim (@verdict == :passes) == every row in @readings {
    every reading in row { reading.verdict() == :passes }
  }

// It has the points of the map and the envelope and no others, and the reading at each crossing.
pub spec fn Check.is_of(self, limits: Limits, envelope: Envelope) -> Bool {
  is_same_set(@temperatures, limits.temperatures.points + envelope.temperatures)
    and is_same_set(@charges, limits.charges.points + envelope.charges)
    and every row, temperature in @temperatures {
      every column, charge in @charges {
        @readings[row][column] == reading_at(limits, envelope, Spot { temperature, charge })
      }
    }
}

pub spec fn Check.has(self, reading: Reading) -> Bool {
  any row in @readings { row.has(reading) }
}

pub spec fn is_same_set(one: [Point], other: [Point]) -> Bool {
  (every point in one { other.has(point) }) and every point in other { one.has(point) }
}

pub fn Check.new(limits: Limits, envelope: Envelope) -> Check {
  claim result.is_of(limits, envelope)
  claim (result.verdict == :overshoots) == any_crossing(limits, envelope, :overshoots)
  claim (result.verdict == :passes)
    == (not any_crossing(limits, envelope, :overshoots)
      and not any_crossing(limits, envelope, :untested))

  temperatures = axis.merged(limits.temperatures, envelope.temperatures)
  charges = axis.merged(limits.charges, envelope.charges)
  readings = temperatures.map(temperature => {
    charges.map(charge => reading_at(limits, envelope, Spot { temperature, charge }))
  })

  proof covers_every_crossing(limits, envelope, temperatures, charges, readings, :overshoots)
  proof covers_every_crossing(limits, envelope, temperatures, charges, readings, :untested)
  Check { temperatures, charges, readings, verdict: worst_of(readings) }
}

fn worst_of(readings: [List<Reading>]) -> Verdict {
  if any_reading(readings, :overshoots) { return :overshoots }
  if any_reading(readings, :untested) { :untested } else { :passes }
}

fn any_reading(readings: [List<Reading>], verdict: Verdict) -> Bool {
  readings.any(row => row.any(reading => reading.verdict() == verdict))
}

// How many crossings get this verdict.
pub fn Check.count(self, verdict: Verdict) -> Int {
  claim (result > 0) == any_reading(@readings, verdict)
  claim (result == @size()) == every row in @readings {
    every reading in row { reading.verdict() == verdict }
  }

  proof count_is_full(@readings, @charges.size, verdict)
  @readings.sum(row => row.count(reading => reading.verdict() == verdict))
}

pub fn Check.size(self) -> Int { @temperatures.size * @charges.size }

pub fn Check.overshoots(self) -> List<Reading> {
  claim every reading in result { reading.verdict() == :overshoots and @has(reading) }
  claim every row in @readings {
    every reading in row { reading.verdict() != :overshoots or result.has(reading) }
  }

  @readings.flat_map(row => row.filter(reading => reading.verdict() == :overshoots))
}

// The corners of the tile that ends at this crossing, clockwise from the top left.
pub fn Check.tile(self, row: Size, column: Size) -> List<Reading> {
  above = @readings[row - 1]
  own = @readings[row]
  [above[column - 1], above[column], own[column], own[column - 1]]
}

// The two far corners of what was checked.
pub fn Check.first_spot(self) -> Spot { @readings[0][0].spot }
pub fn Check.last_spot(self) -> Spot { @readings[@temperatures.size - 1][@charges.size - 1].spot }

pub fn Check.covers(self, spot: Spot) -> Bool {
  claim result
    == (@temperatures[0] <= spot.temperature <= @temperatures[@temperatures.size - 1]
      and @charges[0] <= spot.charge <= @charges[@charges.size - 1])

  Side.all.all(side => @first_spot().on(side) <= spot.on(side) <= @last_spot().on(side))
}

// The highest current in either table.
pub fn Check.highest(self) -> Int {
  @readings.flat_map(row => row.map(reading => reading.highest())).max() else 0
}
