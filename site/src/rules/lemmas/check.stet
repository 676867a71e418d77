// Shows that the merged axes give a reading for every crossing, and for nothing else.
part of check

proof fn covers_every_crossing(
  limits: Limits,
  envelope: Envelope,
  temperatures: [Point],
  charges: [Point],
  readings: [List<Reading>],
  verdict: Verdict,
) {
  spec all_temperatures = limits.temperatures.points + envelope.temperatures
  spec all_charges = limits.charges.points + envelope.charges

  require is_same_set(temperatures, all_temperatures) and is_same_set(charges, all_charges)
  require readings.size == temperatures.size and every row in readings { row.size == charges.size }
  require every row, temperature in temperatures {
    every column, charge in charges {
      readings[row][column].verdict() == verdict_at(limits, envelope, Spot { temperature, charge })
    }
  }

  claim any_reading(readings, verdict) == any_crossing(limits, envelope, verdict)

  // Each crossing has a reading.
  prove every temperature in all_temperatures {
    every charge in all_charges {
      if verdict_at(limits, envelope, Spot { temperature, charge }) == verdict {
        any_reading(readings, verdict)
      }
    }
  }

  // Each reading is of a crossing.
  prove every row, temperature in temperatures {
    every column, charge in charges {
      if readings[row][column].verdict() == verdict { any_crossing(limits, envelope, verdict) }
    }
  } by {
    if all_temperatures.find(temperature) is some(down)
        and all_charges.find(charge) is some(across) {
      prove verdict_at(limits, envelope, Spot {
        temperature: all_temperatures[down],
        charge: all_charges[across],
      }) == verdict
    }
  }
}

// A count reaches the number of crossings only if it takes in every one of them.
proof fn count_is_full(readings: [List<Reading>], width: Size, verdict: Verdict) {
  spec total = readings.sum(row => row.count(reading => reading.verdict() == verdict))

  require every row in readings { row.size == width }

  claim total <= readings.size * width
  claim if total == readings.size * width {
    every row in readings {
      every reading in row { reading.verdict() == verdict }
    }
  }

  if readings.size > 0 { count_is_full(readings[..readings.size - 1], width, verdict) }
}
