// Turns a worksheet into the day's forecast: the heights at each hour, and when the lift starts and
// ends, for the expected temperatures and for a slightly cooler day.
import ./bubble { Climb, Estimate, Limit, Reading, Sounding, Thermal }
import ./heating { ground_temperature }
import ./hourly { HourForecast, follows_bubbles, keeps_limits }
import ./soaring { Soaring }
import ./units { Height }
import ./wind
import ./worksheet { Hour, Worksheet, hours_in_day }

// `best` is the usable height at the warmest hour, and `limit` is what holds it down. If it's
// unknown, that's the lower of the ceiling and the wind cap. `climb` is the best of any hour's.
pub data Outlook { soaring: Soaring, best: Estimate, limit: Limit?, climb: Climb }

pub data Forecast {
  sounding: Sounding,
  // Every hour from the first that was entered to the last.
  hours: List<HourForecast>,
  expected: Outlook,
  cooler: Outlook,
  // The last hour, if it's warmer than every earlier one, so that the best may be yet to come.
  still_warming_at: Hour?,
}

// What has to be entered before there's a forecast.
pub table Missing     | message: Str {
  ground              | "Enter the height of the ground, above sea level."
  morning_temperature | "Enter this morning's temperature at the ground."
  dew_point           | "Enter the dew point at the ground."
  reading_aloft       | "Enter a height above the ground, and its temperature."
  expected_warmth     | "Enter the ground temperature that you expect, for one hour or more."
}

pub fn make(sheet: Worksheet) -> Forecast {
  claim never panics
  claim succeeds
    == (has_sounding(sheet) and any entered in sheet.ground_temperatures { entered is not none })

  // **It's made from what was entered,** so the bubble's claims are about this worksheet.
  claim if succeeds {
    is_sounding_of(sheet, result.sounding) and follows_bubbles(sheet, result.sounding, result.hours)
  }

  // **Every hour keeps its limits,** on both days.
  claim if succeeds {
    keeps_limits(sheet, result.sounding.highest(), result.hours) and any level in sheet.levels {
      level.temperature is not none and level.height == result.sounding.highest()
    }
  }

  // **Nobody is sent up into wind that's over the limit.**
  claim if succeeds {
    every row in result.hours {
      is_sheltered(sheet, result.sounding, row.expected.usable)
        and is_sheltered(sheet, result.sounding, row.cooler.usable)
    }
  }

  // A wind that's never over the limit caps nothing, so the bubble's claims leave it out.
  claim if succeeds
      and every level in sheet.levels { wind.speed_of(sheet, level) <= wind.allowed(sheet) } {
    result.sounding.wind_cap is none
  }

  // The best height is one of the hourly ones, so it keeps their limits, and none is higher.
  claim if succeeds {
    any row in result.hours {
      result.expected.best == row.expected.usable and result.cooler.best == row.cooler.usable
    }
  }

  claim if succeeds {
    is_best(result.hours, result.expected.best, result.cooler.best)
  }

  // So is each day's best climb, and there's one just when there's a best height.
  claim if succeeds {
    any row in result.hours { result.expected.climb == row.expected.climb }
      and any row in result.hours { result.cooler.climb == row.cooler.climb }
  }

  claim if succeeds {
    every row in result.hours {
      row.expected.climb.is_at_most(result.expected.climb)
        and row.cooler.climb.is_at_most(result.cooler.climb)
    }
  }

  claim if succeeds {
    (result.expected.climb is :absent) == (result.expected.best is :absent)
      and (result.cooler.climb is :absent) == (result.cooler.best is :absent)
  }

  claim if succeeds {
    result.expected.soaring == soaring.find(sheet, result.sounding, :expected)
      and result.cooler.soaring == soaring.find(sheet, result.sounding, :cooler)
  }

  // **Cooling takes away no day's best height.**
  claim if succeeds {
    every row in result.hours {
      result.sounding.thermal(row.temperature, sheet.ceiling).usable
          .is_at_most(result.expected.best)
        and result.sounding.thermal(row.temperature - 2, sheet.ceiling).usable
          .is_at_most(result.cooler.best)
    }
  }

  // **The limit is that of the warmest hour,** on each day.
  claim if succeeds {
    any row in result.hours {
      names_limit(sheet, result.expected, row.expected)
        and names_limit(sheet, result.cooler, row.cooler)
        and every other in result.hours { other.temperature <= row.temperature }
    }
  }

  // **Nobody is sent home on the morning alone.**
  claim if succeeds {
    every hour in 0..hours_in_day {
      (result.still_warming_at == some(hour)) == heating.ends_warmest_at(sheet, hour)
    }
  }

  // **Nobody is sent home for the wrong reason.**
  claim if succeeds {
    is_fairly_blamed(sheet, result.expected) and is_fairly_blamed(sheet, result.cooler)
  }

  // If the top is blamed, then no bubble goes any higher all day.
  claim if succeeds {
    every row in result.hours {
      (if result.expected.limit is some(:top) { row.expected.top.is_at_most(result.expected.best) })
        and (if result.cooler.limit is some(:top) { row.cooler.top.is_at_most(result.cooler.best) })
    }
  }

  sounding = sounding_of(sheet)
  hours = hourly.rows(sheet, sounding)
  warmest = hours.max_by(row => row.temperature) else fail Missing.expected_warmth

  // No hour was warmer than the warmest, so it keeps its bubble.
  prove not warmest.is_cooling by {
    heating.cooled_since_entered(sheet, warmest.hour * 60)
    prove every hour in 0..hours_in_day {
      if sheet.ground_temperatures[hour] is some(entered) {
        ground_temperature(sheet, hour * 60) == some(entered) and entered <= warmest.temperature
      }
    }
  }

  // Every other hour is a cooler day than the warmest, so it's no higher.
  prove every row in hours {
    sounding.thermal(row.temperature, sheet.ceiling).usable.is_at_most(warmest.expected.usable)
      and sounding.thermal(row.temperature - 2, sheet.ceiling).usable
        .is_at_most(warmest.cooler.usable)
  } by {
    bubble.cooler_is_no_higher(sounding, row.temperature, warmest.temperature, sheet.ceiling)
    bubble.cooler_is_no_higher(
      sounding,
      row.temperature - 2,
      warmest.temperature - 2,
      sheet.ceiling,
    )
  }

  prove every row in hours {
    row.expected.top.is_at_most(warmest.expected.top)
      and row.cooler.top.is_at_most(warmest.cooler.top)
  } by {
    bubble.cooler_top_is_no_higher(sounding, row.temperature, warmest.temperature)
    bubble.cooler_top_is_no_higher(sounding, row.temperature - 2, warmest.temperature - 2)
  }

  expected = Outlook {
    soaring: soaring.find(sheet, sounding, :expected),
    best: warmest.expected.usable,
    limit: day_limit(sounding, warmest.expected, sheet.ceiling),
    climb: best_climb(hours.map(row => row.expected.climb)),
  }

  cooler = Outlook {
    soaring: soaring.find(sheet, sounding, :cooler),
    best: warmest.cooler.usable,
    limit: day_limit(sounding, warmest.cooler, sheet.ceiling),
    climb: best_climb(hours.map(row => row.cooler.climb)),
  }

  // The warmest hour is the one that both days' limits come from.
  prove names_limit(sheet, expected, warmest.expected)
  prove names_limit(sheet, cooler, warmest.cooler)

  Forecast { sounding, hours, expected, cooler, still_warming_at: heating.still_warming_at(sheet) }
}

fn best_climb(climbs: [Climb]) -> Climb {
  claim climbs.is_empty() or climbs.has(result)
  claim every climb in climbs { climb.is_at_most(result) }

  climbs.max_by(climb => climb.rank()) else :absent
}

fn day_limit(sounding: Sounding, best: Thermal, ceiling: Height?) -> Limit? {
  if best.usable is not :unknown { return sounding.limit(best, ceiling) }
  lid = try sounding.lid(ceiling)
  if ceiling == lid { :airspace } else { :wind }
}

spec fn has_sounding(sheet: Worksheet) -> Bool {
  sheet.levels.size >= 2
    and sheet.levels[0].temperature is not none
    and sheet.levels[0].dew_point is not none
    and any index in 1..sheet.levels.size { sheet.levels[index].temperature is not none }
}

// No reading is left out or made up, the dew point is the ground's, and the cap is the wind's.
spec fn is_sounding_of(sheet: Worksheet, sounding: Sounding) -> Bool {
  sheet.levels.first() is some(ground)
    and ground.height == sounding.ground()
    and ground.dew_point == some(sounding.dew_point)
    and sounding.wind_cap == wind.cap(sheet)
    and every level in sheet.levels {
      if level.temperature is some(temperature) {
        sounding.readings.has(Reading { height: level.height, temperature })
      }
    }
    and every reading in sounding.readings {
      any level in sheet.levels {
        level.height == reading.height and level.temperature == some(reading.temperature)
      }
    }
}

// The wind isn't over the limit anywhere up to the usable height, or up to the highest reading if
// that height is unknown.
spec fn is_sheltered(sheet: Worksheet, sounding: Sounding, usable: Estimate) -> Bool {
  every height: Height {
    if Estimate.at(height).is_at_most(usable) and height <= sounding.highest() {
      not wind.is_too_windy(sheet, height.units)
    }
  }
}

spec fn is_best(hours: [HourForecast], expected: Estimate, cooler: Estimate) -> Bool {
  every row in hours {
    row.expected.usable.is_at_most(expected) and row.cooler.usable.is_at_most(cooler)
  }
}

// The limit is the first of the ceiling, the cap, the cloud base and the top that's at the best
// height. If that's unknown, it's the lower of the first two. If there's none, it's the wind just
// when the other three are above the ground.
spec fn names_limit(sheet: Worksheet, day: Outlook, thermal: Thermal) -> Bool {
  (ceiling, cap, ground) = (sheet.ceiling, wind.cap(sheet), sheet.levels[0].height)
  day.best == thermal.usable and match day.best {
    :at(best) => match day.limit {
      some(:airspace) => ceiling == some(best)
      some(:wind) => cap == some(best) and ceiling != some(best)
      some(:cloud) => thermal.cloud_base == day.best and ceiling != some(best) and cap != some(best)
      some(:top) => thermal.top == day.best
        and thermal.cloud_base != day.best
        and ceiling != some(best)
        and cap != some(best)
      none => false
    }
    :unknown => match day.limit {
      some(:airspace) => ceiling is some(low) and (if cap is some(high) { low <= high })
      some(:wind) => cap is some(low) and (if ceiling is some(high) { low < high })
      some(:cloud | :top) => false
      none => ceiling is none and cap is none
    }
    :absent => if thermal.top.is_at_most(:at(ground))
        or thermal.cloud_base == :at(ground)
        or (ceiling is some(height) and height <= ground) {
      day.limit is none
    } else {
      day.limit is some(:wind) and cap == some(ground)
    }
  }
}

// If a day can't be soared, what's blamed is less than 300 m above the ground.
spec fn is_fairly_blamed(sheet: Worksheet, day: Outlook) -> Bool {
  needed = sheet.levels[0].height + 300
  day.soaring is not :impossible or match day.limit {
    some(:airspace) => sheet.ceiling is some(ceiling) and ceiling < needed
    some(:wind) => wind.cap(sheet) is some(cap) and cap < needed
    some(:cloud | :top) => day.best is :at(best) and best < needed
    none => day.best is :absent
  }
}

// A level with no temperature, such as one that only gives a wind, isn't a reading for the bubble.
fn sounding_of(sheet: Worksheet) -> Sounding {
  claim succeeds == has_sounding(sheet)
  claim if succeeds { is_sounding_of(sheet, result) }

  ground = sheet.levels.first() else fail Missing.ground
  if ground.temperature is none { fail Missing.morning_temperature }
  dew_point = ground.dew_point else fail Missing.dew_point
  readings = sheet.levels.filter_map(level => {
    Reading { height: level.height, temperature: try level.temperature }
  })

  if readings.size < 2 { fail Missing.reading_aloft }
  Sounding.new(readings, dew_point, wind.cap(sheet))
}
