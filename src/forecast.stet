// Turns a worksheet into the day's forecast: the heights at each hour, and when the lift starts and
// ends, for the expected temperatures and for a slightly cooler day.
import ./bubble { Climb, Estimate, Limit, Reading, Sounding, Thermal }
import ./heating { Minute, ground_temperature, has_cooled }
import ./hourly { Drop, HourForecast, cooler_drop, follows_bubbles, keeps_limits, thermal_at }
import ./units { Height, Metres }
import ./wind
import ./worksheet { Hour, Worksheet, hours_in_day }

// How far above the ground the usable height has to be for the day to have started.
pub const working_depth: Metres = 300

// The start and the end are found to the nearest step.
const step_minutes = 15

// Whether the lift is deep enough to use. That's `unknown` if the readings end too low to tell.
pub type Soaring = possible(Window) | impossible | unknown

// The first and the last time that the lift is deep enough. An end is open if it's also the end of
// the temperatures that were entered, so that the lift may go on beyond it.
pub data Window {
  start: Minute,
  end: Minute,
  is_start_open: Bool,
  is_end_open: Bool,
  has_break: Bool,
}

// `best` is the usable height at the warmest hour, and `limit` is what holds it down. If it's
// unknown, that's the lower of the ceiling and the wind cap. `climb` is the best of any hour's.
pub data Outlook { soaring: Soaring, best: Estimate, limit: Limit?, climb: Climb }

pub data Forecast {
  sounding: Sounding,
  // Every hour from the first that was entered to the last.
  hours: List<HourForecast>,
  expected: Outlook,
  cooler: Outlook,
  // The last hour, if it's warmer than every earlier one, so that the best may be yet to come.
  still_warming_at: Hour?,
}

// What has to be entered before there's a forecast.
pub table Missing     | message: Str {
  ground              | "Enter the height of the ground, above sea level."
  morning_temperature | "Enter this morning's temperature at the ground."
  dew_point           | "Enter the dew point at the ground."
  reading_aloft       | "Enter a height above the ground, and its temperature."
  expected_warmth     | "Enter the ground temperature that you expect, for one hour or more."
}

pub fn make(sheet: Worksheet) -> Forecast {
  claim never panics
  claim succeeds
    == (has_sounding(sheet) and any entered in sheet.ground_temperatures { entered is not none })

  // **It's made from what was entered,** so the bubble's claims are about this worksheet.
  claim if succeeds {
    is_sounding_of(sheet, result.sounding) and follows_bubbles(sheet, result.sounding, result.hours)
  }

  // **Every hour keeps its limits,** on both days.
  claim if succeeds {
    keeps_limits(sheet, result.sounding.highest(), result.hours) and any level in sheet.levels {
      level.temperature is not none and level.height == result.sounding.highest()
    }
  }

  // **Nobody is sent up into wind that's over the limit.**
  claim if succeeds {
    every row in result.hours {
      is_sheltered(sheet, result.sounding, row.expected.usable)
        and is_sheltered(sheet, result.sounding, row.cooler.usable)
    }
  }

  // A wind that's never over the limit caps nothing, so the bubble's claims leave it out.
  claim if succeeds
      and every level in sheet.levels { wind.speed_of(sheet, level) <= wind.allowed(sheet) } {
    result.sounding.wind_cap is none
  }

  // The best height is one of the hourly ones, so it keeps their limits, and none is higher.
  claim if succeeds {
    any row in result.hours {
      result.expected.best == row.expected.usable and result.cooler.best == row.cooler.usable
    }
  }

  claim if succeeds {
    is_best(result.hours, result.expected.best, result.cooler.best)
  }

  // So is each day's best climb, and there's one just when there's a best height.
  claim if succeeds {
    any row in result.hours { result.expected.climb == row.expected.climb }
      and any row in result.hours { result.cooler.climb == row.cooler.climb }
  }

  claim if succeeds {
    every row in result.hours {
      row.expected.climb.is_at_most(result.expected.climb)
        and row.cooler.climb.is_at_most(result.cooler.climb)
    }
  }

  claim if succeeds {
    (result.expected.climb is :absent) == (result.expected.best is :absent)
      and (result.cooler.climb is :absent) == (result.cooler.best is :absent)
  }

  // **The start and the end** are the first and the last quarter hour with 300 m of usable height.
  claim if succeeds {
    sums_up(sheet, result.sounding, 0, result.expected.soaring)
      and sums_up(sheet, result.sounding, 2, result.cooler.soaring)
  }

  // Nobody is told to fly under airspace or wind that leaves less than that, or on readings that
  // end lower.
  claim if succeeds
      and (result.expected.soaring is :possible(_) or result.cooler.soaring is :possible(_)) {
    result.sounding.highest() >= sheet.levels[0].height + 300
      and (if sheet.ceiling is some(ceiling) { ceiling >= sheet.levels[0].height + 300 })
      and (if wind.cap(sheet) is some(cap) { cap >= sheet.levels[0].height + 300 })
  }

  // **Cooling takes away no day's start, nor its best height.**
  claim if succeeds {
    starts_on_time(sheet, result.sounding, 0, result.expected.soaring)
      and starts_on_time(sheet, result.sounding, 2, result.cooler.soaring)
  }

  claim if succeeds {
    every row in result.hours {
      result.sounding.thermal(row.temperature, sheet.ceiling).usable
          .is_at_most(result.expected.best)
        and result.sounding.thermal(row.temperature - 2, sheet.ceiling).usable
          .is_at_most(result.cooler.best)
    }
  }

  // **No flight is planned on dead air.** Any cooling within the day's times is marked as a gap.
  claim if succeeds {
    avoids_cooling(sheet, result.expected.soaring) and avoids_cooling(sheet, result.cooler.soaring)
  }

  // **The limit is that of the warmest hour,** on each day.
  claim if succeeds {
    any row in result.hours {
      names_limit(sheet, result.expected, row.expected)
        and names_limit(sheet, result.cooler, row.cooler)
        and every other in result.hours { other.temperature <= row.temperature }
    }
  }

  // **Nobody is sent home on the morning alone.**
  claim if succeeds {
    every hour in 0..hours_in_day {
      (result.still_warming_at == some(hour)) == heating.ends_warmest_at(sheet, hour)
    }
  }

  // **Nobody is sent home for the wrong reason.**
  claim if succeeds {
    is_fairly_blamed(sheet, result.expected) and is_fairly_blamed(sheet, result.cooler)
  }

  // If the top is blamed, then no bubble goes any higher all day.
  claim if succeeds {
    every row in result.hours {
      (if result.expected.limit is some(:top) { row.expected.top.is_at_most(result.expected.best) })
        and (if result.cooler.limit is some(:top) { row.cooler.top.is_at_most(result.cooler.best) })
    }
  }

  sounding = sounding_of(sheet)
  hours = hourly.rows(sheet, sounding)
  warmest = hours.max_by(row => row.temperature) else fail Missing.expected_warmth

  // No hour was warmer than the warmest, so it keeps its bubble.
  prove not warmest.is_cooling by {
    heating.cooled_since_entered(sheet, warmest.hour * 60)
    prove every hour in 0..hours_in_day {
      if sheet.ground_temperatures[hour] is some(entered) {
        ground_temperature(sheet, hour * 60) == some(entered) and entered <= warmest.temperature
      }
    }
  }

  // Every other hour is a cooler day than the warmest, so it's no higher.
  prove every row in hours {
    sounding.thermal(row.temperature, sheet.ceiling).usable.is_at_most(warmest.expected.usable)
      and sounding.thermal(row.temperature - 2, sheet.ceiling).usable
        .is_at_most(warmest.cooler.usable)
  } by {
    bubble.cooler_is_no_higher(sounding, row.temperature, warmest.temperature, sheet.ceiling)
    bubble.cooler_is_no_higher(
      sounding,
      row.temperature - 2,
      warmest.temperature - 2,
      sheet.ceiling,
    )
  }

  prove every row in hours {
    row.expected.top.is_at_most(warmest.expected.top)
      and row.cooler.top.is_at_most(warmest.cooler.top)
  } by {
    bubble.cooler_top_is_no_higher(sounding, row.temperature, warmest.temperature)
    bubble.cooler_top_is_no_higher(sounding, row.temperature - 2, warmest.temperature - 2)
  }

  expected = Outlook {
    soaring: soaring(sheet, sounding, 0),
    best: warmest.expected.usable,
    limit: day_limit(sounding, warmest.expected, sheet.ceiling),
    climb: best_climb(hours.map(row => row.expected.climb)),
  }

  cooler = Outlook {
    soaring: soaring(sheet, sounding, cooler_drop),
    best: warmest.cooler.usable,
    limit: day_limit(sounding, warmest.cooler, sheet.ceiling),
    climb: best_climb(hours.map(row => row.cooler.climb)),
  }

  // The warmest hour is the one that both days' limits come from.
  prove names_limit(sheet, expected, warmest.expected)
  prove names_limit(sheet, cooler, warmest.cooler)

  // Cooling only follows a warmer hour, so it can't delay the expected day's start.
  proof start_is_kept(sheet, sounding, 0, expected.soaring)

  // The same goes for the cooler day.
  proof start_is_kept(sheet, sounding, 2, cooler.soaring)
  Forecast { sounding, hours, expected, cooler, still_warming_at: heating.still_warming_at(sheet) }
}

fn best_climb(climbs: [Climb]) -> Climb {
  claim climbs.is_empty() or climbs.has(result)
  claim every climb in climbs { climb.is_at_most(result) }

  climbs.max_by(climb => climb.rank()) else :absent
}

fn day_limit(sounding: Sounding, best: Thermal, ceiling: Height?) -> Limit? {
  if best.usable is not :unknown { return sounding.limit(best, ceiling) }
  lid = try sounding.lid(ceiling)
  if ceiling == lid { :airspace } else { :wind }
}

spec fn has_sounding(sheet: Worksheet) -> Bool {
  sheet.levels.size >= 2
    and sheet.levels[0].temperature is not none
    and sheet.levels[0].dew_point is not none
    and any index in 1..sheet.levels.size { sheet.levels[index].temperature is not none }
}

// No reading is left out or made up, the dew point is the ground's, and the cap is the wind's.
spec fn is_sounding_of(sheet: Worksheet, sounding: Sounding) -> Bool {
  sheet.levels.first() is some(ground)
    and ground.height == sounding.ground()
    and ground.dew_point == some(sounding.dew_point)
    and sounding.wind_cap == wind.cap(sheet)
    and every level in sheet.levels {
      if level.temperature is some(temperature) {
        sounding.readings.has(Reading { height: level.height, temperature })
      }
    }
    and every reading in sounding.readings {
      any level in sheet.levels {
        level.height == reading.height and level.temperature == some(reading.temperature)
      }
    }
}

// The wind isn't over the limit anywhere up to the usable height, or up to the highest reading if
// that height is unknown.
spec fn is_sheltered(sheet: Worksheet, sounding: Sounding, usable: Estimate) -> Bool {
  every height: Height {
    if Estimate.at(height).is_at_most(usable) and height <= sounding.highest() {
      not wind.is_too_windy(sheet, height.units)
    }
  }
}

spec fn is_best(hours: [HourForecast], expected: Estimate, cooler: Estimate) -> Bool {
  every row in hours {
    row.expected.usable.is_at_most(expected) and row.cooler.usable.is_at_most(cooler)
  }
}

// Whether there's 300 m of usable height above the ground.
spec type Lift = enough | too_little | in_doubt

spec fn lift_at(sheet: Worksheet, sounding: Sounding, cooler_by: Drop, minute: Minute) -> Lift {
  if has_cooled(sheet, minute) {
    :too_little
  } else {
    bubble_lift(sheet, sounding, cooler_by, minute)
  }
}

// The same, if a bubble rose whether or not the ground had cooled.
spec fn bubble_lift(sheet: Worksheet, sounding: Sounding, cooler_by: Drop, minute: Minute) -> Lift {
  temperature = ground_temperature(sheet, minute) else return :too_little
  needed = sounding.ground() + 300
  match sounding.thermal(temperature - cooler_by, sheet.ceiling).usable {
    :at(height) if height >= needed => :enough
    :absent | :at(_) => :too_little
    // An unknown height is somewhere between the highest reading and the ceiling or the cap.
    :unknown if sounding.highest() >= needed => :enough
    :unknown if sheet.ceiling is some(ceiling) and ceiling < needed => :too_little
    :unknown if sounding.wind_cap is some(cap) and cap < needed => :too_little
    :unknown => :in_doubt
  }
}

spec fn sums_up(sheet: Worksheet, sounding: Sounding, cooler_by: Drop, day: Soaring) -> Bool {
  match day {
    :unknown => any minute in 0..24 * 60 by 15 {
      lift_at(sheet, sounding, cooler_by, minute) is :in_doubt
    }
    :impossible => every minute in 0..24 * 60 by 15 {
      lift_at(sheet, sounding, cooler_by, minute) is :too_little
    }
    :possible(window) => window.start % 15 == 0
      and window.end % 15 == 0
      and lift_at(sheet, sounding, cooler_by, window.start) is :enough
      and lift_at(sheet, sounding, cooler_by, window.end) is :enough
      and every minute in 0..24 * 60 by 15 {
        window.start <= minute <= window.end
          or lift_at(sheet, sounding, cooler_by, minute) is :too_little
      }
      and window.has_break == any minute in 0..24 * 60 by 15 {
        window.start < minute < window.end
          and lift_at(sheet, sounding, cooler_by, minute) is not :enough
      }
      and window.is_start_open
        == every minute in 0..window.start by 15 { ground_temperature(sheet, minute) is none }
      and window.is_end_open == every minute in 0..24 * 60 by 15 {
        minute <= window.end or ground_temperature(sheet, minute) is none
      }
  }
}

// No bubble would have been deep enough before the start, even if cooling were left out.
spec fn starts_on_time(
  sheet: Worksheet,
  sounding: Sounding,
  cooler_by: Drop,
  day: Soaring,
) -> Bool {
  day is :unknown or every minute in 0..24 * 60 by 15 {
    (day is :possible(window) and window.start <= minute)
      or bubble_lift(sheet, sounding, cooler_by, minute) is :too_little
  }
}

spec fn avoids_cooling(sheet: Worksheet, day: Soaring) -> Bool {
  if day is :possible(window) {
    not has_cooled(sheet, window.start)
      and not has_cooled(sheet, window.end)
      and (window.has_break or every minute in 0..24 * 60 by 15 {
        not (window.start <= minute <= window.end and has_cooled(sheet, minute))
      })
  }
}

// The limit is the first of the ceiling, the cap, the cloud base and the top that's at the best
// height. If that's unknown, it's the lower of the first two. If there's none, it's the wind just
// when the other three are above the ground.
spec fn names_limit(sheet: Worksheet, day: Outlook, thermal: Thermal) -> Bool {
  (ceiling, cap, ground) = (sheet.ceiling, wind.cap(sheet), sheet.levels[0].height)
  day.best == thermal.usable and match day.best {
    :at(best) => match day.limit {
      some(:airspace) => ceiling == some(best)
      some(:wind) => cap == some(best) and ceiling != some(best)
      some(:cloud) => thermal.cloud_base == day.best and ceiling != some(best) and cap != some(best)
      some(:top) => thermal.top == day.best
        and thermal.cloud_base != day.best
        and ceiling != some(best)
        and cap != some(best)
      none => false
    }
    :unknown => match day.limit {
      some(:airspace) => ceiling is some(low) and (if cap is some(high) { low <= high })
      some(:wind) => cap is some(low) and (if ceiling is some(high) { low < high })
      some(:cloud | :top) => false
      none => ceiling is none and cap is none
    }
    :absent => if thermal.top.is_at_most(:at(ground))
        or thermal.cloud_base == :at(ground)
        or (ceiling is some(height) and height <= ground) {
      day.limit is none
    } else {
      day.limit is some(:wind) and cap == some(ground)
    }
  }
}

// If a day can't be soared, what's blamed is less than 300 m above the ground.
spec fn is_fairly_blamed(sheet: Worksheet, day: Outlook) -> Bool {
  needed = sheet.levels[0].height + 300
  day.soaring is not :impossible or match day.limit {
    some(:airspace) => sheet.ceiling is some(ceiling) and ceiling < needed
    some(:wind) => wind.cap(sheet) is some(cap) and cap < needed
    some(:cloud | :top) => day.best is :at(best) and best < needed
    none => day.best is :absent
  }
}

// A level with no temperature, such as one that only gives a wind, isn't a reading for the bubble.
fn sounding_of(sheet: Worksheet) -> Sounding {
  claim succeeds == has_sounding(sheet)
  claim if succeeds { is_sounding_of(sheet, result) }

  ground = sheet.levels.first() else fail Missing.ground
  if ground.temperature is none { fail Missing.morning_temperature }
  dew_point = ground.dew_point else fail Missing.dew_point
  readings = sheet.levels.filter_map(level => {
    Reading { height: level.height, temperature: try level.temperature }
  })

  if readings.size < 2 { fail Missing.reading_aloft }
  Sounding.new(readings, dew_point, wind.cap(sheet))
}

fn soaring(sheet: Worksheet, sounding: Sounding, cooler_by: Drop) -> Soaring {
  claim sums_up(sheet, sounding, cooler_by, result)

  needed = sounding.ground() + working_depth
  var steps = List<(Minute, Bool)>()
  for minute in 0..hours_in_day * 60 by step_minutes {
    invariant every step in steps {
      step.0 < minute
        and step.0 % 15 == 0
        and ground_temperature(sheet, step.0) is not none
        and lift_at(sheet, sounding, cooler_by, step.0)
          == if step.1 { :enough } else { :too_little }
    }

    invariant every j in 0..steps.size {
      every i in 0..j { steps[i].0 < steps[j].0 }
    }

    invariant every past in 0..minute by 15 {
      ground_temperature(sheet, past) is none or any step in steps { step.0 == past }
    }

    if ground_temperature(sheet, minute) is none { continue }
    is_soarable = match thermal_at(sheet, sounding, cooler_by, minute).usable {
      :absent => false
      :at(height) => height >= needed
      :unknown if sounding.highest() >= needed => true
      :unknown if sounding.lid(sheet.ceiling) is some(lid) and lid < needed => false
      :unknown => return :unknown
    }

    steps.push((minute, is_soarable))
  }

  first = steps.find_where(step => step.1) else return :impossible
  last = steps.find_last_where(step => step.1) else panic("there's a first, so there's a last")
  :possible(Window {
    start: steps[first].0,
    end: steps[last].0,
    is_start_open: first == 0,
    is_end_open: last == steps.size - 1,
    has_break: steps[first..last].any(step => not step.1),
  })
}

proof fn start_is_kept(sheet: Worksheet, sounding: Sounding, cooler_by: Drop, day: Soaring) {
  require sums_up(sheet, sounding, cooler_by, day)
  claim starts_on_time(sheet, sounding, cooler_by, day)

  prove every minute in 0..24 * 60 by 15 {
    bubble_lift(sheet, sounding, cooler_by, minute) is :too_little
      or any past in 0..minute + 1 by 15 {
        lift_at(sheet, sounding, cooler_by, past) is not :too_little
      }
  } by {
    lift_came_first(sheet, sounding, cooler_by, minute)
  }
}

// If cooling stops a good bubble, then an earlier hour was warmer, and had one at least as good.
proof fn lift_came_first(sheet: Worksheet, sounding: Sounding, cooler_by: Drop, minute: Minute) {
  require minute % 15 == 0
  claim bubble_lift(sheet, sounding, cooler_by, minute) is :too_little
    or any past in 0..minute + 1 by 15 {
      lift_at(sheet, sounding, cooler_by, past) is not :too_little
    }

  decreases minute

  heating.cooled_since_entered(sheet, minute)
  if has_cooled(sheet, minute) and ground_temperature(sheet, minute) is some(now) {
    spec hour = sheet.ground_temperatures.find_where(
      entered => entered is some(before) and before > now
    ) else 0
    if ground_temperature(sheet, hour * 60) is some(before) {
      bubble.cooler_is_no_higher(sounding, now - cooler_by, before - cooler_by, sheet.ceiling)
      lift_came_first(sheet, sounding, cooler_by, hour * 60)
    }
  }
}
