// Sums up the expected or the cooler day: when it can be soared, its best, and what holds it down.
import ./bubble { Climb, Estimate, Limit, Sounding, Thermal }
import ./heating { ground_temperature }
import ./hourly { DayKind, HourForecast, follows_bubbles, keeps_limits }
import ./soaring { Soaring }
import ./units { Height }
import ./wind
import ./worksheet { Hour, Worksheet, hours_in_day }

pub data Outlook {
  soaring: Soaring,
  // The usable height at the warmest hour.
  best: Estimate,
  // What holds that height down. If it's unknown, that's the lower of the ceiling and the wind cap.
  limit: Limit?,
  // The best of any hour's.
  climb: Climb,
  // The last hour, if it's warmer than every earlier one, so that the best may be yet to come.
  still_warming_at: Hour? = none,
}

// `hours` are the worksheet's rows, as `hourly.rows` gives them.
pub fn of(sheet: Worksheet, sounding: Sounding, hours: [HourForecast], day: DayKind) -> Outlook {
  proved require sheet.levels.first()?.height == sounding.ground()
  proved require sounding.wind_cap == wind.cap(sheet)
  proved require not hours.is_empty() and follows_bubbles(sheet, sounding, hours)
  proved require keeps_limits(sheet, sounding.highest(), hours)

  claim result.soaring == soaring.find(sheet, sounding, day)

  // **The best height and its limit are those of the warmest hour.**
  claim any row in hours {
    names_limit(sheet, result, row.thermal(day))
      and every other in hours { other.temperature <= row.temperature }
  }

  // No hour is higher, nor would one be if the ground hadn't cooled.
  claim every row in hours { row.thermal(day).usable.is_at_most(result.best) }
  claim every row in hours {
    sounding.thermal(day.start(row.temperature), sheet.ceiling).usable.is_at_most(result.best)
  }

  // A day with no usable height can't be soared.
  claim if result.best is :absent { result.soaring is :impossible }

  // **The best climb is the greatest of the hourly ones,** and there's one just when there's a best
  // height.
  claim any row in hours { result.climb == row.thermal(day).climb }
  claim every row in hours { row.thermal(day).climb.is_at_most(result.climb) }
  claim (result.climb is :absent) == (result.best is :absent)

  // **Nobody is sent home for the wrong reason.** If the top is blamed, then no bubble goes any
  // higher all day.
  claim is_fairly_blamed(sheet, result)
  claim if result.limit is some(:top) {
    every row in hours { row.thermal(day).top.is_at_most(result.best) }
  }

  // **Nobody is sent home on the morning alone.**
  claim every hour in 0..hours_in_day {
    (result.still_warming_at == some(hour)) == heating.ends_warmest_at(sheet, hour)
  }

  warmest = hours.max_by(row => row.temperature) else panic("there's an hour")
  proof warmest_is_highest(sheet, sounding, hours, day, warmest)
  best = warmest.thermal(day)
  outlook = Outlook {
    soaring: soaring.find(sheet, sounding, day),
    best: best.usable,
    limit: day_limit(sounding, best, sheet.ceiling),
    climb: best_climb(hours.map(row => row.thermal(day).climb)),
    still_warming_at: heating.still_warming_at(sheet),
  }

  // The limit is the warmest hour's, and that hour's bubble decides if the day can be soared.
  prove names_limit(sheet, outlook, best)
  proof soaring.needs_a_usable_height(sheet, sounding, day, warmest.temperature)
  proof soaring.impossible_is_shallow(sheet, sounding, day, warmest.hour * 60)
  outlook
}

fn best_climb(climbs: [Climb]) -> Climb {
  claim climbs.is_empty() or climbs.has(result)
  claim every climb in climbs { climb.is_at_most(result) }

  climbs.max_by(climb => climb.rank()) else :absent
}

fn day_limit(sounding: Sounding, best: Thermal, ceiling: Height?) -> Limit? {
  if best.usable is not :unknown { return sounding.limit(best, ceiling) }
  lid = try sounding.lid(ceiling)
  if ceiling == lid { :airspace } else { :wind }
}

// The rest is for claims.

// The limit is the first of the ceiling, the cap, the cloud base and the top that's at the best
// height. If that's unknown, it's the lower of the first two. If there's none, it's the wind just
// when the other three are above the ground.
spec fn names_limit(sheet: Worksheet, outlook: Outlook, thermal: Thermal) -> Bool {
  (ceiling, cap, ground) = (sheet.ceiling, wind.cap(sheet), sheet.levels[0].height)
  outlook.best == thermal.usable and match outlook.best {
    :at(best) => match outlook.limit {
      some(:airspace) => ceiling == some(best)
      some(:wind) => cap == some(best) and ceiling != some(best)
      some(:cloud) =>
        thermal.cloud_base == outlook.best and ceiling != some(best) and cap != some(best)
      some(:top) => thermal.top == outlook.best
        and thermal.cloud_base != outlook.best
        and ceiling != some(best)
        and cap != some(best)
      none => false
    }
    :unknown => match outlook.limit {
      some(:airspace) => ceiling is some(low) and (if cap is some(high) { low <= high })
      some(:wind) => cap is some(low) and (if ceiling is some(high) { low < high })
      some(:cloud | :top) => false
      none => ceiling is none and cap is none
    }
    :absent => if thermal.top.is_at_most(:at(ground))
        or thermal.cloud_base == :at(ground)
        or (ceiling is some(height) and height <= ground) {
      outlook.limit is none
    } else {
      outlook.limit is some(:wind) and cap == some(ground)
    }
  }
}

// If a day can't be soared, what's blamed is less than 300 m above the ground.
spec fn is_fairly_blamed(sheet: Worksheet, outlook: Outlook) -> Bool {
  needed = sheet.levels[0].height + 300
  outlook.soaring is not :impossible or match outlook.limit {
    some(:airspace) => sheet.ceiling is some(ceiling) and ceiling < needed
    some(:wind) => wind.cap(sheet) is some(cap) and cap < needed
    some(:cloud | :top) => outlook.best is :at(best) and best < needed
    none => outlook.best is :absent
  }
}

// The warmest hour is the day's best for height, so its thermal can stand for the day.
proof fn warmest_is_highest(
  sheet: Worksheet,
  sounding: Sounding,
  hours: [HourForecast],
  day: DayKind,
  warmest: HourForecast,
) {
  require follows_bubbles(sheet, sounding, hours) and hours.has(warmest)
  require every row in hours { row.temperature <= warmest.temperature }
  claim not warmest.is_cooling and heating.is_never_above(sheet, warmest.temperature)
  claim every row in hours {
    sounding.thermal(day.start(row.temperature), sheet.ceiling).usable
        .is_at_most(warmest.thermal(day).usable)
      and row.thermal(day).usable.is_at_most(warmest.thermal(day).usable)
      and row.thermal(day).top.is_at_most(warmest.thermal(day).top)
  } by {
    // Every other hour is a cooler day than the warmest, so it's no higher.
    spec start = day.start(row.temperature)
    bubble.cooler_is_no_higher(sounding, start, day.start(warmest.temperature), sheet.ceiling)
    bubble.cooler_top_is_no_higher(sounding, start, day.start(warmest.temperature))
  }

  // No hour was warmer than the warmest, so it keeps its bubble.
  heating.cooled_since_entered(sheet, warmest.hour * 60)
  prove every hour in 0..hours_in_day {
    if sheet.ground_temperatures[hour] is some(entered) {
      ground_temperature(sheet, hour * 60) == some(entered) and entered <= warmest.temperature
    }
  }
}
