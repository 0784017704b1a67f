// Finds when the lift is deep enough to soar: the day's start and its end.
import ./bubble { Sounding }
import ./heating { Minute, ground_temperature, has_cooled }
import ./hourly { DayKind, thermal_at }
import ./units { Metres, Temperature }
import ./worksheet { Worksheet, hours_in_day }

// How far above the ground the usable height has to be for the day to have started.
pub const working_depth: Metres = 300

// The start and the end are found to the nearest step.
const step_minutes = 15

// Whether the lift is deep enough to use. That's `unknown` if the readings end too low to tell.
pub type Soaring = possible(Window) | impossible | unknown

// The first and the last time that the lift is deep enough. An end is open if it's also the end of
// the temperatures that were entered, so that the lift may go on beyond it.
pub data Window {
  start: Minute,
  end: Minute,
  is_start_open: Bool,
  is_end_open: Bool,
  has_break: Bool,
}

pub fn find(sheet: Worksheet, sounding: Sounding, day: DayKind) -> Soaring {
  // **The start and the end** are the first and the last quarter hour with 300 m of usable height.
  claim sums_up(sheet, sounding, day, result)

  // **Cooling takes away no day's start.**
  claim starts_on_time(sheet, sounding, day, result) by {
    start_is_kept(sheet, sounding, day, result)
  }

  // **No flight is planned on dead air.** Any cooling within the day's times is marked as a gap.
  claim avoids_cooling(sheet, result)

  // Nobody is told to fly under airspace or wind that leaves less than 300 m, or on readings that
  // end lower.
  claim if result is :possible(_) {
    sounding.highest() >= sounding.ground() + 300
      and (if sheet.ceiling is some(ceiling) { ceiling >= sounding.ground() + 300 })
      and (if sounding.wind_cap is some(cap) { cap >= sounding.ground() + 300 })
  }

  needed = sounding.ground() + working_depth
  var steps = List<(Minute, Bool)>()
  for minute in 0..hours_in_day * 60 by step_minutes {
    invariant every step in steps {
      step.0 < minute
        and step.0 % 15 == 0
        and ground_temperature(sheet, step.0) is not none
        and lift_at(sheet, sounding, day, step.0) == if step.1 { :enough } else { :too_little }
    }

    invariant every j in 0..steps.size {
      every i in 0..j { steps[i].0 < steps[j].0 }
    }

    invariant every past in 0..minute by 15 {
      ground_temperature(sheet, past) is none or any step in steps { step.0 == past }
    }

    if ground_temperature(sheet, minute) is none { continue }
    is_soarable = match thermal_at(sheet, sounding, day, minute).usable {
      :absent => false
      :at(height) => height >= needed
      :unknown if sounding.highest() >= needed => true
      :unknown if sounding.lid(sheet.ceiling) is some(lid) and lid < needed => false
      :unknown => return :unknown
    }

    steps.push((minute, is_soarable))
  }

  first = steps.find_where(step => step.1) else return :impossible
  last = steps.find_last_where(step => step.1) else panic("there's a first, so there's a last")
  :possible(Window {
    start: steps[first].0,
    end: steps[last].0,
    is_start_open: first == 0,
    is_end_open: last == steps.size - 1,
    has_break: steps[first..last].any(step => not step.1),
  })
}

// The rest is for claims.

// Whether there's 300 m of usable height above the ground.
spec type Lift = enough | too_little | in_doubt

spec fn lift_at(sheet: Worksheet, sounding: Sounding, day: DayKind, minute: Minute) -> Lift {
  if has_cooled(sheet, minute) { :too_little } else { bubble_lift(sheet, sounding, day, minute) }
}

// The same, if a bubble rose whether or not the ground had cooled.
spec fn bubble_lift(sheet: Worksheet, sounding: Sounding, day: DayKind, minute: Minute) -> Lift {
  temperature = ground_temperature(sheet, minute) else return :too_little
  needed = sounding.ground() + 300
  match sounding.thermal(day.start(temperature), sheet.ceiling).usable {
    :at(height) if height >= needed => :enough
    :absent | :at(_) => :too_little
    // An unknown height is somewhere between the highest reading and the ceiling or the cap.
    :unknown if sounding.highest() >= needed => :enough
    :unknown if sheet.ceiling is some(ceiling) and ceiling < needed => :too_little
    :unknown if sounding.wind_cap is some(cap) and cap < needed => :too_little
    :unknown => :in_doubt
  }
}

spec fn sums_up(sheet: Worksheet, sounding: Sounding, day: DayKind, times: Soaring) -> Bool {
  match times {
    :unknown => any minute in 0..24 * 60 by 15 {
      lift_at(sheet, sounding, day, minute) is :in_doubt
    }
    :impossible => every minute in 0..24 * 60 by 15 {
      lift_at(sheet, sounding, day, minute) is :too_little
    }
    :possible(window) => window.start % 15 == 0
      and window.end % 15 == 0
      and lift_at(sheet, sounding, day, window.start) is :enough
      and lift_at(sheet, sounding, day, window.end) is :enough
      and every minute in 0..24 * 60 by 15 {
        window.start <= minute <= window.end or lift_at(sheet, sounding, day, minute) is :too_little
      }
      and window.has_break == any minute in 0..24 * 60 by 15 {
        window.start < minute < window.end and lift_at(sheet, sounding, day, minute) is not :enough
      }
      and window.is_start_open
        == every minute in 0..window.start by 15 { ground_temperature(sheet, minute) is none }
      and window.is_end_open == every minute in 0..24 * 60 by 15 {
        minute <= window.end or ground_temperature(sheet, minute) is none
      }
  }
}

// No bubble would have been deep enough before the start, even if cooling were left out.
spec fn starts_on_time(sheet: Worksheet, sounding: Sounding, day: DayKind, times: Soaring) -> Bool {
  times is :unknown or every minute in 0..24 * 60 by 15 {
    (times is :possible(window) and window.start <= minute)
      or bubble_lift(sheet, sounding, day, minute) is :too_little
  }
}

spec fn avoids_cooling(sheet: Worksheet, times: Soaring) -> Bool {
  if times is :possible(window) {
    not has_cooled(sheet, window.start)
      and not has_cooled(sheet, window.end)
      and (window.has_break or every minute in 0..24 * 60 by 15 {
        not (window.start <= minute <= window.end and has_cooled(sheet, minute))
      })
  }
}

// On a day that can't be soared, no bubble has 300 m of usable height.
pub proof fn impossible_is_shallow(
  sheet: Worksheet,
  sounding: Sounding,
  day: DayKind,
  minute: Minute,
) {
  require minute % 15 == 0
  claim if find(sheet, sounding, day) is :impossible {
    bubble_lift(sheet, sounding, day, minute) is :too_little
  }
}

// If the warmest bubble has no usable height, then no other has one.
pub proof fn needs_a_usable_height(
  sheet: Worksheet,
  sounding: Sounding,
  day: DayKind,
  warmest: Temperature,
) {
  require heating.is_never_above(sheet, warmest)

  spec best = sounding.thermal(day.start(warmest), sheet.ceiling).usable
  claim if best is :absent { find(sheet, sounding, day) is :impossible }

  prove every minute in 0..24 * 60 by 15 {
    if best is :absent { bubble_lift(sheet, sounding, day, minute) is :too_little }
  } by {
    if ground_temperature(sheet, minute) is some(now) {
      bubble.cooler_is_no_higher(sounding, day.start(now), day.start(warmest), sheet.ceiling)
    }
  }
}

// Cooling only follows a warmer hour, so it can't delay the start.
proof fn start_is_kept(sheet: Worksheet, sounding: Sounding, day: DayKind, times: Soaring) {
  require sums_up(sheet, sounding, day, times)
  claim starts_on_time(sheet, sounding, day, times)

  prove every minute in 0..24 * 60 by 15 {
    bubble_lift(sheet, sounding, day, minute) is :too_little
      or any past in 0..minute + 1 by 15 { lift_at(sheet, sounding, day, past) is not :too_little }
  } by {
    lift_came_first(sheet, sounding, day, minute)
  }
}

// If cooling stops a good bubble, then an earlier hour was warmer, and had one at least as good.
proof fn lift_came_first(sheet: Worksheet, sounding: Sounding, day: DayKind, minute: Minute) {
  require minute % 15 == 0
  claim bubble_lift(sheet, sounding, day, minute) is :too_little
    or any past in 0..minute + 1 by 15 { lift_at(sheet, sounding, day, past) is not :too_little }

  decreases minute

  heating.cooled_since_entered(sheet, minute)
  if has_cooled(sheet, minute) and ground_temperature(sheet, minute) is some(now) {
    spec hour = sheet.ground_temperatures.find_where(
      entered => entered is some(before) and before > now
    ) else 0
    if ground_temperature(sheet, hour * 60) is some(before) {
      bubble.cooler_is_no_higher(sounding, day.start(now), day.start(before), sheet.ceiling)
      lift_came_first(sheet, sounding, day, hour * 60)
    }
  }
}
