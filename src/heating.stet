// How the ground warms and cools through the day, going by the temperatures that were entered.
import ./units { Celsius, Temperature }
import ./worksheet { Hour, Worksheet, hours_in_day }

// How far the ground can fall below its warmest so far, and still send up a bubble.
pub const max_fall: Celsius = 1.5

// Minutes since midnight.
pub type Minute = Int where 0 <= it < hours_in_day * 60

// The temperature changes evenly between two hours that were entered. Before the first and after
// the last, there's none.
pub fn ground_temperature(sheet: Worksheet, minute: Minute) -> Temperature? {
  claim never panics
  claim if minute % 60 == 0 and sheet.ground_temperatures[minute / 60] is some(entered) {
    result == some(entered)
  }

  // There's one just from the first hour that was entered to the last.
  claim (result is not none)
    == (any hour, entered in sheet.ground_temperatures {
      entered is not none and hour * 60 <= minute
    }
      and any hour, entered in sheet.ground_temperatures {
        entered is not none and hour * 60 >= minute
      })

  // Some hour that was entered is at least as warm.
  claim if result is some(now) {
    any entered in sheet.ground_temperatures { entered is some(peak) and peak >= now }
  }

  // It's on the straight line between the nearest two.
  claim every later in 0..hours_in_day {
    every sooner in 0..later {
      if sheet.ground_temperatures[sooner] is some(from)
          and sheet.ground_temperatures[later] is some(to)
          and sooner * 60 < minute < later * 60
          and every hour in sooner + 1..later { sheet.ground_temperatures[hour] is none } {
        result == some(between(from, to, minute - sooner * 60, (later - sooner) * 60))
      }
    }
  }

  var earlier: (Minute, Temperature)? = none
  for hour, entered in sheet.ground_temperatures {
    invariant match earlier {
      none => every past in 0..hour { sheet.ground_temperatures[past] is none }
      some((since, before)) => since % 60 == 0
        and since < min(minute, hour * 60)
        and sheet.ground_temperatures[since / 60] == some(before)
        and every past in since / 60 + 1..hour { sheet.ground_temperatures[past] is none }
    }

    temperature = entered else continue
    if hour * 60 == minute { return temperature }
    if hour * 60 > minute {
      (since, before) = try earlier
      return between(before, temperature, minute - since, hour * 60 - since)
    }

    earlier = (hour * 60, temperature)
  }

  none
}

// The temperature when `elapsed` minutes of an even change have passed, rounded down.
fn between(from: Temperature, to: Temperature, elapsed: Minute, duration: Minute) -> Temperature {
  require elapsed < duration
  claim result.units * duration
    <= from.units * (duration - elapsed) + to.units * elapsed
    < (result.units + 1) * duration

  from + ((to - from) * elapsed).div(duration, :floor)
}

// Whether the ground is more than `max_fall` below its warmest so far. A temperature that's filled
// in is never a peak, so only the entered ones need to be compared.
pub fn is_cooling(sheet: Worksheet, minute: Minute) -> Bool {
  claim result == has_cooled(sheet, minute)

  now = ground_temperature(sheet, minute) else return false
  proof cooled_since_entered(sheet, minute)
  so_far = sheet.ground_temperatures[..minute / 60 + 1]
  so_far.any(entered => entered is some(before) and before - now > max_fall)
}

// The last hour, if it's warmer than every earlier one.
pub fn still_warming_at(sheet: Worksheet) -> Hour? {
  claim every hour in 0..hours_in_day { (result == some(hour)) == ends_warmest_at(sheet, hour) }

  temperatures = sheet.ground_temperatures
  last = try temperatures.find_last_where(entered => entered is not none)
  latest = try temperatures[last]
  if temperatures[..last].any(entered => entered is some(before) and before >= latest) {
    none
  } else {
    last
  }
}

// The rest is for claims.

// Whether the ground is more than 1.5 °C below what it was at any minute of the day so far.
pub spec fn has_cooled(sheet: Worksheet, minute: Minute) -> Bool {
  ground_temperature(sheet, minute) is some(now) and any past in 0..minute {
    ground_temperature(sheet, past) is some(before) and before.units - now.units > 150
  }
}

pub spec fn is_never_above(sheet: Worksheet, most: Temperature) -> Bool {
  every entered in sheet.ground_temperatures {
    if entered is some(temperature) { temperature <= most }
  }
}

// Every other hour that was entered is both earlier and cooler than this one.
pub spec fn ends_warmest_at(sheet: Worksheet, hour: Hour) -> Bool {
  sheet.ground_temperatures[hour] is some(latest) and every other in 0..hours_in_day {
    if other != hour and sheet.ground_temperatures[other] is some(entered) {
      other < hour and entered < latest
    }
  }
}

// To have cooled from any minute is to have cooled from an hour that was entered.
pub proof fn cooled_since_entered(sheet: Worksheet, minute: Minute) {
  claim has_cooled(sheet, minute)
    == (ground_temperature(sheet, minute) is some(now) and any hour in 0..minute / 60 + 1 {
      sheet.ground_temperatures[hour] is some(entered) and entered.units - now.units > 150
    })

  prove every past in 0..minute { peaks_when_entered(sheet, past, minute) } by {
    peak_is_entered(sheet, past, minute)
  }

  prove every hour in 0..minute / 60 + 1 {
    sheet.ground_temperatures[hour] is none
      or ground_temperature(sheet, hour * 60) == sheet.ground_temperatures[hour]
  }
}

// If the ground was warmer at `past`, then an hour that was entered by now was at least as warm.
spec fn peaks_when_entered(sheet: Worksheet, past: Minute, minute: Minute) -> Bool {
  if ground_temperature(sheet, past) is some(before)
      and ground_temperature(sheet, minute) is some(now)
      and before > now {
    any hour in 0..minute / 60 + 1 {
      sheet.ground_temperatures[hour] is some(entered) and entered >= before
    }
  }
}

// `past` is an entered hour, or lies between two. If the ground is warming between them, it can
// only be cooler again after the second. Otherwise the first was at least as warm.
proof fn peak_is_entered(sheet: Worksheet, past: Minute, minute: Minute) {
  require past < minute
  claim peaks_when_entered(sheet, past, minute)

  if ground_temperature(sheet, past) is some(before)
      and (past % 60 != 0 or sheet.ground_temperatures[past / 60] is none) {
    spec hours = range_list(0, hours_in_day)
    spec sooner = hours.find_last_where(
      hour => hour * 60 <= past and sheet.ground_temperatures[hour] is not none
    ) else 0
    spec later = hours.find_where(
      hour => hour * 60 >= past and sheet.ground_temperatures[hour] is not none
    ) else 0
    prove sooner * 60 < past < later * 60
    prove every hour in sooner + 1..later { sheet.ground_temperatures[hour] is none }
    if sheet.ground_temperatures[sooner] is some(from)
        and sheet.ground_temperatures[later] is some(to) {
      spec duration = (later - sooner) * 60
      prove before == between(from, to, past - sooner * 60, duration)
      prove before <= max(from, to)
      if minute < later * 60 and from < to {
        prove before <= between(from, to, minute - sooner * 60, duration)
      }
    }
  }
}
