// The forecast for each hour: its thermal as expected, and on a slightly cooler day.
import ./bubble { Climb, Sounding, StartTemperature, Thermal }
import ./heating { Minute, ground_temperature, has_cooled }
import ./units { Celsius, Height, Temperature }
import ./wind { Wind }
import ./worksheet { Hour, Worksheet, hours_in_day }

// How much lower every ground temperature is on the cooler day.
pub const cooler_drop: Celsius = 2

// The two days that are forecast from one worksheet.
pub type DayKind = expected | cooler

const no_bubble = Thermal { top: :absent, cloud_base: :absent, usable: :absent, climb: :absent }

pub data HourForecast {
  hour: Hour,
  temperature: Temperature,
  // The ground is too far below its warmest so far, so neither day has a bubble.
  is_cooling: Bool,
  expected: Thermal,
  cooler: Thermal,
}

pub fn HourForecast.thermal(self, day: DayKind) -> Thermal {
  // The claims about a day's outlook rest on this.
  claim if day is :expected { result == @expected }
  claim if day is :cooler { result == @cooler }

  if day is :cooler { @cooler } else { @expected }
}

// The strongest wind up to the expected usable height. If that's unknown, it's the strongest as
// high as a pilot might get, and if there's none, it's the ground's.
pub fn HourForecast.strongest_wind(self, sheet: Worksheet, sounding: Sounding) -> Wind? {
  top = match @expected.usable {
    :absent => sounding.ground()
    :at(height) => height
    :unknown => sounding.lid(sheet.ceiling) else sheet.levels[sheet.levels.size - 1].height
  }

  wind.strongest(sheet, top)
}

// Every hour from the first that was entered to the last.
pub fn rows(sheet: Worksheet, sounding: Sounding) -> List<HourForecast> {
  proved require sounding.wind_cap == wind.cap(sheet)

  claim (result.size > 0) == any entered in sheet.ground_temperatures { entered is not none }
  claim follows_bubbles(sheet, sounding, result)
  claim keeps_limits(sheet, sounding.highest(), result)

  // **Cumulus never costs a climb, nor adds more than 0.5 m/s,** even where the cooler day is held
  // to the expected one.
  claim every row in result { credits_fairly(sounding, row) } by {
    credit_is_fair(sheet, sounding, row)
  }

  var hours = List<HourForecast>()
  for hour in 0..hours_in_day {
    invariant every row in hours { is_forecast_of(sheet, sounding, row) }

    temperature = ground_temperature(sheet, hour * 60) else continue
    expected = thermal_at(sheet, sounding, :expected, hour * 60)
    var cooler = thermal_at(sheet, sounding, :cooler, hour * 60)

    // The cooler day's cloud base is lower, so it may be under cumulus when the expected day isn't.
    // It still mustn't promise a better climb.
    if cooler.climb.rank() > expected.climb.rank() { cooler.climb = expected.climb }
    proof bubble.cooler_is_no_higher(
      sounding,
      temperature - cooler_drop,
      temperature,
      sheet.ceiling,
    )
    hours.push(HourForecast {
      hour,
      temperature,
      is_cooling: heating.is_cooling(sheet, hour * 60),
      expected,
      cooler,
    })
  }

  hours
}

// Once the ground has cooled, the air is warmer than the morning's readings say, and nothing rises.
pub fn thermal_at(sheet: Worksheet, sounding: Sounding, day: DayKind, minute: Minute) -> Thermal {
  temperature = ground_temperature(sheet, minute) else return no_bubble
  if heating.is_cooling(sheet, minute) { return no_bubble }
  drop: Celsius = if day is :cooler { cooler_drop } else { 0 }
  sounding.thermal(temperature - drop, sheet.ceiling)
}

// The rest is for claims.

// The temperature that the day's bubble starts with.
pub spec fn DayKind.start(self, ground: Temperature) -> StartTemperature {
  if self is :cooler { ground - 2 } else { ground }
}

// Each hour that has a temperature has one row, in order.
pub spec fn follows_bubbles(sheet: Worksheet, sounding: Sounding, hours: [HourForecast]) -> Bool {
  every hour in 0..hours_in_day {
    ground_temperature(sheet, hour * 60) is none or any row in hours { row.hour == hour }
  }
    and every later in 1..hours.size { hours[later - 1].hour < hours[later].hour }
    and every row in hours { is_forecast_of(sheet, sounding, row) }
}

// Unless the ground has cooled, the row has the bubble which starts at its hour's temperature, and
// the one which starts 2 °C cooler.
spec fn is_forecast_of(sheet: Worksheet, sounding: Sounding, row: HourForecast) -> Bool {
  ground_temperature(sheet, row.hour * 60) == some(row.temperature)
    and row.is_cooling == has_cooled(sheet, row.hour * 60)
    and if row.is_cooling {
      is_empty(row.expected) and is_empty(row.cooler)
    } else {
      row.expected == sounding.thermal(row.temperature, sheet.ceiling)
        and row.cooler
          == held_to(sounding.thermal(row.temperature - 2, sheet.ceiling), row.expected.climb)
    }
}

spec fn is_empty(thermal: Thermal) -> Bool {
  thermal.top is :absent
    and thermal.cloud_base is :absent
    and thermal.usable is :absent
    and thermal.climb is :absent
}

// The same thermal, except that a climb which is better than `most` is lowered to it.
spec fn held_to(thermal: Thermal, most: Climb) -> Thermal {
  if thermal.climb.is_at_most(most) { thermal } else { Thermal { ..thermal, climb: most } }
}

pub spec fn keeps_limits(sheet: Worksheet, highest: Height, hours: [HourForecast]) -> Bool {
  every row in hours {
    row.expected.is_within(highest)
      and row.cooler.is_within(highest)
      and row.expected.is_safe(sheet.ceiling, highest)
      and row.cooler.is_safe(sheet.ceiling, highest)
      and row.expected.is_safe(wind.cap(sheet), highest)
      and row.cooler.is_safe(wind.cap(sheet), highest)
      and row.cooler.usable.is_at_most(row.expected.usable)
      and row.cooler.climb.is_at_most(row.expected.climb)
      and (row.expected.climb is :absent) == (row.expected.usable is :absent)
      and (row.cooler.climb is :absent) == (row.cooler.usable is :absent)
  }
}

spec fn credits_fairly(sounding: Sounding, row: HourForecast) -> Bool {
  expected_reach = sounding.thermal(row.temperature, none).usable
  cooler_reach = sounding.thermal(row.temperature - 2, none).usable
  row.expected.gains_fairly(expected_reach, sounding.ground())
    and row.cooler.gains_fairly(cooler_reach, sounding.ground())
}

// The expected thermal is at least as deep, so holding the cooler climb to it takes away no more
// than cumulus gave.
proof fn credit_is_fair(sheet: Worksheet, sounding: Sounding, row: HourForecast) {
  require is_forecast_of(sheet, sounding, row)
  claim credits_fairly(sounding, row)

  bubble.cooler_is_no_higher(sounding, row.temperature - 2, row.temperature, none)
}
