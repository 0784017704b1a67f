// Turns a worksheet into the day's forecast: each hour's thermals, and an outlook for the expected
// temperatures and for a slightly cooler day.
import ./bubble { Estimate, Reading, Sounding }
import ./hourly { HourForecast }
import ./outlook { Outlook }
import ./units { Height }
import ./wind
import ./worksheet { Worksheet }

pub data Forecast {
  sounding: Sounding,
  // Every hour from the first that was entered to the last.
  hours: List<HourForecast>,
  expected: Outlook,
  cooler: Outlook,
}

// What has to be entered before there's a forecast.
pub table Missing     | message: Str {
  ground              | "Enter the height of the ground, above sea level."
  morning_temperature | "Enter this morning's temperature at the ground."
  dew_point           | "Enter the dew point at the ground."
  reading_aloft       | "Enter a height above the ground, and its temperature."
  expected_warmth     | "Enter the ground temperature that you expect, for one hour or more."
}

pub fn make(sheet: Worksheet) -> Forecast {
  claim never panics
  claim succeeds
    == (has_sounding(sheet) and any entered in sheet.ground_temperatures { entered is not none })

  // **It's made from what was entered,** so the claims of each of its parts are about this
  // worksheet.
  claim if succeeds {
    is_sounding_of(sheet, result.sounding)
      and result.hours == hourly.rows(sheet, result.sounding)
      and result.expected == outlook.of(sheet, result.sounding, result.hours, :expected)
      and result.cooler == outlook.of(sheet, result.sounding, result.hours, :cooler)
  }

  // **Every hour keeps its limits,** on both days.
  claim if succeeds {
    hourly.keeps_limits(sheet, result.sounding.highest(), result.hours)
      and any level in sheet.levels {
        level.temperature is not none and level.height == result.sounding.highest()
      }
  }

  // **Nobody is sent up into wind that's over the limit.**
  claim if succeeds {
    every row in result.hours {
      is_sheltered(sheet, result.sounding, row.expected.usable)
        and is_sheltered(sheet, result.sounding, row.cooler.usable)
    }
  }

  sounding = sounding_of(sheet)
  hours = hourly.rows(sheet, sounding)
  if hours.is_empty() { fail Missing.expected_warmth }
  expected = outlook.of(sheet, sounding, hours, :expected)
  cooler = outlook.of(sheet, sounding, hours, :cooler)
  Forecast { sounding, hours, expected, cooler }
}

// A level with no temperature, such as one that only gives a wind, isn't a reading for the bubble.
fn sounding_of(sheet: Worksheet) -> Sounding {
  claim succeeds == has_sounding(sheet)
  claim if succeeds { is_sounding_of(sheet, result) }

  ground = sheet.levels.first() else fail Missing.ground
  if ground.temperature is none { fail Missing.morning_temperature }
  dew_point = ground.dew_point else fail Missing.dew_point
  readings = sheet.levels.filter_map(level => {
    Reading { height: level.height, temperature: try level.temperature }
  })

  if readings.size < 2 { fail Missing.reading_aloft }
  Sounding.new(readings, dew_point, wind.cap(sheet))
}

// The rest is for claims.

spec fn has_sounding(sheet: Worksheet) -> Bool {
  sheet.levels.size >= 2
    and sheet.levels[0].temperature is not none
    and sheet.levels[0].dew_point is not none
    and any index in 1..sheet.levels.size { sheet.levels[index].temperature is not none }
}

// No reading is left out or made up, the dew point is the ground's, and the cap is the wind's.
spec fn is_sounding_of(sheet: Worksheet, sounding: Sounding) -> Bool {
  sheet.levels.first() is some(ground)
    and ground.height == sounding.ground()
    and ground.dew_point == some(sounding.dew_point)
    and sounding.wind_cap == wind.cap(sheet)
    and every level in sheet.levels {
      if level.temperature is some(temperature) {
        sounding.readings.has(Reading { height: level.height, temperature })
      }
    }
    and every reading in sounding.readings {
      any level in sheet.levels {
        level.height == reading.height and level.temperature == some(reading.temperature)
      }
    }
}

// The wind isn't over the limit anywhere up to the usable height, or up to the highest reading if
// that height is unknown.
spec fn is_sheltered(sheet: Worksheet, sounding: Sounding, usable: Estimate) -> Bool {
  every height: Height {
    if Estimate.at(height).is_at_most(usable) and height <= sounding.highest() {
      not wind.is_too_windy(sheet, height.units)
    }
  }
}
