// The forecast in words, as both the screen and the briefing give it.
import ./bubble { Climb, Estimate, Limit }
import ./forecast { Forecast }
import ./heating { Minute }
import ./hourly
import ./outlook { Outlook }
import ./soaring { Window }
import ./units { Celsius, Units }
import ./worksheet { Level, Worksheet }

// Air this close to its dew point may hold a layer of cloud, whatever the bubble does.
const damp_spread: Celsius = 1

pub fn clock(minute: Minute) -> Text { "{(minute / 60).zero_pad(2)}:{(minute % 60).zero_pad(2)}" }

pub fn estimate(height: Estimate, units: Units) -> Text {
  match height {
    :absent => "none"
    :at(known) => units.height_text(known)
    :unknown => "unknown"
  }
}

pub fn climb(rate: Climb, units: Units) -> Text {
  match rate {
    :absent => "none"
    :at(known) => units.climb_text(known)
    :unknown => "unknown"
  }
}

pub fn climb_with_unit(rate: Climb, units: Units) -> Text {
  climb(rate, units) + if rate is :at(_) { " {units.climb_symbol()}" } else { "" }
}

pub fn cooler_title(units: Units) -> Text {
  "{units.difference_with_unit(hourly.cooler_drop)} cooler"
}

// One line at the top of the screen and of the briefing.
pub data Headline { label: Text, text: Text }

// The expected day's line, and then the cooler day's.
pub fn headlines(day: Forecast, units: Units) -> [Headline; 2] {
  [
    Headline { label: "Expected", text: summary(day.expected, units) },
    Headline { label: cooler_title(units), text: summary(day.cooler, units) },
  ]
}

fn summary(day: Outlook, units: Units) -> Text {
  times = match day.soaring {
    :possible(times) => window(times)
    :impossible => verdict(day)
    :unknown => "start and end unknown"
  }

  match day.best {
    :absent => times  // That's the verdict, since such a day can't be soared.
    :at(best) => "{times}, usable to {units.height_with_unit(best)}"
    :unknown => "{times}, height unknown"
  }
}

// More warmth would raise the top and the cloud base, so those are only judged up to the last hour.
fn verdict(day: Outlook) -> Text {
  if day.still_warming_at is some(hour) and day.limit is not some(:airspace | :wind) {
    return "{reason(day.limit)} by {clock(hour * 60)}"
  }

  reason(day.limit)
}

// Why a day can't be soared.
table reason(limit: Limit?) -> Str {
  some(:airspace) => "airspace too low to soar"
  some(:wind)     => "too windy to soar"
  some(:cloud)    => "cloud too low to soar"
  some(:top)      => "too weak to soar"
  none            => "no usable lift"
}

fn window(times: Window) -> Text {
  start = if times.is_start_open { " or before" } else { "" }
  end = if times.is_end_open { " or later" } else { "" }
  breaks = if times.has_break { " with gaps" } else { "" }
  "{clock(times.start)}{start} to {clock(times.end)}{end}{breaks}"
}

// What a reader should know about the entries before trusting the forecast.
pub fn cautions(sheet: Worksheet, units: Units) -> List<Text> {
  var found = sheet.levels.filter_map(level => level_caution(level, units))
  ground = sheet.levels.first() else return found
  match sheet.ceiling {
    none => found.push("No airspace ceiling was entered.")
    some(ceiling) => if ceiling <= ground.height {
      found.push("The airspace ceiling isn't above the ground.")
    }
  }

  if ground.wind_speed is none {
    found.push("There's no wind speed at the ground, so it's taken as calm.")
  }

  found
}

fn level_caution(level: Level, units: Units) -> Text? {
  height = units.height_with_unit(level.height)
  temperature = level.temperature else {
    outcome = if level.wind_speed is none { "it's skipped" } else { "only its wind is used" }
    return "There's no temperature at {height}, so {outcome}."
  }

  dew_point = try level.dew_point
  if dew_point > temperature { return "The dew point at {height} is above the temperature." }
  if temperature - dew_point > damp_spread { return none }
  "The air at {height} is damp, so there may be fog or layer cloud."
}
