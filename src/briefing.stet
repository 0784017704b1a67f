// The briefing, as plain text that fits in 80 columns and can be pinned up or mailed.
import time
import unicode
import ./bubble { Sounding }
import ./cells { Column }
import ./forecast { Forecast }
import ./heating
import ./hourly { HourForecast }
import ./soaring
import ./units { Height, Units, bearing_text }
import ./wind { Wind }
import ./wording
import ./worksheet { Level, Worksheet }

// Fails with what's missing if the worksheet doesn't have enough for a forecast.
pub fn write(date: time.Date, sheet: Worksheet, units: Units) -> Text {
  day = forecast.make(sheet)
  headlines: List<List<Text>> = wording.headlines(day, units).map(line => [line.label, line.text])
  sections = [
    "THERMAL BRIEFING FOR {date}\n",
    unicode.format_table(headlines, []) + best_climb(day, units),
    limits(sheet, day, units),
    "HOUR BY HOUR\n{hourly_table(sheet, day, units)}",
    "CLIMB\n{climb_table(day, units)}",
    "MORNING READINGS\n{readings_table(sheet, units)}",
    notes(units),
  ]

  sections.join("\n")
}

fn best_climb(day: Forecast, units: Units) -> Text {
  expected = wording.climb_with_unit(day.expected.climb, units)
  cooler = wording.climb_with_unit(day.cooler.climb, units)
  "Best climb: {expected} expected, {cooler} if cooler.\n"
}

fn limits(sheet: Worksheet, day: Forecast, units: Units) -> Text {
  ground = units.height_with_unit(day.sounding.ground())
  highest = units.height_with_unit(day.sounding.highest())
  var text = "Heights are above sea level, and the ground is at {ground}.\n"
  text.add("The highest reading is at {highest}. Any height above that is marked unknown.\n")
  if sheet.ceiling is some(ceiling) {
    text.add("The airspace ceiling is {units.height_with_unit(ceiling)}.\n")
  }

  passed = wind.cap(sheet).map(cap => ", which is passed at {units.height_with_unit(cap)}")
  text.add("The wind limit is {units.speed_with_unit(wind.limit(sheet))}{passed else ""}.\n")
  for caution in wording.cautions(sheet, units) { text.add("Caution: {caution}\n") }
  text
}

fn hourly_table(sheet: Worksheet, day: Forecast, units: Units) -> Text {
  height = units.height_symbol
  var rows: List<List<Text>> = [
    ["Time", "Ground", "Top", "Cloud", "Usable", "Limit", "Wind", "Cooler", "Change"],
    ["", units.temperature_symbol, height, height, height, "", units.speed_symbol, height, height],
  ]

  for row in day.hours {
    rows.push([
      wording.clock(row.hour * 60),
      units.temperature_text(row.temperature),
      wording.estimate(row.expected.top, units),
      wording.estimate(row.expected.cloud_base, units),
      wording.estimate(row.expected.usable, units),
      limit(row, day.sounding, sheet.ceiling),
      wind_text(row.strongest_wind(sheet, day.sounding), units),
      wording.estimate(row.cooler.usable, units),
      change(row, units),
    ])
  }

  unicode.format_table(rows, [:left, :right, :right, :right, :right, :left, :right, :right, :right])
}

fn limit(row: HourForecast, sounding: Sounding, ceiling: Height?) -> Str {
  if row.is_cooling { "cooling" } else { sounding.limit(row.expected, ceiling)?.name else "" }
}

fn wind_text(found: Wind?, units: Units) -> Text {
  strongest = found else return ""
  prefix = if strongest.from is some(bearing) { "{bearing_text(bearing)}/" } else { "" }
  prefix + units.speed_text(strongest.speed)
}

// This subtracts the heights as they're shown, so that the row adds up.
fn change(row: HourForecast, units: Units) -> Text {
  match (row.expected.usable, row.cooler.usable) {
    (:absent, _) => ""
    (_, :absent) => "lost"
    (:at(expected), :at(cooler)) => "{units.whole_height(cooler) - units.whole_height(expected)}"
    (:unknown, _) | (_, :unknown) => "unknown"
  }
}

fn climb_table(day: Forecast, units: Units) -> Text {
  var rows: List<List<Text>> = [
    ["Time", "Expected", "Cooler"],
    ["", units.climb_symbol(), units.climb_symbol()],
  ]

  for row in day.hours {
    rows.push([
      wording.clock(row.hour * 60),
      wording.climb(row.expected.climb, units),
      wording.climb(row.cooler.climb, units),
    ])
  }

  unicode.format_table(rows, [:left, :right, :right])
}

fn readings_table(sheet: Worksheet, units: Units) -> Text {
  var rows: List<List<Text>> = [
    ["Height", "Temperature", "Dew point", "Wind from", "Speed"],
    Column.all.map(column => "{column.unit(units)}"),
  ]

  for level in sheet.levels {
    rows.push(Column.all.map(column => column.text(level, units) else ""))
  }

  unicode.format_table(rows, [:right, :right, :right, :right, :right])
}

fn notes(units: Units) -> Text {
  depth = units.height_with_unit(soaring.working_depth)
  fall = units.difference_with_unit(heating.max_fall)
  """
    NOTES
    Top is where a dry bubble from the ground is no warmer than the air around it.
    Usable is the lowest of the top, the cloud base, the airspace ceiling and the
    wind cap. No clearance from cloud or airspace has been taken off.
    The wind cap is a rule of thumb: lift is no use above the height where the
    wind first passes its limit. Speeds are filled in evenly between heights.
    Wind is the strongest up to the usable height, and filled-in speeds count.
    Cooler is the usable height if the ground is {wording.cooler_title(units)} than expected.
    Climb is a rule of thumb: 2 m/s for each km of depth, less 0.5 m/s unless it's
    under cumulus, and from 0 to 5 m/s. The depth runs from the ground to what
    Usable would be with no ceiling. It's under cumulus if that's the cloud base.
    The cooler climb is never put above the expected one. 1 m/s is about 2 kt.
    The day lasts while the usable height is at least {depth} above the ground.
    Lift stops while the ground is more than {fall} below its warmest so far.

    """
}
