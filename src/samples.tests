// Worksheets that the tests of several modules share.
import time
import ./bubble { Climb, Estimate }
import ./units { Celsius, Height, KmPerHour, Metres, Speed, Temperature, Units }
import ./worksheet { Hour, Level, Worksheet }

pub fn sheet_of(
  levels: [Level],
  hours: [(Hour, Temperature)],
  ceiling: Height? = none,
) -> Worksheet {
  var sheet = Worksheet.new()
  for level in levels {
    _ = sheet.replace_level(sheet.add_level(level.height), level)
  }

  for (hour, temperature) in hours { sheet.ground_temperatures[hour] = temperature }
  sheet.ceiling = ceiling
  sheet
}

// A night inversion, a deep layer that's easy to warm, and a lid at 2,000 m. It's the day in
// README.md. Any `speeds` replace those at 150, 500, 1,000, 2,000 and 3,000 m, from the ground up.
pub fn summer_day(
  hours: [(Hour, Temperature)] = [(9, 14), (12, 21), (15, 24), (19, 16)],
  ceiling: Height? = 1800,
  speeds: [Speed?] = [],
  wind_limit: Speed? = none,
  ground_air: Temperature = 12,
) -> Worksheet {
  var levels = [
    Level { height: 150, temperature: ground_air, dew_point: 10, wind_from: 240, wind_speed: 5 },
    Level { height: 500, temperature: 14, dew_point: 8, wind_from: 250, wind_speed: 15 },
    Level { height: 1000, temperature: 11, dew_point: 6, wind_from: 260, wind_speed: 20 },
    Level { height: 2000, temperature: 4, dew_point: 1, wind_from: 270, wind_speed: 30 },
    Level { height: 3000, temperature: 2, dew_point: -12, wind_from: 280, wind_speed: 45 },
  ]

  for index, speed in speeds { levels[index].wind_speed = speed }
  var sheet = sheet_of(levels, hours, ceiling)
  sheet.wind_limit = wind_limit
  sheet
}

pub fn summer_date() -> time.Date { time.Date.of(2027, 6, 12) else panic("that's a date") }

type Site = Int where -450 <= it <= 1500
type Gap = Int where 1 <= it <= 1500
type Change = Celsius where -10 <= it <= 3
type Spread = Celsius where -3 <= it <= 27
type Warming = Celsius where -7 <= it <= 23
type Headroom = Int where -100 <= it <= 3900

// A generated day that's close to a real one, so that the top, the cloud and the ceiling all
// compete.
pub type Weather {
  ground: Site,
  spread: Spread,
  first_layer: (Gap, Change),
  other_layers: List<(Gap, Change)>,
  first_hour: (Hour, Warming),
  other_hours: List<(Hour, Warming)>,
  headroom: Headroom?,
}

pub fn Weather.sheet(self) -> Worksheet {
  morning: Temperature = 12
  var height: Height = Metres(@ground), temperature = morning
  var levels: List<Level> = [Level { height, temperature, dew_point: morning - @spread }]
  for (gap, change) in [@first_layer] + @other_layers.first_items(6) {
    height += Metres(gap)
    temperature += change
    levels.push(Level { height, temperature })
  }

  var hours = List<(Hour, Temperature)>()
  for (hour, warming) in [@first_hour] + @other_hours.first_items(4) {
    hours.push((hour, morning + warming))
  }

  // The form accepts no height below -500 m.
  ceiling: Height? = if @headroom is some(room) { Metres(max(@ground + room, -500)) } else { none }
  sheet_of(levels, hours, ceiling)
}

type Rise = Int where 1 <= it <= 4000
type Breeze = Int where 0 <= it <= 55
type Gale = Int where 0 <= it <= 200

// A gale at the ground leaves no lift at all, so breezes are drawn separately to keep them common.
type GroundWind = blank | breeze(Breeze) | gale(Gale)

table GroundWind.speed(self) -> Int? {
  :blank         => none
  :breeze(speed) => speed
  :gale(speed)   => speed
}

// Generated winds that often pass the limit, among a day's readings or above them.
pub type Winds { at_ground: GroundWind, aloft: List<(Rise, Gale)>, limit: Gale? }

pub fn Winds.added_to(self, sheet: Worksheet) -> Worksheet {
  var windy = sheet
  ground = windy.levels[0]
  if @limit is some(speed) { windy.wind_limit = KmPerHour(speed) }
  if @at_ground.speed() is some(speed) {
    _ = windy.replace_level(0, Level { ..ground, wind_speed: KmPerHour(speed) })
  }

  for (rise, speed) in @aloft.first_items(6) {
    height = ground.height + Metres(rise)
    index = windy.levels.find_where(level => level.height == height) else windy.add_level(height)
    _ = windy.replace_level(index, Level { ..windy.levels[index], wind_speed: KmPerHour(speed) })
  }

  windy
}

// The rest says how numbers should be printed, without using the program's own conversions.

pub fn printed_hour(hour: Int) -> Text { "{hour.zero_pad(2)}:00" }

pub fn height_symbol(units: Units) -> Str {
  if units is :metric { "m" } else { "ft" }
}

pub fn printed_height(height: Height, units: Units) -> Text {
  "{height.units.floor_div(if units is :metric { 10_000 } else { 3048 })}"
}

pub fn printed_estimate(estimate: Estimate, units: Units, absent: Str, unknown: Str) -> Text {
  match estimate {
    :absent => absent
    :at(height) => printed_height(height, units)
    :unknown => unknown
  }
}

pub fn printed_climb(climb: Climb, units: Units, absent: Str, unknown: Str) -> Text {
  :at(rate) = climb else return if climb is :absent { absent } else { unknown }
  tenths = if units is :metric { rate.units / 1_000_000 } else { rate.units * 9 / 4_630_000 }
  "{tenths / 10}.{tenths % 10}"
}

pub fn printed_temperature(temperature: Temperature, units: Units) -> Text {
  thousandths = if units is :us { temperature.units * 18 + 32_000 } else { temperature.units * 10 }
  tenths = (thousandths + 50).floor_div(100)
  "{if tenths < 0 { "-" } else { "" }}{tenths.abs() / 10}.{tenths.abs() % 10}"
}
