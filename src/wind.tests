import ./samples { Weather, Winds, sheet_of, summer_day }
import ./units { Units }
import ./worksheet { Level }

test "the cap is where the wind passes the limit, between two speeds" {
  expect cap(summer_day(speeds: [20, 35, 45, 65, 80])) == 1250
  expect cap(summer_day(speeds: [40, 70, 85, 100, 120])) == 266.6666
  expect cap(Worksheet.new()) is none and cap(summer_day()) is none
}

test "the day's own limit takes the place of 50 km/h" {
  expect cap(summer_day(wind_limit: 28)) == 1800 and cap(summer_day(wind_limit: 44)) == 2933.3333
  expect cap(summer_day(wind_limit: 45)) is none and cap(summer_day(wind_limit: 0)) == 150
}

test "the cap stays where it is if the wind drops again higher up" {
  expect cap(summer_day(speeds: [10, 60, 20, 30, each(45, 90)])) == 430
}

test "only reaching the limit isn't passing it" {
  expect cap(summer_day(speeds: [10, 50, 20, 30, 45])) is none
  expect cap(summer_day(speeds: [50, 50, 50, 50, 50])) is none
  expect cap(summer_day(speeds: [10, 50, 50, 51, 45])) == 1000
}

// 27 kt is stored as 50.004 km/h, and 28 kt as 51.856.
test "27 kt only reaches a blank limit" {
  expect cap(summer_day(speeds: [each(10, 50.004), 50.004, 50.004, 30, 50.004])) is none
  expect cap(summer_day(speeds: [10, 50.004, 50.004, 51.856, 45])) == 1000
  expect cap(summer_day(speeds: [50.004, 51, 0, 0, 0])) == 150
}

test "27 kt counts as it's stored under a typed limit" {
  var sheet = summer_day(speeds: [10, 50.004, 50.004, 30, 45])
  sheet.wind_limit = 50
  expect cap(sheet) == 499.965
  sheet.wind_limit = 30
  expect cap(sheet) == 324.9825
  sheet.wind_limit = 50.004
  expect cap(sheet) is none
}

test "the cap is at the ground if the wind is over the limit there, or just above" {
  expect cap(summer_day(speeds: [51, 70, 85, 100, 120])) == 150
  expect cap(summer_day(speeds: [51, 0, 0, 0, 0])) == 150
  expect cap(summer_day(speeds: [50, 51, 0, 0, 0])) == 150
  expect cap(sheet_of([Level { height: -20, wind_speed: 51 }], [])) == -20
}

test "a blank speed is calm at the ground, and is filled in aloft" {
  expect cap(summer_day(speeds: [none, none, 100, none, none])) == 575
  expect cap(summer_day(speeds: [10, 40, none, 70, none])) == 1000
}

test "a speed isn't carried on above the highest one" {
  expect cap(summer_day(speeds: [0, 49, none, none, none])) is none
}

test "the extremes of every range don't overflow" {
  var sheet = sheet_of([Level { height: -500 }, Level { height: 20_000, wind_speed: 500 }], [])
  sheet.wind_limit = 499
  expect cap(sheet) == 19_959
}

// Climbs a metre at a time, and returns the first height where the wind is over the limit.
fn first_windy_metre(sheet: Worksheet) -> Int? {
  allowed = sheet.wind_limit?.units else 50_000
  var speeds = sheet.levels.filter_map(level => {
    stored = (try level.wind_speed).units
    is_let_off = stored == 27 * 1852 and sheet.wind_limit is none
    (level.height.to_int(:floor), if is_let_off { 50_000 } else { stored })
  })

  ground = sheet.levels[0]
  if ground.wind_speed is none { speeds.insert(0, (ground.height.to_int(:floor), 0)) }
  if speeds[0].1 > allowed { return speeds[0].0 }
  for index in 1..speeds.size {
    ((low, below), (high, above)) = (speeds[index - 1], speeds[index])
    for height in low..=high {
      if below * (high - height) + above * (height - low) > allowed * (high - low) { return height }
    }
  }

  none
}

test "the cap agrees with a climb of a metre at a time" (weather: Weather, winds: Winds) {
  sheet = winds.added_to(weather.sheet())
  last_good = first_windy_metre(sheet)
    .map(height => { max(height - 1, sheet.levels[0].height.to_int(:floor)) })

  expect cap(sheet).map(height => height.to_int(:floor)) == last_good
}

type Knots = Int where 25 <= it <= 29

test "the cap agrees with a climb of a metre at a time, for winds of about 27 kt" (
  knots: [Knots?; 5],
) {
  var speeds = List<Speed?>()
  for typed in knots {
    speeds.push(typed.map(whole => Units.aviation.read_speed("{whole}")))
  }

  sheet = summer_day(speeds: speeds, wind_limit: each(none, 50, 50.004))
  last_good = first_windy_metre(sheet).map(height => max(height - 1, 150))
  expect cap(sheet).map(height => height.to_int(:floor)) == last_good
}
