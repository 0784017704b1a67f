import ./bubble { Thermal }
import ./heating { Minute }
import ./samples { Weather, Winds, sheet_of, summer_day }
import ./soaring { Soaring, Window }
import ./units { Temperature }
import ./worksheet { Hour, Level }

const ground = Level { height: 0, temperature: 10, dew_point: -20 }

// In air that's 10 °C all the way up, the lift is 300 m deep when the ground is at 12.94 °C.
fn even_air(
  hours: [(Hour, Temperature)],
  highest: Height = 2000,
  ceiling: Height? = none,
) -> Forecast {
  make(sheet_of([ground, Level { height: highest, temperature: 10 }], hours, ceiling))
}

fn closed(start: Minute, end: Minute) -> Window {
  Window { start, end, is_start_open: false, is_end_open: false, has_break: false }
}

test "a summer day, worked by hand" {
  day = make(summer_day())
  expect day.hours.map(row => row.hour) == [9, 10, 11, 12, 13, 14, 15, 16, 17, 18, 19]

  // At noon the bubble is 1.67° warmer at 1,000 m, and 1.13° cooler at 2,000 m.
  expect day.hours[3].expected
    == Thermal { top: :at(1596.4285), cloud_base: :at(1525), usable: :at(1525), climb: :at(2.75) }

  // Two degrees cooler, it's 1.57° warmer at 500 m, and 0.33° cooler at 1,000 m.
  expect day.hours[3].cooler == Thermal {
    top: :at(913.1578),
    cloud_base: :absent,
    usable: :at(913.1578),
    climb: :at(1.0263156),
  }

  // The lift reaches 450 m when the ground is at 16.65°. It's last at 22.5° at 15:45.
  expect day.expected == Outlook {
    soaring: :possible(closed(10 * 60 + 15, 15 * 60 + 45)),
    best: :at(1800),
    limit: :airspace,
    climb: :at(3.5),
  }

  expect day.cooler == Outlook {
    soaring: :possible(closed(11 * 60, 15 * 60 + 45)),
    best: :at(1650),
    limit: :cloud,
    climb: :at(3),
  }
}

test "a forecast says what's missing, in the order that the form is filled in" {
  expect make(Worksheet.new()) fails :ground
  expect make(sheet_of([Level { height: 0 }], [])) fails :morning_temperature
  expect make(sheet_of([Level { ..ground, dew_point: none }], [])) fails :dew_point
  expect make(sheet_of([ground, Level { height: 900, wind_speed: 20 }], [])) fails :reading_aloft
  expect even_air([]) fails :expected_warmth
}

test "a level with only a wind doesn't raise the highest reading" {
  levels = [ground, Level { height: 500, temperature: 10 }, Level { height: 3000, wind_speed: 40 }]
  expect make(sheet_of(levels, [(12, 20)])).expected.best is :unknown
}

test "the day starts when the lift is 300 m deep" {
  expect even_air([(11, 10), (12, 12.94), (13, 10)]).expected.soaring
    == :possible(closed(12 * 60, 12 * 60))
  expect even_air([(11, 10), (12, 12.93), (13, 10)]).expected.soaring is :impossible
}

test "lift at the first or the last temperature leaves that end open" {
  expect even_air([(0, 20), (23, 20)]).expected.soaring
    == :possible(Window { ..closed(0, 23 * 60), is_start_open: true, is_end_open: true })
}

test "a cool spell in the middle of the day is a break" {
  expect even_air([(9, 10), (10, 14), (11, 10), (12, 14), (13, 10)]).expected.soaring
    == :possible(Window { ..closed(9 * 60 + 45, 12 * 60 + 15), has_break: true })
}

test "readings that end too low can't tell whether the day starts" {
  expect even_air([(12, 20)], highest: 299).expected == Outlook {
    soaring: :unknown,
    best: :unknown,
    limit: none,
    climb: :unknown,
    still_warming_at: 12,
  }

  expect even_air([(12, 20)], highest: 300).expected.soaring is :possible(_)
  expect even_air([(12, 20)], highest: 200, ceiling: 299).expected.soaring is :impossible
  expect even_air([(12, 11)], highest: 200).expected.soaring is :impossible
}

test "a day needs 300 m below the ceiling, however high the bubble goes" {
  expect even_air([(12, 25)], ceiling: 200).expected == Outlook {
    soaring: :impossible,
    best: :at(200),
    limit: :airspace,
    climb: :at(2.5612244),
    still_warming_at: 12,
  }

  expect even_air([(12, 25)], ceiling: 299).cooler.soaring is :impossible
  expect even_air([(12, 25)], ceiling: 300).cooler.soaring is :possible(_)
}

test "the coldest temperature has a cooler day too" {
  expect even_air([(12, -100)]).cooler == Outlook {
    soaring: :impossible,
    best: :absent,
    limit: none,
    climb: :absent,
    still_warming_at: 12,
  }
}

const nothing = Thermal { top: :absent, cloud_base: :absent, usable: :absent, climb: :absent }

// The hours at which neither day has a bubble.
fn dead_hours(day: Forecast) -> List<Hour> {
  day.hours.filter(row => row.expected == nothing and row.cooler == nothing).map(row => row.hour)
}

test "the bubble rises at 1.5 °C below the warmest, and not at any less" {
  day = make(summer_day(hours: [(9, 14), (12, 21), (15, 24), (16, 22.5)]))
  expect day.expected.soaring
    == :possible(Window { ..closed(10 * 60 + 15, 16 * 60), is_end_open: true })
  expect day.hours[7].expected.usable == :at(1712.5)

  // The screen shows 22.49 as 22.5.
  colder = make(summer_day(hours: [(9, 14), (12, 21), (15, 24), (16, each(22.4, 22.49))]))
  expect colder.expected.soaring == :possible(closed(10 * 60 + 15, 15 * 60 + 45))
  expect dead_hours(colder) == [16]
}

test "a slow fall counts from the warmest, and not from the hour before" {
  day = make(summer_day(hours: [
    (9, 14),
    (12, 21),
    (15, 24),
    (16, 23),
    (17, 22),
    (18, 21),
    (19, 20),
  ]))
  expect day.expected.soaring == :possible(closed(10 * 60 + 15, 16 * 60 + 30))
  expect day.cooler.soaring == :possible(closed(11 * 60, 16 * 60 + 30))
  expect day.expected.best == :at(1800) and day.cooler.best == :at(1650)
}

test "lift returns after a shower at lunchtime" {
  day = make(summer_day(hours: [
    (9, 14),
    (12, 22),
    (13, 19),
    (14, 21),
    (15, 24),
    (18, 22.5),
    (19, 20),
  ]))
  expect day.expected.soaring == :possible(Window { ..closed(10 * 60, 18 * 60), has_break: true })
  expect day.cooler.soaring
    == :possible(Window { ..closed(10 * 60 + 45, 18 * 60), has_break: true })
  expect day.expected.best == :at(1800) and day.cooler.best == :at(1650)
  expect dead_hours(day) == [13, 19] and day.hours[5].expected.usable == :at(1525)
}

test "a warm hour in the night counts as the warmest so far" {
  day = even_air([(0, 22), (1, 10), (14, 20)])
  expect day.expected.soaring == :possible(Window { ..closed(0, 0), is_start_open: true })
  expect dead_hours(day).size == 14
}

test "heights that would be unknown are none once the ground has cooled" {
  day = even_air([(15, 20), (17, 18)], highest: 200)
  expect day.hours[1].expected
    == Thermal { top: :unknown, cloud_base: :unknown, usable: :unknown, climb: :unknown }
  expect dead_hours(day) == [17] and day.expected.soaring is :unknown
}

test "the ceiling doesn't weaken the climb, but the wind cap does" {
  expect make(summer_day(ceiling: 1000)).hours.map(row => (row.expected.climb, row.cooler.climb))
    == make(summer_day()).hours.map(row => (row.expected.climb, row.cooler.climb))

  windy = make(summer_day(speeds: [20, 35, 45, 65, 80]))
  expect windy.hours[3].expected.climb == :at(1.7) and windy.expected.climb == :at(1.7)
  expect make(summer_day(speeds: [51])).expected.climb is :absent
}

// The cap is at 1,800 m. The cloud base is under it until 14:00, and at 15:00 only if it's cooler.
test "the best climb comes before the warmest hour if the cloud base then rises out of reach" {
  day = make(summer_day(wind_limit: 28))
  expect day.hours[5..7].map(row => row.expected.climb) == [:at(3.25), :at(2.8)]
  expect day.expected.climb == :at(3.25)
}

test "the cooler day's cumulus earns no more than the expected climb under a wind cap" {
  day = make(summer_day(wind_limit: 28))
  expect day.hours[6].cooler.cloud_base == :at(1650) and day.hours[6].cooler.usable == :at(1650)
  expect day.hours[6].cooler.climb == :at(2.8) and day.cooler.climb == :at(2.8)

  // With the cap at 1,600 m, the cooler 14:00 would have had 2.75 m/s.
  expect make(summer_day(wind_limit: 26)).cooler.climb == :at(2.4)
}

test "the cooler day's cumulus earns no more than an expected day that an inversion keeps blue" {
  levels = [
    Level { height: 0, temperature: 15, dew_point: 10 },
    Level { height: 1000, temperature: 7 },
    Level { height: 1100, temperature: 9.22 },
  ]

  day = make(sheet_of(levels, [(12, 20)]))
  expect day.hours[0].expected.cloud_base is :absent and day.hours[0].cooler.cloud_base == :at(1000)
  expect day.expected.climb == :at(1.7) and day.cooler.climb == :at(1.7)

  // Half a degree warmer, the cooler day is blue too, so its best climb is still at noon.
  longer = make(sheet_of(levels, [(12, 20), (13, 20.5)]))
  expect longer.hours[1].cooler.climb == :at(1.60625) and longer.cooler.climb == :at(1.7)
}

// The climb in a thermal with no ceiling, in m/s. It's infinite if the depth is unknown.
fn plain_climb(free: Thermal, site: Height) -> F64 {
  if free.usable is :unknown { return F64.infinity() }
  :at(height) = free.usable else panic("there's no depth")
  rising = 2.0 * F64((height - site).units) / 1e7
  if free.cloud_base == :at(height) { min(rising, 5.0) } else { (rising - 0.5).clamp(0.0, 5.0) }
}

test "each hour's climb follows from the usable height that it would have with no ceiling" (
  weather: Weather,
  winds: Winds,
) {
  var sheet = each(weather.sheet(), winds.added_to(weather.sheet()))
  day = make(sheet)
  sheet.ceiling = none
  for index, free in make(sheet).hours {
    row = day.hours[index]
    for (thermal, unhindered) in [(row.expected, free.expected), (row.cooler, free.cooler)] {
      match thermal.climb {
        :absent => expect thermal.usable is :absent
        :unknown => expect thermal.usable is not :absent and unhindered.usable is :unknown
        :at(rate) => {
          site = sheet.levels[0].height
          plain = min(plain_climb(unhindered, site), plain_climb(free.expected, site))
          expect thermal.usable is :at(_) and unhindered.usable is :at(_)
          expect (F64(rate.units) / 1e7 - plain).abs() < 1e-9
        }
      }
    }
  }
}

// The rest is a plain model of the start and the end. It never works out a top, and only asks
// whether the ground has cooled, or anything stops the bubble in its first 300 m. It counts in
// metres and hundredths of a degree.

// The ground's temperature at each quarter hour that has one.
fn quarter_hours(sheet: Worksheet) -> List<(Int, Int)> {
  var quarters = List<(Int, Int)>()
  for hour, entered in sheet.ground_temperatures {
    to = (entered else continue).units
    (since, from) = quarters.last() else (hour * 60, to)
    for minute in since + 15..hour * 60 by 15 {
      quarters.push((minute, from + ((to - from) * (minute - since)).floor_div(hour * 60 - since)))
    }

    quarters.push((hour * 60, to))
  }

  quarters
}

// Returns none if the readings end before that's settled.
fn climbs_300_metres(sheet: Worksheet, start: Int) -> Bool? {
  site = sheet.levels[0]
  air = sheet.levels.filter_map(level => {
    ((level.height - site.height).to_int(:floor), (try level.temperature).units)
  })

  if sheet.ceiling is some(ceiling) and ceiling < site.height + 300 { return false }
  if wind.cap(sheet) is some(cap) and cap < site.height + 300 { return false }
  spread = start - (site.dew_point else panic("there's a forecast")).units
  if spread * 125 <= min(air[air.size - 1].0, 299) * 100 { return false }
  for index, (high, high_air) in air {
    if high < 300 {
      if (start - high_air) * 100 <= high * 98 { return false }
    } else {
      (low, low_air) = air[index - 1]
      return spread * 125 >= 300 * 100
        and (start - 294) * (high - low) >= low_air * (high - 300) + high_air * (300 - low)
    }
  }

  none
}

fn plain_soaring(sheet: Worksheet, cooler_by: Int) -> Soaring {
  quarters = quarter_hours(sheet)
  var good = List<Int>(), warmest = quarters[0].1
  for (minute, temperature) in quarters {
    warmest = max(warmest, temperature)
    if temperature < warmest - 150 { continue }
    climbs = climbs_300_metres(sheet, temperature - cooler_by) else return :unknown
    if climbs { good.push(minute) }
  }

  start = good.min() else return :impossible
  end = good[good.size - 1]
  :possible(Window {
    start,
    end,
    is_start_open: start == quarters[0].0,
    is_end_open: end == quarters[quarters.size - 1].0,
    has_break: good.size != (end - start) / 15 + 1,
  })
}

test "the start and the end agree with a plain model" (weather: Weather, winds: Winds) {
  sheet = each(weather.sheet(), winds.added_to(weather.sheet()))
  day = make(sheet)
  expect day.expected.soaring == plain_soaring(sheet, 0)
  expect day.cooler.soaring == plain_soaring(sheet, 200)
}

test "a cooler day never starts sooner or ends later" (weather: Weather, winds: Winds) {
  day = make(each(weather.sheet(), winds.added_to(weather.sheet())))
  if day.cooler.soaring is :possible(cooler) {
    expect day.expected.soaring is :possible(expected)
      and expected.start <= cooler.start <= cooler.end <= expected.end
  }
}

test "a wind that never passes the limit changes nothing" (weather: Weather, winds: Winds) {
  var windy = winds.added_to(weather.sheet())
  windy.wind_limit = windy.levels.filter_map(level => level.wind_speed).max()
  expect make(windy) == make(weather.sheet())
}
