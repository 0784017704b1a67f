import ./bubble { Thermal }
import ./samples { Weather, Winds, printed_hour, sheet_of, summer_day }
import ./units { Celsius, Height, Metres, Speed, Temperature }
import ./wind
import ./worksheet { Hour }

const midday = Window {
  start: 9 * 60 + 45,
  end: 17 * 60,
  is_start_open: false,
  is_end_open: false,
  has_break: false,
}

test "an outlook gives the start, the end and the best height" {
  expect summary(
    Outlook { soaring: :possible(midday), best: :at(1500), limit: :cloud, climb: :at(2.2) },
    :aviation,
  ) == "09:45 to 17:00, usable to 4921 ft"
}

test "an outlook says what isn't known" {
  vague = Window { ..midday, is_start_open: true, is_end_open: true, has_break: true }
  expect summary(
    Outlook { soaring: :possible(vague), best: :unknown, limit: none, climb: :unknown },
    :metric,
  ) == "09:45 or before to 17:00 or later with gaps, height unknown"
  expect summary(
    Outlook { soaring: :unknown, best: :unknown, limit: none, climb: :unknown },
    :metric,
  ) == "start and end unknown, height unknown"
}

test "a poor day is called one" {
  expect summary(
    Outlook { soaring: :impossible, best: :at(250), limit: :top, climb: :at(0) },
    :metric,
  ) == "too weak to soar, usable to 250 m"
  expect summary(
    Outlook { soaring: :impossible, best: :absent, limit: none, climb: :absent },
    :metric,
  ) == "no usable lift"
}

// The lines for the expected and the cooler day.
fn outlooks(sheet: Worksheet) -> List<Text> {
  headlines(forecast.make(sheet), :metric).map(line => line.text)
}

test "a strong day under a low ceiling isn't called weak" {
  expect outlooks(summer_day(ceiling: 449))
    == List.filled(2, "airspace too low to soar, usable to 449 m")
  expect outlooks(summer_day(ceiling: 450))[0] == "10:15 to 15:45, usable to 450 m"
  expect outlooks(summer_day(ceiling: 150)) == ["no usable lift", "no usable lift"]
}

test "the expected and the cooler day each have their own reason" {
  expect outlooks(summer_day(hours: [(9, 14), (15, 16.5)], ceiling: 400))
    == ["airspace too low to soar, usable to 400 m", "too weak to soar by 15:00, usable to 311 m"]
}

test "a poor day whose ground is still warming is only poor by its last hour" {
  expect outlooks(summer_day(hours: [(9, 14), (10, 16)]))
    == ["too weak to soar by 10:00, usable to 407 m", "too weak to soar by 10:00, usable to 278 m"]
  expect outlooks(summer_day(hours: [(9, 14), (11, 18)]))
    == ["10:30 to 11:00 or later, usable to 650 m", "too weak to soar by 11:00, usable to 407 m"]
  expect outlooks(summer_day(hours: [(8, 10), (9, 12)]))
    == List.filled(2, "no usable lift by 09:00")
  expect outlooks(summer_day(hours: [(0, 12)])) == List.filled(2, "no usable lift by 00:00")

  levels = [
    Level { height: 150, temperature: 12, dew_point: 11.5, wind_from: 240, wind_speed: 5 },
    Level { height: 2000, temperature: -6 },
  ]

  expect outlooks(sheet_of(levels, [(9, 12.5), (10, 13)], ceiling: 1800))
    == ["cloud too low to soar by 10:00, usable to 337 m", "no usable lift by 10:00"]
}

test "a poor day has no last hour once the warming has stopped, or if more wouldn't help" {
  expect outlooks(summer_day(hours: [(9, 14), (10, 16), (11, 16)]))[0]
    == "too weak to soar, usable to 407 m"
  expect outlooks(summer_day(hours: [(9, 14), (10, 16)], ceiling: 400))[0]
    == "airspace too low to soar, usable to 400 m"
}

test "low cloud is named, unless the ceiling is as low" {
  levels = [
    Level { height: 150, temperature: 12, dew_point: 11.5 },
    Level { height: 2000, temperature: -5 },
  ]

  var sheet = sheet_of(levels, [(9, 12.5), (15, 13.5), (18, 12.5)])
  expect outlooks(sheet) == ["cloud too low to soar, usable to 400 m", "no usable lift"]
  sheet.ceiling = 400
  expect outlooks(sheet)[0] == "airspace too low to soar, usable to 400 m"
}

test "a day isn't called weak if the cloud base or the ceiling is level with its top" {
  // The bubble stops at 250 m, where it has cooled to 9.55 °C. That's the cloud base too.
  levels = [
    Level { height: 0, temperature: 10, dew_point: 10 },
    Level { height: 250, temperature: 9.55 },
  ]

  (ceiling, why) = each((251, "cloud too low to soar by 12:00"), (250, "airspace too low to soar"))
  sheet = sheet_of(levels, [(12, 12)], Metres(ceiling))
  expect forecast.make(sheet).hours[0].expected.top == :at(250)
  expect outlooks(sheet)[0] == "{why}, usable to 250 m"
}

test "the wind holds down both days" {
  expect outlooks(summer_day(speeds: [20, 35, 45, 65, 80]))
    == ["10:15 to 15:45, usable to 1250 m", "11:00 to 15:45, usable to 1250 m"]
  expect outlooks(summer_day(speeds: [none, none, 100, none, none]))[0]
    == "10:15 to 15:45, usable to 575 m"
}

test "a day is too windy if the cap is less than 300 m up" {
  expect outlooks(summer_day(speeds: [40, 70, 85, 100, 120]))
    == List.filled(2, "too windy to soar, usable to 266 m")
  expect outlooks(summer_day(speeds: [10, 60, 20, 30, 45]))
    == List.filled(2, "too windy to soar, usable to 430 m")
  expect outlooks(summer_day(speeds: [20, 55, 20, 30, 45]))[0] == "10:15 to 15:45, usable to 450 m"
}

test "a cap at the ground is the reason only for a day that would otherwise have had lift" {
  gale: List<Speed?> = [51, 70, 85, 100, 120]
  expect outlooks(summer_day(speeds: gale)) == ["too windy to soar", "too windy to soar"]
  expect outlooks(summer_day(hours: [(12, 13)], speeds: gale))
    == ["too windy to soar", "no usable lift by 12:00"]
  expect outlooks(summer_day(ceiling: 150, speeds: gale)) == ["no usable lift", "no usable lift"]
}

test "the lower of the ceiling and the cap is the reason when the height is unknown" {
  levels = [
    Level { height: 150, temperature: 12, dew_point: 2, wind_speed: 10 },
    Level { height: 300, temperature: 11 },
    Level { height: 550, wind_speed: 90 },
  ]

  hours: List<(Hour, Temperature)> = [(9, 14), (15, 20), (17, 18)]
  expect outlooks(sheet_of(levels, hours, each(400, none)))
    == List.filled(2, "too windy to soar, height unknown")
  expect outlooks(sheet_of(levels, hours, each(350, 349)))
    == List.filled(2, "airspace too low to soar, height unknown")
}

// This finds the reason from all of the day's hours, and not from its warmest.
fn plain_reason(thermals: [Thermal], ceiling: Height?, cap: Height?) -> Str {
  if thermals.any(thermal => thermal.usable is :unknown) {
    lowest = [ceiling, cap].filter_map(height => height).min()
    return if ceiling == lowest { "airspace too low to soar" } else { "too windy to soar" }
  }

  heights =
    thermals.filter_map(thermal => if thermal.usable is :at(height) { some(height) } else { none })
  best = heights.max() else return "no usable lift"
  if ceiling == best { return "airspace too low to soar" }
  if cap == best { return "too windy to soar" }
  is_cloudy =
    thermals.any(thermal => thermal.usable == :at(best) and thermal.cloud_base == :at(best))
  if is_cloudy { "cloud too low to soar" } else { "too weak to soar" }
}

test "a day that can't be soared names what limits its best height" (
  weather: Weather,
  winds: Winds,
) {
  sheet = each(weather.sheet(), winds.added_to(weather.sheet()))
  (day, calm, cap) = (forecast.make(sheet), forecast.make(weather.sheet()), wind.cap(sheet))
  for (one_day, if_calm, thermals) in [
    (day.expected, calm.expected, day.hours.map(row => row.expected)),
    (day.cooler, calm.cooler, day.hours.map(row => row.cooler)),
  ] {
    if cap == sheet.levels[0].height and if_calm.best is not :absent {
      expect summary(one_day, :metric) == "too windy to soar"
    } else if one_day.soaring is :impossible {
      expect summary(one_day, :metric).starts_with(plain_reason(thermals, sheet.ceiling, cap))
    }
  }
}

type Warmth = Int where 10 <= it <= 17

// The few whole degrees make ties likely.
test "no day is written off for want of warmth while its ground is still warming" (
  weather: Weather,
  winds: Winds,
  first: (Hour, Warmth),
  others: List<(Hour, Warmth)>,
) {
  var sheet = each(weather.sheet(), winds.added_to(weather.sheet()))
  sheet.ground_temperatures = [none; 24]
  for (hour, warmth) in [first] + others.first_items(3) {
    sheet.ground_temperatures[hour] = Celsius(warmth)
  }

  // The first hour to have the day's warmest temperature, counting the filled-in ones.
  hours = forecast.make(sheet).hours
  peak = hours.sorted_by(row => -row.temperature.units)[0].hour
  is_warming = peak == hours[hours.size - 1].hour
  for line in outlooks(sheet) {
    (verdict, _) = line.cut(',')
    (words, by) = verdict.cut_text(" by ")
    wants_warmth = words is "too weak to soar" | "cloud too low to soar" | "no usable lift"
    expect (by else "") == if is_warming and wants_warmth { printed_hour(peak) } else { "" }
  }
}

test "odd or missing entries get a caution" {
  levels = [
    Level { height: 100, temperature: 10, dew_point: 8.9, wind_speed: 0 },
    Level { height: 500, temperature: 8, dew_point: 7 },
    Level { height: 900, temperature: 5, dew_point: 5.1 },
    Level { height: 1500, wind_speed: 30 },
  ]

  expect cautions(sheet_of(levels, []), :metric) == [
    "The air at 500 m is damp, so there may be fog or layer cloud.",
    "The dew point at 900 m is above the temperature.",
    "There's no temperature at 1500 m, so only its wind is used.",
    "No airspace ceiling was entered.",
  ]

  expect cautions(sheet_of(levels[..1], [], 100), :metric)
    == ["The airspace ceiling isn't above the ground."]
  expect cautions(sheet_of(levels[..1], [], 101), :metric).is_empty()
}

test "a blank wind speed at the ground gets the last caution" {
  levels = [Level { height: 100, wind_from: 240 }, Level { height: 500, temperature: 8 }]
  expect cautions(sheet_of(levels, []), :metric) == [
    "There's no temperature at 100 m, so it's skipped.",
    "No airspace ceiling was entered.",
    "There's no wind speed at the ground, so it's taken as calm.",
  ]

  expect cautions(Worksheet.new(), :metric).is_empty()
}
