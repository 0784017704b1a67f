import ./samples {
  Weather, Winds, height_symbol, printed_climb, printed_estimate, printed_height, printed_hour,
  printed_temperature, sheet_of, summer_date, summer_day,
}
import ./units
import ./worksheet { Hour }

fn briefing_of(sheet: Worksheet, units: Units = :metric) -> Text {
  write(summer_date(), sheet, units)
}

// The cells of the hourly row for this time.
fn row_at(text: Str, time: Str) -> Text {
  line = text.lines().first_where(line => line.starts_with(time)) else panic("there's no {time}")
  line.words().list().join(" ")
}

test "the briefing for a summer day" {
  (before_notes, _) = briefing_of(summer_day()).cut_text("\nNOTES")
  expect before_notes == """
    THERMAL BRIEFING FOR 2027-06-12

    Expected     10:15 to 15:45, usable to 1800 m
    2 °C cooler  11:00 to 15:45, usable to 1650 m
    Best climb: 3.5 m/s expected, 3.0 m/s if cooler.

    Heights are above sea level, and the ground is at 150 m.
    The highest reading is at 3000 m. Any height above that is marked unknown.
    The airspace ceiling is 1800 m.
    The wind limit is 50 km/h.

    HOUR BY HOUR
    Time   Ground   Top  Cloud  Usable  Limit       Wind  Cooler  Change
               °C     m      m       m              km/h       m       m
    09:00    14.0   278   none     278  top        240/9    none    lost
    10:00    16.3   429   none     429  top       250/13     300    -129
    11:00    18.7   823   none     823  top       260/18     450    -373
    12:00    21.0  1596   1525    1525  cloud     270/25     913    -612
    13:00    22.0  1953   1650    1650  cloud     270/27    1239    -411
    14:00    23.0  2111   1775    1775  cloud     270/28    1525    -250
    15:00    24.0  2239   1900    1800  airspace  270/28    1650    -150
    16:00    22.0  none   none    none  cooling    240/5    none
    17:00    20.0  none   none    none  cooling    240/5    none
    18:00    18.0  none   none    none  cooling    240/5    none
    19:00    16.0  none   none    none  cooling    240/5    none

    CLIMB
    Time   Expected  Cooler
                m/s     m/s
    09:00       0.0    none
    10:00       0.0     0.0
    11:00       0.8     0.1
    12:00       2.7     1.0
    13:00       3.0     1.6
    14:00       3.2     2.7
    15:00       3.5     3.0
    16:00      none    none
    17:00      none    none
    18:00      none    none
    19:00      none    none

    MORNING READINGS
    Height  Temperature  Dew point  Wind from  Speed
         m           °C         °C          °   km/h
       150         12.0       10.0        240      5
       500         14.0        8.0        250     15
      1000         11.0        6.0        260     20
      2000          4.0        1.0        270     30
      3000          2.0      -12.0        280     45

    """
}

test "the briefing is in the units that are shown" {
  text = briefing_of(summer_day(), :us)
  expect text.contains("3.6 °F cooler  11:00 to 15:45, usable to 5413 ft")
  expect row_at(text, "15:00") == "15:00 75.2 7348 6233 5905 airspace 270/15 5413 -492"
  expect text.contains("Expected       10:15 to 15:45, usable to 5905 ft")
  expect text.contains("the ground is at 492 ft.")
  expect row_at(text, "        ") == "°F ft ft ft kt ft ft"
  expect row_at(text, "    ft") == "ft °F °F ° kt"
  expect row_at(text, "  9842") == "9842 35.6 10.4 280 24"
  expect text.contains("at least 984 ft above the ground")
}

test "heights above the highest reading are marked unknown" {
  levels = [
    Level { height: 0, temperature: 10, dew_point: -20 },
    Level { height: 1000, temperature: 10, wind_speed: 30 },
  ]

  text = briefing_of(sheet_of(levels, [(8, 9), (12, 21), (13, 25)]))
  expect row_at(text, "08:00") == "08:00 9.0 none none none none"
  expect row_at(text, "12:00") == "12:00 21.0 unknown unknown unknown 30 918 unknown"
  expect row_at(text, "13:00") == "13:00 25.0 unknown unknown unknown 30 unknown unknown"
  expect text.contains("Caution: No airspace ceiling was entered.")
}

test "the wind is the strongest up to the usable height, and airspace is named in a tie" {
  levels = [
    Level { height: 0, temperature: 10, dew_point: 12, wind_speed: 10 },
    Level { height: 500, wind_from: 90, wind_speed: 40 },
    Level { height: 800, wind_speed: 20 },
    Level { height: 2000, temperature: 5, wind_speed: 90 },
  ]

  text = briefing_of(sheet_of(levels, [(11, 16), (12, 20)], ceiling: 1000))
  expect row_at(text, "11:00").contains("500 500 cloud 090/40")
  expect row_at(text, "12:00").contains("1000 1000 airspace 090/40")
}

// The Wind column of the hourly row for this time.
fn wind_at(text: Str, time: Str) -> Text {
  heading =
    text.lines().first_where(line => line.contains(" Limit ")) else panic("there's no table")
  line = text.lines().first_where(line => line.starts_with(time)) else panic("there's no {time}")
  end = heading.cut_text("Wind").0.size + "Wind".size
  line[..end].cut_last(' ').1 else ""
}

test "the wind counts the speeds that are filled in" {
  text = briefing_of(summer_day())
  expect List.filled_by(8, index => wind_at(text, printed_hour(9 + index)))
    == ["240/9", "250/13", "260/18", "270/25", "270/27", "270/28", "270/28", "240/5"]
  expect wind_at(briefing_of(summer_day(), :aviation), "15:00") == "270/15"
  expect text.contains(
    "\nWind is the strongest up to the usable height, and filled-in speeds count.\n"
  )
}

// The briefing for 14:00, with just the ground and a reading at 2,000 m.
fn two_winds(
  at_ground: units.Speed?,
  aloft: units.Speed?,
  from: units.Bearing? = none,
  ceiling: Height? = none,
) -> Text {
  levels = [
    Level { height: 150, temperature: 12, dew_point: 10, wind_from: 240, wind_speed: at_ground },
    Level { height: 2000, temperature: 4, wind_from: from, wind_speed: aloft },
  ]

  briefing_of(sheet_of(levels, [(14, 23)], ceiling))
}

test "a filled-in wind has the nearer reading's direction, or the lower one's in a tie" {
  expect row_at(two_winds(5, 60), "14:00").contains(" 1663 wind 50 ")
  expect wind_at(two_winds(5, 60, from: 270), "14:00") == "270/50"
  expect wind_at(two_winds(5, 60, from: 270, ceiling: 1075), "14:00") == "240/33"
  expect wind_at(two_winds(5, 60, from: 270, ceiling: 1076), "14:00") == "270/33"
  expect wind_at(two_winds(none, 60, from: 270, ceiling: 1075), "14:00") == "240/30"
}

test "a filled-in wind is shown only if it beats those below, and never above the last speed" {
  expect wind_at(two_winds(40, each(10, 40), from: 270), "14:00") == "240/40"
  expect wind_at(two_winds(5, none, from: 270), "14:00") == "240/5"
  expect wind_at(two_winds(none, none, from: 270), "14:00") == ""
}

test "a wind above the ceiling is left out, even if the usable height is unknown" {
  levels = [
    Level { height: 0, temperature: 10, dew_point: -20 },
    Level { height: 1000, temperature: 5, wind_speed: 20 },
    Level { height: 1200, wind_speed: 30 },
    Level { height: 5000, wind_speed: 120 },
  ]

  text = briefing_of(sheet_of(levels, [(12, 25)], ceiling: 1200))
  expect row_at(text, "12:00") == "12:00 25.0 unknown unknown unknown 30 unknown unknown"
}

test "the briefing gives the wind limit, and where it's passed" {
  expect briefing_of(summer_day(), :aviation).contains("\nThe wind limit is 27 kt.\n")
  expect briefing_of(summer_day(wind_limit: 45)).contains("\nThe wind limit is 45 km/h.\n")
  expect briefing_of(summer_day(wind_limit: 28))
    .contains("is 28 km/h, which is passed at 1800 m.\n")
  expect briefing_of(summer_day(wind_limit: 44))
    .contains("is 44 km/h, which is passed at 2933 m.\n")

  in_knots = summer_day(wind_limit: Units.aviation.read_speed("13"))
  expect briefing_of(in_knots, :aviation).contains("is 13 kt, which is passed at 4618 ft.\n")
  expect briefing_of(in_knots).contains("is 24 km/h, which is passed at 1407 m.\n")
}

// The summer day at round heights in feet, with these speeds in knots.
fn summer_in_knots(speeds: [Int]) -> Worksheet {
  var levels = summer_day().levels
  for index, feet in [500, 1500, 3000, 6500, 10_000] {
    levels[index].height = Units.aviation.read_height("{feet}")
    levels[index].wind_speed = Units.aviation.read_speed("{speeds[index]}")
  }

  var sheet = sheet_of(levels, [], ceiling: Units.aviation.read_height("6000"))
  sheet.ground_temperatures = summer_day().ground_temperatures
  sheet
}

test "27 kt doesn't pass a blank limit, whichever units are shown" {
  sheet = summer_in_knots([each(10, 27), 27, 27, 25, 26])
  text = briefing_of(sheet, :aviation)
  expect text.contains("\nThe wind limit is 27 kt.\n")
  expect text.contains("\nExpected     10:15 to 15:45, usable to 6000 ft\n")
  expect briefing_of(sheet).contains("\nThe wind limit is 50 km/h.\n")
  expect briefing_of(summer_in_knots([10, 27, 27, 28, 26]), :aviation)
    .contains("\nThe wind limit is 27 kt, which is passed at 3000 ft.\n")
}

test "the wind limit comes just above the cautions" {
  expect briefing_of(summer_day(speeds: [none, none, 100, none, none])).contains("""
    The wind limit is 50 km/h, which is passed at 575 m.
    Caution: There's no wind speed at the ground, so it's taken as calm.
    """)
}

// Damp air with a low cloud base, and any other levels.
fn damp_day(others: [Level] = []) -> Worksheet {
  levels: List<Level> = [
    Level { height: 150, temperature: 12, dew_point: 11, wind_speed: 5 },
    Level { height: 1000, temperature: 5 },
  ]

  sheet_of(levels + others, [(12, 12.4), (13, 13), (14, 15)])
}

test "a height with no temperature is only called skipped if it has no speed either" {
  expect briefing_of(damp_day([Level { height: 550, wind_speed: each(10, 0) }]))
    .contains("\nCaution: There's no temperature at 550 m, so only its wind is used.\n")
  expect briefing_of(damp_day([Level { height: 550, wind_from: each(none, 240) }]))
    .contains("\nCaution: There's no temperature at 550 m, so it's skipped.\n")
}

test "an hour that the wind holds down says so" {
  text = briefing_of(summer_day(speeds: [20, 35, 45, 65, 80]))
  expect text.contains("The wind limit is 50 km/h, which is passed at 1250 m.")
  expect row_at(text, "12:00") == "12:00 21.0 1596 1525 1250 wind 260/50 913 -337"

  expect row_at(briefing_of(summer_day(wind_limit: 28)), "15:00").contains(" 1800 airspace ")
  expect row_at(briefing_of(summer_day(ceiling: 1801, wind_limit: 28)), "15:00")
    .contains(" 1800 wind ")
}

test "an hour that the wind leaves with no usable height says wind, unless it's cooling" {
  text = briefing_of(summer_day(speeds: [51, 70, 85, 100, 120]))
  expect row_at(text, "15:00") == "15:00 24.0 2239 1900 none wind 240/51 none"
  expect row_at(text, "16:00") == "16:00 22.0 none none none cooling 240/51 none"
}

test "a wind above the cap is left out, even if the usable height is unknown" {
  levels = [
    Level { height: 0, temperature: 10, dew_point: -20 },
    Level { height: 1000, temperature: 5, wind_speed: 20 },
    Level { height: 1200, wind_speed: 30 },
    Level { height: 2000, wind_speed: 120 },
  ]

  text = briefing_of(sheet_of(levels, [(12, 25)], each(none, 3000)))
  expect row_at(text, "12:00") == "12:00 25.0 unknown unknown unknown 50 unknown unknown"
}

test "the notes give the wind cap and the climb as rules of thumb" {
  text = briefing_of(summer_day())
  expect text.contains("The wind cap is a rule of thumb")
  expect text.contains("Climb is a rule of thumb: 2 m/s for each km of depth, less 0.5 m/s")
  expect text.contains("less 0.5 m/s unless it's\nunder cumulus, and from 0 to 5 m/s.")
}

// The row for this time in the table of climbs.
fn climbs_at(text: Str, time: Str) -> Text {
  row_at(text.cut_text("\nCLIMB\n").1 else panic("there's no table"), time)
}

test "climbs are in knots when heights are in feet" {
  text = briefing_of(summer_day(), each(Units.aviation, Units.us))
  expect text.contains("\nBest climb: 6.8 kt expected, 5.8 kt if cooler.\n")
  expect climbs_at(text, " ") == "kt kt" and climbs_at(text, "15:00") == "15:00 6.8 5.8"
}

test "the wind cap weakens the climb" {
  expect climbs_at(briefing_of(summer_day(speeds: [20, 35, 45, 65, 80])), "12:00")
    == "12:00 1.7 1.0"
  expect climbs_at(briefing_of(summer_day(wind_limit: 28)), "15:00") == "15:00 2.8 2.8"
  expect briefing_of(summer_day(speeds: [51, 70, 85, 100, 120]))
    .contains("\nBest climb: none expected, none if cooler.\n")
}

test "the climb is unknown if the depth is, even under a known ceiling" {
  levels = [
    Level { height: 150, temperature: 12, dew_point: 2, wind_speed: 10 },
    Level { height: 300, temperature: 11 },
  ]

  text = briefing_of(sheet_of(levels, [(9, 14), (15, 20), (17, 18)], ceiling: 250))
  expect row_at(text, "15:00") == "15:00 20.0 unknown unknown 250 airspace 10 250 0"
  expect climbs_at(text, "15:00") == "15:00 unknown unknown"
  expect climbs_at(text, "17:00") == "17:00 none none"
  expect text.contains("\nBest climb: unknown expected, unknown if cooler.\n")
}

test "the climb stops at 5 m/s in the blue" {
  levels = [
    Level { height: 1000, temperature: 15, dew_point: -5, wind_speed: 5 },
    Level { height: 6000, temperature: -15 },
  ]

  text = briefing_of(sheet_of(levels, [(12, 20), (13, 25), (14, 30)]))
  expect ["12:00", "13:00", "14:00"].map(time => climbs_at(text, time))
    == ["12:00 2.1 1.0", "13:00 4.7 3.7", "14:00 5.0 5.0"]
}

// The expected and the cooler climbs, from the first hour to the last.
fn climbs(sheet: Worksheet, first: Hour, last: Hour) -> (Text, Text) {
  text = briefing_of(sheet)
  var expected = List<Text>(), cooler = List<Text>()
  for hour in first..=last {
    row = climbs_at(text, printed_hour(hour))
    [_, left, right] = row.words().list() else panic("{row} doesn't have two climbs")
    expected.push(left)
    cooler.push(right)
  }

  (expected.join(" "), cooler.join(" "))
}

test "cumulus counts above the ceiling, and at the wind cap" {
  expect briefing_of(summer_day(wind_limit: 29)).contains("which is passed at 1900 m.")
  sheet = each(summer_day(ceiling: 1000), summer_day(wind_limit: 29))
  expect briefing_of(sheet).contains("\nBest climb: 3.5 m/s expected, 3.0 m/s if cooler.\n")
  expect climbs(sheet, 9, 16)
    == ("0.0 0.0 0.8 2.7 3.0 3.2 3.5 none", "none 0.0 0.1 1.0 1.6 2.7 3.0 none")
}

test "a day that's too dry for cloud gains nothing from cumulus" {
  var sheet = summer_day()
  _ = sheet.replace_level(0, Level { ..sheet.levels[0], dew_point: 0 })
  expect briefing_of(sheet).contains("\nBest climb: 3.6 m/s expected, 3.1 m/s if cooler.\n")
  expect climbs(sheet, 9, 16)
    == ("0.0 0.0 0.8 2.3 3.1 3.4 3.6 none", "none 0.0 0.1 1.0 1.6 2.3 3.1 none")
}

test "a day whose cloud is all above the wind cap gains nothing from cumulus" {
  sheet = summer_day(speeds: [20, 35, 45, 65, 80])
  expect briefing_of(sheet).contains("\nBest climb: 1.7 m/s expected, 1.7 m/s if cooler.\n")
  expect climbs(sheet, 9, 16)
    == ("0.0 0.0 0.8 1.7 1.7 1.7 1.7 none", "none 0.0 0.1 1.0 1.6 1.7 1.7 none")
}

test "the climb stops at 5 m/s under cumulus" {
  levels = [
    Level { height: 1000, temperature: 15, dew_point: 5, wind_speed: 5 },
    Level { height: 6000, temperature: -25 },
  ]

  expect climbs(sheet_of(levels, [(12, 20), (13, 24), (14, 28)]), 12, 14)
    == ("3.7 4.7 5.0", "3.2 4.2 5.0")
}

test "low cumulus gives a climb, even under an unknown top" {
  expect climbs(damp_day(), 12, 14) == ("0.3 0.5 1.0", "none none 0.5")
  expect row_at(briefing_of(damp_day()), "14:00").starts_with("14:00 15.0 unknown 650 650 ")
}

// The hours whose Limit is "cooling".
fn cooling_hours(text: Str) -> List<Int> {
  text.lines().filter(line => line.contains(" cooling ")).filter_map(line => line[..2].to_int())
}

test "an hour says cooling just when the ground is more than 1.5 °C below its warmest so far" {
  shower: List<(Hour, units.Temperature)> = [
    (9, 14),
    (12, 22),
    (13, 19),
    (14, 21),
    (15, 24),
    (18, 22.5),
    (19, 20),
  ]
  expect cooling_hours(briefing_of(summer_day(hours: shower))) == [13, 19]
  expect cooling_hours(briefing_of(summer_day(hours: [(9, 14), (12, 21), (15, 24), (16, 22.5)])))
    .is_empty()
  expect cooling_hours(briefing_of(summer_day(hours: [(9, 14), (12, 21), (15, 24), (16, 22.4)])))
    == [16]
}

test "an hour says cooling even if it's too cold for a bubble anyway" {
  text = briefing_of(summer_day(hours: [(4, 11), (6, 9), (12, 21)]))
  expect row_at(text, "05:00") == "05:00 10.0 none none none 240/5 none"
  expect row_at(text, "06:00") == "06:00 9.0 none none none cooling 240/5 none"
}

test "the ceiling is the reason when a poor day's height is unknown" {
  levels = [
    Level { height: 150, temperature: 12, dew_point: 2 },
    Level { height: 300, temperature: 11 },
  ]

  text = briefing_of(sheet_of(levels, [(9, 14), (15, 20), (17, 18)], ceiling: 400))
  expect text.contains("Expected     airspace too low to soar, height unknown\n")
  expect text.contains("2 °C cooler  airspace too low to soar, height unknown\n")
  expect row_at(text, "16:00") == "16:00 19.0 unknown unknown unknown unknown unknown"
  expect row_at(text, "17:00") == "17:00 18.0 none none none cooling none"
}

test "the notes say when lift stops, in the units that are shown" {
  (shown_in, fall) =
    each((Units.metric, "1.5 °C"), (Units.aviation, "1.5 °C"), (Units.us, "2.7 °F"))
  text = briefing_of(summer_day(), shown_in)
  expect text.ends_with(
    "Lift stops while the ground is more than {fall} below its warmest so far.\n"
  )
}

test "there's no briefing without a forecast" { expect briefing_of(Worksheet.new()) fails :ground }

test "the widest briefing fits in 80 columns" {
  levels = [
    Level { height: -500, temperature: -100, dew_point: -100, wind_from: 360, wind_speed: 500 },
    Level { height: 4000, temperature: -100 },
  ]

  sheet = sheet_of(levels, [(0, 60), (12, -100), (23, 60)], each(none, 3500))
  expect briefing_of(sheet, each(Units.all)).lines().all(line => line.char_count() <= 80)
}

// The number that's just after `prefix` in the text.
fn number_after(text: Str, prefix: Str) -> Int? {
  (try (try text.cut_text(prefix).1).words().first()).to_int()
}

// Puts "none" below every height, and "unknown" above them.
fn rank(cell: Str) -> Int {
  match cell {
    "none" => Int.min_value()
    "unknown" => Int.max_value()
    else => cell.to_int() else panic("{cell} isn't a height")
  }
}

// A ceiling that's typed in feet falls between whole metres, which a Weather's never does.
type FineCeiling = units.Metres where 0 <= it <= 4000

test "the printed heights keep their limits, in every unit" (
  weather: Weather,
  fine_ceiling: FineCeiling,
  shown_in: Units,
) {
  var sheet = weather.sheet()
  if each(false, true) { sheet.ceiling = fine_ceiling }
  text = briefing_of(sheet, shown_in)
  highest = number_after(text, "The highest reading is at ") else panic("it's always given")
  printed_ceiling = number_after(text, "The airspace ceiling is ")
  expect highest == shown_in.whole_height(sheet.levels[sheet.levels.size - 1].height)
  expect printed_ceiling == sheet.ceiling.map(height => shown_in.whole_height(height))

  for hour in forecast.make(sheet).hours.map(row => row.hour) {
    row = row_at(text, printed_hour(hour))
    cells = row.words().filter(word => word is not "top" | "cloud" | "airspace" | "cooling")
    [_, _, top, cloud, usable, cooler, ..] = cells else panic("{row} is too short")
    expect [top, cloud, usable, cooler].all(cell => cell == "unknown" or rank(cell) <= highest)
    expect rank(cooler) <= rank(usable) <= rank(top)
    expect cloud == "none" or rank(usable) <= rank(cloud)
    if printed_ceiling is some(limit) and usable != "unknown" { expect rank(usable) <= limit }
    if printed_ceiling is some(limit) and usable == "unknown" { expect limit >= highest }
  }
}

test "the briefing gives each hour's forecast, in the units that it names" (
  weather: Weather,
  shown_in: Units,
) {
  text = briefing_of(weather.sheet(), shown_in)
  day = forecast.make(weather.sheet())
  [_, symbols, ..] =
    (text.cut_text("HOUR BY HOUR\n").1 else "").lines() else panic("there's no table")
  expect symbols.words().filter(word => word == height_symbol(shown_in)).size == 5

  for row in day.hours {
    line = row_at(text, printed_hour(row.hour))
    cells = line.words().filter(word => word is not "top" | "cloud" | "airspace" | "cooling")
    heights = [row.expected.top, row.expected.cloud_base, row.expected.usable, row.cooler.usable]
    expect cells[1] == printed_temperature(row.temperature, shown_in)
    expect cells[2..6].join(" ")
      == heights.map(height => printed_estimate(height, shown_in, "none", "unknown")).join(" ")
    if row.expected.usable is :at(_) and row.cooler.usable is :at(_) {
      expect cells[6] == "{rank(cells[5]) - rank(cells[4])}"
    }
  }
}

test "the briefing gives each hour's climbs and the best, in the units that it names" (
  weather: Weather,
  winds: Winds,
  shown_in: Units,
) {
  sheet = winds.added_to(weather.sheet())
  (text, day) = (briefing_of(sheet, shown_in), forecast.make(sheet))
  for row in day.hours {
    time = printed_hour(row.hour)
    expected = printed_climb(row.expected.climb, shown_in, "none", "unknown")
    cooler = printed_climb(row.cooler.climb, shown_in, "none", "unknown")
    expect climbs_at(text, time) == "{time} {expected} {cooler}"
  }

  unit = if shown_in is :metric { " m/s" } else { " kt" }
  best = [day.expected.climb, day.cooler.climb].map(climb => {
    printed_climb(climb, shown_in, "none", "unknown") + if climb is :at(_) { unit } else { "" }
  })

  expect text.contains("\nBest climb: {best[0]} expected, {best[1]} if cooler.\n")
}

test "no height is printed for an hour when the ground has cooled" (weather: Weather) {
  text = briefing_of(weather.sheet())
  var warmest = Int.min_value(), cooled = List<Int>()
  for row in forecast.make(weather.sheet()).hours {
    warmest = max(warmest, row.temperature.units)
    if warmest - row.temperature.units <= 150 { continue }
    cooled.push(row.hour)
    expect row_at(text, printed_hour(row.hour)).ends_with(" none none none cooling none")
  }

  expect cooling_hours(text) == cooled
}

// The wind at a height, as it would be printed. It's none above the last speed.
fn printed_wind(sheet: Worksheet, height: Height, shown_in: Units) -> Int? {
  unit = if shown_in is :metric { 1000 } else { 1852 }
  above =
    try sheet.levels.first_where(level => level.height >= height and level.wind_speed is not none)
  below = sheet.levels.last_where(level => level.height < height and level.wind_speed is not none)
    else sheet.levels[0]
  (from, to) = (below.wind_speed?.units else 0, above.wind_speed?.units else 0)
  depth = (above.height - below.height).units
  if depth == 0 { return (2 * to + unit) / (2 * unit) }
  mix = from * (above.height - height).units + to * (height - below.height).units
  (2 * mix + unit * depth) / (2 * unit * depth)
}

test "each hour's wind is the strongest that a pilot could meet" (
  weather: Weather,
  winds: Winds,
  shown_in: Units,
) {
  sheet = winds.added_to(weather.sheet())
  (ground, at_ground) = (sheet.levels[0].height, sheet.levels[0].wind_speed)
  by_metre =
    List.filled_by(4001, rise => printed_wind(sheet, ground + units.Metres(rise), shown_in) else 0)
  text = briefing_of(sheet, shown_in)
  for row in forecast.make(sheet).hours {
    top: Height = match row.expected.usable {
      :absent => ground
      :at(usable) => usable
      :unknown => [sheet.ceiling, wind.cap(sheet)].filter_map(height => height).min() else 20_000
    }

    on_the_way = by_metre.first_items((top - ground).to_int(:floor) + 1).max() else 0
    strongest = max(on_the_way, printed_wind(sheet, top, shown_in) else 0)
    shown = wind_at(text, printed_hour(row.hour))
    is_blank =
      at_ground is none and (top == ground or printed_wind(sheet, ground, shown_in) is none)
    expect shown == if is_blank { "" } else { "{strongest}" }
  }
}
