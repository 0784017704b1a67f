import ./cells { Cell }
import ./samples { Weather, Winds, printed_height, sheet_of, summer_day }

// The size that the chart has on a screen of 80 by 24.
const usual_size = (35, 10)

fn chart_of(
  sheet: Worksheet,
  hour: Hour? = none,
  size: (Int, Int) = usual_size,
  units: Units = :metric,
) -> Text {
  var frame = Frame.new(size)
  day: Forecast? = forecast.make(sheet) catch _ { none }
  draw(edit frame, sheet, day, hour, units)
  frame.text()
}

test "the chart of a summer day at noon" {
  expect chart_of(summer_day(), 12).lines().map(line => "{line.trim_end()}") == [
    "      dew air bubble 12:00     km/h",
    " 3000┤ ⠈⠒⢄⡀    ⠘⡄              → 45",
    "     │    ⠈⠒⢄⡀  ⢱",
    " 2000┤       ⠈⠒⢄⠈⢆             → 30",
    " 1800┤╌╌╌╌╌╌╌╌╌⠈⢆⠈⢢⡀╌╌╌ceiling",
    " 1525┤cloud~~~~~⠈⢆~⠑⢄~~~~~~~~~",
    " 1000┤           ⠈⢢ ⠈⢳⢄⡀       → 20",
    "  500┤             ⢣  ⠱⡈⠢⡀     → 15",
    "  150┤              ⢣⢀⠜  ⠈⠢⡀   ↗  5",
    "       -10    0    10    20      °C",
  ]
}

test "the axes are in the units that are shown" {
  lines = chart_of(summer_day(), 12, units: :us).lines()
  expect lines[0].ends_with(" kt")
  expect lines[1].starts_with(" 9842┤") and lines[1].ends_with("→ 24")
  expect lines[9].words().list() == ["14", "32", "50", "68", "°F"]
}

test "the bubble isn't drawn above the highest temperature, though the chart goes on" {
  levels = [
    Level { height: 0, temperature: 10, dew_point: -20 },
    Level { height: 500, temperature: 8 },
    Level { height: 2000, wind_speed: 30 },
  ]

  (above, rest) = chart_of(sheet_of(levels, [(12, 25)])).cut_text("  500┤")
  expect rest is not none and not above.char_list().any(char => char is '⠁'..='⣿')
}

test "every kind of edit changes the chart" {
  (cell, typed) = each(
    (Cell.ceiling, "1200"),
    (Cell.wind_limit, "28"),
    (Cell.level(2, :height), "1400"),
    (Cell.level(2, :temperature), "13"),
    (Cell.level(2, :dew_point), "3"),
    (Cell.level(2, :wind_from), "180"),
    (Cell.level(2, :wind_speed), "21"),
    (Cell.add_row, "4000"),
    (Cell.hour(15), "22"),
  )

  var sheet = summer_day()
  _ = cell.store(edit sheet, typed, :metric)
  expect chart_of(sheet, 15) != chart_of(summer_day(), 15)
}

test "the chart shows the warmest hour, unless one that has a forecast is selected" {
  expect chart_of(summer_day(), each(none, 3)).contains("bubble 15:00")
}

test "an hour when the ground has cooled has no rising bubble, and no cloud" {
  // The ground is at 20 °C then. Above the bottom row, the chart is the same as at 11 °C.
  cooled = chart_of(summer_day(), 17).lines()
  too_cold = chart_of(summer_day(hours: [(17, 11), (19, 24)]), 17).lines()
  expect cooled[0].contains("bubble 17:00") and cooled[..8] == too_cold[..8]
  expect cooled[..8] != chart_of(summer_day(hours: [(17, 20), (19, 24)]), 17).lines()[..8]
  expect not chart_of(summer_day(), 16).contains("cloud")
}

test "a bubble that leaves the readings is marked" {
  levels = [
    Level { height: 0, temperature: 10, dew_point: 0 },
    Level { height: 500, temperature: 8 },
  ]
  expect chart_of(sheet_of(levels, [(12, 25)])).contains("bubble 12:00 ↑?")
}

test "the bubble is drawn to its top, through the ceiling" {
  (open, closed) = (summer_day(ceiling: none), summer_day(ceiling: 150))

  // The ceiling's own line is in row 8.
  expect chart_of(closed, 15).lines()[..8] == chart_of(open, 15).lines()[..8]
}

test "a ceiling at 1,800 m isn't drawn on a line that's labelled 2,000" {
  // At this size, the two heights share a row.
  line =
    chart_of(summer_day(), size: (35, 11)).lines().first_where(line => line.contains("ceiling"))
  expect line is some(text) and text.starts_with(" 1800┤")
}

fn wind_line(sheet: Worksheet) -> Text? {
  "{try chart_of(sheet, 14).lines().first_where(line => line.contains("wind"))}"
}

test "the wind cap is marked as the ceiling is, even before there's a forecast" {
  var sheet = summer_day(speeds: [20, 35, 45, 65, 80])
  if each(false, true) {
    sheet.ground_temperatures = Worksheet.new().ground_temperatures
  }

  expect wind_line(sheet) is some(line)
    and line.starts_with(" 1250┤╌╌╌")
    and line.trim_end().ends_with("wind")
  expect wind_line(summer_day(speeds: [51])) is some(lowest) and lowest.starts_with("  150┤╌╌╌")
  expect wind_line(summer_day()) is none
}

test "the cap, the ceiling and the cloud base are all named if they share a row" {
  expect wind_line(summer_day(wind_limit: 28)) is some(line)
    and line.starts_with(" 1775┤cloud")
    and line.contains("wind ceiling")

  expect wind_line(summer_day(ceiling: 4000, wind_limit: 44)) is some(top)
    and top.starts_with(" 2933┤")
    and top.contains("wind ceiling ↑")
}

// The axis has no greater height beside the line or below it, and no smaller one above it.
fn expect_line_at(chart: Str, name: Str, height: Height, units: Units) {
  lines = chart.lines()
  position = lines.find_where(line => line.contains(name)) else panic("there's no {name}")
  printed = printed_height(height, units).to_int() else panic("that's a number")
  for row, line in lines {
    label = line.cut_text("┤").0.trim().to_int() else continue
    expect if row < position { label >= printed } else { label <= printed }
  }
}

type Rows = Int where 4 <= it <= 40

test "neither the ceiling nor the cloud base can be read off as higher than it is" (
  weather: Weather,
  units: Units,
  rows: Rows,
) {
  sheet = weather.sheet()
  day = forecast.make(sheet)
  for row in day.hours {
    chart = chart_of(sheet, row.hour, (35, rows), units)
    if row.expected.cloud_base is :at(base) { expect_line_at(chart, "cloud", base, units) }
    if sheet.ceiling is some(ceiling)
        and day.sounding.ground() <= ceiling <= day.sounding.highest() {
      expect_line_at(chart, "ceiling", ceiling, units)
    }
  }
}

test "the wind cap can't be read off as higher than it is, and its name hides no other" (
  weather: Weather,
  winds: Winds,
  units: Units,
  rows: Rows,
) {
  sheet = winds.added_to(weather.sheet())
  cap = wind.cap(sheet) else return
  for row in forecast.make(sheet).hours {
    chart = chart_of(sheet, row.hour, (35, rows), units)
    expect_line_at(chart, "wind", cap, units)
    expect chart.contains("cloud") == (row.expected.cloud_base is :at(_))
    expect chart.contains("ceiling")
      == (sheet.ceiling is some(ceiling) and ceiling >= sheet.levels[0].height)
  }
}

test "a ceiling above the readings is pointed to" {
  expect chart_of(summer_day(ceiling: 3001)).lines()[1].contains("ceiling ↑")
}

test "there's a chart before there's a forecast" {
  expect chart_of(Worksheet.new()).contains("The chart needs two readings.")
  levels = [Level { height: 0, temperature: 10 }, Level { height: 500 }]
  expect chart_of(sheet_of(levels, [])).contains("dew air")
}

test "an arrow points the way that the wind blows" {
  expect [0, 22, 23, 90, 180, 270, 337, 338, 360].map(from => downwind_arrow(from)).join("")
    == "↓↓↙←↑→↘↓↓"
}

test "any worksheet can be drawn at any size" (
  levels: List<Level>,
  hours: List<(Hour, Temperature)>,
  ceiling: Height?,
  hour: Hour?,
  size: (u8, u8),
) {
  var ordered = levels.sorted_by(level => level.height)
  ordered.dedup_by(level => level.height)
  sheet = sheet_of(ordered, hours, ceiling)
  expect chart_of(sheet, hour, (Int(size.0), Int(size.1))) succeeds
}
