// A Session runs the view with no terminal.
import system { FakeDisk }
import ./keystrokes { backspace, ctrl_h, delete, down, escape, left, pasted, right, shift_tab, up }
import ./samples {
  Weather, Winds, height_symbol, printed_climb, printed_estimate, printed_height, printed_hour,
  printed_temperature, sheet_of, summer_date, summer_day,
}
import ./worksheet { Level }

with Fs, Disk, FileInfo, FileControl = FakeDisk.new()

fn frame_after(edit form: Form, keys: Str, size: (Int, Int) = (80, 24)) -> tui.Frame {
  archive = Archive.open("days", summer_date())
  var app = App { form, archive }, session = ui.Session.new(size)
  session.send_keys(keys, uses_alt: false)
  frame = session.render((edit provider) => with ui.View = edit provider { show(edit app) })
  form = app.form
  frame
}

// The screen after these keys are typed into a summer day's worksheet.
fn screen_after(keys: Str) -> Text {
  var form = Form.new(summer_day(), :metric)
  frame_after(edit form, keys).text()
}

// The text of the cell that the cursor is on.
fn cursor_after(keys: Str, size: (Int, Int) = (80, 24)) -> Text {
  var form = Form.new(summer_day(), :metric)
  ui.highlighted_text(frame_after(edit form, keys, size)).trim()
}

test "a summer day fits on the screen" {
  screen = screen_after("")
  expect screen.contains("Expected       10:15 to 15:45, usable to 1800 m")
  expect screen.contains("2 °C cooler    11:00 to 15:45, usable to 1650 m")
  expect screen.contains("Ground     150   12.0   10.0    240      5")
  expect screen.contains(
    "Time       09:00 10:00 11:00 12:00 13:00 14:00 15:00 16:00 17:00 18:00 19:00"
  )
  expect screen.contains(
    "Top          278   429   823  1596  1953  2111  2239     -     -     -     -"
  )
  expect screen.contains(
    "Cloud base     -     -     -  1525  1650  1775  1900     -     -     -     -"
  )
  expect screen.contains(
    "Usable       278   429   823  1525  1650  1775  1800     -     -     -     -"
  )
  expect screen.contains(
    "If cooler      -   300   450   913  1239  1525  1650     -     -     -     -"
  )
  expect screen.contains(
    "Climb m/s    0.0   0.0   0.8   2.7   3.0   3.2   3.5     -     -     -     -"
  )
  expect screen.contains("│Add ") and screen.lines()[23].ends_with("q quit")
}

test "a blank form says what to enter next" {
  var form = Form.new(Worksheet.new(), :metric)
  expect frame_after(edit form, "").text().contains("Enter the height of the ground")
  expect frame_after(edit form, "150\r12\r").text().contains("Enter the dew point")
}

test "readings that are typed one after another leave the old ones alone" {
  var sheet = summer_day(speeds: [5, 15, 70, 30, 45])
  sheet.remove_level(1)
  var form = Form.new(sheet, :metric)
  keys = "{down.repeat(4)}500\r14\r8\r250\r15\r1500\r8\r3\r265\r25\r"
  screen = frame_after(edit form, keys, (80, 25)).text()  // On 24 rows, the ground scrolls off.
  for row in [
    "Ground     150   12.0   10.0    240      5",
    "           500   14.0    8.0    250     15",
    "          1000   11.0    6.0    260     70",
    "          1500    8.0    3.0    265     25",
    "          2000    4.0    1.0    270     30",
    "          3000    2.0  -12.0    280     45",
  ] {
    expect screen.contains(row)
  }

  expect screen.contains("Expected       10:15 to 15:45, usable to 818 m")
  expect form.sheet.levels.size == 6 and form.cursor.cell is :add_row

  // The reading at 500 m is an old one by now.
  frame = frame_after(edit form, "{up.repeat(5)}{right.repeat(4)}\r")
  expect ui.highlighted_text(frame).trim() == "1000"
}

test "only the reading that was added last is new, and only until Enter leaves it" {
  var form = Form.new(summer_day(), :metric)
  _ = frame_after(edit form, "{down.repeat(5)}700\r12\r{down.repeat(4)}1500\r8\r\t\t\r")
  expect form.cursor.cell == :level(0, :height)

  through_a_row = "\r".repeat(5)
  for height in ["500", "700", "1000", "1500"] {
    expect ui.highlighted_text(frame_after(edit form, through_a_row)).trim() == height
  }

  _ = frame_after(edit form, through_a_row)
  expect form.cursor.cell is :add_row
  expect ui.highlighted_text(frame_after(edit form, up.repeat(3))).trim() == "1500"
  expect ui.highlighted_text(frame_after(edit form, through_a_row)).trim() == "2000"
  expect form.sheet.levels.map(level => level.height) == [150, 500, 700, 1000, 1500, 2000, 3000]
}

test "Shift-Tab goes forward, as Tab does" {
  var form = Form.new(summer_day(), :metric)
  _ = frame_after(edit form, "{right}{right}{shift_tab}11\r")
  expect form.sheet == summer_day(hours: [(9, 11), (12, 21), (15, 24), (19, 16)])
}

test "Left stores the number and leaves its cell" {
  var form = Form.new(summer_day(), :metric)
  screen = frame_after(edit form, "{right}13{left}4\r").text()
  expect form.sheet.levels[0].height == 4 and form.sheet.levels[0].temperature == 13
  expect screen.contains("Expected       10:15 to 15:45, usable to 1754 m")
}

test "a word that starts with a command's letter runs the command" {
  var form = Form.new(summer_day(), :metric)
  expect frame_after(edit form, "{up}unl").text().contains("│Ceiling     nl ")
  expect form.units is :aviation and form.entry == "nl" and form.sheet == summer_day()
}

test "the forecast follows a number before it's stored" {
  expect screen_after("{up}1200").contains("usable to 1200 m")
  expect screen_after("{up}1200{escape}").contains("usable to 1800 m")
  expect screen_after("{up}1200{backspace}").contains("no usable lift")
}

test "the screen says why a day can't be soared" {
  screen = screen_after("{up}449")
  expect screen.contains("Expected       airspace too low to soar, usable to 449 m")
  expect screen.contains("2 °C cooler    airspace too low to soar, usable to 449 m")
}

test "the screen and the briefing don't write off a day from its morning" {
  var form = Form.new(summer_day(hours: [(9, 14), (10, 16)]), :metric)
  screen = frame_after(edit form, each("", "b")).text()
  expect screen.contains("  too weak to soar by 10:00, usable to 407 m")
  expect screen.contains("  too weak to soar by 10:00, usable to 278 m")
}

test "a blank wind limit shows as 50 km/h, above the wind speeds" {
  expect screen_after("").contains("│Ceiling   1800           Wind limit     50│")
  expect screen_after("u").contains("│Ceiling   5905           Wind limit     27│")
}

test "the wind limit is dimmed only while it's blank" {
  (keys, is_blank) = each(("", true), ("{up}{right}50\r", false))
  var form = Form.new(summer_day(), :metric)
  ceiling_row = frame_after(edit form, keys).runs()[5]
  expect ceiling_row.first_where(run => run.text.contains(" 50"))?.style.dim == is_blank
}

test "the wind limit is typed, erased and undone like any wind speed" {
  expect cursor_after("{up}{right}28{right}") == "28"
  expect cursor_after("{up}{right}28{right}{each("x", "z")}") == "50"
  expect cursor_after("{up}{right}28{right}x{down}z") == "28"

  var form = Form.new(summer_day(), :metric)
  screen = frame_after(edit form, "{up}{right}{each("501", "4.5")}\r").text()
  expect screen.contains("That has to be a whole number from 0 to 500 km/h.")
  expect form.sheet == summer_day()
}

test "the chart follows a number before it's stored, and the hour that the cursor is on" {
  expect screen_after("{down.repeat(4)}3500").contains("3500┤")
  expect screen_after("\t{right}").contains("bubble 10:00")
}

test "a caution is in the units that are shown" {
  expect screen_after("u{down}{right}x").contains("There's no temperature at 1640 ft")
}

test "the screen gives the first caution and counts the rest, and the briefing gives them all" {
  levels = [
    Level { height: 150, temperature: 12, dew_point: 11.5 },
    Level { height: 600, wind_from: 250, wind_speed: 20 },
    Level { height: 2000, temperature: 4 },
  ]

  var form = Form.new(sheet_of(levels, [(14, 23)]), :metric)
  expect frame_after(edit form, "").text().lines()[22].trim_end()
    == "The air at 150 m is damp, so there may be fog or layer cloud. (+3 more)"

  lines = frame_after(edit form, "b", (80, 80)).text().lines().map(line => "{line.trim_end()}")
  expect lines.filter(line => line.starts_with("Caution")) == [
    "Caution: The air at 150 m is damp, so there may be fog or layer cloud.",
    "Caution: There's no temperature at 600 m, so only its wind is used.",
    "Caution: No airspace ceiling was entered.",
    "Caution: There's no wind speed at the ground, so it's taken as calm.",
  ]

  row = lines.first_where(line => line.starts_with("14:00")) else panic("there's no such hour")
  expect row.words().list()[2..7] == ["unknown", "1587", "1587", "cloud", "250/20"]
}

test "a strong wind caps the day even if the chart's row shows a lower reading's" {
  var form = Form.new(summer_day(), :metric)
  lines = frame_after(edit form, "{down.repeat(5)}300\r13\r9\r250\r70\r").text().lines()
  expect lines[1].trim_end() == "Expected       too windy to soar, usable to 253 m"
  expect lines[2].trim_end() == "2 °C cooler    too windy to soar, usable to 253 m"

  // The readings take up the first 44 columns.
  chart_rows = lines[4..12].map(line => line.char_list()[44..].map(char => "{char}").join(""))
  bottom = chart_rows[7].trim()
  expect bottom.starts_with("150┤") and bottom.contains("wind") and bottom.ends_with("↗  5")
  expect not chart_rows.any(row => row.contains("70"))
}

test "heights above the highest reading are marked unknown" {
  screen = screen_after("{up}x{down.repeat(4)}xx")
  expect screen.contains("height unknown") and screen.contains("? is unknown: above 1000 m")
  expect screen.contains(
    "Usable       278   429   823     ?     ?     ?     ?     -     -     -     -"
  )
  expect screen.contains("No airspace ceiling was entered.")
}

test "u changes what's shown, and not what's stored" {
  var form = Form.new(summer_day(), :metric)
  expect frame_after(edit form, "uu").text().contains("Ground     492   53.6   50.0    240      3")
  expect form.sheet == summer_day()
  expect screen_after("uuu") == screen_after("")
}

test "u switches every number on the screen, along with its heading" {
  screen = screen_after("uu")
  for text in [
    "Expected       10:15 to 15:45, usable to 5905 ft",
    "3.6 °F cooler  11:00 to 15:45, usable to 5413 ft",
    "Readings, in ft above sea level",
    "Height Air °F Dew °F   From     kt",
    "Ceiling   5905",
    "9842   35.6   10.4    280     24",
    "The day, in ft above sea level (? is unknown: above 9842 ft)",
    "Ground °F   57.2  61.4  65.6  69.8",
    "Top          915  1407  2702  5237",
    "Cloud base     -     -     -  5003",
    "Usable       915  1407  2702  5003",
    "If cooler      -   984  1477  2995",
    "Climb kt     0.0   0.1   1.6   5.3",
    "9842┤",
  ] {
    expect screen.contains(text)
  }
}

// What's under this hour in the table of the day, from its time down.
fn column_at(screen: Str, hour: Hour) -> List<Text> {
  lines = screen.lines()
  first = lines.find_where(line => line.starts_with("│Time")) else panic("there's no table")
  time = printed_hour(hour)
  left_edge = lines[first].cut_text(time).0.char_count() - 1
  lines[first..first + 7].map(line => {
    line.char_list()[left_edge..left_edge + 6].map(char => "{char}").join("").replace(" ", "")
  })
}

test "the screen gives each hour's forecast, in the units that it names" (
  weather: Weather,
  winds: Winds,
  units: Units,
) {
  var form = Form.new(each(weather.sheet(), winds.added_to(weather.sheet())), units)
  screen = frame_after(edit form, "", (160, 24)).text()  // This is wide enough for every hour.
  day = forecast.make(form.sheet)
  symbol = height_symbol(units)
  readings = weather.sheet().levels
  highest = printed_height(readings[readings.size - 1].height, units)
  expect screen.contains(
    "The day, in {symbol} above sea level (? is unknown: above {highest} {symbol})"
  )

  for hour in 0..24 {
    shown = column_at(screen, hour)
    row = day.hours.first_where(each_row => each_row.hour == hour) else {
      expect shown[1..] == ["·", "", "", "", "", ""]
      continue
    }

    heights = [row.expected.top, row.expected.cloud_base, row.expected.usable, row.cooler.usable]
    expect shown[1] == printed_temperature(row.temperature, units)
    expect shown[2..6] == heights.map(height => printed_estimate(height, units, "-", "?"))
    expect shown[6] == printed_climb(row.expected.climb, units, "-", "?")
  }

  for (line, summary) in [(screen.lines()[1], day.expected), (screen.lines()[2], day.cooler)] {
    by = summary.still_warming_at.map(hour => " by {printed_hour(hour)}") else ""
    expect line.trim_end().ends_with(match summary.best {
      :absent => if summary.limit is some(:wind) {
        "too windy to soar"
      } else {
        "no usable lift{by}"
      }
      :at(best) => "usable to {printed_height(best, units)} {symbol}"
      :unknown => "height unknown"
    })
  }
}

test "a slip in a number is refused, and isn't taken for another number or a command" {
  var form = Form.new(summer_day(), :metric)
  screen = frame_after(
    edit form,
    right + each("1,5", ",5", "1O", "12u", "1x", "−5", "–5", "1 2") + "\r",
  ).text()
  expect screen.contains("That has to be a number from -100.0 to 60.0 °C")
  expect form.sheet == summer_day() and form.units is :metric
}

// A weather report writes -5 °C as M05.
test "a slip at the start of a number is refused" {
  var form = Form.new(summer_day(), :metric)
  screen = frame_after(edit form, right + each("M05", "_5", "—5", "l2") + "\r").text()
  expect form.sheet == summer_day()
  expect screen.contains("That has to be a number from -100.0 to 60.0 °C")
}

// That's how Enter arrives if it's typed before the screen is up.
test "a line feed ends a number" {
  expect screen_after("{right}13\n9\n").contains("Ground     150   13.0    9.0")
}

// Some terminals send it for that key.
test "Ctrl-H is Backspace" { expect cursor_after("176{ctrl_h}5") == "175" }

test "a sign or a point at the start of a number is kept" {
  (typed, shown) = each(("-5", "-5.0"), ("+5", "5.0"), (".5", "0.5"), ("-.5", "-0.5"))
  expect cursor_after("{right}{typed}\r{left}") == shown
}

test "x and Delete blank a cell" { expect cursor_after(right + each("x", delete)) == "·" }

test "z undoes an edit" { expect screen_after("{down}xz{up}") == screen_after("") }

test "a pasted number is typed in" { expect cursor_after(pasted(" 175\n")) == "175" }

test "nothing is pasted into the form from behind the briefing" {
  expect screen_after("b{pasted("175")}b") == screen_after("")
}

test "the hours scroll to keep the cursor in sight" {
  expect cursor_after("\t{left.repeat(9)}7.5\r{left}") == "7.5"
  expect cursor_after("\t{right.repeat(14)}8.5\r") == "8.5"
}

fn time_row(screen: Str) -> Text {
  screen.lines().first_where(line => line.starts_with("│Time")) else panic("there's no table")
}

test "an arrow points to hours that have a temperature and are out of sight" {
  expect time_row(screen_after(""))
    == "│Time       09:00 10:00 11:00 12:00 13:00 14:00 15:00 16:00 17:00 18:00 19:00  │"

  evening = "\t{right.repeat(11)}15\r"
  expect time_row(screen_after(evening))
    == "│Time     ← 11:00 12:00 13:00 14:00 15:00 16:00 17:00 18:00 19:00 20:00 21:00  │"
  expect time_row(screen_after(evening + left.repeat(12)))
    == "│Time       09:00 10:00 11:00 12:00 13:00 14:00 15:00 16:00 17:00 18:00 19:00 →│"
}

type Width = Int where 80 <= it <= 170

test "the arrows are right at any width, even before there's a forecast" (
  entered: List<Hour>,
  cursor: Hour,
  columns: Width,
) {
  hours = entered.first_items(3)
  var sheet = Worksheet.new()
  for hour in hours { sheet.ground_temperatures[hour] = 20 }
  var form = Form.new(sheet, :metric)
  keys = "\t{left.repeat(23)}{right.repeat(cursor)}"
  row = time_row(frame_after(edit form, keys, (columns, 24)).text())
  shown = List.filled_by(24, hour => hour).filter(hour => row.contains(printed_hour(hour)))
  expect shown.has(cursor)
  expect row.contains("←") == hours.any(hour => hour < shown[0])
  expect row.contains("→") == hours.any(hour => hour > shown[shown.size - 1])
}

test "an hour makes way for the arrow only if there's no other room for it" {
  // At this width, twelve hours fill the row.
  var form = Form.new(summer_day(), :metric)
  expect time_row(frame_after(edit form, "", (84, 24)).text()).ends_with("19:00 20:00│")
  keys = "\t{right.repeat(12)}15\t"
  expect time_row(frame_after(edit form, keys, (84, 24)).text()).ends_with("19:00 →    │")
}

test "the readings scroll to keep the cursor in sight" {
  keys = List.filled_by(10, index => "\t{up}{4000 + index * 1000}\r").join("")
  expect cursor_after(keys + left) == "13000"
  expect screen_after(keys).contains("↑ more")
    and screen_after(keys + up.repeat(40)).contains("↓ more")
}

test "b shows the briefing, which scrolls and can't be typed in" {
  expect screen_after("b").contains("THERMAL BRIEFING FOR 2027-06-12")
  expect screen_after("b{down.repeat(60)}").contains("Lift stops while the ground is more than")
  expect screen_after("bu").contains("usable to 5905 ft")
  expect screen_after("b{down}x175\r{each("b", escape)}") == screen_after("")
}

test "a briefing can't be read or saved without a forecast" {
  var form = Form.new(Worksheet.new(), :metric)
  expect frame_after(edit form, "b").text().contains("There's no briefing yet. Enter the height")
  expect frame_after(edit form, "s").text().contains("Briefing not saved: Enter the height")
}

test "a screen of any size can be drawn" (
  columns: u8,
  rows: u8,
  is_on_hours: Bool,
  is_reading: Bool,
) {
  var form = Form.new(summer_day(), :metric)
  keys = "{if is_on_hours { "\t" } else { "" }}{if is_reading { "b" } else { "" }}"
  frame = frame_after(edit form, keys, (Int(columns), Int(rows)))
  expect frame.rows == rows
}
