// A chart of temperature against height: the air, its dew point and one hour's bubble, with the
// cloud base, the ceiling and the wind cap across them, and the wind down the side.
import extra/tui { Frame, Style }
import ./dots { Dot, Dots, dots_across, dots_down }
import ./forecast { Forecast }
import ./hourly { HourForecast }
import ./units { Bearing, Celsius, Height, Temperature, Units }
import ./wind
import ./wording
import ./worksheet { Hour, Level, Worksheet }

// The columns beside the plot. The legend is in the row above it, and the temperatures below.
const height_columns = 6
const wind_columns = 5

const min_columns = 12
const min_rows = 2

// The temperature axis begins and ends at a multiple of this many °C.
const axis_step = 5
const tick_steps = [5, 10, 20, 50, 100]
const columns_between_ticks = 5

const air = Style { color: :red }
const dew = Style { color: :blue }
const rising = Style { color: :green, bold: true }
const airspace = Style { color: :magenta }
const windy = Style { color: :yellow }
const muted = Style { dim: true }

// The size of the plot in characters, and the values at its edges.
type Scale {
  columns: Size,
  rows: Size,
  bottom: Height,
  top: Height,
  coldest: Celsius,
  warmest: Celsius,
}

// The rows that have a line across the plot.
type Rules { ceiling: Size?, wind: Size?, cloud: Size? }

// The bubble is that of `hour`, or of the warmest hour if that one has no forecast.
pub fn draw(edit frame: Frame, sheet: Worksheet, day: Forecast?, hour: Hour?, units: Units) {
  (columns, rows) = (frame.columns - height_columns - wind_columns, frame.rows - 2)
  if columns < min_columns or rows < min_rows { return }
  scale = scale_for(sheet, columns, rows)
    else return frame.put(1, frame.rows / 2, "The chart needs two readings.", muted)

  shown = day.map(known => charted_hour(known, hour))
  draw_legend(edit frame, shown)
  ceiling = if sheet.ceiling is some(height) { scale.if_shown(height) } else { none }
  cloud_base = if shown?.expected.cloud_base is some(:at(base)) {
    scale.if_shown(base)
  } else {
    none
  }

  wind_cap = wind.cap(sheet)
  heights = sheet.levels.map(level => level.height)
    + [ceiling, wind_cap, cloud_base].filter_map(rule => rule)
  draw_height_axis(edit frame, scale, heights, units)
  draw_winds(edit frame, scale, sheet.levels, units)
  draw_temperature_axis(edit frame, scale, units)

  rules = Rules {
    ceiling: ceiling.map(height => scale.row(height)),
    wind: wind_cap.map(height => scale.row(height)),
    cloud: cloud_base.map(height => scale.row(height)),
  }

  draw_rules(edit frame, scale, rules)

  var lines = Dots.new()
  dew_points = sheet.levels.filter_map(level => scale.dot(try level.dew_point, level.height))
  temperatures = sheet.levels.filter_map(level => scale.dot(try level.temperature, level.height))
  lines.add_path(dew_points, dew)
  lines.add_path(temperatures, air)
  if day is some(known) and shown is some(row) {
    lines.add_path(bubble_path(scale, known, row), rising)
  }

  lines.paint(edit frame)
  name_rules(edit frame, scale, rules, sheet.ceiling is some(height) and height > scale.top)
}

fn charted_hour(day: Forecast, hour: Hour?) -> HourForecast {
  day.hours.first_where(row => row.hour == hour)
    else day.hours.max_by(row => row.temperature)
    else panic("a forecast has at least one hour")
}

// The scale covers every hour's temperature, so that it holds still from one hour to the next.
fn scale_for(sheet: Worksheet, columns: Size, rows: Size) -> Scale? {
  [lowest, .., highest] = sheet.levels else return none
  temperatures: List<Temperature> = sheet.levels.filter_map(level => level.temperature)
    + sheet.levels.filter_map(level => level.dew_point)
    + sheet.ground_temperatures.filter_map(temperature => temperature)
  coldest = (try temperatures.min()).to_int(:floor).floor_div(axis_step) * axis_step
  warmest = (try temperatures.max()).to_int(:floor).floor_div(axis_step) * axis_step + axis_step
  Scale {
    columns,
    rows,
    bottom: lowest.height,
    top: highest.height,
    coldest: Celsius(coldest),
    warmest: Celsius(warmest),
  }
}

fn Scale.x(self, temperature: Celsius) -> Size {
  across =
    (temperature - @coldest).units * (@columns * dots_across - 1) / (@warmest - @coldest).units
  height_columns * dots_across + across
}

fn Scale.y(self, height: Height) -> Size {
  dots_down + (@top - height).units * (@rows * dots_down - 1) / (@top - @bottom).units
}

fn Scale.dot(self, temperature: Celsius, height: Height) -> Dot {
  Dot { x: @x(temperature), y: @y(height) }
}

fn Scale.row(self, height: Height) -> Size { @y(height) / dots_down }

fn Scale.if_shown(self, height: Height) -> Height? {
  if @bottom <= height <= @top { height } else { none }
}

// A bubble whose top is unknown is drawn only as far as the highest reading.
fn bubble_path(scale: Scale, day: Forecast, row: HourForecast) -> List<Dot> {
  ground = day.sounding.ground()
  end = match row.expected.top {
    :absent => ground
    :at(top) => top
    :unknown => day.sounding.highest()
  }

  [ground, end].map(height => scale.dot(day.sounding.bubble_at(row.temperature, height), height))
}

fn draw_legend(edit frame: Frame, shown: HourForecast?) {
  frame.put(height_columns, 0, "dew", dew)
  frame.put(height_columns + 4, 0, "air", air)
  row = shown else return
  mark = if row.expected.top is :unknown { " ↑?" } else { "" }
  frame.put(height_columns + 8, 0, "bubble {wording.clock(row.hour * 60)}{mark}", rising)
}

// Where several heights share a row, the lowest is the one that's labelled. So the ceiling, the
// wind cap and the cloud base never look higher than they are.
fn draw_height_axis(edit frame: Frame, scale: Scale, heights: [Height], units: Units) {
  for row in 1..=scale.rows { frame.put(height_columns - 1, row, "│", muted) }
  for height in reverse heights.sorted() {
    label = units.height_text(height).pad_start(height_columns - 1) + "┤"
    frame.put(0, scale.row(height), label, muted)
  }
}

// Where several levels share a row, it has the wind of the lowest.
fn draw_winds(edit frame: Frame, scale: Scale, levels: [Level], units: Units) {
  for level in reverse levels {
    row = scale.row(level.height)
    arrow = level.wind_from.map(bearing => downwind_arrow(bearing)) else " "
    speed = level.wind_speed.map(value => units.speed_text(value)) else ""
    frame.put(frame.columns - wind_columns, row, " {arrow}{speed.pad_start(3)}", Style {})
  }

  frame.put(frame.columns - 4, 0, units.speed_symbol.pad_start(4), muted)
}

fn draw_temperature_axis(edit frame: Frame, scale: Scale, units: Units) {
  frame.put(frame.columns - 2, frame.rows - 1, units.temperature_symbol, muted)
  (coldest, warmest) = (scale.coldest.to_int(:floor), scale.warmest.to_int(:floor))
  step = tick_steps.first_where(degrees => {
    degrees * scale.columns >= columns_between_ticks * (warmest - coldest)
  }) else return

  for tick in coldest.ceil_div(step)..=warmest.floor_div(step) {
    temperature = Celsius(tick * step)
    text = units.temperature_text(temperature).without_trailing_zeros()
    frame.put(scale.x(temperature) / dots_across - text.size / 2, frame.rows - 1, text, muted)
  }
}

fn downwind_arrow(from: Bearing) -> Str {
  ["↓", "↙", "←", "↖", "↑", "↗", "→", "↘"][(from + 22) / 45 % 8]
}

fn draw_rules(edit frame: Frame, scale: Scale, rules: Rules) {
  if rules.wind is some(row) {
    frame.put(height_columns, row, "╌".repeat(scale.columns), windy)
  }

  if rules.ceiling is some(row) {
    frame.put(height_columns, row, "╌".repeat(scale.columns), airspace)
  }

  if rules.cloud is some(row) {
    frame.put(height_columns, row, "~".repeat(scale.columns), Style {})
  }
}

// The rules may share a row. So the cloud is named at the left, and the wind makes way for the
// ceiling at the right.
fn name_rules(edit frame: Frame, scale: Scale, rules: Rules, is_ceiling_above: Bool) {
  ceiling_name = if is_ceiling_above { "ceiling ↑" } else { "ceiling" }
  ceiling_row = if is_ceiling_above { some(scale.row(scale.top)) } else { rules.ceiling }
  if rules.cloud is some(row) { frame.put(height_columns, row, "cloud", Style {}) }
  if rules.wind is some(row) {
    taken = if ceiling_row == row { ceiling_name.char_count() + 1 } else { 0 }
    put_at_right(edit frame, scale, row, "wind" + " ".repeat(taken), windy)
  }

  if ceiling_row is some(row) { put_at_right(edit frame, scale, row, ceiling_name, airspace) }
}

fn put_at_right(edit frame: Frame, scale: Scale, row: Size, text: Str, style: Style) {
  frame.put(height_columns + scale.columns - text.char_count(), row, text, style)
}
