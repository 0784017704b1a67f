// The two tables on the screen: the readings by height, and the day by hour.
import extra/term_ui as ui
import extra/tui { Run, Style }
import ./bubble { Climb, Estimate }
import ./cells { Cell, Column }
import ./forecast { Forecast }
import ./form { Form, usual_first_hour }
import ./hourly { HourForecast }
import ./units { Temperature, Units }
import ./wording
import ./worksheet { Hour, hours_in_day, usual_wind_limit }

const label_width = 7
const cell_width = 7
const hour_label_width = 10
const hour_width = 6
const hour_rows = 7
const border = 2

const muted = Style { dim: true }
const selected = Style { reverse: true }
const in_doubt = Style { color: :yellow, bold: true }
const being_typed = Style { reverse: true, bold: true, color: :yellow }

pub fn readings(form: Form) {
  width = label_width + cell_width * Column.all.size + border
  title = "Readings, in {form.units.height_symbol} above sea level"
  ui.panel(title, width: :fixed(width), height: :fill, () => {
    headings = Column.all.map(column => heading(column, form.units).pad_start(cell_width))
    ui.label(" ".repeat(label_width) + headings.join(""), style: muted)
    limits_row(form)
    ui.with_size((_, rows) => level_rows(form, rows))
  })
}

fn heading(column: Column, units: Units) -> Text {
  match column {
    :height => "Height"
    :temperature => "Air {units.temperature_symbol}"
    :dew_point => "Dew {units.temperature_symbol}"
    :wind_from => "From"
    :wind_speed => units.speed_symbol
  }
}

// The ceiling is above the heights, and the wind limit is above the speeds.
fn limits_row(form: Form) {
  between = cell_width * (Column.all.size - 2)
  line([
    label("Ceiling", label_width),
    input(form, :ceiling, cell_width),
    label("Wind limit".pad_start(between), between),
    input(form, :wind_limit, cell_width, form.units.speed_text(usual_wind_limit)),
  ])
}

fn level_rows(form: Form, room: Size) {
  count = form.sheet.levels.size
  current = match form.cursor.cell {
    :level(row, _) => row
    :add_row => count
    :ceiling | :wind_limit | :hour(_) => 0
  }

  (first, end) = window(current - room / 2, count + 1, room)
  for row in first..end {
    name = if row == first and first > 0 {
      "↑ more"
    } else if row == end - 1 and row < count {
      "↓ more"
    } else if row == 0 {
      "Ground"
    } else if row == count {
      "Add"
    } else {
      ""
    }

    row_cells = if row < count {
      Column.all.map(column => Cell.level(row, column))
    } else {
      [:add_row]
    }

    line([label(name, label_width)] + row_cells.map(cell => input(form, cell, cell_width)))
  }
}

pub fn hours(form: Form, day: Forecast?) {
  units = form.units
  title = "The day, in {units.height_symbol} above sea level{unknown_key(day, units)}"
  ui.panel(title, height: :fixed(hour_rows + border), () => ui.with_size((columns, _) => {
    (first, end) = hours_in_sight(form, columns)
    entered = form.sheet.ground_temperatures
    var lines: List<List<Run>> = [
      "Time".pad_end(hour_label_width - 1)
        + if has_temperature(entered[..first]) { "←" } else { "" },
      "Ground {units.temperature_symbol}",
      "Top",
      "Cloud base",
      "Usable",
      "If cooler",
      "Climb {units.climb_symbol()}",
    ].map(name => [label(name, hour_label_width)])

    for hour in first..end {
      row = day?.hours.first_where(each_row => each_row.hour == hour)
      for index, run in hour_column(form, hour, row) { lines[index].push(run) }
    }

    if has_temperature(entered[end..]) {
      spare = columns - hour_label_width - (end - first) * hour_width
      lines[0].push(Run { text: if spare > 1 { " →" } else { "→" }, style: muted })
    }

    for runs in take lines { line(runs) }
  }))
}

fn unknown_key(day: Forecast?, units: Units) -> Text {
  known = day else return ""
  " (? is unknown: above {units.height_with_unit(known.sounding.highest())})"
}

// If hours with a temperature are hidden on the right, a column is kept for the arrow.
fn hours_in_sight(form: Form, columns: Int) -> (Int, Int) {
  (first, end) = hours_within(form, columns)
  if has_temperature(form.sheet.ground_temperatures[end..]) {
    hours_within(form, columns - 1)
  } else {
    (first, end)
  }
}

fn hours_within(form: Form, columns: Int) -> (Int, Int) {
  room = max(columns - hour_label_width, 0) / hour_width
  window(first_hour(form, room), hours_in_day, room)
}

// An hour that's filled in has an entered one on each side, so only those need to be looked for.
fn has_temperature(hours: [Temperature?]) -> Bool { hours.any(entered => entered is not none) }

// The hours stay still until the cursor leaves them.
fn first_hour(form: Form, room: Int) -> Int {
  entered = form.sheet.ground_temperatures.find_where(temperature => temperature is not none)
  morning = min(entered else usual_first_hour, usual_first_hour)
  :hour(hour) = form.cursor.cell else return morning
  min(max(morning, hour - room + 1), hour)
}

fn hour_column(form: Form, hour: Hour, row: HourForecast?) -> List<Run> {
  time = Run { text: wording.clock(hour * 60).pad_start(hour_width), style: muted }
  known = row
    else return [time, input(form, :hour(hour), hour_width)] + List.filled(5, label("", hour_width))
  [
    time,
    input(form, :hour(hour), hour_width, form.units.temperature_text(known.temperature)),
    height(known.expected.top, form.units, Style {}),
    height(known.expected.cloud_base, form.units, Style {}),
    height(known.expected.usable, form.units, Style { color: :green, bold: true }),
    height(known.cooler.usable, form.units, Style { color: :cyan }),
    climb(known.expected.climb, form.units),
  ]
}

fn height(estimate: Estimate, units: Units, style: Style) -> Run {
  match estimate {
    :absent => output("-", muted)
    :at(known) => output(units.height_text(known), style)
    :unknown => output("?", in_doubt)
  }
}

fn climb(rate: Climb, units: Units) -> Run {
  match rate {
    :absent => output("-", muted)
    :at(known) => output(units.climb_text(known), Style { color: :green })
    :unknown => output("?", in_doubt)
  }
}

fn output(text: Str, style: Style) -> Run { Run { text: text.pad_start(hour_width), style } }

// A cell that can be typed in. While it's blank, it shows the placeholder dimmed.
fn input(form: Form, cell: Cell, width: Size, placeholder: Str = "·") -> Run {
  is_selected = cell == form.cursor.cell
  if is_selected and not form.entry.is_empty() {
    return Run { text: form.entry.last_bytes(width).pad_start(width), style: being_typed }
  }

  stored = cell.text(form.sheet, form.units)
  style = if is_selected { selected } else { Style {} }
  if stored.is_empty() {
    Run { text: placeholder.pad_start(width), style: Style { ..style, dim: true } }
  } else {
    Run { text: stored.pad_start(width), style }
  }
}

fn label(name: Str, width: Size) -> Run { Run { text: name.pad_end(width), style: muted } }

fn line(take runs: List<Run>) { ui.styled_text(runs, wraps: false) }

// Returns the range of `count` items to show in `room` places, starting as near to `wanted` as it
// can.
fn window(wanted: Int, count: Size, room: Int) -> (Int, Int) {
  first = wanted.clamp(0, max(count - room, 0))
  (first, min(first + room, count))
}
