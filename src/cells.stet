// The places on the form where a number can be typed, and how each is shown and stored.
import ./units { Unreadable, Units, bearing_text, read_bearing }
import ./worksheet { Conflict, Hour, Level, Worksheet, hours_in_day }

pub type Column = height | temperature | dew_point | wind_from | wind_speed

// `add_row` is the blank row, labelled Add, below the levels, where typing a height adds one.
pub type Cell = ceiling | wind_limit | level(row: Size, column: Column) | add_row | hour(Hour)

pub data Refusal { message: Text }

// The first cell of a row of the readings, which may be the blank one.
pub fn row_start(sheet: Worksheet, row: Size) -> Cell {
  if row < sheet.levels.size { :level(row, :height) } else { :add_row }
}

// Returns what the cell holds, or an empty text if it's blank.
pub fn Cell.text(self, sheet: Worksheet, units: Units) -> Text {
  shown = match self {
    :ceiling => sheet.ceiling.map(height => units.height_text(height))
    :wind_limit => sheet.wind_limit.map(speed => units.speed_text(speed))
    :level(row, column) => column.text(sheet.levels[row], units)
    :add_row => none
    :hour(hour) => sheet.ground_temperatures[hour].map(value => units.temperature_text(value))
  }

  shown else ""
}

pub fn Column.text(self, level: Level, units: Units) -> Text? {
  match self {
    :height => units.height_text(level.height)
    :temperature => units.temperature_text(try level.temperature)
    :dew_point => units.temperature_text(try level.dew_point)
    :wind_from => bearing_text(try level.wind_from)
    :wind_speed => units.speed_text(try level.wind_speed)
  }
}

pub fn Column.unit(self, units: Units) -> Str {
  match self {
    :height => units.height_symbol
    :temperature | :dew_point => units.temperature_symbol
    :wind_from => "°"
    :wind_speed => units.speed_symbol
  }
}

// Stores what was typed, and returns where the cell is now, since a height can move its row.
pub fn Cell.store(self, edit sheet: Worksheet, typed: Str, units: Units) -> Cell {
  // **A refused number changes nothing,** and one that's stored stays in its part of the form.
  claim if fails { sheet == old sheet }
  claim self is :ceiling or sheet.ceiling == old sheet.ceiling
  claim self is :wind_limit or sheet.wind_limit == old sheet.wind_limit
  claim self is :level(_, _) | :add_row or sheet.levels == old sheet.levels
  claim every hour in 0..hours_in_day {
    self == :hour(hour) or sheet.ground_temperatures[hour] == (old sheet.ground_temperatures)[hour]
  }

  // What's stored is what the text stands for.
  claim if self is :ceiling and units.read_height(typed) returns height {
    succeeds and sheet.ceiling == some(height)
  }

  claim if self is :wind_limit and units.read_speed(typed) returns speed {
    succeeds and sheet.wind_limit == some(speed)
  }

  claim if self is :hour(hour) and units.read_temperature(typed) returns temperature {
    succeeds and sheet.ground_temperatures[hour] == some(temperature)
  }

  claim if self is :ceiling and units.read_height(typed) fails { fails }
  claim if self is :wind_limit and units.read_speed(typed) fails { fails }
  claim if self is :hour(_) and units.read_temperature(typed) fails { fails }

  // Only a height can be refused for the sake of the other rows.
  claim if self is :level(row, column) and column is not :height and row < old sheet.levels.size {
    succeeds == column.accepts(typed, units)
  }

  // A row may move, and the other rows stay as they were.
  claim if succeeds and self is :level(row, column) {
    result is :level(moved, _)
      and sheet.levels[moved] == column.with_value((old sheet.levels)[row], typed, units)
      and sheet.levels.without(moved) == (old sheet.levels).without(row)
  }

  claim if succeeds and self is :add_row {
    result is :level(added, _)
      and sheet.levels[added] == Level { height: units.read_height(typed) }
      and sheet.levels.without(added) == old sheet.levels
  }

  {
    match self {
      :ceiling => sheet.ceiling = units.read_height(typed)
      :wind_limit => sheet.wind_limit = units.read_speed(typed)
      :level(row, column) => {
        level = column.with_value(sheet.levels[row], typed, units)
        return :level(sheet.replace_level(row, level), column)
      }
      :add_row => return :level(sheet.add_level(units.read_height(typed)), :height)
      :hour(hour) => sheet.ground_temperatures[hour] = units.read_temperature(typed)
    }
  } catch e {
    message: Text = match e {
      Unreadable(unreadable) => "That has to be {unreadable.expected}."
      Conflict(conflict) => conflict.message
    }

    fail Refusal { message }
  }

  self
}

fn Column.with_value(self, level: Level, typed: Str, units: Units) -> Level {
  claim succeeds == @accepts(typed, units)
  claim if succeeds { @is_only_change(level, result) }
  claim if succeeds and self is :height { result.height == units.read_height(typed) }
  claim if succeeds and self is :temperature {
    result.temperature == some(units.read_temperature(typed))
  }

  claim if succeeds and self is :dew_point {
    result.dew_point == some(units.read_temperature(typed))
  }

  claim if succeeds and self is :wind_from { result.wind_from == some(read_bearing(typed)) }
  claim if succeeds and self is :wind_speed { result.wind_speed == some(units.read_speed(typed)) }

  match self {
    :height => Level { ..level, height: units.read_height(typed) }
    :temperature => Level { ..level, temperature: units.read_temperature(typed) }
    :dew_point => Level { ..level, dew_point: units.read_temperature(typed) }
    :wind_from => Level { ..level, wind_from: read_bearing(typed) }
    :wind_speed => Level { ..level, wind_speed: units.read_speed(typed) }
  }
}

spec fn Column.accepts(self, typed: Str, units: Units) -> Bool {
  match self {
    :height => units.read_height(typed) succeeds
    :temperature | :dew_point => units.read_temperature(typed) succeeds
    :wind_from => read_bearing(typed) succeeds
    :wind_speed => units.read_speed(typed) succeeds
  }
}

// The two levels differ in this column at most.
spec fn Column.is_only_change(self, before: Level, after: Level) -> Bool {
  (self is :height or after.height == before.height)
    and (self is :temperature or after.temperature == before.temperature)
    and (self is :dew_point or after.dew_point == before.dew_point)
    and (self is :wind_from or after.wind_from == before.wind_from)
    and (self is :wind_speed or after.wind_speed == before.wind_speed)
}

// Blanks the cell, and returns the one that's in its place. Erasing a height removes its row.
pub fn Cell.erase(self, edit sheet: Worksheet) -> Cell {
  // **Nothing else is erased.**
  claim if fails { sheet == old sheet }
  claim sheet.ceiling == if self is :ceiling { none } else { old sheet.ceiling }
  claim sheet.wind_limit == if self is :wind_limit { none } else { old sheet.wind_limit }
  claim every hour in 0..hours_in_day {
    sheet.ground_temperatures[hour]
      == if self == :hour(hour) { none } else { (old sheet.ground_temperatures)[hour] }
  }

  claim match self {
    :level(row, :height) => fails or sheet.levels == (old sheet.levels).without(row)
    :level(row, column) => succeeds
      and sheet.levels.without(row) == (old sheet.levels).without(row)
      and column.is_only_change((old sheet.levels)[row], sheet.levels[row])
    :ceiling | :wind_limit | :add_row | :hour(_) => succeeds and sheet.levels == old sheet.levels
  }

  match self {
    :ceiling => sheet.ceiling = none
    :wind_limit => sheet.wind_limit = none
    :level(row, column) => {
      if column.erased_from(sheet.levels[row]) is some(level) {
        _ = sheet.replace_level(row, level)
      } else {
        sheet.remove_level(row)
        return row_start(sheet, row)
      }
    } catch conflict {
      fail Refusal { message: conflict.message }
    }
    :add_row => {}
    :hour(hour) => sheet.ground_temperatures[hour] = none
  }

  self
}

fn Column.erased_from(self, level: Level) -> Level? {
  match self {
    :height => none
    :temperature => Level { ..level, temperature: none }
    :dew_point => Level { ..level, dew_point: none }
    :wind_from => Level { ..level, wind_from: none }
    :wind_speed => Level { ..level, wind_speed: none }
  }
}
