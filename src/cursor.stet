// Where the cursor is on the form, and how it follows a new reading to its place.
import ./cells { Cell, Column, row_start }
import ./units { Height, Units }
import ./worksheet { Hour, Worksheet, hours_in_day }

// `next` follows the order in which the form is filled in, and `section` skips to its next part.
pub type Move = up | down | left | right | next | section

pub type Cursor {
  pub readonly cell: Cell,
  // The reading that was added last is new until Enter leaves its last cell. It's known by its
  // height, which no other shares, since its row shifts as the others are moved or removed.
  new_reading: Height? = none,
}

// It starts on the ground's height.
pub fn Cursor.new(sheet: Worksheet) -> Cursor { Cursor { cell: row_start(sheet, 0) } }

// The Add row counts, since that's where a new reading is begun.
pub fn Cursor.is_on_new_reading(self, sheet: Worksheet) -> Bool {
  :level(row, _) = @cell else return @cell is :add_row
  sheet.levels.get(row) is some(level) and @new_reading == level.height
}

// Stores what was typed. A new reading stays new if its height is corrected.
pub fn Cursor.store(edit self, edit sheet: Worksheet, typed: Str, units: Units) {
  is_new = @is_on_new_reading(sheet)
  @cell = @cell.store(edit sheet, typed, units)
  if is_new and @cell is :level(row, _) { @new_reading = sheet.levels[row].height }
}

// A new reading that's removed is forgotten, or an old one could be moved to its height and taken
// for it.
pub fn Cursor.erase(edit self, edit sheet: Worksheet) {
  @cell = @cell.erase(edit sheet)
  if not sheet.levels.any(level => @new_reading == level.height) { @new_reading = none }
}

// The hours are entered at `last_hour`.
pub fn Cursor.go(edit self, move: Move, sheet: Worksheet, last_hour: Hour) {
  // A new reading may have been sorted in among the old ones, which mustn't be typed over next.
  if move is :next and @cell is :level(_, :wind_speed) and @is_on_new_reading(sheet) {
    @new_reading = none
    @cell = :add_row
  } else {
    @cell = @destination(move, sheet, last_hour)
  }
}

// The cursor stays where it is at an edge of the form.
fn Cursor.destination(self, move: Move, sheet: Worksheet, last_hour: Hour) -> Cell {
  match (@cell, move) {
    (:ceiling | :wind_limit, :down | :next | :section) => row_start(sheet, 0)
    (:ceiling | :wind_limit, :left) => :ceiling
    (:ceiling | :wind_limit, :right) => :wind_limit
    (:ceiling | :wind_limit, :up) => @cell

    (:level(0, _), :up) => :ceiling
    (:level(row, column), :up) => :level(row - 1, column)
    (:level(row, column), :down) if row + 1 < sheet.levels.size => :level(row + 1, column)
    (:level(_, _), :down) => :add_row
    (:level(row, :wind_speed), :next) => row_start(sheet, row + 1)
    (:level(row, column), :left) => :level(row, Column.all.get(Int(column) - 1) else column)
    (:level(row, column), :right | :next) =>
      :level(row, Column.all.get(Int(column) + 1) else column)
    (:level(_, _), :section) => :hour(last_hour)

    (:add_row, :up) if sheet.levels.is_empty() => :ceiling
    (:add_row, :up) => :level(sheet.levels.size - 1, :height)
    (:add_row, :down | :next | :section) => :hour(last_hour)
    (:add_row, :left | :right) => :add_row

    (:hour(_), :up) => :add_row
    (:hour(_), :down) => @cell
    (:hour(hour), :left) => :hour(max(hour - 1, 0))
    (:hour(hour), :right | :next) => :hour(min(hour + 1, hours_in_day - 1))
    (:hour(_), :section) => :ceiling
  }
}
