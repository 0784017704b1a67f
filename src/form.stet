// The form as it's being filled in: the worksheet, the cursor and the number that's half typed.
import ./cells { Cell, Column, row_start }
import ./units { Height, Units }
import ./worksheet { Hour, Worksheet, hours_in_day }

pub const usual_first_hour = 9

// `next` follows the order in which the form is filled in, and `section` skips to its next part.
pub type Move = up | down | left | right | next | section

pub type Action = type_char(Char) | backspace | cancel | erase | undo | move(Move) | switch_units

// The form as it was just before an edit.
type Snapshot { sheet: Worksheet, cursor: Cell, unfinished: Height? }

pub type Form {
  pub readonly sheet: Worksheet,
  pub readonly units: Units,
  pub readonly cursor: Cell,
  // What's been typed at the cursor and isn't stored yet. It always starts empty, so a value that
  // was rounded for display is never read back.
  pub readonly entry: Text = "",
  // Why the last action was refused.
  pub readonly refusal: Text? = none,
  // Where the cursor goes when it comes back to the hours.
  last_hour: Hour,
  // The height of the reading that was added last, until Enter leaves its last cell.
  unfinished: Height? = none,
  history: List<Frozen<Snapshot>> = [],
}

pub fn Form.new(take sheet: Worksheet, units: Units) -> Form {
  last_hour =
    sheet.ground_temperatures.find_where(entered => entered is not none) else usual_first_hour
  Form { cursor: row_start(sheet, 0), sheet, units, last_hour }
}

pub fn Form.apply(edit self, action: Action) {
  // **Units are only for display.** Nor can they change what a half-typed number means.
  claim if action is :switch_units {
    @sheet == old @sheet
      and @entry == old @entry
      and @units == if @entry.is_empty() { (old @units).next() } else { old @units }
  }

  // Looking around in other units doesn't round anything either.
  claim if action is :move(_) and (old @entry).is_empty() { @sheet == old @sheet }
  claim if action is :type_char(_) | :backspace | :cancel { @sheet == old @sheet }
  claim if action is :type_char(char) { @entry == "{old @entry}{char}" }

  // **A number is never dropped on the way out of its cell.** It's stored, or it stays with a
  // reason.
  claim if action is :move(_) and (old self).with_entry() returns stored {
    @sheet == stored and @entry.is_empty() and @refusal is none
  }

  claim if action is :move(_) and (old self).with_entry() fails refusal {
    @sheet == old @sheet and @entry == old @entry and @refusal == some(refusal.message)
  }

  // **Enter never leads from a new reading into an old one.** It only leaves for the hours, from an
  // empty Add row.
  claim if action is :move(:next) and (old self).is_adding() {
    if old @cursor is :add_row and (old @entry).is_empty() {
      @cursor is :hour(_)
    } else {
      @is_adding()
    }
  }

  // **Only the cell at the cursor is erased,** or else the number that's being typed there.
  claim if action is :erase {
    @sheet == if (old @entry).is_empty() { (old self).with_cursor_erased() } else { old @sheet }
  }

  @refusal = none
  match action {
    :type_char(char) => @entry.push_char(char)
    :backspace => _ = @entry.pop()
    :cancel => @entry.clear()
    :erase => if @entry.is_empty() { @erase() } else { @entry.clear() }
    :undo => if @entry.is_empty() { @undo() } else { @entry.clear() }
    :move(move) => if @store_entry() { @go(move) }
    :switch_units => if @entry.is_empty() { @units = @units.next() }
  }
}

// The worksheet as it would be if the entry were stored now, so that the forecast can follow each
// key. While the entry would be refused, it's the stored worksheet.
pub fn Form.preview(self) -> Worksheet {
  @with_entry() catch _refusal { @sheet }
}

fn Form.with_entry(self) -> Worksheet {
  var draft = copy @sheet
  if not @entry.is_empty() { _ = @cursor.store(edit draft, @entry, @units) }
  draft
}

spec fn Form.with_cursor_erased(self) -> Worksheet {
  var draft = copy @sheet
  _ = @cursor.erase(edit draft) catch _refusal { return @sheet }
  draft
}

// Returns false if the entry is refused, and then it stays to be corrected.
fn Form.store_entry(edit self) -> Bool {
  if @entry.is_empty() { return true }
  before = @snapshot()
  was_adding = @is_adding()
  @cursor = @cursor.store(edit @sheet, @entry, @units) catch refusal {
    @refusal = refusal.message
    return false
  }

  if was_adding and @cursor is :level(row, _) { @unfinished = @sheet.levels[row].height }
  @remember(before)
  @entry.clear()
  true
}

fn Form.erase(edit self) {
  before = @snapshot()
  @cursor = @cursor.erase(edit @sheet) catch refusal {
    @refusal = refusal.message
    return
  }

  if not @sheet.levels.any(level => @unfinished == level.height) { @unfinished = none }
  @remember(before)
}

// Whether the cursor is on the Add row, or on the reading that was begun there.
fn Form.is_adding(self) -> Bool {
  :level(row, _) = @cursor else return @cursor is :add_row
  @sheet.levels.get(row) is some(level) and @unfinished == level.height
}

fn Form.snapshot(self) -> Snapshot {
  Snapshot { sheet: @sheet, cursor: @cursor, unfinished: @unfinished }
}

fn Form.remember(edit self, take before: Snapshot) {
  if before.sheet != @sheet { @history.push(Frozen.of(before)) }
}

fn Form.undo(edit self) {
  before = @history.pop() else {
    @refusal = "There's nothing to undo."
    return
  }

  @sheet = before.sheet
  @unfinished = before.unfinished
  @go_to(before.cursor)
}

// A new reading may have been sorted in among the old ones, which mustn't be typed over next.
fn Form.go(edit self, move: Move) {
  if move is :next and @cursor is :level(_, :wind_speed) and @is_adding() {
    @unfinished = none
    @go_to(:add_row)
  } else {
    @go_to(@destination(move))
  }
}

fn Form.go_to(edit self, cell: Cell) {
  @cursor = cell
  if cell is :hour(hour) { @last_hour = hour }
}

// The cursor stays where it is at an edge of the form.
fn Form.destination(self, move: Move) -> Cell {
  match (@cursor, move) {
    (:ceiling | :wind_limit, :down | :next | :section) => row_start(@sheet, 0)
    (:ceiling | :wind_limit, :left) => :ceiling
    (:ceiling | :wind_limit, :right) => :wind_limit
    (:ceiling | :wind_limit, :up) => @cursor

    (:level(0, _), :up) => :ceiling
    (:level(row, column), :up) => :level(row - 1, column)
    (:level(row, column), :down) if row + 1 < @sheet.levels.size => :level(row + 1, column)
    (:level(_, _), :down) => :add_row
    (:level(row, :wind_speed), :next) => row_start(@sheet, row + 1)
    (:level(row, column), :left) => :level(row, Column.all.get(Int(column) - 1) else column)
    (:level(row, column), :right | :next) =>
      :level(row, Column.all.get(Int(column) + 1) else column)
    (:level(_, _), :section) => :hour(@last_hour)

    (:add_row, :up) if @sheet.levels.is_empty() => :ceiling
    (:add_row, :up) => :level(@sheet.levels.size - 1, :height)
    (:add_row, :down | :next | :section) => :hour(@last_hour)
    (:add_row, :left | :right) => :add_row

    (:hour(_), :up) => :add_row
    (:hour(_), :down) => @cursor
    (:hour(hour), :left) => :hour(max(hour - 1, 0))
    (:hour(hour), :right | :next) => :hour(min(hour + 1, hours_in_day - 1))
    (:hour(_), :section) => :ceiling
  }
}
