// The form as it's being filled in: the worksheet, the cursor and the number that's half typed.
import ./cursor { Cursor, Move }
import ./units { Units }
import ./worksheet { Hour, Worksheet }

pub const usual_first_hour = 9

pub type Action = type_char(Char) | backspace | cancel | erase | undo | move(Move) | switch_units

// The form as it was just before an edit.
type Snapshot { sheet: Worksheet, cursor: Cursor }

pub type Form {
  pub readonly sheet: Worksheet,
  pub readonly units: Units,
  pub readonly cursor: Cursor,
  // What's been typed at the cursor and isn't stored yet. It always starts empty, so a value that
  // was rounded for display is never read back.
  pub readonly entry: Text = "",
  // Why the last action was refused.
  pub readonly refusal: Text? = none,
  // Where the cursor goes when it comes back to the hours.
  last_hour: Hour,
  history: List<Frozen<Snapshot>> = [],
}

pub fn Form.new(take sheet: Worksheet, units: Units) -> Form {
  last_hour =
    sheet.ground_temperatures.find_where(entered => entered is not none) else usual_first_hour
  Form { cursor: Cursor.new(sheet), sheet, units, last_hour }
}

pub fn Form.apply(edit self, action: Action) {
  // **Units are only for display.** Nor can they change what a half-typed number means.
  claim if action is :switch_units {
    @sheet == old @sheet
      and @entry == old @entry
      and @units == if @entry.is_empty() { (old @units).next() } else { old @units }
  }

  // Looking around in other units doesn't round anything either.
  claim if action is :move(_) and (old @entry).is_empty() { @sheet == old @sheet }
  claim if action is :type_char(_) | :backspace | :cancel { @sheet == old @sheet }
  claim if action is :type_char(char) { @entry == "{old @entry}{char}" }

  // **A number is never dropped on the way out of its cell.** It's stored, or it stays with a
  // reason.
  claim if action is :move(_) and (old self).with_entry() returns stored {
    @sheet == stored and @entry.is_empty() and @refusal is none
  }

  claim if action is :move(_) and (old self).with_entry() fails refusal {
    @sheet == old @sheet and @entry == old @entry and @refusal == some(refusal.message)
  }

  // **Enter never leads from a new reading into an old one.** It only leaves for the hours, from an
  // empty Add row.
  claim if action is :move(:next) and (old @cursor).is_on_new_reading(old @sheet) {
    if old @cursor.cell is :add_row and (old @entry).is_empty() {
      @cursor.cell is :hour(_)
    } else {
      @cursor.is_on_new_reading(@sheet)
    }
  }

  // **Only the cell at the cursor is erased,** or else the number that's being typed there.
  claim if action is :erase {
    @sheet == if (old @entry).is_empty() { (old self).with_cursor_erased() } else { old @sheet }
  }

  @refusal = none
  match action {
    :type_char(char) => @entry.push_char(char)
    :backspace => _ = @entry.pop()
    :cancel => @entry.clear()
    :erase => if @entry.is_empty() { @erase() } else { @entry.clear() }
    :undo => if @entry.is_empty() { @undo() } else { @entry.clear() }
    :move(move) => if @store_entry() { @cursor.go(move, @sheet, @last_hour) }
    :switch_units => if @entry.is_empty() { @units = @units.next() }
  }

  if @cursor.cell is :hour(hour) { @last_hour = hour }
}

// The worksheet as it would be if the entry were stored now, so that the forecast can follow each
// key. While the entry would be refused, it's the stored worksheet.
pub fn Form.preview(self) -> Worksheet {
  @with_entry() catch _refusal { @sheet }
}

fn Form.with_entry(self) -> Worksheet {
  var draft = copy @sheet
  if not @entry.is_empty() { _ = @cursor.cell.store(edit draft, @entry, @units) }
  draft
}

spec fn Form.with_cursor_erased(self) -> Worksheet {
  var draft = copy @sheet
  _ = @cursor.cell.erase(edit draft) catch _refusal { return @sheet }
  draft
}

// Returns false if the entry is refused, and then it stays to be corrected.
fn Form.store_entry(edit self) -> Bool {
  if @entry.is_empty() { return true }
  before = @snapshot()
  @cursor.store(edit @sheet, @entry, @units) catch refusal {
    @refusal = refusal.message
    return false
  }

  @remember(before)
  @entry.clear()
  true
}

fn Form.erase(edit self) {
  before = @snapshot()
  @cursor.erase(edit @sheet) catch refusal {
    @refusal = refusal.message
    return
  }

  @remember(before)
}

fn Form.snapshot(self) -> Snapshot { Snapshot { sheet: @sheet, cursor: @cursor } }

fn Form.remember(edit self, take before: Snapshot) {
  if before.sheet != @sheet { @history.push(Frozen.of(before)) }
}

fn Form.undo(edit self) {
  before = @history.pop() else {
    @refusal = "There's nothing to undo."
    return
  }

  @sheet = before.sheet
  @cursor = before.cursor
}
