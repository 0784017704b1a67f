import ./cells { Cell, Column }
import ./samples { sheet_of, summer_day }
import ./units { Celsius, KmPerHour, Metres }
import ./worksheet { Level }

// Types the text, in which a comma stands for Enter.
fn Form.type_in(edit self, text: Str) {
  for char in text.chars {
    @apply(if char == ',' { :move(:next) } else { :type_char(char) })
  }
}

fn cursor_after(moves: [Move]) -> Cell {
  var form = Form.new(summer_day(), :metric)
  for move in moves { form.apply(:move(move)) }
  form.cursor.cell
}

test "a whole worksheet is filled in with numbers and Enter" {
  var form = Form.new(Worksheet.new(), :metric)
  form.type_in("150,12,10,240,5,2000,4,,,,,14,,21.5,")
  levels = [
    Level { height: 150, temperature: 12, dew_point: 10, wind_from: 240, wind_speed: 5 },
    Level { height: 2000, temperature: 4 },
  ]

  expect form.sheet == sheet_of(levels, [(9, 14), (11, 21.5)])
}

test "the cursor follows a new reading to its place" {
  var form = Form.new(sheet_of([Level { height: 0 }, Level { height: 900 }], []), :metric)
  form.type_in(",,,,,,,,,,400,7,")
  expect form.sheet.levels[1] == Level { height: 400, temperature: 7 }
  expect form.cursor.cell == :level(1, :dew_point)
}

test "readings can be typed from the top down" {
  var form = Form.new(Worksheet.new(), :metric)
  form.type_in("150,12,10,240,5,3000,2,-12,280,45,2000,4,1,270,30,")
  form.type_in("1000,11,6,260,20,500,14,8,250,15,")
  expect form.sheet.levels == summer_day().levels
}

test "an old reading isn't taken for a new one that was removed from its height" {
  var form = Form.new(summer_day(), :metric)
  form.type_in(",".repeat(25) + "700,")
  for action in [Action.move(:left), :erase] { form.apply(action) }
  form.type_in("700,,,,,")
  expect form.cursor.cell == :level(3, :height)
}

test "the arrows stop at the edges, and Tab goes round the sections" {
  expect cursor_after([:up, :up, :left]) is :ceiling
  expect cursor_after([:left, :right, :down, :down, :up]) == :level(1, :temperature)
  expect cursor_after([:right, :right, :right, :right, :right]) == :level(0, :wind_speed)
  expect cursor_after([:section, :up, :up]) == :level(4, :height)
  expect cursor_after([:section, :right, :section, :section, :section]) == :hour(10)
  expect cursor_after([Move.section] + List.filled(30, Move.left)) == :hour(0)
  expect cursor_after([Move.section] + List.filled(30, Move.next)) == :hour(23)
}

test "the wind limit is to the right of the ceiling, and is left in the same ways" {
  expect cursor_after([:up, :right]) is :wind_limit
  expect cursor_after([:up, :right, :right, :up]) is :wind_limit
  expect cursor_after([:up, :right, :left]) is :ceiling

  way_out = each(Move.next, Move.down, Move.section)
  expect cursor_after([:up, :right, way_out]) == :level(0, :height)
  expect cursor_after([:up, way_out]) == :level(0, :height)
}

test "an entry that's refused stays to be corrected" {
  var form = Form.new(summer_day(), :metric)
  form.type_in(",125,")
  expect form.entry == "125" and form.cursor.cell == :level(0, :temperature)
  expect form.refusal is not none and form.sheet == summer_day()

  form.apply(:backspace)
  form.type_in(".5,")
  expect form.refusal is none and form.sheet.levels[0].temperature == 12.5
}

test "the preview follows each key, and the worksheet doesn't" {
  var form = Form.new(summer_day(), :metric)
  form.type_in(",-")
  expect form.preview() == summer_day()
  form.type_in("3")
  expect form.preview().levels[0].temperature == -3 and form.sheet == summer_day()
  form.apply(each(Action.cancel, Action.erase, Action.undo))
  expect form.preview() == summer_day() and form.entry.is_empty()
}

test "going through every cell in other units changes nothing" {
  var form = Form.new(summer_day(), :metric)
  for units in [Units.aviation, Units.us, Units.metric] {
    form.apply(:switch_units)
    form.type_in(",".repeat(50))
    form.apply(:move(:section))
    expect form.units == units and form.sheet == summer_day()
  }
}

test "undo brings back a row that was erased, and puts the cursor on it" {
  var form = Form.new(summer_day(), :metric)
  for action in [Action.move(:down), :erase, :move(:section), :erase, :erase, :undo, :undo] {
    form.apply(action)
  }

  expect form.sheet == summer_day() and form.cursor.cell == :level(1, :height)
  form.apply(:undo)
  expect form.refusal == "There's nothing to undo."
}

type Digit = Int where 0 <= it <= 9
type Step = digit(Digit) | act(Action)

test "the cursor is always on the form, and what's stored is what was previewed" (
  steps: List<Step>,
  is_blank: Bool,
) {
  var form = Form.new(if is_blank { Worksheet.new() } else { summer_day() }, :metric)
  for step in steps {
    previewed = form.preview()
    match step {
      :digit(digit) => form.type_in("{digit}")
      :act(action) => form.apply(action)
    }

    if form.cursor.cell is :level(row, _) { expect row < form.sheet.levels.size }
    if step is :act(:move(_)) { expect form.sheet == previewed }
  }
}

test "every edit can be undone" (steps: List<Step>) {
  var form = Form.new(summer_day(), :metric)
  for step in steps {
    match step {
      :digit(digit) => form.type_in("{digit},")
      :act(action) => form.apply(action)
    }
  }

  for _ in 0..=steps.size { form.apply(:undo) }
  expect form.sheet == summer_day()
}

test "undo goes back through each earlier worksheet in turn" (steps: List<Step>) {
  var form = Form.new(summer_day(), :metric), earlier = List<Worksheet>()
  for step in steps {
    before = form.sheet
    match step {
      :digit(digit) => form.type_in("{digit},")
      :act(:undo) => continue
      :act(action) => form.apply(action)
    }

    if form.sheet != before { earlier.push(before) }
  }

  form.apply(:cancel)
  for sheet in reverse earlier {
    form.apply(:undo)
    expect form.sheet == sheet
  }
}

type Aloft = Int where 151 <= it <= 4000
type Small = Int where 0 <= it <= 60

// What the forecaster does on the way through a new reading.
type Detour = no_detour | correct_height | look_at_hours | undo_last_cell

// The cells are those after the height, and may be left blank.
type NewReading { height: Aloft, cells: [Small?; 4], detour: Detour }

fn NewReading.level(self) -> Level {
  Level {
    height: Metres(@height),
    temperature: @cells[0].map(whole => Celsius(whole)),
    dew_point: @cells[1].map(whole => Celsius(whole)),
    wind_from: @cells[2],
    wind_speed: @cells[3].map(whole => KmPerHour(whole)),
  }
}

// Begins wherever the cursor is, as someone does who's looking at a printed sounding.
fn Form.type_reading(edit self, reading: NewReading) {
  typed = reading.cells.map(cell => if cell is some(whole) { "{whole}," } else { "," })
  if reading.detour is :correct_height {
    @type_in("9000,")
    @apply(:move(:left))
  }

  @type_in("{reading.height},")
  if reading.detour is :look_at_hours and @cursor.cell is :level(row, _) {
    @apply(:move(:section))
    for _ in row..=@sheet.levels.size { @apply(:move(:up)) }
    @apply(:move(:right))
  }

  @type_in(typed.join(""))
  if reading.detour is :undo_last_cell and reading.cells[3] is not none {
    @apply(:undo)
    @type_in(typed[3])
  }
}

test "adding readings, in any order, never changes one that's already there" (
  readings: List<NewReading>,
) {
  var form = Form.new(summer_day(), :metric), levels = summer_day().levels
  for _ in levels { form.apply(:move(:down)) }
  for reading in readings {
    if levels.any(level => level.height == Metres(reading.height)) { continue }
    form.type_reading(reading)
    levels.push(reading.level())
    expect form.sheet.levels == levels.sorted_by(level => level.height)
  }

  // They're all old ones now, so Enter goes through each of their cells.
  for _ in 0..3 { form.apply(:move(:section)) }
  for row in 0..levels.size {
    for column in Column.all {
      expect form.cursor.cell == :level(row, column)
      form.apply(:move(:next))
    }
  }
}
