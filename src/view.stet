// What the screen shows, and what each key does.
import extra/term_ui as ui
import extra/tui { Event, Style }
import ./archive { Archive }
import ./chart
import ./forecast { Forecast }
import ./form { Action, Form }
import ./grids
import ./wording
import ./worksheet { Hour, Worksheet }

const outlook_label_width = 15
const alarm = Style { color: :red, bold: true }

// How soon an edit is saved, and how often a save that failed is tried again.
const save_interval = 200ms

pub fn show(edit form: Form, edit archive: Archive) {
  ui.intercept_keys(event => handle(edit form, event))
  if not archive.holds(form.sheet, form.units) and ui.every("save", save_interval) {
    archive.autosave(form.sheet, form.units)
  }

  sheet = form.preview()
  ui.label("Morning Thermal Worksheet for {archive.date}", style: Style { bold: true })
  day = outlook(sheet, form)
  selected_hour: Hour? = if form.cursor is :hour(hour) { hour } else { none }
  ui.row(height: :fill, gap: 1, () => {
    grids.readings(form)
    ui.canvas((edit frame) => chart.draw(edit frame, sheet, day, selected_hour, form.units))
  })

  grids.hours(form, day)
  status_line(sheet, form, archive)
  ui.label(help(form), style: Style { dim: true })
}

// Returns false for an event that the form has no use for.
fn handle(edit form: Form, event: Event) -> Bool {
  if action_for(event, not form.entry.is_empty()) is some(action) {
    form.apply(action)
    return true
  }

  match event {
    :paste(text) => for char in text.trim().chars { form.apply(:type_char(char)) }
    :key(:char('q'), :plain) => ui.quit()
    else => return false
  }

  true
}

// Once a number is begun, every character goes into it. So "1,5" or "1O0" is refused as a whole,
// and isn't taken for 15 or 10.
fn action_for(event: Event, is_typing: Bool) -> Action? {
  match event {
    :key(:char(char), :plain) if is_typing or starts_number(char) => :type_char(char)
    :key(:backspace, _) => :backspace
    :key(:escape, _) => :cancel
    :key(:delete, _) | :key(:char('x'), :plain) => :erase
    :key(:up, _) => :move(:up)
    :key(:down, _) => :move(:down)
    :key(:left, _) => :move(:left)
    :key(:right, _) => :move(:right)
    :key(:enter, _) => :move(:next)
    :key(:tab, _) => :move(:section)
    :key(:char('u'), :plain) => :switch_units
    else => none
  }
}

// A comma, a long dash or a true minus sign begins an entry too, so that it isn't dropped unseen.
fn starts_number(char: Char) -> Bool { char is '0'..='9' | '-' | '+' | '.' | ',' | '–' | '−' }

// Draws the two lines that sum up the day, and returns the forecast if there is one.
fn outlook(sheet: Worksheet, form: Form) -> Forecast? {
  day = forecast.make(sheet) catch missing {
    ui.label("No forecast yet.")
    ui.label(missing.message, style: Style { color: :yellow })
    return none
  }

  expected = "Expected".pad_end(outlook_label_width) + wording.outlook(day.expected, form.units)
  cooler = wording.cooler_title(form.units).pad_end(outlook_label_width)
    + wording.outlook(day.cooler, form.units)
  ui.label(expected, style: Style { color: :green, bold: true })
  ui.label(cooler, style: Style { color: :cyan })
  day
}

fn status_line(sheet: Worksheet, form: Form, archive: Archive) {
  if form.refusal is some(message) { return ui.label(message, style: alarm) }
  if archive.autosave_failure is some(reason) and not archive.holds(form.sheet, form.units) {
    return ui.label("Not saved: {reason}", style: alarm)
  }

  cautions = wording.cautions(sheet, form.units)
  first = cautions.first() else return ui.label("")
  others = if cautions.size > 1 { " (+{cautions.size - 1} more)" } else { "" }
  ui.label(first + others, style: Style { color: :yellow })
}

fn help(form: Form) -> Str {
  if form.entry.is_empty() {
    "0-9 type  Enter/arrows/Tab move  x erase  u units  q quit"
  } else {
    "Enter or an arrow stores the number  Backspace corrects it  Esc cancels it"
  }
}
