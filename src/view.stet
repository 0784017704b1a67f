// What the screen shows, and what each key does.
import io
import extra/term_ui as ui
import extra/tui { Event, Run, Style }
import ./archive { Archive }
import ./briefing
import ./chart
import ./forecast { Forecast, Missing }
import ./form { Action, Form }
import ./grids
import ./units { Units }
import ./wording { Headline }
import ./worksheet { Hour, Worksheet }

const headline_label_width = 15
const good = Style { color: :green }
const caution = Style { color: :yellow }
const alarm = Style { color: :red, bold: true }

// How soon an edit's save begins, so that it's over within 200 ms, and how often a save that failed
// is tried again.
const save_interval = 175ms

pub type App {
  pub readonly form: Form,
  pub archive: Archive,
  is_reading_briefing: Bool = false,
  // What became of a request to save the briefing. It's shown until the next key.
  notice: Run? = none,
}

pub fn App.new(take archive: Archive) -> App {
  App { form: Form.new(archive.sheet.value, archive.units()), archive }
}

pub fn show(edit app: App) {
  ui.intercept_keys(event => app.handle(event))
  if not app.archive.holds(app.form.sheet, app.form.units) and ui.every("save", save_interval) {
    app.save_and_check_files()
  }

  sheet = app.form.preview()
  title_line(app.archive, sheet)
  if app.is_reading_briefing { briefing_page(app) } else { form_page(app.form, sheet) }
  save_failure_line(app)
  status_line(app, sheet)
  ui.label(help(app), style: Style { dim: true })
}

// Returns false for an event that's left to the widgets, such as an arrow that scrolls the
// briefing.
fn App.handle(edit self, event: Event) -> Bool {
  claim if event is :key(:char('u'), _) { @form.sheet == old @form.sheet }
  claim if old @is_reading_briefing { @form.sheet == old @form.sheet }

  // **No character is left out of a number.** Only a command or a space can come before one.
  claim if event is :key(:char(char), :plain)
      and not old @is_reading_briefing
      and (char is not ' ' | 'b' | 'q' | 's' | 'u' | 'x' | 'z'
        or not (old @form.entry).is_empty()) {
    @form.entry == "{old @form.entry}{char}"
  }

  @notice = none
  if action_for(event, not @form.entry.is_empty()) is some(action)
      and (action is :switch_units or not @is_reading_briefing) {
    @form.apply(action)
    return true
  }

  match event {
    :paste(text) if not @is_reading_briefing => {
      for char in text.trim().chars { @form.apply(:type_char(char)) }
    }
    :key(:char('b'), :plain) => @is_reading_briefing = not @is_reading_briefing
    :key(:escape, _) => @is_reading_briefing = false
    :key(:char('s'), :plain) => {
      @notice = @save_briefing()
      @save_and_check_files()
    }
    :key(:char('q'), :plain) => ui.quit()
    // The widgets suspend the program, and no timer runs until it's resumed.
    :key(:char('z'), :ctrl) => {
      @save_and_check_files()
      return false
    }
    else => return false
  }

  true
}

// Saves the worksheet and the units, and notices any change to the briefing's file.
fn App.save_and_check_files(edit self) {
  @archive.autosave(@form.sheet, @form.units)
  @archive.briefing.check()
}

fn App.save_briefing(edit self) -> Run {
  @archive.briefing.save(@form.sheet, @form.units) catch e {
    reason: Text = match e {
      Missing(missing) => missing.message
      io.Error(error) => "{error.reason}"
    }

    return Run { text: "Briefing not saved: {reason}", style: alarm }
  }

  Run { text: "Saved the briefing as {@archive.briefing.name()}.", style: good }
}

// Once a number is begun, every character goes into it. So "1,5" or "M05" is refused as a whole,
// and isn't taken for 15 or 5. Ctrl-H and Ctrl-J are other ways that Backspace and Enter arrive.
fn action_for(event: Event, is_typing: Bool) -> Action? {
  match event {
    :key(:char(char), :plain) if is_typing or starts_number(char) => :type_char(char)
    :key(:backspace, _) | :key(:char('h'), :ctrl) => :backspace
    :key(:escape, _) => :cancel
    :key(:delete, _) | :key(:char('x'), :plain) => :erase
    :key(:char('z'), :plain) => :undo
    :key(:up, _) => :move(:up)
    :key(:down, _) => :move(:down)
    :key(:left, _) => :move(:left)
    :key(:right, _) => :move(:right)
    :key(:enter, _) | :key(:char('j'), :ctrl) => :move(:next)
    :key(:tab, _) => :move(:section)
    :key(:char('u'), :plain) => :switch_units
    else => none
  }
}

// Anything but a space or a command begins an entry, so that it isn't dropped unseen.
fn starts_number(char: Char) -> Bool { char is not ' ' | 'b' | 'q' | 's' | 'u' | 'x' | 'z' }

fn title_line(archive: Archive, sheet: Worksheet) {
  ui.row(gap: 1, () => {
    ui.label("Morning Thermal Worksheet for {archive.date}", style: Style { bold: true })
    ui.spacer()
    match archive.briefing.status(sheet) {
      :unsaved => ui.label("briefing not saved", style: Style { dim: true })
      :current => ui.label("briefing saved", style: good)
      :out_of_date => ui.label("saved briefing is out of date", style: caution)
    }
  })
}

fn briefing_page(app: App) {
  text = briefing.write(app.archive.date, app.form.sheet, app.form.units) catch missing {
    "There's no briefing yet. {missing.message}"
  }

  ui.separator()
  ui.scroll("briefing", () => ui.text(text))
}

// `sheet` includes the number that's being typed.
fn form_page(form: Form, sheet: Worksheet) {
  day = headlines(sheet, form.units)
  selected_hour: Hour? = if form.cursor.cell is :hour(hour) { hour } else { none }
  ui.row(height: :fill, gap: 1, () => {
    grids.readings(form)
    ui.canvas((edit frame) => chart.draw(edit frame, sheet, day, selected_hour, form.units))
  })

  grids.hours(form, day)
}

// Draws the two lines that sum up the day, and returns the forecast if there is one.
fn headlines(sheet: Worksheet, units: Units) -> Forecast? {
  day = forecast.make(sheet) catch missing {
    ui.label("No forecast yet.")
    ui.label(missing.message, style: caution)
    return none
  }

  [expected, cooler] = wording.headlines(day, units)
  headline(expected, Style { color: :green, bold: true })
  headline(cooler, Style { color: :cyan })
  day
}

fn headline(line: Headline, style: Style) {
  ui.label(line.label.pad_end(headline_label_width) + line.text, style: style)
}

// This has a line of its own, so that no other message can hide it.
fn save_failure_line(app: App) {
  if app.archive.autosave_failure is some(reason)
      and not app.archive.holds(app.form.sheet, app.form.units) {
    ui.label("Not saved: {reason}", style: alarm)
  }
}

fn status_line(app: App, sheet: Worksheet) {
  form = app.form
  if app.notice is some(notice) { return ui.label(notice.text, style: notice.style) }
  if form.refusal is some(message) { return ui.label(message, style: alarm) }
  cautions = wording.cautions(sheet, form.units)
  first = cautions.first() else return ui.label("")
  others = if cautions.size > 1 { " (+{cautions.size - 1} more)" } else { "" }
  ui.label(first + others, style: caution)
}

fn help(app: App) -> Str {
  if app.is_reading_briefing {
    "arrows scroll  s save the briefing  u units  b back  q quit"
  } else if app.form.entry.is_empty() {
    "Enter/Tab/arrows move  x erase  z undo  u units  b briefing  s save it  q quit"
  } else {
    "Enter or an arrow stores the number  Backspace corrects it  Esc cancels it"
  }
}
