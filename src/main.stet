// thermal [FOLDER] [--date DATE]
//
// Shows a day's worksheet on the terminal, and keeps it in FOLDER as it changes.
import cli
import file_changes { Snapshot }
import io
import screen_io { ScreenIo }
import system
import terminal
import time
import zone
import extra/term_ui as ui
import ./archive { Archive }
import ./briefing_file { BriefingFile }
import ./kept_file { Damaged, KeptFile }
import ./view { App }
import ./worksheet { Worksheet }

// **No file is saved until the folder is locked, and the day's files have been read.**
claim before io.save(_, _, _) { io.lock returned _ and Archive.open returned _ }

claim before Snapshot.replace_if_unchanged(_, _, _, _) {
  io.lock returned _ and Archive.open returned _
}

claim never uses files except [
  files.read,
  io.make_folders,
  io.lock,
  io.save,
  Snapshot.replace_if_unchanged,
]

// Only the briefing is saved without a look at what it replaces.
claim never uses io.save except [BriefingFile.save]
claim never uses Snapshot.replace_if_unchanged except [KeptFile.save]

// Forecasts the day's thermals from the morning's readings.
data Options {
  folder: cli.File?,  // where worksheets and briefings are kept (default: worksheets)
  date: time.Date?,   // the day to open, such as 2027-06-12 (default: today)
}

Options is cli.Cli { folder as "FOLDER", date as "--date DATE" }

// How long the program has to finish after a signal such as SIGTERM.
const time_to_stop = 5s

// With the mouse off, text can be selected as usual. With Alt off, Esc and a quick digit are two
// keys.
const screen_options = ui.Options { uses_mouse: false, uses_alt: false }

type Failure { message: LogLine }

fn today() -> time.Date {
  local = zone.local(system.time_zone()) catch e {
    fail Failure { message: "can't tell today's date, so give --date: {e}" }
  }

  local.to_local(Clock.now()).date
}

// Two copies on one folder would save over each other's edits.
fn lock_folder(folder: Path) -> io.Lock {
  {
    io.make_folders(folder)
    io.lock("{folder}/", 0s)
  } catch e {
    if e.reason is :busy {
      fail Failure { message: "another copy is using that folder" }
    }

    fail Failure { message: "can't use the folder: {e}" }
  }
}

fn open(folder: Path, date: time.Date) -> App {
  opened = Archive.open(folder, date) catch e {
    message: LogLine = match e {
      io.Error(error) => "can't read {error}"
      Damaged(damaged) => "{damaged.name} is damaged, and was left as it is: {damaged.error}"
    }

    fail Failure { message }
  }

  App.new(opened)
}

// Takes over the terminal, runs the view until it ends, and then puts the terminal back.
fn run_on_screen(edit app: App) -> ui.Ending {
  (ending, received) = terminal.full_screen(time_to_stop, screen => with ScreenIo = screen.io() {
    ui.run(edit app, screen_options, (edit draft, edit provider) => with ui.View = edit provider {
      view.show(edit draft)
    })
  }) catch e {
    fail Failure { message: "can't use the terminal: {e}" }
  }

  // If a signal stopped the program, it exits by that signal once main has returned.
  if received is some(signal) { Signals.exit_with_signal(signal) }
  ending
}

fn save_at_exit(edit app: App) {
  // **The worksheet is written or found in its file, or else it's printed.**
  claim app.form.sheet == old app.form.sheet
  claim app.archive.sheet.holds(app.form.sheet)
    or (fails and any Console.print(text) returned _ { text == archive.sheet_file(app.form.sheet) })

  claim any KeptFile<Worksheet>.save(_, sheet, _) returned _ { sheet == app.form.sheet }
    or (fails and Console.print returned _)

  app.archive.save(app.form.sheet, app.form.units) catch e {
    if app.archive.sheet.holds(app.form.sheet) {
      fail Failure { message: "can't save the units: {e}" }
    }

    Console.print(archive.sheet_file(app.form.sheet))
    fail Failure { message: "can't save the worksheet, so it's printed above: {e}" }
  }
}

// The save comes first, since the terminal may be gone or stuck.
fn finish(edit app: App) {
  save_at_exit(edit app) catch failure {
    print_warnings(edit app)
    fail failure
  }

  print_warnings(edit app)
}

fn print_warnings(edit app: App) {
  if not app.form.entry.is_empty() {
    io.print_error("thermal: the number that was being typed wasn't stored")
  }

  app.archive.briefing.check()
  if app.archive.briefing.status(app.form.sheet) is :out_of_date {
    name = app.archive.briefing.name()
    io.print_error("thermal: {name} doesn't match the worksheet any more")
  }
}

fn run(options: Options) -> ui.Ending {
  // However the screen ends, the worksheet is saved afterwards, and a failure there is reported.
  claim after run_on_screen(_) returned _ { save_at_exit called }
  claim after run_on_screen(_) failed _ { save_at_exit called }
  claim if succeeds { save_at_exit returned _ }

  folder: Path = if options.folder is some(given) { given.path() } else { "worksheets" }
  date = options.date else today()
  _lock = lock_folder(folder)
  var app = open(folder, date)
  ending = run_on_screen(edit app) catch failure {
    finish(edit app)
    fail failure
  }

  finish(edit app)
  ending
}

fn main() -> u8 {
  options = cli.read<Options>("thermal") catch e { return cli.report(e) }
  ending = run(options) catch failure { return io.report(1, "thermal: {failure.message}") }
  match ending {
    :quit => 0
    :interrupted => 130  // as a shell reports Ctrl-C
  }
}
