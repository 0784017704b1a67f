// Helpers for the tests that run the real main on a simulated machine.
import json
import extra/tui
import server/scenarios { HostProcess, becomes_true, read_file, start_command }
import ./archive
import ./main
import ./samples { summer_day }
import ./units
import ./worksheet { Worksheet }

pub const arguments = "days --date 2027-06-12"
pub const sheet_path = "days/2027-06-12.json"
pub const briefing_path = "days/2027-06-12.txt"

// Runs the scene on a machine that has a summer day's worksheet.
pub fn with_summer_day(scene: fn()) {
  file = archive.sheet_file(summer_day())
  scenarios.run(main.main, autostart: false, files: [(sheet_path, file)], scene)
}

pub fn screen(app: HostProcess) -> Text {
  var pane = tui.Pane.new(80, 24, 0)
  _ = pane.push(app.terminal_output().bytes)
  pane.frame(0).text()
}

// Types the keys, and waits for the screen to show the text.
pub fn press(app: HostProcess, keys: Str, expected: Str) {
  app.type_text(keys)
  expect becomes_true(1s, () => screen(app).contains(expected))
}

pub fn launch(command: Str = arguments) -> HostProcess {
  app = start_command(command, has_terminal: true)
  expect becomes_true(1s, () => screen(app).contains("Morning Thermal Worksheet"))
  app
}

pub fn quit(app: HostProcess) {
  app.type_text("q")
  expect app.wait_for_exit(1s) == 0 and has_left_screen(app)
}

pub fn has_said(app: HostProcess, message: Str) -> Bool {
  (app.terminal_output() + app.stderr()).contains(message)
}

pub fn has_left_screen(app: HostProcess) -> Bool { app.terminal_output().contains("\x1b[?1049l") }

pub fn has_printed(app: HostProcess, sheet: Worksheet) -> Bool {
  app.terminal_output().replace("\r\n", "\n").contains(archive.sheet_file(sheet))
}

pub fn saved_ground() -> units.Height? {
  json.decode<Worksheet>(try read_file(sheet_path)).levels[0].height
}
