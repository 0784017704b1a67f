// These tests run the real main on a simulated machine.
import json
import sim
import extra/tui
import server/scenarios {
  HostProcess, becomes_true, main_host, power_loss, read_file, remove_file, run_command,
  set_disk_fault, start_command, wait, write_file,
}
import ./briefing
import ./keystrokes { backspace, ctrl_c, ctrl_z, left, right, up }
import ./samples { sheet_of, summer_date, summer_day }
import ./worksheet { Level, Worksheet }
import ./units

const arguments = "days --date 2027-06-12"
const sheet_path = "days/2027-06-12.json"
const briefing_path = "days/2027-06-12.txt"

// Runs the scene on a machine that has a summer day's worksheet.
fn with_summer_day(scene: fn()) {
  file = archive.sheet_file(summer_day())
  scenarios.run(main, autostart: false, files: [(sheet_path, file)], scene)
}

fn screen(app: HostProcess) -> Text {
  var pane = tui.Pane.new(80, 24, 0)
  _ = pane.push(app.terminal_output().bytes)
  pane.frame(0).text()
}

// Types the keys, and waits for the screen to show the text.
fn press(app: HostProcess, keys: Str, expected: Str) {
  app.type_text(keys)
  expect becomes_true(1s, () => screen(app).contains(expected))
}

fn launch(command: Str = arguments) -> HostProcess {
  app = start_command(command, has_terminal: true)
  expect becomes_true(1s, () => screen(app).contains("Morning Thermal Worksheet"))
  app
}

fn quit(app: HostProcess) {
  app.type_text("q")
  expect app.wait_for_exit(1s) == 0 and has_left_screen(app)
}

fn has_said(app: HostProcess, message: Str) -> Bool {
  (app.terminal_output() + app.stderr()).contains(message)
}

fn has_left_screen(app: HostProcess) -> Bool { app.terminal_output().contains("\x1b[?1049l") }

fn saved_ground() -> units.Height? {
  json.decode<Worksheet>(try read_file(sheet_path)).levels[0].height
}

test "today's worksheet is there again after a restart" with scenarios {
  scenarios.run(main, autostart: false, settings: ["TZ=UTC"], () => {
    first = launch("")
    press(first, "150\r12\r", "Enter the dew point")
    quit(first)
    expect read_file("worksheets/{time.date(Clock.now())}.json") is not none
    expect screen(launch("")).contains("Ground     150   12.0")
  })
}

test "today is the local date" with scenarios {
  // The simulated clock starts at 09:00 UTC on 1 March.
  scenarios.run(main, autostart: false, settings: ["TZ=HST10"], () => {
    expect screen(launch("")).contains("for 2027-02-28")
  })
}

test "switching units leaves the readings' file alone, and carries over to the next day"
    with scenarios {
  with_summer_day(() => {
    app = launch()
    press(app, "uu\r\r\r\r\r\r", "Air °F")
    quit(app)
    expect read_file(sheet_path) == archive.sheet_file(summer_day())

    next_day = screen(launch("days --date 2027-06-13"))
    expect next_day.contains("Air °F") and next_day.contains("No forecast yet")
  })
}

test "a worksheet from before there was a wind limit opens with a blank one" with scenarios {
  with_summer_day(() => {
    write_file(sheet_path, `{"ceiling":1800.0000,"levels":[{"height":150.0000}]}`)
    expect screen(launch()).contains("Ceiling   1800           Wind limit     50")
  })
}

test "a wind limit that's typed in knots is saved exactly, for that day alone" with scenarios {
  with_summer_day(() => {
    app = launch()
    press(app, "u{up}{right}13\r", "Wind limit     13")
    press(app, "uu", "Wind limit     24")
    quit(app)
    expect json.decode<Worksheet>(read_file(sheet_path) else "").wind_limit == 24.076

    again = launch()
    expect screen(again).contains("Wind limit     24")
    quit(again)
    expect screen(launch("days --date 2027-06-13")).contains("Wind limit     50")
  })
}

test "an edit survives a power cut a moment later" with scenarios {
  with_summer_day(() => {
    press(launch(), "175\r", "Ground     175")
    wait(500ms)
    power_loss()
    expect saved_ground() == 175
  })
}

test "an edit is saved within 200 ms, though the typing goes on" with scenarios {
  with_summer_day(() => {
    app = launch()
    app.type_text("175\r")
    for _ in 0..7 {
      wait(30ms)
      app.type_text("1{backspace}")
    }

    expect saved_ground() == 175
  })
}

test "a half-typed number is never saved" with scenarios {
  with_summer_day(() => {
    app = launch()
    press(app, "175\r{left}18", "Ground      18")
    wait(500ms)
    expect saved_ground() == 175

    app.type_text(ctrl_c)
    expect app.wait_for_exit(1s) == 130 and saved_ground() == 175
  })
}

test "a number that Ctrl-C drops is reported" with scenarios {
  (keys, is_dropped) = each(("{up}1200", true), ("{up}1200\r", false))
  with_summer_day(() => {
    app = launch()
    press(app, keys, "usable to 1200 m")
    app.type_text(ctrl_c)
    expect app.wait_for_exit(1s) == 130 and has_said(app, "wasn't stored") == is_dropped
  })
}

table Keystroke | sent: Str {
  one           | "1"
  nine          | "9"
  enter         | "\r"
  up            | up
  right         | right
  backspace     | backspace
}

type Keystrokes = List<Keystroke> where it.size <= 8
type Stop = ctrl_c | end_of_input | terminate | hang_up

// The rows of the ceiling and the readings, without the chart beside them.
fn readings_on(app: HostProcess) -> List<Text> {
  screen(app).lines()[5..12].map(line => "{line.split_text("│").get(1) else ""}")
}

test "however it's stopped, the readings come back as they were shown, or it says that they won't" (
  keys: Keystrokes,
  stop: Stop,
) with scenarios {
  with_summer_day(() => {
    app = launch()
    for key in keys { app.type_text(key.sent) }
    wait(50ms)
    shown = readings_on(app)
    match stop {
      :ctrl_c => app.type_text(ctrl_c)
      :end_of_input => app.close_input()
      :terminate => app.signal(:term)
      :hang_up => app.signal(:hup)
    }

    expect app.wait_for_exit(1s) is not none
    expect has_said(app, "wasn't stored") or readings_on(launch()) == shown
  })
}

// The kill comes before an autosave is due, and stands for a program that's never resumed.
test "any key that takes the screen away leaves every stored edit in the file" (keys: Keystrokes)
    with scenarios {
  leaving = each(ctrl_z, ctrl_c)
  with_summer_day(() => {
    app = launch()
    app.type_text("175\r")
    for key in keys { app.type_text(key.sent) }
    app.type_text(backspace.repeat(keys.size))  // This clears any number that's half typed.
    wait(20ms)
    shown = readings_on(app)
    app.type_text(leaving)
    wait(100ms)
    app.signal(:kill)
    expect readings_on(launch()) == shown
  })
}

test "whatever fails during a save, the worksheet is the old one or the new one" with scenarios {
  with_summer_day(() => {
    simulate(() => {
      app = start_command(arguments, has_terminal: true)
      app.type_text("175\r")
      wait(1s)
      app.signal(:kill)
    })

    expect saved_ground() is some(150 | 175)
  })
}

test "whatever fails, a clean exit means that the file has what was on the form" with scenarios {
  (keys, ground) = each(("q", 175), ("zq", 150))
  with_summer_day(() => {
    exit_code = simulate(() => {
      app = start_command(arguments, has_terminal: true)
      app.type_text("175\r")
      wait(300ms)  // That's time for one autosave, and not for a second try.
      app.type_text(keys)
      app.wait_for_exit(1m)
    })

    power_loss()
    if exit_code == 0 { expect saved_ground() == units.Metres(ground) }
  })
}

test "the last edit is saved when the input ends" with scenarios {
  with_summer_day(() => {
    app = launch()
    press(app, "175\r", "Ground     175")
    app.close_input()
    expect app.wait_for_exit(1s) == 130 and saved_ground() == 175
  })
}

test "the last edit is saved at Ctrl-C, which isn't a success" with scenarios {
  with_summer_day(() => {
    app = launch()
    app.type_text("175\r{ctrl_c}")
    expect app.wait_for_exit(1s) == 130 and saved_ground() == 175
  })
}

test "the last edit is saved at a signal" with scenarios {
  with_summer_day(() => {
    app = launch()
    press(app, "175\r", "Ground     175")
    app.signal(each(:term, :hup))
    expect app.wait_for_exit(1s) != 0 and saved_ground() == 175 and has_left_screen(app)
  })
}

test "a save that fails is shown, and is tried again" with scenarios {
  with_summer_day(() => {
    app = launch()
    set_disk_fault(:full)
    press(app, "175\r" + each("", "b"), "Not saved")
    expect saved_ground() == 150

    set_disk_fault(:ok)
    expect becomes_true(1s, () => saved_ground() == 175 and not screen(app).contains("Not saved"))
  })
}

test "a save that fails isn't hidden by the news that the briefing was saved" with scenarios {
  with_summer_day(() => {
    app = launch()
    main_host().edit_disk(disk => disk.denied = [sheet_path])
    press(app, "175\r", "Not saved")
    press(app, "s", "Saved the briefing")
    wait(1s)
    expect screen(app).contains("Not saved")
  })
}

test "a save that fails isn't hidden by any two keys" with scenarios {
  keys = ["s", "b", "z", "x", "u", "\r", "\t", left, "-", "999"]
  typed = each(keys) + each(keys)
  with_summer_day(() => {
    app = launch()
    set_disk_fault(:full)
    press(app, "175\r", "Not saved")
    app.type_text(typed)
    wait(1s)
    expect screen(app).contains("Not saved")
  })
}

// A save syncs the new file, renames it and syncs the folder. So it can fail with the file
// replaced.
test "an edit that's undone after a failed save doesn't come back" with scenarios {
  with_summer_day(() => {
    app = launch()
    set_disk_fault(:error_after(each(0, 1)))
    press(app, "175\r", "Not saved")
    press(app, "z", "Ground     150")
    set_disk_fault(:ok)
    quit(app)
    expect saved_ground() == 150
  })
}

test "units that are switched back after a failed save stay switched back" with scenarios {
  with_summer_day(() => {
    app = launch()
    set_disk_fault(:error_after(1))
    press(app, "u", "Not saved")
    press(app, "uu", "Readings, in m ")
    set_disk_fault(:ok)
    quit(app)
    expect screen(launch()).contains("Readings, in m ")
  })
}

test "a briefing isn't called saved when a failed save may have replaced it" with scenarios {
  with_summer_day(() => {
    app = launch()
    press(app, "s", "briefing saved")
    set_disk_fault(:error_after(1))
    press(app, "{up}2500\rs", "Briefing not saved: ")
    set_disk_fault(:ok)
    press(app, "z", "usable to 1800 m")
    expect read_file(briefing_path) is some(text) and text.contains("usable to 1900 m")
    expect not screen(app).contains("briefing saved")
    press(app, "s", "briefing saved")
  })
}

test "a worksheet that can't be saved is printed at the end" with scenarios {
  with_summer_day(() => {
    app = launch()
    set_disk_fault(:full)
    app.type_text("175\rq")
    expect app.wait_for_exit(1s) == 1
    expect app.terminal_output().contains(`"height": 175.0000`)
  })
}

test "units that can't be saved are reported at the end" with scenarios {
  with_summer_day(() => {
    app = launch()
    set_disk_fault(:full)
    app.type_text("uq")
    expect app.wait_for_exit(1s) == 1
    expect has_said(app, "can't save the units")
  })
}

test "the briefing is saved in the units on the screen" with scenarios {
  with_summer_day(() => {
    press(launch(), "us", "briefing saved")
    expect read_file(briefing_path) is some(text) and text.contains("usable to 5905 ft")
  })
}

test "s saves the briefing, and it stays current in other units and after a restart"
    with scenarios {
  with_summer_day(() => {
    app = launch()
    expect screen(app).contains("briefing not saved")
    press(app, "s", "Saved the briefing as 2027-06-12.txt.")
    expect read_file(briefing_path) is some(text) and text.contains("usable to 1800 m")

    press(app, "u", "usable to 5905 ft")
    quit(app)
    expect not has_said(app, "doesn't match")
    expect screen(launch()).contains("briefing saved")
  })
}

test "an edit makes the saved briefing out of date, which is said at the end too" with scenarios {
  with_summer_day(() => {
    app = launch()
    press(app, "s{up}1200\r", "saved briefing is out of date")
    quit(app)
    expect has_said(app, "2027-06-12.txt doesn't match")

    press(launch(), "s", "briefing saved")
    expect read_file(briefing_path) is some(text) and text.contains("usable to 1200 m")
  })
}

test "a briefing that a failed save left behind is reported once it's out of date" with scenarios {
  with_summer_day(() => {
    app = launch()
    set_disk_fault(:error_after(1))
    press(app, "s", "Briefing not saved: ")
    set_disk_fault(:ok)
    press(app, "{up}1200\r", "usable to 1200 m")
    quit(app)
    expect read_file(briefing_path) is some(text) and text.contains("usable to 1800 m")
    expect has_said(app, "2027-06-12.txt doesn't match")
  })
}

test "a briefing that's out of date is reported even if the worksheet can't be saved"
    with scenarios {
  with_summer_day(() => {
    app = launch()
    press(app, "s", "briefing saved")
    set_disk_fault(:full)
    app.type_text("{up}1200\rq")
    expect app.wait_for_exit(1s) == 1 and has_said(app, "2027-06-12.txt doesn't match")
  })
}

test "a saved briefing is out of date once there's no forecast" with scenarios {
  with_summer_day(() => press(launch(), "s{right}x", "saved briefing is out of date"))
}

test "a briefing that can't be saved isn't called saved" with scenarios {
  with_summer_day(() => {
    app = launch()
    set_disk_fault(:full)
    press(app, "s", "Briefing not saved: ")
    expect screen(app).contains("briefing not saved") and read_file(briefing_path) is none
  })
}

const changed = "2027-06-12.json was changed by something else"

fn has_printed(app: HostProcess, sheet: Worksheet) -> Bool {
  app.terminal_output().replace("\r\n", "\n").contains(archive.sheet_file(sheet))
}

test "a file that's replaced while it's open is left alone, and the worksheet is printed"
    with scenarios {
  older = archive.sheet_file(sheet_of(summer_day().levels[..2], []))
  replacement = each(older, `{"ceiling": 9`)
  (keys, ground_air) = each(("", 12), ("s", 12), ("{right}13\r", 13))
  with_summer_day(() => {
    app = launch()
    press(app, "s", "briefing saved")
    write_file(sheet_path, replacement)
    if not keys.is_empty() { press(app, keys, changed) }
    app.type_text("q")
    expect app.wait_for_exit(1s) == 1 and read_file(sheet_path) == replacement
    expect has_printed(app, summer_day(ground_air: units.Celsius(ground_air)))
  })
}

test "s saves the briefing of what's on the screen, even if the worksheet's file was replaced"
    with scenarios {
  with_summer_day(() => {
    app = launch()
    write_file(sheet_path, archive.sheet_file(summer_day(ceiling: 900)))
    press(app, "s", changed)
    expect read_file(briefing_path) is some(text) and text.contains("usable to 1800 m")
  })
}

test "saves resume once the other file is moved away" with scenarios {
  other = archive.sheet_file(summer_day(ceiling: 900))
  with_summer_day(() => {
    app = launch()
    write_file(sheet_path, other)
    press(app, "{right}13\r", changed)
    expect read_file(sheet_path) == other

    remove_file(sheet_path)
    quit(app)
    expect read_file(sheet_path) == archive.sheet_file(summer_day(ground_air: 13))
  })
}

test "a copy of the same worksheet is no obstacle, however it's laid out" with scenarios {
  same = each(archive.sheet_file(summer_day()), json.encode(summer_day()))
  with_summer_day(() => {
    app = launch()
    write_file(sheet_path, same)
    app.type_text("{right}13\r")
    wait(500ms)
    expect read_file(sheet_path) == archive.sheet_file(summer_day(ground_air: 13))
    expect not has_said(app, "Not saved")
  })
}

test "a worksheet that has gone is written again, and a briefing that has is reported"
    with scenarios {
  with_summer_day(() => {
    app = launch()
    press(app, "s", "briefing saved")
    for path in [sheet_path, briefing_path] { remove_file(path) }
    quit(app)
    expect read_file(sheet_path) == archive.sheet_file(summer_day())
    expect has_said(app, "2027-06-12.txt doesn't match")
  })
}

// What something else does to a file.
type Meddling = remove | copy_in_place | write_other | write_junk

// Returns what the file now holds that the program mustn't take for its own.
fn meddle(path: Str, meddling: Meddling, take foreign: Text?) -> Text? {
  if meddling is :remove {
    if read_file(path) is not none { remove_file(path) }
    return none
  }

  if meddling is :copy_in_place {
    write_file(path, try read_file(path))
    return foreign
  }

  text: Text = if meddling is :write_junk {
    "\{"
  } else {
    archive.sheet_file(summer_day(ceiling: 5000))
  }

  write_file(path, text)
  text
}

type Syncs = Int where 0 <= it <= 4

// One thing that happens while the program is open.
type Turn =
  | lower_ceiling
  | undo
  | press_s
  | meddle_with_sheet(Meddling)
  | meddle_with_briefing(Meddling)
  | fill_disk
  | fail_syncs(Syncs)
  | repair_disk

type Turns = List<Turn> where it.size <= 12

// What the turns so far have done to a summer day, worked out without asking the program.
type Story {
  ceiling: Int = 1800,
  // What something else has left in the worksheet's file.
  foreign: Text? = none,
  is_disk_broken: Bool = false,
  has_had_briefing: Bool = false,
}

fn Story.sheet(self) -> Worksheet { summer_day(ceiling: units.Metres(@ceiling)) }
fn Story.briefing(self) -> Text { briefing.write(summer_date(), @sheet(), :metric) }

// Plays the turn, and waits for any save that it leads to.
fn Story.play(edit self, app: HostProcess, turn: Turn) {
  match turn {
    :lower_ceiling => {
      @ceiling -= 100
      app.type_text("{up}{@ceiling}\r")
    }
    :undo => {
      @ceiling = min(@ceiling + 100, 1800)
      app.type_text("z")
    }
    :press_s => app.type_text("s")
    :meddle_with_sheet(how) => if not @is_disk_broken {
      @foreign = meddle(sheet_path, how, @foreign)
    }
    :meddle_with_briefing(how) => if not @is_disk_broken { _ = meddle(briefing_path, how, none) }
    :fill_disk => set_disk_fault(:full, optional: true)
    :fail_syncs(after) => set_disk_fault(:error_after(after), optional: true)
    :repair_disk => set_disk_fault(:ok)
  }

  if turn is :fill_disk | :fail_syncs(_) { @is_disk_broken = true }
  if turn is :repair_disk { @is_disk_broken = false }
  wait(250ms)
  if turn is :press_s and read_file(briefing_path) is not none { @has_had_briefing = true }
}

test "whatever the disk does, a briefing that's left is right or is reported" (
  turns: Turns,
  is_interrupted: Bool,
) with scenarios {
  with_summer_day(() => {
    app = launch()
    var story = Story {}
    for turn in turns {
      if turn is not :meddle_with_sheet(_) | :meddle_with_briefing(_) { story.play(app, turn) }
    }

    app.type_text(if is_interrupted { ctrl_c } else { "q" })
    expect app.wait_for_exit(1s) is not none
    if read_file(briefing_path) is some(text) and text != story.briefing() {
      expect has_said(app, "2027-06-12.txt doesn't match")
    }
  })
}

test "whatever else touches the files, nothing of its is overwritten, and nothing of mine is lost" (
  turns: Turns,
) with scenarios {
  with_summer_day(() => {
    app = launch()
    var story = Story {}
    for turn in turns {
      shown = story.ceiling
      story.play(app, turn)
      if story.foreign is not none { expect read_file(sheet_path) == story.foreign }
      if story.ceiling != shown or turn is :press_s {
        expect screen(app).contains(changed) == (story.foreign is not none)
        if story.foreign is none and not story.is_disk_broken {
          expect read_file(sheet_path) == archive.sheet_file(story.sheet())
        }
      }
    }

    set_disk_fault(:ok)
    app.type_text("q")
    expect app.wait_for_exit(1s) == if story.foreign is none { 0 } else { 1 }
    expect read_file(sheet_path) == (story.foreign else archive.sheet_file(story.sheet()))
    expect has_printed(app, story.sheet()) == (story.foreign is not none)
    if story.has_had_briefing and read_file(briefing_path) != story.briefing() {
      expect has_said(app, "2027-06-12.txt doesn't match")
    }
  })
}

test "a worksheet or settings file that appears after the start is left alone" with scenarios {
  (path, keys) = each(("days/2027-06-13.json", "150\r"), ("days/settings.json", "u"))
  meddling = each(Meddling.write_other, Meddling.write_junk)
  with_summer_day(() => {
    app = launch("days --date 2027-06-13")
    foreign = meddle(path, meddling, none)
    press(app, keys, "{path.trim_prefix("days/")} was changed by something else")
    app.type_text("q")
    expect app.wait_for_exit(1s) == 1 and read_file(path) == foreign
  })
}

type Race = noticed | overwritten | replaced_after_the_save

// README.md gives this limit. A save checks the file once the new one is written and synced, and
// takes five more quick operations to rename that into its place.
test "a file that's replaced during a save is left alone, but for one instant" with scenarios {
  with_summer_day(() => {
    var outcomes = List<Race>()
    for operation in 1..100 {
      write_file(sheet_path, archive.sheet_file(summer_day()))
      app = launch()
      (exit_code, replaced) = sim.pause_at_file_operation(
        operation,
        1m,
        () => {
          app.type_text("175\rq")
          app.wait_for_exit(1m)
        },
        _ => write_file(sheet_path, "junk"),
      )

      if replaced is none { break }
      outcomes.push(match (exit_code, read_file(sheet_path) == "junk") {
        (some(1), true) => :noticed
        (some(0), false) => :overwritten
        (some(0), true) => :replaced_after_the_save
        else => panic("it neither saved nor refused")
      })
    }

    expect outcomes.count(outcome => outcome is :overwritten) <= 5
    outcomes.dedup()
    expect outcomes == [:noticed, :overwritten, :replaced_after_the_save]
  })
}

test "a folder in the worksheet's place is left alone" with scenarios {
  with_summer_day(() => {
    app = launch()
    remove_file(sheet_path)
    write_file("{sheet_path}/inner", "kept")
    press(app, "175\r", changed)
    expect read_file("{sheet_path}/inner") == "kept"
  })
}

test "a worksheet that can't be saved doesn't keep the units from carrying over" with scenarios {
  with_summer_day(() => {
    app = launch()
    write_file(sheet_path, "junk")
    app.type_text("uq")
    expect app.wait_for_exit(1s) == 1
    expect screen(launch("days --date 2027-06-13")).contains("Readings, in ft ")
  })
}

test "a day with nothing entered leaves no file" with scenarios {
  with_summer_day(() => {
    app = launch("days --date 2027-06-13")
    press(app, "s", "Briefing not saved")
    quit(app)
    expect read_file("days/2027-06-13.json") is none and read_file("days/settings.json") is none
  })
}

test "a briefing that's changed is out of date by the next edit, until s replaces it"
    with scenarios {
  with_summer_day(() => {
    app = launch()
    press(app, "s", "briefing saved")
    write_file(briefing_path, "junk")
    press(app, "{up}1200\r", "usable to 1200 m")
    wait(250ms)
    press(app, "z", "usable to 1800 m")
    expect screen(app).contains("saved briefing is out of date")
    press(app, "s", "briefing saved")
    expect read_file(briefing_path) is some(text) and text.contains("usable to 1800 m")
  })
}

test "a second copy is refused while the first has the folder" with scenarios {
  with_summer_day(() => {
    first = launch()
    second = run_command(arguments)
    expect second.exit_code == 1 and second.stderr == "thermal: another copy is using that folder\n"
    press(first, "175\r", "Ground     175")
    quit(first)
    expect screen(launch()).contains("Ground     175")
  })
}

test "a damaged worksheet is reported, and left alone" with scenarios {
  damaged = each(
    "shopping list",
    "",
    `{"levels":[{"height":500},{"height":100}]}`,
    `{"levels":[{"height":100,"temperature":900}]}`,
    `{"levels":[],"pressure":1013}`,
  )

  with_summer_day(() => {
    write_file(sheet_path, damaged)
    result = run_command(arguments)
    expect result.exit_code == 1 and result.stderr.contains(`"2027-06-12.json" is damaged`)
    expect read_file(sheet_path) == damaged
  })
}

test "a file that can't be read isn't taken for a blank one" with scenarios {
  path = each(sheet_path, briefing_path, "days/settings.json")
  with_summer_day(() => {
    if path != sheet_path { write_file(path, `{"units":"metric"}`) }
    before = read_file(path)
    main_host().edit_disk(disk => disk.denied = [path])
    result = run_command(arguments)
    expect result.exit_code == 1 and result.stderr.contains("can't read")

    main_host().edit_disk(disk => disk.denied = [])
    expect read_file(path) == before
  })
}

test "damaged settings are reported, and left alone" with scenarios {
  with_summer_day(() => {
    write_file("days/settings.json", `{"units":"furlongs"}`)
    result = run_command(arguments)
    expect result.exit_code == 1 and result.stderr.contains("is damaged")
    expect read_file("days/settings.json") == `{"units":"furlongs"}`
  })
}

test "a missing terminal or an impossible date is reported" with scenarios {
  with_summer_day(() => {
    result = run_command(arguments)
    expect result.exit_code == 1 and result.stderr.contains("can't use the terminal")
    expect run_command("days --date 2027-02-30").exit_code == 2
  })
}
