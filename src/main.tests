// The real main is started and stopped on a simulated machine.
import json
import server/scenarios {
  HostProcess, main_host, move_clock, read_file, run_command, wait, write_file,
}
import ./briefing
import ./keystrokes { backspace, ctrl_c, ctrl_z, left, right, up }
import ./samples { summer_date, summer_day }
import ./scenes {
  arguments, briefing_path, has_left_screen, has_said, launch, press, quit, saved_ground, screen,
  sheet_path, with_summer_day,
}
import ./worksheet { Worksheet }

test "README's example goes from a blank form to a saved briefing" with scenarios {
  readings = "150 12 10 240 5 500 14 8 250 15 1000 11 6 260 20 2000 4 1 270 30 3000 2 -12 280 45 "
  scenarios.run(main, autostart: false, () => {
    app = launch("club --date 2027-06-12")
    app.type_text(readings.replace(" ", "\r"))
    app.type_text("\t14\r\r\r21\r\r\r24\r\r\r\r16\r")
    press(app, "\t1800\rs", "Saved the briefing as 2027-06-12.txt.")
    press(app, "b", "THERMAL BRIEFING FOR 2027-06-12")
    quit(app)
    expect read_file("club/2027-06-12.json") == archive.sheet_file(summer_day())
    expect read_file("club/2027-06-12.txt") == briefing.write(summer_date(), summer_day(), :metric)
  })
}

test "today's worksheet is there again after a restart" with scenarios {
  scenarios.run(main, autostart: false, settings: ["TZ=UTC"], () => {
    first = launch("")
    press(first, "150\r12\r", "Enter the dew point")
    quit(first)
    expect read_file("worksheets/{time.date(Clock.now())}.json") is not none
    expect screen(launch("")).contains("Ground     150   12.0")
  })
}

test "today is the local date" with scenarios {
  // The simulated clock starts at 09:00 UTC on 1 March.
  scenarios.run(main, autostart: false, settings: ["TZ=HST10"], () => {
    expect screen(launch("")).contains("for 2027-02-28")
  })
}

test "the date doesn't change at midnight" with scenarios {
  scenarios.run(main, autostart: false, settings: ["TZ=UTC"], () => {
    move_clock(15h - 3s)  // That's from 09:00 on 1 March.
    app = launch("")
    wait(5s)
    press(app, "150\r", "Ground     150")
    expect screen(app).contains("for 2027-03-01")
    quit(app)
    main_host().edit_disk(disk => {
      expect disk.files.keys().filter(path => path.contains("worksheets/"))
        == ["worksheets/2027-03-01.json"]
    })

    next_day = screen(launch(""))
    expect next_day.contains("for 2027-03-02")
      and next_day.contains("Enter the height of the ground")
  })
}

test "a worksheet from before there was a wind limit opens with a blank one" with scenarios {
  with_summer_day(() => {
    write_file(sheet_path, `{"ceiling":1800.0000,"levels":[{"height":150.0000}]}`)
    expect screen(launch()).contains("Ceiling   1800           Wind limit     50")
  })
}

test "a wind limit that's typed in knots is saved exactly, for that day alone" with scenarios {
  with_summer_day(() => {
    app = launch()
    press(app, "u{up}{right}13\r", "Wind limit     13")
    press(app, "uu", "Wind limit     24")
    quit(app)
    expect json.decode<Worksheet>(read_file(sheet_path) else "").wind_limit == 24.076

    again = launch()
    expect screen(again).contains("Wind limit     24")
    quit(again)
    expect screen(launch("days --date 2027-06-13")).contains("Wind limit     50")
  })
}

test "a half-typed number is never saved" with scenarios {
  with_summer_day(() => {
    app = launch()
    press(app, "175\r{left}18", "Ground      18")
    wait(500ms)
    expect saved_ground() == 175

    app.type_text(ctrl_c)
    expect app.wait_for_exit(1s) == 130 and saved_ground() == 175
  })
}

test "a number that Ctrl-C drops is reported" with scenarios {
  (keys, is_dropped) = each(("{up}1200", true), ("{up}1200\r", false))
  with_summer_day(() => {
    app = launch()
    press(app, keys, "usable to 1200 m")
    app.type_text(ctrl_c)
    expect app.wait_for_exit(1s) == 130 and has_said(app, "wasn't stored") == is_dropped
  })
}

table Keystroke | sent: Str {
  one           | "1"
  nine          | "9"
  enter         | "\r"
  up            | up
  right         | right
  backspace     | backspace
}

type Keystrokes = List<Keystroke> where it.size <= 8
type Stop = ctrl_c | end_of_input | terminate | hang_up

// The rows of the ceiling and the readings, without the chart beside them.
fn readings_on(app: HostProcess) -> List<Text> {
  screen(app).lines()[5..12].map(line => "{line.split_text("│").get(1) else ""}")
}

test "however it's stopped, the readings come back as they were shown, or it says that they won't" (
  keys: Keystrokes,
  stop: Stop,
) with scenarios {
  with_summer_day(() => {
    app = launch()
    for key in keys { app.type_text(key.sent) }
    wait(50ms)
    shown = readings_on(app)
    match stop {
      :ctrl_c => app.type_text(ctrl_c)
      :end_of_input => app.close_input()
      :terminate => app.signal(:term)
      :hang_up => app.signal(:hup)
    }

    expect app.wait_for_exit(1s) is not none
    expect has_said(app, "wasn't stored") or readings_on(launch()) == shown
  })
}

// The kill comes before an autosave is due, and stands for a program that's never resumed.
test "any key that takes the screen away leaves every stored edit in the file" (keys: Keystrokes)
    with scenarios {
  leaving = each(ctrl_z, ctrl_c)
  with_summer_day(() => {
    app = launch()
    app.type_text("175\r")
    for key in keys { app.type_text(key.sent) }
    app.type_text(backspace.repeat(keys.size))  // This clears any number that's half typed.
    wait(20ms)
    shown = readings_on(app)
    app.type_text(leaving)
    wait(100ms)
    app.signal(:kill)
    expect readings_on(launch()) == shown
  })
}

test "the last edit is saved when the input ends" with scenarios {
  with_summer_day(() => {
    app = launch()
    press(app, "175\r", "Ground     175")
    app.close_input()
    expect app.wait_for_exit(1s) == 130 and saved_ground() == 175
  })
}

test "the last edit is saved at Ctrl-C, which isn't a success" with scenarios {
  with_summer_day(() => {
    app = launch()
    app.type_text("175\r{ctrl_c}")
    expect app.wait_for_exit(1s) == 130 and saved_ground() == 175
  })
}

test "the last edit is saved at a signal" with scenarios {
  with_summer_day(() => {
    app = launch()
    press(app, "175\r", "Ground     175")
    app.signal(each(:term, :hup))
    expect app.wait_for_exit(1s) != 0 and saved_ground() == 175 and has_left_screen(app)
  })
}

test "a second copy is refused while the first has the folder" with scenarios {
  with_summer_day(() => {
    first = launch()
    second = run_command(arguments)
    expect second.exit_code == 1 and second.stderr == "thermal: another copy is using that folder\n"
    press(first, "175\r", "Ground     175")
    quit(first)
    expect screen(launch()).contains("Ground     175")
  })
}

test "a damaged worksheet is reported, and left alone" with scenarios {
  damaged = each(
    "shopping list",
    "",
    `{"levels":[{"height":500},{"height":100}]}`,
    `{"levels":[{"height":100,"temperature":900}]}`,
    `{"levels":[],"pressure":1013}`,
  )

  with_summer_day(() => {
    write_file(sheet_path, damaged)
    result = run_command(arguments)
    expect result.exit_code == 1 and result.stderr.contains(`"2027-06-12.json" is damaged`)
    expect read_file(sheet_path) == damaged
  })
}

test "a file that can't be read isn't taken for a blank one" with scenarios {
  path = each(sheet_path, briefing_path, "days/settings.json")
  with_summer_day(() => {
    if path != sheet_path { write_file(path, `{"units":"metric"}`) }
    before = read_file(path)
    main_host().edit_disk(disk => disk.denied = [path])
    result = run_command(arguments)
    expect result.exit_code == 1 and result.stderr.contains("can't read")

    main_host().edit_disk(disk => disk.denied = [])
    expect read_file(path) == before
  })
}

test "damaged settings are reported, and left alone" with scenarios {
  with_summer_day(() => {
    write_file("days/settings.json", `{"units":"furlongs"}`)
    result = run_command(arguments)
    expect result.exit_code == 1 and result.stderr.contains("is damaged")
    expect read_file("days/settings.json") == `{"units":"furlongs"}`
  })
}

test "a missing terminal or an impossible date is reported" with scenarios {
  with_summer_day(() => {
    result = run_command(arguments)
    expect result.exit_code == 1 and result.stderr.contains("can't use the terminal")
    expect run_command("days --date 2027-02-30").exit_code == 2
  })
}
