// The worksheet and the units are saved as they change, whatever the disk does.
import server/scenarios {
  becomes_true, main_host, power_loss, read_file, set_disk_fault, start_command, wait,
}
import ./keystrokes { backspace, left }
import ./samples { summer_day }
import ./scenes {
  arguments, has_said, launch, press, quit, saved_ground, screen, sheet_path, with_summer_day,
}
import ./units { Metres }

test "switching units leaves the readings' file alone, and carries over to the next day"
    with scenarios {
  with_summer_day(() => {
    app = launch()
    press(app, "uu\r\r\r\r\r\r", "Air °F")
    quit(app)
    expect read_file(sheet_path) == sheet_file(summer_day())

    next_day = screen(launch("days --date 2027-06-13"))
    expect next_day.contains("Air °F") and next_day.contains("No forecast yet")
  })
}

test "a day with nothing entered leaves no file" with scenarios {
  with_summer_day(() => {
    app = launch("days --date 2027-06-13")
    press(app, "s", "Briefing not saved")
    quit(app)
    expect read_file("days/2027-06-13.json") is none and read_file("days/settings.json") is none
  })
}

test "an edit survives a power cut a moment later" with scenarios {
  with_summer_day(() => {
    press(launch(), "175\r", "Ground     175")
    wait(500ms)
    power_loss()
    expect saved_ground() == 175
  })
}

test "an edit is saved within 200 ms, though the typing goes on" with scenarios {
  with_summer_day(() => {
    app = launch()
    app.type_text("175\r")
    for _ in 0..7 {
      wait(30ms)
      app.type_text("1{backspace}")
    }

    expect saved_ground() == 175
  })
}

test "whatever fails during a save, the worksheet is the old one or the new one" with scenarios {
  with_summer_day(() => {
    simulate(() => {
      app = start_command(arguments, has_terminal: true)
      app.type_text("175\r")
      wait(1s)
      app.signal(:kill)
    })

    expect saved_ground() is some(150 | 175)
  })
}

test "whatever fails, a clean exit means that the file has what was on the form" with scenarios {
  (keys, ground) = each(("q", 175), ("zq", 150))
  with_summer_day(() => {
    exit_code = simulate(() => {
      app = start_command(arguments, has_terminal: true)
      app.type_text("175\r")
      wait(300ms)  // That's time for one autosave, and not for a second try.
      app.type_text(keys)
      app.wait_for_exit(1m)
    })

    power_loss()
    if exit_code == 0 { expect saved_ground() == Metres(ground) }
  })
}

test "a save that fails is shown, and is tried again" with scenarios {
  with_summer_day(() => {
    app = launch()
    set_disk_fault(:full)
    press(app, "175\r" + each("", "b"), "Not saved")
    expect saved_ground() == 150

    set_disk_fault(:ok)
    expect becomes_true(1s, () => saved_ground() == 175 and not screen(app).contains("Not saved"))
  })
}

test "a save that fails isn't hidden by the news that the briefing was saved" with scenarios {
  with_summer_day(() => {
    app = launch()
    main_host().edit_disk(disk => disk.denied = [sheet_path])
    press(app, "175\r", "Not saved")
    press(app, "s", "Saved the briefing")
    wait(1s)
    expect screen(app).contains("Not saved")
  })
}

test "a save that fails isn't hidden by any two keys" with scenarios {
  keys = ["s", "b", "z", "x", "u", "\r", "\t", left, "-", "999"]
  typed = each(keys) + each(keys)
  with_summer_day(() => {
    app = launch()
    set_disk_fault(:full)
    press(app, "175\r", "Not saved")
    app.type_text(typed)
    wait(1s)
    expect screen(app).contains("Not saved")
  })
}

// A save syncs the new file, renames it and syncs the folder. So it can fail with the file
// replaced.
test "an edit that's undone after a failed save doesn't come back" with scenarios {
  with_summer_day(() => {
    app = launch()
    set_disk_fault(:error_after(each(0, 1)))
    press(app, "175\r", "Not saved")
    press(app, "z", "Ground     150")
    set_disk_fault(:ok)
    quit(app)
    expect saved_ground() == 150
  })
}

test "units that are switched back after a failed save stay switched back" with scenarios {
  with_summer_day(() => {
    app = launch()
    set_disk_fault(:error_after(1))
    press(app, "u", "Not saved")
    press(app, "uu", "Readings, in m ")
    set_disk_fault(:ok)
    quit(app)
    expect screen(launch()).contains("Readings, in m ")
  })
}

test "a worksheet that can't be saved is printed at the end" with scenarios {
  with_summer_day(() => {
    app = launch()
    set_disk_fault(:full)
    app.type_text("175\rq")
    expect app.wait_for_exit(1s) == 1
    expect app.terminal_output().contains(`"height": 175.0000`)
  })
}

test "units that can't be saved are reported at the end" with scenarios {
  with_summer_day(() => {
    app = launch()
    set_disk_fault(:full)
    app.type_text("uq")
    expect app.wait_for_exit(1s) == 1
    expect has_said(app, "can't save the units")
  })
}
