// Saving the briefing, and knowing whether the saved one still matches the worksheet.
import server/scenarios { main_host, read_file, set_disk_fault, wait, write_file }
import ./archive
import ./keystrokes { right, up }
import ./samples { summer_date, summer_day }
import ./scenes {
  briefing_path, has_said, launch, press, quit, screen, sheet_path, with_summer_day,
}

test "the briefing is saved in the units on the screen" with scenarios {
  with_summer_day(() => {
    press(launch(), "us", "briefing saved")
    expect read_file(briefing_path) is some(text) and text.contains("usable to 5905 ft")
  })
}

test "s saves the briefing, and it stays current in other units and after a restart"
    with scenarios {
  with_summer_day(() => {
    app = launch()
    expect screen(app).contains("briefing not saved")
    press(app, "s", "Saved the briefing as 2027-06-12.txt.")
    expect read_file(briefing_path) is some(text) and text.contains("usable to 1800 m")

    press(app, "u", "usable to 5905 ft")
    quit(app)
    expect not has_said(app, "doesn't match")
    expect screen(launch()).contains("briefing saved")
  })
}

test "s saves the briefing of what's on the screen, even if the worksheet's file was replaced"
    with scenarios {
  with_summer_day(() => {
    app = launch()
    write_file(sheet_path, archive.sheet_file(summer_day(ceiling: 900)))
    press(app, "s", "2027-06-12.json was changed by something else")
    expect read_file(briefing_path) is some(text) and text.contains("usable to 1800 m")
  })
}

test "an edit makes the saved briefing out of date, which is said at the end too" with scenarios {
  with_summer_day(() => {
    app = launch()
    press(app, "s{up}1200\r", "saved briefing is out of date")
    quit(app)
    expect has_said(app, "2027-06-12.txt doesn't match")

    press(launch(), "s", "briefing saved")
    expect read_file(briefing_path) is some(text) and text.contains("usable to 1200 m")
  })
}

test "a saved briefing is out of date once there's no forecast" with scenarios {
  with_summer_day(() => press(launch(), "s{right}x", "saved briefing is out of date"))
}

test "a briefing that's changed is out of date by the next edit, until s replaces it"
    with scenarios {
  with_summer_day(() => {
    app = launch()
    press(app, "s", "briefing saved")
    write_file(briefing_path, "junk")
    press(app, "{up}1200\r", "usable to 1200 m")
    wait(250ms)
    press(app, "z", "usable to 1800 m")
    expect screen(app).contains("saved briefing is out of date")
    press(app, "s", "briefing saved")
    expect read_file(briefing_path) is some(text) and text.contains("usable to 1800 m")
  })
}

test "a briefing that can't be saved isn't called saved" with scenarios {
  with_summer_day(() => {
    app = launch()
    set_disk_fault(:full)
    press(app, "s", "Briefing not saved: ")
    expect screen(app).contains("briefing not saved") and read_file(briefing_path) is none
  })
}

test "a briefing isn't called saved when a failed save may have replaced it" with scenarios {
  with_summer_day(() => {
    app = launch()
    press(app, "s", "briefing saved")
    set_disk_fault(:error_after(1))
    press(app, "{up}2500\rs", "Briefing not saved: ")
    set_disk_fault(:ok)
    press(app, "z", "usable to 1800 m")
    expect read_file(briefing_path) is some(text) and text.contains("usable to 1900 m")
    expect not screen(app).contains("briefing saved")
    press(app, "s", "briefing saved")
  })
}

test "a briefing that a failed save left behind is reported once it's out of date" with scenarios {
  with_summer_day(() => {
    app = launch()
    set_disk_fault(:error_after(1))
    press(app, "s", "Briefing not saved: ")
    set_disk_fault(:ok)
    press(app, "{up}1200\r", "usable to 1200 m")
    quit(app)
    expect read_file(briefing_path) is some(text) and text.contains("usable to 1800 m")
    expect has_said(app, "2027-06-12.txt doesn't match")
  })
}

test "a briefing that's out of date is reported even if the worksheet can't be saved"
    with scenarios {
  with_summer_day(() => {
    app = launch()
    press(app, "s", "briefing saved")
    set_disk_fault(:full)
    app.type_text("{up}1200\rq")
    expect app.wait_for_exit(1s) == 1 and has_said(app, "2027-06-12.txt doesn't match")
  })
}

test "a saved briefing that can no longer be read is out of date" with scenarios {
  with_summer_day(() => {
    app = launch()
    press(app, "s", "briefing saved")
    main_host().edit_disk(disk => disk.denied = [briefing_path])
    press(app, "u", "saved briefing is out of date")
    quit(app)
    expect has_said(app, "2027-06-12.txt doesn't match")
  })
}

test "a file that appears and can't be read isn't taken for a saved briefing" with scenarios {
  with_summer_day(() => {
    app = launch()
    write_file(briefing_path, "junk")
    main_host().edit_disk(disk => disk.denied = [briefing_path])
    quit(app)
    expect not has_said(app, "doesn't match")
  })
}

test "a briefing that appears is current, unless the day's first save had failed" with scenarios {
  has_failed = each(false, true)
  with_summer_day(() => {
    app = launch()
    if has_failed {
      set_disk_fault(:full)
      press(app, "s", "Briefing not saved: ")
      set_disk_fault(:ok)
    }

    write_file(briefing_path, briefing.write(summer_date(), summer_day(), :metric))
    press(app, "u", if has_failed { "saved briefing is out of date" } else { "briefing saved" })
  })
}

test "a briefing stays current if saving the same text again fails" with scenarios {
  with_summer_day(() => {
    app = launch()
    press(app, "s", "briefing saved")
    set_disk_fault(:full)
    press(app, "s", "Briefing not saved: ")
    expect screen(app).contains("briefing saved")
  })
}
