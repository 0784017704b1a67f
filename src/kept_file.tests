// Something else touches the files while the program is open.
import json
import sim
import server/scenarios {
  HostProcess, becomes_true, main_host, read_file, remove_file, set_disk_fault, wait, write_file,
}
import ./archive
import ./briefing
import ./keystrokes { ctrl_c, right, up }
import ./samples { sheet_of, summer_date, summer_day }
import ./scenes {
  briefing_path, has_printed, has_said, launch, press, quit, screen, sheet_path, with_summer_day,
}
import ./units
import ./worksheet { Level, Worksheet }

const changed = "2027-06-12.json was changed by something else"

test "a file that's replaced while it's open is left alone, and the worksheet is printed"
    with scenarios {
  older = archive.sheet_file(sheet_of(summer_day().levels[..2], []))
  replacement = each(older, `{"ceiling": 9`)
  (keys, ground_air) = each(("", 12), ("s", 12), ("{right}13\r", 13))
  with_summer_day(() => {
    app = launch()
    press(app, "s", "briefing saved")
    write_file(sheet_path, replacement)
    if not keys.is_empty() { press(app, keys, changed) }
    app.type_text("q")
    expect app.wait_for_exit(1s) == 1 and read_file(sheet_path) == replacement
    expect has_printed(app, summer_day(ground_air: units.Celsius(ground_air)))
  })
}

test "saves resume once the other file is moved away" with scenarios {
  other = archive.sheet_file(summer_day(ceiling: 900))
  with_summer_day(() => {
    app = launch()
    write_file(sheet_path, other)
    press(app, "{right}13\r", changed)
    expect read_file(sheet_path) == other

    remove_file(sheet_path)
    if each(true, false) {
      expect becomes_true(1s, () => not screen(app).contains("Not saved"))
    }

    quit(app)
    expect read_file(sheet_path) == archive.sheet_file(summer_day(ground_air: 13))
  })
}

test "a copy of the same worksheet is no obstacle, however it's laid out" with scenarios {
  same = each(archive.sheet_file(summer_day()), json.encode(summer_day()))
  with_summer_day(() => {
    app = launch()
    write_file(sheet_path, same)
    app.type_text("{right}13\r")
    wait(500ms)
    expect read_file(sheet_path) == archive.sheet_file(summer_day(ground_air: 13))
    expect not has_said(app, "Not saved")
  })
}

test "a worksheet that has gone is written again, and a briefing that has is reported"
    with scenarios {
  with_summer_day(() => {
    app = launch()
    press(app, "s", "briefing saved")
    for path in [sheet_path, briefing_path] { remove_file(path) }
    quit(app)
    expect read_file(sheet_path) == archive.sheet_file(summer_day())
    expect has_said(app, "2027-06-12.txt doesn't match")
  })
}

test "a folder that's removed isn't made again, and the worksheet is printed" with scenarios {
  with_summer_day(() => {
    app = launch()
    main_host().edit_disk(disk => {
      disk.files.retain((path, _) => not path.contains("days"))
      disk.folders.retain((path, _) => not path.contains("days"))
    })

    press(app, "140\r", "Not saved: no such file or folder")
    app.type_text("q")
    var sheet = summer_day()
    _ = sheet.replace_level(0, Level { ..sheet.levels[0], height: 140 })
    expect app.wait_for_exit(1s) == 1 and has_printed(app, sheet)
    main_host().edit_disk(disk => {
      expect not disk.folders.any((path, _) => path.contains("days"))
    })

    expect read_file(sheet_path) is none
  })
}

test "a folder in the worksheet's place is left alone" with scenarios {
  with_summer_day(() => {
    app = launch()
    remove_file(sheet_path)
    write_file("{sheet_path}/inner", "kept")
    press(app, "175\r", changed)
    expect read_file("{sheet_path}/inner") == "kept"
  })
}

test "a worksheet that can't be saved doesn't keep the units from carrying over" with scenarios {
  with_summer_day(() => {
    app = launch()
    write_file(sheet_path, "junk")
    app.type_text("uq")
    expect app.wait_for_exit(1s) == 1
    expect screen(launch("days --date 2027-06-13")).contains("Readings, in ft ")
  })
}

type Race = noticed | overwritten | replaced_after_the_save

// README.md gives this limit. A save checks the file once the new one is written and synced, and
// takes five more quick operations to rename that into its place.
test "a file that's replaced during a save is left alone, but for one instant" with scenarios {
  with_summer_day(() => {
    var outcomes = List<Race>()
    for operation in 1..100 {
      write_file(sheet_path, archive.sheet_file(summer_day()))
      app = launch()
      (exit_code, replaced) = sim.pause_at_file_operation(
        operation,
        1m,
        () => {
          app.type_text("175\rq")
          app.wait_for_exit(1m)
        },
        _ => write_file(sheet_path, "junk"),
      )

      if replaced is none { break }
      outcomes.push(match (exit_code, read_file(sheet_path) == "junk") {
        (some(1), true) => :noticed
        (some(0), false) => :overwritten
        (some(0), true) => :replaced_after_the_save
        else => panic("it neither saved nor refused")
      })
    }

    expect outcomes.count(outcome => outcome is :overwritten) <= 5
    outcomes.dedup()
    expect outcomes == [:noticed, :overwritten, :replaced_after_the_save]
  })
}

// What something else does to a file.
type Meddling = remove | copy_in_place | write_other | write_junk

// Returns what the file now holds that the program mustn't take for its own.
fn meddle(path: Str, meddling: Meddling, take foreign: Text?) -> Text? {
  if meddling is :remove {
    if read_file(path) is not none { remove_file(path) }
    return none
  }

  if meddling is :copy_in_place {
    write_file(path, try read_file(path))
    return foreign
  }

  text: Text = if meddling is :write_junk {
    "\{"
  } else {
    archive.sheet_file(summer_day(ceiling: 5000))
  }

  write_file(path, text)
  text
}

test "a worksheet or settings file that appears after the start is left alone" with scenarios {
  (path, keys) = each(("days/2027-06-13.json", "150\r"), ("days/settings.json", "u"))
  meddling = each(Meddling.write_other, Meddling.write_junk)
  with_summer_day(() => {
    app = launch("days --date 2027-06-13")
    foreign = meddle(path, meddling, none)
    press(app, keys, "{path.trim_prefix("days/")} was changed by something else")
    app.type_text("q")
    expect app.wait_for_exit(1s) == 1 and read_file(path) == foreign
  })
}

type Syncs = Int where 0 <= it <= 4

// One thing that happens while the program is open.
type Turn =
  | lower_ceiling
  | undo
  | press_s
  | meddle_with_sheet(Meddling)
  | meddle_with_briefing(Meddling)
  | fill_disk
  | fail_syncs(Syncs)
  | repair_disk

type Turns = List<Turn> where it.size <= 12

// What the turns so far have done to a summer day, worked out without asking the program.
type Story {
  ceiling: Int = 1800,
  // What something else has left in the worksheet's file.
  foreign: Text? = none,
  is_disk_broken: Bool = false,
  has_had_briefing: Bool = false,
}

fn Story.sheet(self) -> Worksheet { summer_day(ceiling: units.Metres(@ceiling)) }
fn Story.briefing(self) -> Text { briefing.write(summer_date(), @sheet(), :metric) }

// Plays the turn, and waits for any save that it leads to.
fn Story.play(edit self, app: HostProcess, turn: Turn) {
  match turn {
    :lower_ceiling => {
      @ceiling -= 100
      app.type_text("{up}{@ceiling}\r")
    }
    :undo => {
      @ceiling = min(@ceiling + 100, 1800)
      app.type_text("z")
    }
    :press_s => app.type_text("s")
    :meddle_with_sheet(how) => if not @is_disk_broken {
      @foreign = meddle(sheet_path, how, @foreign)
    }
    :meddle_with_briefing(how) => if not @is_disk_broken { _ = meddle(briefing_path, how, none) }
    :fill_disk => set_disk_fault(:full, optional: true)
    :fail_syncs(after) => set_disk_fault(:error_after(after), optional: true)
    :repair_disk => set_disk_fault(:ok)
  }

  if turn is :fill_disk | :fail_syncs(_) { @is_disk_broken = true }
  if turn is :repair_disk { @is_disk_broken = false }
  wait(250ms)
  if turn is :press_s and read_file(briefing_path) is not none { @has_had_briefing = true }
}

test "whatever the disk does, a briefing that's left is right or is reported" (
  turns: Turns,
  is_interrupted: Bool,
) with scenarios {
  with_summer_day(() => {
    app = launch()
    var story = Story {}
    for turn in turns {
      if turn is not :meddle_with_sheet(_) | :meddle_with_briefing(_) { story.play(app, turn) }
    }

    app.type_text(if is_interrupted { ctrl_c } else { "q" })
    expect app.wait_for_exit(1s) is not none
    if read_file(briefing_path) is some(text) and text != story.briefing() {
      expect has_said(app, "2027-06-12.txt doesn't match")
    }
  })
}

test "whatever else touches the files, nothing of its is overwritten, and nothing of mine is lost" (
  turns: Turns,
) with scenarios {
  with_summer_day(() => {
    app = launch()
    var story = Story {}
    for turn in turns {
      shown = story.ceiling
      story.play(app, turn)
      if story.foreign is not none { expect read_file(sheet_path) == story.foreign }
      if story.ceiling != shown or turn is :press_s {
        expect screen(app).contains(changed) == (story.foreign is not none)
        if story.foreign is none and not story.is_disk_broken {
          expect read_file(sheet_path) == archive.sheet_file(story.sheet())
        }
      }
    }

    set_disk_fault(:ok)
    app.type_text("q")
    expect app.wait_for_exit(1s) == if story.foreign is none { 0 } else { 1 }
    expect read_file(sheet_path) == (story.foreign else archive.sheet_file(story.sheet()))
    expect has_printed(app, story.sheet()) == (story.foreign is not none)
    if story.has_had_briefing and read_file(briefing_path) != story.briefing() {
      expect has_said(app, "2027-06-12.txt doesn't match")
    }
  })
}
