// One day's files, in the folder where the club keeps them.
import io
import json { Json }
import time
import ./briefing_file { BriefingFile }
import ./kept_file { Changed, KeptFile }
import ./units { Units }
import ./worksheet { Worksheet }

// The display units have a file of their own. So they carry over to the next morning, and switching
// them doesn't touch the readings' file.
data Settings { units: Units }
Settings is Json { is_saved = true }

pub type Archive {
  pub readonly date: time.Date,
  pub readonly sheet: KeptFile<Worksheet>,
  settings: KeptFile<Settings>,
  pub briefing: BriefingFile,
  // Why the latest autosave failed, if it did.
  pub readonly autosave_failure: Text? = none,
}

pub fn Archive.open(folder: Path, date: time.Date) -> Archive {
  claim never uses files except [files.read]
  claim if succeeds {
    kept_file.open never failed _ and briefing_file.open never failed _
  }

  sheet = kept_file.open(folder, "{date}.json", Worksheet.new())
  settings = kept_file.open(folder, "settings.json", Settings { units: :metric })
  Archive { date, sheet, settings, briefing: briefing_file.open(folder, date) }
}

pub fn Archive.units(self) -> Units { @settings.value.units }

pub fn Archive.holds(self, sheet: Worksheet, units: Units) -> Bool {
  @sheet.holds(sheet) and @settings.holds(Settings { units })
}

// Makes sure that the worksheet is in its file, and writes the units if they've changed.
pub fn Archive.save(edit self, sheet: Worksheet, units: Units) {
  claim if succeeds { @holds(sheet, units) }

  @sheet.save(sheet, sheet_file(sheet)) catch failure {
    // The worksheet's failure is the one to report, but it needn't hold up the units.
    @save_units(units) catch _also {}
    fail failure
  }

  @save_units(units)
}

fn Archive.save_units(edit self, units: Units) {
  settings = Settings { units }
  if not @settings.holds(settings) { @settings.save(settings, json.encode(settings) + "\n") }
}

// The forecaster can carry on after a failure, so this keeps it to be shown.
pub fn Archive.autosave(edit self, sheet: Worksheet, units: Units) {
  @autosave_failure = none
  @save(sheet, units) catch e {
    @autosave_failure = match e {
      Changed(changed) => "{changed}"
      io.Error(error) => "{error.reason}"
    }
  }
}

pub fn sheet_file(sheet: Worksheet) -> Text {
  claim json.try_decode<Worksheet>(result) == sheet

  // That goes for the stricter reader too, which is the one that a `KeptFile` uses.
  claim json.decode_saved<Worksheet>(result) returns read_back and read_back == sheet
  claim json.means_as_saved(result.bytes, sheet)

  json.pretty(json.encode(sheet)) + "\n"
}
