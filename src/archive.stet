// One day's files, in the folder where the club keeps them.
import io
import json { Json }
import time
import ./units { Units }
import ./worksheet { Worksheet }

// The display units have a file of their own. So they carry over to the next morning, and switching
// them doesn't touch the readings' file.
data Settings { units: Units }
Settings is Json { is_saved = true }

pub type Archive {
  folder: Path,
  pub readonly date: time.Date,
  // What the files hold.
  pub readonly sheet: Worksheet,
  pub readonly units: Units,
  // Why the latest autosave failed, if it did.
  pub readonly autosave_failure: Text? = none,
}

pub data Damaged { name: Text, error: json.Error }

// A missing file is a blank one. Any other that can't be read is a failure, so that it isn't
// overwritten.
pub fn Archive.open(folder: Path, date: time.Date) -> Archive {
  sheet = load<Worksheet>(folder, sheet_name(date)) else Worksheet.new()
  settings = load<Settings>(folder, settings_name) else Settings { units: :metric }
  Archive { folder, date, sheet, units: settings.units }
}

const settings_name = "settings.json"

fn sheet_name(date: time.Date) -> Text { "{date}.json" }

fn load<T: Json + Owned>(folder: Path, name: Str) -> T? {
  bytes = io.read("{folder}/{name}") catch io.Error { reason: :missing, .. } { return none }
  json.decode_saved<T>(bytes) catch error { fail Damaged { name, error } }
}

pub fn Archive.holds(self, sheet: Worksheet, units: Units) -> Bool {
  sheet == @sheet and units == @units
}

// Writes whichever of the two has changed.
pub fn Archive.save(edit self, sheet: Worksheet, units: Units) {
  if sheet != @sheet {
    io.save("{@folder}/{sheet_name(@date)}", sheet_file(sheet))
    @sheet = sheet
  }

  if units != @units {
    io.save("{@folder}/{settings_name}", json.encode(Settings { units }) + "\n")
    @units = units
  }
}

// The forecaster can carry on after a failure, so this keeps it to be shown.
pub fn Archive.autosave(edit self, sheet: Worksheet, units: Units) {
  @autosave_failure = none
  @save(sheet, units) catch e { @autosave_failure = "{e.reason}" }
}

pub fn sheet_file(sheet: Worksheet) -> Text {
  claim json.try_decode<Worksheet>(result) == sheet

  json.pretty(json.encode(sheet)) + "\n"
}
