// One day's files, in the folder where the club keeps them.
import io
import json { Json }
import time
import ./briefing
import ./kept_file { Changed, KeptFile }
import ./units { Units }
import ./worksheet { Worksheet }

// The display units have a file of their own. So they carry over to the next morning, and switching
// them doesn't touch the readings' file.
data Settings { units: Units }
Settings is Json { is_saved = true }

pub type Archive {
  folder: Path,
  pub readonly date: time.Date,
  pub readonly sheet: KeptFile<Worksheet>,
  settings: KeptFile<Settings>,
  // The briefing as it was last read or saved.
  briefing_text: Text?,
  // Its file has since gone or changed, or a save that failed may have replaced it.
  is_briefing_in_doubt: Bool = false,
  // Why the latest autosave failed, if it did.
  pub readonly autosave_failure: Text? = none,
}

pub fn Archive.open(folder: Path, date: time.Date) -> Archive {
  claim never uses files except [files.read]
  claim if succeeds {
    kept_file.open never failed _ and read_briefing never failed _
  }

  sheet = kept_file.open(folder, "{date}.json", Worksheet.new())
  settings = kept_file.open(folder, "settings.json", Settings { units: :metric })
  Archive { folder, date, sheet, settings, briefing_text: read_briefing(folder, date) }
}

pub fn briefing_name(date: time.Date) -> Text { "{date}.txt" }

fn read_briefing(folder: Path, date: time.Date) -> Text? {
  claim if succeeds and result is none { io.read failed io.Error { reason: :missing, .. } }

  bytes = io.read("{folder}/{briefing_name(date)}") catch io.Error { reason: :missing, .. } {
    return none
  }

  bytes.utf8_lossy()
}

pub fn Archive.units(self) -> Units { @settings.value.units }

pub fn Archive.holds(self, sheet: Worksheet, units: Units) -> Bool {
  @sheet.holds(sheet) and @settings.holds(Settings { units })
}

// Makes sure that the worksheet is in its file, and writes the units if they've changed.
pub fn Archive.save(edit self, sheet: Worksheet, units: Units) {
  claim if succeeds { @holds(sheet, units) }

  @sheet.save(sheet, sheet_file(sheet)) catch failure {
    // The worksheet's failure is the one to report, but it needn't hold up the units.
    @save_units(units) catch _also {}
    fail failure
  }

  @save_units(units)
}

fn Archive.save_units(edit self, units: Units) {
  settings = Settings { units }
  if not @settings.holds(settings) { @settings.save(settings, json.encode(settings) + "\n") }
}

// The forecaster can carry on after a failure, so this keeps it to be shown.
pub fn Archive.autosave(edit self, sheet: Worksheet, units: Units) {
  @autosave_failure = none
  @save(sheet, units) catch e {
    @autosave_failure = match e {
      Changed(changed) => "{changed}"
      io.Error(error) => "{error.reason}"
    }
  }

  @check_briefing()
}

// Notices if the briefing's file has gone, changed or appeared.
pub fn Archive.check_briefing(edit self) {
  found = read_briefing(@folder, @date) catch _unreadable { none }
  if @briefing_text is none {
    @briefing_text = found
  } else if @briefing_text != found {
    @is_briefing_in_doubt = true
  }
}

// Fails with what's missing if there's no forecast yet.
pub fn Archive.save_briefing(edit self, sheet: Worksheet, units: Units) {
  text = briefing.write(@date, sheet, units)
  if @briefing_text != text { @is_briefing_in_doubt = true }
  path: Path = "{@folder}/{briefing_name(@date)}"
  io.save(path, text) catch e {
    // The day's first save can fail and still leave a file.
    if @briefing_text is none and may_exist(path) { @briefing_text = text }
    fail e
  }

  @briefing_text = text
  @is_briefing_in_doubt = false
}

fn may_exist(path: Path) -> Bool {
  io.exists(path) catch _unknown { true }
}

pub type BriefingState = unsaved | current | out_of_date

// A briefing that was saved in other units is still current.
pub fn Archive.briefing_state(self, sheet: Worksheet) -> BriefingState {
  saved = @briefing_text else return :unsaved
  if @is_briefing_in_doubt { return :out_of_date }
  for units in Units.all {
    text = briefing.write(@date, sheet, units) catch _missing { break }
    if text == saved { return :current }
  }

  :out_of_date
}

pub fn sheet_file(sheet: Worksheet) -> Text {
  claim json.try_decode<Worksheet>(result) == sheet

  // That goes for the stricter reader too, which is the one that a `KeptFile` uses.
  claim json.decode_saved<Worksheet>(result) returns read_back and read_back == sheet
  claim json.means_as_saved(result.bytes, sheet)

  json.pretty(json.encode(sheet)) + "\n"
}
