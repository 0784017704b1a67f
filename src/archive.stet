// One day's files, in the folder where the club keeps them.
import io
import json { Json }
import time
import ./briefing
import ./units { Units }
import ./worksheet { Worksheet }

// The display units have a file of their own. So they carry over to the next morning, and switching
// them doesn't touch the readings' file.
data Settings { units: Units }
Settings is Json { is_saved = true }

pub type Archive {
  folder: Path,
  pub readonly date: time.Date,
  // What the files hold.
  pub readonly sheet: Worksheet,
  pub readonly units: Units,
  briefing_text: Text?,
  // A save that fails may still have replaced its file. Until one succeeds, it may hold either.
  is_sheet_in_doubt: Bool = false,
  are_units_in_doubt: Bool = false,
  is_briefing_in_doubt: Bool = false,
  // Why the latest autosave failed, if it did.
  pub readonly autosave_failure: Text? = none,
}

pub data Damaged { name: Text, error: json.Error }

// A missing file is a blank one. Any other that can't be read is a failure, so that it isn't
// overwritten.
pub fn Archive.open(folder: Path, date: time.Date) -> Archive {
  claim never uses files except [files.read]
  claim if succeeds { load never failed _ and read never failed _ }

  sheet = load<Worksheet>(folder, sheet_name(date)) else Worksheet.new()
  settings = load<Settings>(folder, settings_name) else Settings { units: :metric }
  briefing_text = read(folder, briefing_name(date)).map(bytes => bytes.utf8_lossy())
  Archive { folder, date, sheet, units: settings.units, briefing_text }
}

const settings_name = "settings.json"

fn sheet_name(date: time.Date) -> Text { "{date}.json" }

pub fn briefing_name(date: time.Date) -> Text { "{date}.txt" }

fn read(folder: Path, name: Str) -> List<u8>? {
  claim if succeeds and result is none { io.read failed io.Error { reason: :missing, .. } }

  io.read("{folder}/{name}") catch io.Error { reason: :missing, .. } { none }
}

fn load<T: Json + Owned>(folder: Path, name: Str) -> T? {
  claim if succeeds and result is none { read returned none }

  bytes = try read(folder, name)
  json.decode_saved<T>(bytes) catch error { fail Damaged { name, error } }
}

pub fn Archive.holds(self, sheet: Worksheet, units: Units) -> Bool {
  @holds_sheet(sheet) and @holds_units(units)
}

pub fn Archive.holds_sheet(self, sheet: Worksheet) -> Bool {
  // The claims about saving rest on this.
  claim if result { sheet == @sheet }

  sheet == @sheet and not @is_sheet_in_doubt
}

fn Archive.holds_units(self, units: Units) -> Bool { units == @units and not @are_units_in_doubt }

// Writes whichever of the two has changed.
pub fn Archive.save(edit self, sheet: Worksheet, units: Units) {
  // **A worksheet only counts as saved once it has been written.**
  claim if succeeds { @holds(sheet, units) }
  claim if @sheet != old @sheet or (@holds_sheet(sheet) and not (old self).holds_sheet(sheet)) {
    any io.save(_, contents, is_durable) returned _ {
      contents == sheet_file(sheet).bytes and is_durable
    }
  }

  if not @holds_sheet(sheet) {
    @is_sheet_in_doubt = true
    io.save("{@folder}/{sheet_name(@date)}", sheet_file(sheet))
    @sheet = sheet
    @is_sheet_in_doubt = false
  }

  if not @holds_units(units) {
    @are_units_in_doubt = true
    io.save("{@folder}/{settings_name}", json.encode(Settings { units }) + "\n")
    @units = units
    @are_units_in_doubt = false
  }
}

// The forecaster can carry on after a failure, so this keeps it to be shown.
pub fn Archive.autosave(edit self, sheet: Worksheet, units: Units) {
  @autosave_failure = none
  @save(sheet, units) catch e { @autosave_failure = "{e.reason}" }
}

// Fails with what's missing if there's no forecast yet.
pub fn Archive.save_briefing(edit self, sheet: Worksheet, units: Units) {
  text = briefing.write(@date, sheet, units)
  if @briefing_text != text { @is_briefing_in_doubt = true }
  path: Path = "{@folder}/{briefing_name(@date)}"
  io.save(path, text) catch e {
    // The day's first save can fail and still leave a file.
    if @briefing_text is none and may_exist(path) { @briefing_text = text }
    fail e
  }

  @briefing_text = text
  @is_briefing_in_doubt = false
}

fn may_exist(path: Path) -> Bool {
  io.exists(path) catch _unknown { true }
}

pub type BriefingState = unsaved | current | out_of_date

// A briefing that was saved in other units is still current.
pub fn Archive.briefing_state(self, sheet: Worksheet) -> BriefingState {
  saved = @briefing_text else return :unsaved
  if @is_briefing_in_doubt { return :out_of_date }
  for units in Units.all {
    text = briefing.write(@date, sheet, units) catch _missing { break }
    if text == saved { return :current }
  }

  :out_of_date
}

pub fn sheet_file(sheet: Worksheet) -> Text {
  claim json.try_decode<Worksheet>(result) == sheet

  // That goes for the stricter reader too, which is the one that `load` uses.
  claim json.decode_saved<Worksheet>(result) returns read_back and read_back == sheet

  json.pretty(json.encode(sheet)) + "\n"
}
