// The day's saved briefing, and whether it still matches the worksheet. Unlike a KeptFile, it's
// only written on request, and then in place of whatever is there.
import io
import time
import ./briefing
import ./units { Units }
import ./worksheet { Worksheet }

// What's known of the file.
type Contents =
  // There's been no file.
  | no_file
  // There's been none, but a save has failed. So one that turns up may be what that left.
  | no_file_after_failure
  // This was read or saved, and the file hasn't been seen to differ since.
  | holds(Text)
  // It has gone or changed, or a save that failed may have replaced it. Only a save ends the doubt.
  | in_doubt

pub type BriefingFile { path: Path, date: time.Date, contents: Contents }

pub type Status = unsaved | current | out_of_date

pub fn open(folder: Path, date: time.Date) -> BriefingFile {
  claim never uses files except [files.read]
  claim if succeeds { read_text never failed _ }

  path: Path = "{folder}/{name_for(date)}"
  contents: Contents = if read_text(path) is some(text) { :holds(text) } else { :no_file }
  BriefingFile { path, date, contents }
}

pub fn BriefingFile.name(self) -> Text { name_for(@date) }

fn name_for(date: time.Date) -> Text { "{date}.txt" }

fn read_text(path: Path) -> Text? {
  claim if succeeds and result is none { io.read failed io.Error { reason: :missing, .. } }

  bytes = io.read(path) catch io.Error { reason: :missing, .. } { return none }
  bytes.utf8_lossy()
}

// Notices if the file has gone, changed or appeared.
pub fn BriefingFile.check(edit self) {
  // A file that can't be read is no more use to a pilot than one that has gone. Taking it for
  // missing is safe, since no save depends on what's found here.
  found = read_text(@path) catch _unreadable { none }
  match @contents {
    :no_file => if found is some(text) { @contents = :holds(text) }
    :no_file_after_failure => if found is not none { @contents = :in_doubt }
    :holds(text) => if found != text { @contents = :in_doubt }
    :in_doubt => {}
  }
}

// Fails with what's missing if there's no forecast yet.
pub fn BriefingFile.save(edit self, sheet: Worksheet, units: Units) {
  text = briefing.write(@date, sheet, units)
  io.save(@path, text) catch e {
    @contents = @after_failed_save(text)
    fail e
  }

  @contents = :holds(text)
}

// A save can fail after it has put `attempt` in the file's place.
fn BriefingFile.after_failed_save(self, attempt: Str) -> Contents {
  match @contents {
    :no_file | :no_file_after_failure => {
      may_exist = io.exists(@path) catch _unknown { true }
      if may_exist { :in_doubt } else { :no_file_after_failure }
    }
    :holds(text) if text == attempt => @contents
    :holds(_) | :in_doubt => :in_doubt
  }
}

// This goes by the latest check or save, and doesn't look at the file.
pub fn BriefingFile.status(self, sheet: Worksheet) -> Status {
  match @contents {
    :no_file | :no_file_after_failure => :unsaved
    :holds(text) if is_briefing_of(text, @date, sheet) => :current
    :holds(_) | :in_doubt => :out_of_date
  }
}

// A briefing that was saved in other units is still current.
fn is_briefing_of(text: Str, date: time.Date, sheet: Worksheet) -> Bool {
  Units.all.any(units => briefing.write(date, sheet, units) == text) catch _missing { false }
}
