// A JSON file that's kept up to date, in a folder where something else may change or remove it.
import file_changes { Snapshot }
import io
import json { Json }
import system

pub type KeptFile<T: Json + Owned + Equal + Copy> {
  path: Path,
  // What messages call it.
  name: Text,
  // What was last read or saved.
  pub readonly value: T,
  // The bytes that were last seen or written there, which are none until there's been a file.
  contents: List<u8>?,
  // A save that fails may still have replaced the file with these.
  attempt: List<u8>? = none,
  // The latest save failed, so the file may not hold `value`.
  is_in_doubt: Bool = false,
}
  claim if not @is_in_doubt {
    @attempt is none and (if @contents is some(bytes) { stands_for(bytes, @value) })
  }

pub data Damaged { name: Text, error: json.Error }

// Something else has put a file there, which was left alone.
pub data Changed { name: Text }

Changed is Shown {
  fn text(self) -> LogLine {
    "{system.unquoted_line(@name)} was changed by something else"
  }
}

// A missing file is a blank one. Any other that can't be read is a failure, so that it isn't
// overwritten.
pub fn open<T: Json + Owned + Equal + Copy>(folder: Path, name: Str, take blank: T) -> KeptFile<T> {
  claim never uses files except [files.read]
  claim if succeeds {
    not result.is_in_doubt
      and any file_changes.snapshot(_, _) returned found { found.bytes == result.contents }
      and (result.contents is not none or result.value == blank)
  }

  path: Path = "{folder}/{name}"
  contents = file_changes.snapshot(path).bytes
  bytes = contents else return KeptFile { path, name, value: blank, contents: none }
  value = json.decode_saved<T>(bytes) catch error { fail Damaged { name, error } }
  KeptFile { path, name, value, contents }
}

// This goes by the latest save, and doesn't look at the file.
pub fn KeptFile.holds(self, value: T) -> Bool {
  // The claims about saving rest on this.
  claim if result { value == @value }

  value == @value and not @is_in_doubt
}

// Looks at the file, and writes `text` unless `value` is already there.
pub fn KeptFile.save(edit self, value: T, text: Str) {
  proved require stands_for(text.bytes, value)

  // **A value only counts as saved if this call wrote it or found it there.** With no file, that
  // can only be the blank that it opened with.
  claim succeeds == @holds(value)
  claim if fails { @is_in_doubt and @value == old @value }
  claim if succeeds {
    any Snapshot.replace_if_unchanged(_, _, written, _) returned _ { written == text.bytes }
      or any file_changes.snapshot(_, _) returned found {
        match found.bytes {
          some(bytes) => stands_for(bytes, value)
          none => old @contents is none and value == old @value
        }
      }
  }

  // **What something else wrote is left alone,** unless it stands for the old or the new value.
  claim never uses files except [files.read, Snapshot.replace_if_unchanged]
  claim before Snapshot.replace_if_unchanged(expected, _, _, _) {
    last file_changes.snapshot returned found
      and found.bytes == expected.bytes
      and (if found.bytes is some(bytes) {
        found.bytes == old @contents
          or found.bytes == old @attempt
          or stands_for(bytes, old @value)
          or stands_for(bytes, value)
      })
  }

  was_saved = @holds(value)
  @is_in_doubt = true
  {
    found = file_changes.snapshot(@path)
    if found.bytes is some(bytes) {
      if not @may_replace(bytes, value) { fail Changed { name: @name } }
      @contents = bytes
    }

    has_gone = found.bytes is none and @contents is not none
    if has_gone or not was_saved {
      @attempt = text.bytes
      found.replace_if_unchanged(@path, text)
      @contents = @attempt.take()
    }
  } catch io.Error { reason: :changed | :is_folder | :not_file, .. } {
    fail Changed { name: @name }
  }

  @value = value
  @is_in_doubt = false
}

// Comparing the bytes first saves decoding a large file at every edit.
fn KeptFile.may_replace(self, bytes: [u8], next: T) -> Bool {
  if @contents == bytes or @attempt == bytes { return true }
  held = json.decode_saved<T>(bytes) catch _damaged { return false }
  held == @value or held == next
}

// An editor may have put a byte-order mark first.
spec fn stands_for<T: Json>(bytes: [u8], value: T) -> Bool {
  json.means_as_saved(bytes, value) or json.means_as_saved(json.unmarked(bytes), value)
}
