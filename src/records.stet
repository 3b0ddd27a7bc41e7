// Reads what the watcher keeps in .pressruns/.
import io
import json { Json }
import system

pub data DamagedRecord { name: Text, reason: Text }

pub DamagedRecord is Shown {
  fn text(self) -> LogLine {
    ".pressruns/{system.unquoted_line(@name)} is damaged: {@reason}"
  }
}

// Returns none if there's no such file. A damaged one stops the planning, since without it printed
// jobs could be proposed again with no warning.
pub fn load<T: Json + Owned>(studio: Path, name: Str) -> T? {
  folder = io.Folder.open_to_read("{studio}/.pressruns")
  saved = folder.read(name) catch io.Error { reason: :missing, .. } { return none }
  json.decode_saved<T>(saved) catch e { fail DamagedRecord { name, reason: "{e}" } }
}
