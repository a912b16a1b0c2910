// Keeps the household in a file.
import io
import json
import ./household { Household }

// Something else has saved this household since the file was read.
pub data ChangedElsewhere { found: Household }

pub ChangedElsewhere is Shown {
  fn text(self) -> LogLine { "the file was changed elsewhere" }
}

pub fn file_text(household: Household) -> Text { json.pretty(json.encode(household)) }

// Returns none if the file is missing.
pub fn load(path: Path) -> Household? {
  contents = io.read(path) catch io.Error { reason: :missing, .. } { return none }
  json.decode_saved<Household>(contents)
}

// Saves the household, as long as the file still holds the one that it was changed from.
pub fn save(path: Path, before: Household, after: Household) {
  io.update(path, wait: 2s, contents => {
    if contents is some(bytes) {
      found = json.decode_saved<Household>(bytes)

      // A save that seemed to fail may have got through.
      if found != before and found != after { fail ChangedElsewhere { found } }
    }

    "{file_text(after)}\n".into_bytes()
  })
}
