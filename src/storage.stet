// Keeps the household in a file.
import io
import json
import ./household { Household }

// Something else has saved this household since the file was read.
pub data ChangedElsewhere { found: Household }

pub ChangedElsewhere is Shown {
  fn text(self) -> LogLine { "the file was changed elsewhere" }
}

pub fn file_text(household: Household) -> Text { json.pretty(json.encode(household)) }

// Returns none if the file is missing.
pub fn load(path: Path) -> Household? {
  contents = io.read(path) catch io.Error { reason: :missing, .. } { return none }
  json.decode_saved<Household>(contents)
}

// What a file holds, as far as this copy of the program knows. A save that seemed to fail may have
// got through, and then the file has `unconfirmed`.
pub data Saved { household: Household, unconfirmed: Household? = none }

pub fn Saved.surely_has(self, household: Household) -> Bool {
  @unconfirmed is none and @household == household
}

// Saves the household, unless something else has changed the file.
pub fn Saved.update(edit self, path: Path, changed: Household) {
  io.update(path, wait: 2s, contents => {
    if contents is some(bytes) {
      found = json.decode_saved<Household>(bytes)
      if found != @household and found != changed and @unconfirmed != found {
        fail ChangedElsewhere { found }
      }

      @household = found
    }

    @unconfirmed = changed
    "{file_text(changed)}\n".into_bytes()
  })

  self = Saved { household: changed }
}
