// Keeps the household in a file.
import io
import json
import ./household { Household }

// Something else has saved this household since the file was read.
pub data ChangedElsewhere { found: Household }

pub ChangedElsewhere is Shown {
  fn text(self) -> LogLine { "the file was changed elsewhere" }
}

pub fn file_text(household: Household) -> Text { json.pretty(json.encode(household)) }

// Returns none if the file is missing.
pub fn load(path: Path) -> Household? {
  contents = io.read(path) catch io.Error { reason: :missing, .. } { return none }
  json.decode_saved<Household>(contents)
}

// What a file holds, as far as this copy of the program knows. A save that seemed to fail may have
// got through, and then the file has `unconfirmed`.
pub data Saved { household: Household, unconfirmed: Household? = none }

pub fn Saved.surely_has(self, household: Household) -> Bool {
  @unconfirmed is none and @household == household
}

// Whether the file was written by something else, and differs from what this copy has now.
fn Saved.is_from_elsewhere(self, found: Household, current: Household) -> Bool {
  found != @household and found != current and @unconfirmed != found
}

// Fails if something else has changed the file, or if it's there but can't be read.
pub fn Saved.check(self, path: Path, current: Household) {
  found = load(path) else return
  if @is_from_elsewhere(found, current) { fail ChangedElsewhere { found } }
}

// Whether any change that may not have been saved is missing from what was found in the file.
pub fn Saved.would_lose(self, current: Household, found: Household) -> Bool {
  current.has_change_not_in(found, since: @household)
    or (@unconfirmed is some(sent) and current.has_change_not_in(found, since: sent))
}

// Saves the household, unless something else has changed the file.
pub fn Saved.update(edit self, path: Path, changed: Household) {
  io.update(path, wait: 2s, contents => {
    if contents is some(bytes) {
      found = json.decode_saved<Household>(bytes)
      if @is_from_elsewhere(found, changed) { fail ChangedElsewhere { found } }
      @household = found
    }

    @unconfirmed = changed
    "{file_text(changed)}\n".into_bytes()
  })

  self = Saved { household: changed }
}
