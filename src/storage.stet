// Keeps the household in a file.
import io
import json
import ./household { Household }

// Something else has saved this household since the file was read.
pub data ChangedElsewhere { found: Household }

// A missing file is a new household.
pub fn load(path: Path) -> Household {
  contents = io.read(path) catch io.Error { reason: :missing, .. } { return Household.new() }
  json.decode_saved<Household>(contents)
}

// Saves the household, as long as the file still holds the one that it was changed from.
pub fn save(path: Path, before: Household, after: Household) {
  io.update(path, wait: 2s, contents => {
    if contents is some(bytes) {
      found = json.decode_saved<Household>(bytes)

      // A save that seemed to fail may have got through.
      if found != before and found != after { fail ChangedElsewhere { found } }
    }

    "{json.pretty(json.encode(after))}\n".into_bytes()
  })
}
