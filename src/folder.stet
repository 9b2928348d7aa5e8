// Reads the operator's folder of dictionaries.
import io
import settings
import ./catalog { Catalog }
import ./dictionary

// Returns the known dictionaries, along with the folder's new ones. A known one stays even if its
// file has gone, since a rover may still be sending that version.
pub fn load(folder: Path, take known: Catalog) -> Catalog fails settings.Invalid {
  claim if succeeds { result.keeps_all_of(old known) }

  names = io.list_names(folder) catch e { fail invalid("{e}") }
  var found = known
  for name in names {
    // Editors keep their lock files and backups under hidden names.
    if name.starts_with(".") or not name.ends_with(".dict") { continue }

    contents = io.read("{folder}/{name}") catch e { fail invalid("{e}") }
    parsed = dictionary.parse(contents) catch e {
      fail invalid("in {name}, line {e.line_number}: {e.reason}")
    }

    found.add(parsed) catch e {
      fail invalid("in {name}: version {e.version} already means something else")
    }
  }

  if found.versions().is_empty() { fail invalid("the folder has no .dict files") }
  found
}

fn invalid(reason: LogLine) -> settings.Invalid { settings.invalid("--dictionaries", reason) }
