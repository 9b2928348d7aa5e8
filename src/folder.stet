// Reads the operator's folder of dictionaries.
import io
import settings
import ./catalog { Catalog }
import ./dictionary

pub fn load(folder: Path) -> Catalog {
  var found = Catalog()
  for name in io.list_names(folder) {
    // Editors keep their lock files and backups under hidden names.
    if name.starts_with(".") or not name.ends_with(".dict") { continue }

    parsed = dictionary.parse(io.read_text("{folder}/{name}")) catch dictionary.Mistake(e) {
      fail invalid("in {name}, line {e.line_number}: {e.reason}")
    }

    found.add(parsed) catch e {
      fail invalid("in {name}: another file has version {e.version}")
    }
  }

  if found.versions().is_empty() { fail invalid("the folder has no .dict files") }
  found
}

fn invalid(reason: LogLine) -> settings.Invalid { settings.invalid("--dictionaries", reason) }
