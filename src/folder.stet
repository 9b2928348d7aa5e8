// Reads the operator's folder of dictionaries.
import io
import runtime
import settings
import system
import tasks
import ./catalog { Catalog }
import ./dictionary

// The dictionaries may have a sixth of the memory. The rest is for the connections, and for
// unpacking a record.
fn dictionary_room() -> Size { memory_limit() / 6 }

fn memory_limit() -> Size { Size(runtime.read(:memory_limit) else system.no_limit) }

// A smaller broker doesn't promise to serve the rover whatever happens, so it takes what it can.
const min_memory = 256 << 20

pub fn load_at_start(folder: Path) -> Catalog fails settings.Invalid {
  if memory_limit() < min_memory { return load(folder, Catalog(), system.no_limit) }
  load_if_room(folder, Catalog())
}

// Returns the known dictionaries, along with the folder's new ones, if there's room for those and
// for the work of reading them.
pub fn load_if_room(folder: Path, known: Catalog) -> Catalog fails settings.Invalid {
  claim if succeeds { result.keeps_all_of(known) }

  // Not far above three quarters of the limit, the runtime begins to stop the connections' tasks.
  spare = memory_limit() / 4 * 3 - (runtime.read(:memory) else 0)
  tasks.isolated(
    limits: tasks.Limits { memory: max(spare, 1) },
    () => load(folder, known, dictionary_room()),
  ) catch tasks.StopReport(report) {
    fail invalid("there's no room to read them: {report}")
  }
}

// A known dictionary stays even if its file has gone, since a rover may still be sending that
// version. `room` is what the dictionaries may count, and is the limit that the operator is told.
fn load(folder: Path, take known: Catalog, room: Size) -> Catalog fails settings.Invalid {
  claim if succeeds { result.keeps_all_of(old known) }
  claim if succeeds { result.size <= max(room, old known.size) }

  // A small broker may have started with more than that. Going by `room` alone would then refuse
  // even the folder that it started with. So it may keep what it has, and only can't add to it.
  max_size = max(room, known.size)

  names = io.list_names(folder) catch e { fail invalid("{e}") }
  var found = known
  for name in names {
    // Editors keep their lock files and backups under hidden names.
    if name.starts_with(".") or not name.ends_with(".dict") { continue }

    contents = io.read("{folder}/{name}", max_size) catch e {
      fail if e.reason is :too_large { too_large(name, room) } else { invalid("{e}") }
    }

    // Parsing takes the memory that's counted, so one file is judged before that. The total has to
    // wait until it's known whether the version is new.
    size = dictionary.counted_size(contents)
    if size > max_size { fail too_large(name, room) }
    parsed = dictionary.parse(contents) catch e {
      fail invalid("in {name}, line {e.line_number}: {e.reason}")
    }

    found.add(parsed, size) catch e {
      fail invalid("in {name}: version {e.version} already means something else")
    }

    if found.size > max_size { fail too_large(name, room) }
    _ = tasks.yield_now()  // The rover mustn't wait for the whole folder.
  }

  if found.versions().is_empty() { fail invalid("the folder has no .dict files") }
  found
}

fn too_large(name: Str, room: Size) -> settings.Invalid {
  invalid("with {name}, they're too large: they may count {room} bytes, a sixth of the memory")
}

fn invalid(reason: LogLine) -> settings.Invalid { settings.invalid("--dictionaries", reason) }
