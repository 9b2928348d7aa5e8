// rover-channels --listen HOST:PORT --dictionaries FOLDER
//
// A broker that unpacks a rover's telemetry, and sends each subscriber the measurements that it has
// asked for. README.md describes the protocol and the dictionaries.

import cli
import net
import settings
import shared_state
import tasks
import server/listener
import ./broker { Shared }
import ./catalog { Catalog }
import ./folder
import ./shutdown
import ./talk

data Options is cli.Cli {
  listen: net.Address,     // where rovers and subscribers connect
  dictionaries: cli.File,  // the folder that holds the .dict files
}

// The exit code is 2 for a bad option or dictionary, and 1 for any other failure.
fn main() {
  Options { listen: address, dictionaries } = cli.read<Options>("rover-channels")
  path = dictionaries.path()
  with Shared = broker.new(folder.load_at_start(path)) {
    has_listened = listener.serve(
      address.host,
      address.port,
      talk.options,
      port => Console.line("listening on {address.line_with_port(port)}"),
      connection => talk.handle_connection(edit connection),
      talk.send_goodbye,
      background: () => {
        _ = tasks.all(() => reload_at_each_sighup(path), shutdown.stop_at_sigterm)
      },
    )

    // A shutdown has no time left for freeing a large state.
    tasks.quit(if has_listened { 0 } else { 1 })
  }
}

// Watching the folder could catch a file half written, and a loaded version can't be corrected.
fn reload_at_each_sighup(path: Path) {
  settings.on_reload(
    [path],
    forever,
    _ => folder.load_if_room(path, shared_state.read(Shared, state => state.dictionaries())),
    loaded => add_dictionaries(loaded),
  )
}

// Any change can be stopped for lack of memory, and outside a connection that would end the broker.
fn add_dictionaries(loaded: Catalog) {
  tasks.isolated(
    () => shared_state.change(Shared, (state, _) => state.set_dictionaries(loaded))
  ) catch report {
    Log.line("reload: no version was added, as there's no room: {report}")
  }
}
