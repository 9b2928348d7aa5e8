// Handles one connection: it reads each line, parses it, and sends the reply.
import net
import shared_state
import server/listener
import ./broker { Shared }

const max_line_size = 8192

pub const options: listener.Options = listener.Options { shutdown_timeout: 4s }

pub fn handle_connection(edit connection: listener.Connection) {
  loop {
    connection.mark_idle()

    // The client may be speaking some other protocol, so its later lines mustn't run as commands.
    if connection.read_line(max_line_size) != "VERSIONS" {
      return connection.send("BYE bad-command\n")
    }

    versions = shared_state.read(Shared, state => state.catalog.versions())
    connection.send("OK {versions.map(version => "{version}").join(" ")}\n")
  }
}

// The listener calls this whenever a connection ends, unless handle_connection returned normally.
pub fn send_goodbye(socket: net.Conn, reason: listener.EndReason) {
  word = match reason {
    :full => "full"
    :idle => "timed-out"
    :too_long => "too-long"
    :draining => "shutting-down"
    :stopped(_) | :closed | :aborted => return
  }

  _ = Net.write(socket, "BYE {word}\n")
}
