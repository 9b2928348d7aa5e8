// Handles one connection. It begins with commands, and a rover's goes on to binary records.
import net
import shared_state
import tasks
import server/listener
import ./broker { Shared }
import ./command

const max_line_size = 8192

pub const options: listener.Options = listener.Options { read_timeout: 60s, shutdown_timeout: 4s }

pub fn handle_connection(edit connection: listener.Connection) {
  loop {
    connection.mark_idle()
    line = connection.read_line(max_line_size)

    // The client may be speaking some other protocol, so its later lines mustn't run as commands.
    parsed = command.parse(line) else return connection.send("BYE bad-command\n")
    reply = match parsed {
      :publish => return receive_records(edit connection)
      :versions => shared_state.read(Shared, state => {
        "OK {state.catalog.versions().map(version => "{version}").join(" ")}"
      })
      :status => shared_state.read(Shared, state => {
        "OK accepted={state.accepted_count} rejected={state.rejected_count}"
      })
    }

    connection.send("{reply}\n")
  }
}

// Each record follows its size, so one that's rejected doesn't affect the next.
fn receive_records(edit connection: listener.Connection) {
  connection.idle_timeout = forever  // A rover may be quiet. TCP keepalive drops a dead one.
  connection.send("OK\n")
  loop {
    connection.mark_idle()
    size = connection.read_exact(2).be16(0) else panic("two bytes were read")
    bytes = connection.read_exact(size)
    match shared_state.change(Shared, (state, _) => state.publish(bytes)) {
      :accepted(number) => connection.send("OK {number}\n")
      :rejected(reason) => connection.send("ERR {reason.word}\n")
    }

    // In a burst the reads never wait, and the other connections still need their turn.
    _ = tasks.yield_now()
  }
}

// The listener calls this whenever a connection ends, unless handle_connection returned normally.
pub fn send_goodbye(socket: net.Conn, reason: listener.EndReason) {
  word = match reason {
    :full => "full"
    :idle => "timed-out"
    :too_long => "too-long"
    :draining => "shutting-down"
    :stopped(_) | :closed | :aborted => return
  }

  _ = Net.write(socket, "BYE {word}\n")
}
