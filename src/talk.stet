// Handles one connection. It begins with commands, and a rover's goes on to binary records.
import net
import shared_state
import tasks
import server/listener
import ./broker { Shared }
import ./command
import ./outbox { Ending, Output }
import ./plan { SubscriberId }

const max_line_size = 8192
const idle_timeout = 10m

pub const options: listener.Options = listener.Options {
  idle_timeout,
  read_timeout: 60s,
  shutdown_timeout: 4s,
  files_per_connection: 0,
  memory_per_connection: 2 * outbox.max_backlog,  // One backlog being sent, and the next one.
}

pub fn handle_connection(edit connection: listener.Connection) {
  if serve_commands(edit connection) is :publishing { receive_records(edit connection) }
}

// However a connection ends, even in a panic, this ends its subscriptions.
unique type Member { id: SubscriberId } cleanup leave(id)

fn leave(id: SubscriberId) { shared_state.change(Shared, (state, _) => state.leave(id)) }

fn serve_commands(edit connection: listener.Connection) -> Ending {
  // All that's taken from the outbox is passed to the connection, once, before any more is taken.
  claim before listener.Connection.send(_, sent) {
    last take_output(_) returned taken and sent == taken.text.bytes
  }

  claim before take_output(_) {
    listener.Connection.send.calls.size == take_output.calls.size
  }

  claim if succeeds {
    listener.Connection.send.calls.size == take_output.calls.size
  }

  member = Member { id: shared_state.change(Shared, (state, _) => state.join()) }
  loop {
    output = take_output(member.id)
    connection.send(output.text)
    if output.ending is some(ending) { return ending }

    connection.mark_idle()
    line = connection.read_line_or(
      max_line_size,
      broker.output_signal(member.id),
      () => shared_state.read(Shared, state => state.has_output(member.id)),
    ) else continue
    if line.trim().is_empty() { continue }

    given = command.parse(line)
    is_subscribed = shared_state.change(Shared, (state, _) => {
      state.run(member.id, given)
      state.is_subscribed(member.id)
    })

    // A subscriber may only listen. TCP keepalive drops a dead one.
    connection.idle_timeout = if is_subscribed { forever } else { idle_timeout }
  }
}

fn take_output(id: SubscriberId) -> Output {
  shared_state.change(Shared, (state, _) => state.take_output(id))
}

// Each record follows its size, so one that's rejected doesn't affect the next.
fn receive_records(edit connection: listener.Connection) {
  connection.idle_timeout = forever  // A rover may be quiet for hours.
  loop {
    connection.mark_idle()
    size = connection.read_exact(2).be16(0) else panic("two bytes were read")
    bytes = connection.read_exact(size)
    match shared_state.change(Shared, (state, tx) => state.publish(edit tx, bytes)) {
      :accepted(number) => connection.send("OK {number}\n")
      :rejected(reason) => connection.send("ERR {reason.word}\n")
    }

    // In a burst the reads never wait, and the other connections still need their turn. read_exact
    // offers them one too, but parsing the connection's buffer in place wouldn't.
    _ = tasks.yield_now()
  }
}

// The listener calls this whenever a connection ends, unless handle_connection returned normally.
pub fn send_goodbye(socket: net.Conn, reason: listener.EndReason) {
  word = match reason {
    :full => "full"
    :idle => "timed-out"
    :too_long => "too-long"
    :draining => "shutting-down"
    :stopped(_) | :closed | :aborted => return
  }

  _ = Net.write(socket, "BYE {word}\n")
}
