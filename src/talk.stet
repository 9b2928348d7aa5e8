// Handles one connection. It begins with commands, and a rover's goes on to binary records.
import net
import shared_state
import tasks
import server/listener
import ./broker { Shared, Verdict }
import ./command
import ./outbox { Ending, Output }
import ./shutdown { Deadline }
import ./wants { SubscriberId }

const max_line_size = 8192
const idle_timeout = 10m
const read_timeout = 60s

// How long clients have to take their last lines when there's no shutdown.
const time_to_close = 60s

pub const options: listener.Options = listener.Options {
  // A record's work grows with the number of subscribers, and mustn't get the rover stopped.
  limits: tasks.Limits { cpu: :per_slice(forever) },
  idle_timeout,
  read_timeout,
  close_wait: time_to_close,
  shutdown_timeout: shutdown.time_to_finish + 700ms,  // The listener keeps 0.6 s for itself.
  files_per_connection: 0,
  memory_per_connection: 2 * outbox.max_backlog,  // Its backlog, a reply, and what's being sent.
}

pub fn handle_connection(edit connection: listener.Connection) {
  // For any other failure, send_goodbye would say BYE without the lines or the replies that are
  // waiting.
  claim if fails { fails :aborted }

  if serve_commands(edit connection) is :publishing {
    send(edit connection, receive_records(edit connection).line)
  }

  // The listener waits for the client to close, but at a shutdown it may not.
  if shutdown.stop_if_signaled() is some(deadline) {
    tasks.uncanceled(deadline.time_left(), () => wait_for_close(edit connection))
  }
}

// ## Commands

// However a connection ends, even in a panic, this ends its subscriptions.
unique type Member { id: SubscriberId } cleanup leave(id)

fn leave(id: SubscriberId) { shared_state.change(Shared, (state, _) => state.leave(id)) }

fn serve_commands(edit connection: listener.Connection) -> Ending {
  // All that's taken from the outbox is passed to the connection, once, before any more is taken.
  claim before listener.Connection.send(_, sent) {
    last take_output(_) returned taken and sent == taken.text.bytes
  }

  claim before take_output(_) {
    listener.Connection.send.calls.size == take_output.calls.size
  }

  claim if succeeds {
    listener.Connection.send.calls.size == take_output.calls.size
  }

  member = Member { id: shared_state.change(Shared, (state, _) => state.join()) }
  var postponed: List<u8>? = none
  loop {
    output = take_output(member.id)
    send(edit connection, output.text)
    if output.ending is some(ending) { return ending }

    connection.mark_idle()
    line = postponed.take() else next_line(edit connection, member.id)
    deadline = shutdown.stop_if_signaled()
    if line is some(given) {
      run_line(edit connection, member.id, given, may_pause: deadline is none) catch delay {
        wait_out(edit connection, member.id, delay)
        postponed = line
        continue
      }
    }

    // A shutdown answers the commands that have been read in, and doesn't wait for more.
    if deadline is some(end) and (line is none or not can_answer_another(connection, end)) {
      dismiss(member.id, :shutting_down)
    }
  }
}

// A long run of commands mustn't use up the time that a client needs for its goodbye.
fn can_answer_another(connection: listener.Connection, deadline: Deadline) -> Bool {
  connection.buffered().has('\n') and deadline.time_left() > 1s
}

fn dismiss(id: SubscriberId, ending: Ending) {
  shared_state.change(Shared, (state, tx) => state.dismiss(edit tx, id, ending, Clock.monotonic()))
}

// Returns none if there's output to send first, if there will be no more lines, or at a shutdown.
fn next_line(edit connection: listener.Connection, id: SubscriberId) -> List<u8>? {
  connection.read_line_or(
    max_line_size,
    broker.output_signal(id),
    () => has_work(id),
  ) catch reason {
    dismiss(id, ending_for(reason) else fail listener.EndReason.aborted)
    none
  }
}

fn has_work(id: SubscriberId) -> Bool {
  listener.is_stopping() or shared_state.read(Shared, state => state.has_output(id))
}

// Why a command hasn't been carried out, and has to be tried again.
type Delay = no_room_for_reply | too_soon(pause: Duration)

fn run_line(edit connection: listener.Connection, id: SubscriberId, line: [u8], may_pause: Bool)
    fails Delay {
  if line.trim().is_empty() { return }

  given = command.parse(line)
  is_subscribed = shared_state.change(Shared, (state, _) => {
    if may_pause and state.pace.pause_before(given) is some(pause) { fail Delay.too_soon(pause) }

    if not state.can_answer(id) { fail Delay.no_room_for_reply }
    state.run(id, given)
    state.is_subscribed(id)
  })

  // A subscriber may only listen. TCP keepalive drops a dead one.
  connection.idle_timeout = if is_subscribed { forever } else { idle_timeout }
}

// Returns early if there's output to send, or at a shutdown.
fn wait_out(edit connection: listener.Connection, id: SubscriberId, delay: Delay) {
  match delay {
    :no_room_for_reply => {}  // Sending the output is what makes room.
    :too_soon(pause) => {
      connection.flush()
      _ = broker.output_signal(id).wait_until(pause, () => has_work(id))
    }
  }
}

fn take_output(id: SubscriberId) -> Output {
  shared_state.change(Shared, (state, _) => state.take_output(id))
}

// ## Records

// Each record follows its size, so one that's rejected doesn't affect the next.
fn receive_records(edit connection: listener.Connection) -> Ending {
  connection.idle_timeout = forever  // A rover may be quiet for hours.
  loop {
    connection.mark_idle()
    verdict = publish_next(edit connection) catch reason {
      return ending_for(reason) else fail listener.EndReason.aborted
    }

    match verdict {
      :accepted(number) => send(edit connection, "OK {number}\n")
      :rejected(reason) => send(edit connection, "ERR {reason.word}\n")
      :too_late => return :shutting_down
    }

    // In a burst the reads never wait, and the other connections still need their turn.
    _ = tasks.yield_now()
  }
}

// The broker copies each record that it accepts, so this only lends it the bytes.
fn publish_next(edit connection: listener.Connection) -> Verdict {
  if connection.buffered().be16(0) is some(size) and connection.buffered_size() - 2 >= size {
    verdict = publish(connection.buffered()[2..2 + Int(size)])
    connection.skip(2 + Int(size))
    return verdict
  }

  frame = gather_frame(edit connection) else return :too_late
  publish(frame[2..])
}

fn publish(bytes: [u8]) -> Verdict {
  shared_state.change(Shared, (state, tx) => state.publish(edit tx, bytes))
}

// Returns a record with its size before it, or none at a shutdown.
fn gather_frame(edit connection: listener.Connection) -> List<u8>? {
  // No read is left to wait for the rest of a record. It wouldn't notice a shutdown, and the
  // listener could end it when the subscribers' backlogs leave memory short.
  var frame = List<u8>()
  while not listener.is_stopping() {
    missing = 2 + Int(frame.be16(0) else 0) - frame.size
    if missing == 0 { return frame }

    timeout = if frame.is_empty() { forever } else { read_timeout }
    match connection.wait_for_input_or(broker.stop_signal, timeout, listener.is_stopping) {
      :input => frame.append(connection.read_some(missing))
      :timed_out => fail listener.EndReason.idle
      :condition_met => {}
    }
  }

  none
}

// ## Sending, and ending a connection

// A send that a shutdown cuts off ends the connection with no goodbye.
fn send(edit connection: listener.Connection, text: Str) {
  {
    deadline = shutdown.stop_if_signaled() else return connection.send(text)

    // The listener cancels each connection that was waiting for input, even one that has just been
    // given a line. So from here on, a send goes by a time limit of its own.
    tasks.uncanceled(deadline.time_left(), () => {
      connection.send(text)
      connection.flush()
      connection.mark_idle()  // Or a canceled connection is reset, and loses what's on its way.
    })
  } catch _ {
    fail listener.EndReason.aborted
  }
}

// What to tell a client whose connection couldn't be read. Returns none if it's broken.
fn ending_for(reason: listener.EndReason) -> Ending? {
  match reason {
    :full => :full
    :idle => :timed_out
    :too_long => :too_long
    :draining => :shutting_down
    :closed => if listener.is_stopping() { :shutting_down } else { :closed }
    :stopped(_) | :aborted => none
  }
}

// Input to a closed socket resets the connection, and the client loses the lines that it hasn't
// taken yet. So the socket stays open until the client closes it, or runs out of time.
fn wait_for_close(edit connection: listener.Connection) {
  connection.flush()
  Net.shutdown(connection.socket)
  var ignored = List<u8>()
  while Net.read(connection.socket, edit ignored, 64 << 10) is :ok(_) { ignored.clear() }
}

// The listener calls this if a connection breaks, or if a client's turn never comes. Only the
// second kind of client is told why, since it has no lines that would have to come first.
pub fn send_goodbye(socket: net.Conn, reason: listener.EndReason) {
  if reason is :full | :draining and ending_for(reason) is some(ending) {
    _ = Net.write(socket, ending.line)
  }
}
