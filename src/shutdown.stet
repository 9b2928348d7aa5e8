// Stops the broker at SIGTERM, and keeps the time that clients then have.
import shared_state
import server/listener
import ./broker { Shared }

// How long clients have to take their last lines. The broker has to exit within 5 s of SIGTERM.
pub const time_to_finish = 4s

// When that time is up.
pub type Deadline { at: MonotonicTime }

pub fn Deadline.time_left(self) -> Duration { @at - Clock.monotonic() }

pub fn stop_at_sigterm() {
  if Signal.wait_for_term() is :stop { _ = stop() }
}

// A connection's task may hear of SIGTERM before the one above does, so it stops the broker too.
// Returns none if there's no shutdown.
pub fn stop_if_signaled() -> Deadline? {
  if listener.is_stopping() { stop() } else { none }
}

// Whichever task is first sets the deadline for them all.
fn stop() -> Deadline {
  stopped_at = shared_state.change(Shared, (state, tx) => state.stop(edit tx, Clock.monotonic()))
  Deadline { at: stopped_at + time_to_finish }
}
