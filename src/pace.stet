// A change of interests discards the plans, and the rover waits while they're built again. So the
// next change has to wait until they've served for as long as they took to build. That leaves at
// least half of the time for records, however many changes clients ask for.
import ./command { Command }

pub type Pace { plans_kept_until: MonotonicTime? = none }

pub fn Pace.new() -> Pace { Pace {} }

// A plan puts off the next change by the time that it took to build, and then as much again.
pub fn Pace.note_build(edit self, start: MonotonicTime, end: MonotonicTime) {
  @plans_kept_until = max(@plans_kept_until else start, start) + (end - start) * 2
}

// Returns none if the command needn't wait. Most never do, so they're spared reading the clock.
pub fn Pace.pause_before(self, given: Command) -> Duration? {
  if not given.changes_interests() { return none }
  pause = (try @plans_kept_until) - Clock.monotonic()
  if pause > 0s { pause } else { none }
}
