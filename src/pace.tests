import tasks

test "only a change of interests waits, until the plans have served for as long as they took" {
  (now, change) = (Clock.monotonic(), command.parse("SUB raw lamp"))
  var pace = Pace()
  expect pace.pause_before(change) is none

  pace.note_build(now - 3s, now - 2s)
  pace.note_build(now - 2s, now)
  expect pace.pause_before(change) == 3s
  expect pace.pause_before(command.parse("READ raw lamp")) is none
  _ = tasks.sleep(3s)
  expect pace.pause_before(change) is none
}
