test "only a change of interests waits, until the plans have served for as long as they took" {
  (start, change) = (Clock.monotonic(), command.parse("SUB raw lamp"))
  var pace = Pace()
  expect pace.pause_before(change, start) is none

  pace.note_build(start, start + 1s)
  pace.note_build(start + 1s, start + 3s)
  expect pace.pause_before(change, start + 3s) == 3s
  expect pace.pause_before(change, start + 6s) is none
  expect pace.pause_before(command.parse("READ raw lamp"), start + 3s) is none
}
