// How lines are read as commands, and the replies to PLAN and FIELDS.
import server/scenarios { close, wait, write_bytes }
import ./helpers { receive_to_end, send, with_sample, with_server }

with scenarios

test "a blank line is ignored, and a line may end in CR LF" {
  with_server(() => { expect send("ann", "\n \t\r\nVERSIONS\r\n") == "OK 1 2\n" })
}

test "a line that isn't a command closes the connection" {
  with_server(() => {
    reply = write_bytes("ann", "HELLO\nVERSIONS\n", 1s)
    expect reply.bytes() == "BYE bad-command\n"
    expect reply.is_closed()
  })
}

test "a line that isn't text, or is too long, closes the connection" {
  with_server(() => {
    expect send("ann", concat(["SUB raw ", [0xff], "\n"])) == "BYE bad-command\n"
    expect send("bo", "{"STATUS".pad_end(8192)}\n") == "OK accepted=0 rejected=0\n"
    expect send("bo", "{"STATUS".pad_end(8193)}\n") == "BYE too-long\n"
  })
}

// ## Listings

test "a version's plan reads the modes, and whatever its current subscribers want" {
  with_server(() => {
    expect send("cy", "PLAN 1\nPLAN 2\nPLAN 3\n") == "OK mode\nOK\nERR unknown-version\n"
    expect send("ann", "SUB raw wheel.slip tilt\n") == "OK\n"
    expect send("bo", "SUB cal tilt\n") == "OK\n"
    expect send("cy", "PLAN 1\nPLAN 2\n") == "OK mode tilt wheel.slip\nOK tilt\n"
    close("ann")
    wait(1s)
    expect send("cy", "PLAN 1\n") == "OK mode tilt\n"
    expect send("bo", "UNSUB cal tilt\nPLAN 1\n") == "OK\nOK mode\n"
  })
}

test "listings are answered in turn with the other commands that come at once" {
  with_sample(() => {
    commands = [
      "PLAN 1",
      "WATCH cal battery",
      "PLAN 1",
      "FIELDS 1",
      "UNWATCH cal battery",
      "PLAN 1",
      "FIELDS 2",
      "sub raw mode",
      "STATUS",
    ]
    expect receive_to_end("ann", "{commands.join("\n")}\n").lines() == [
      "OK mode taps",
      "OK",
      "OK mode battery taps",
      "OK mode:u2 battery:u12:V wheel.current:s11:A taps:u3 tap.force:s10",
      "OK",
      "OK mode taps",
      "ERR unknown-version",
      "BYE bad-command",
    ]
  })
}

test "a version's fields can be listed" {
  with_server(() => {
    expect send("ann", "FIELDS 1\n") == "OK mode:u4 tilt:s12:deg wheel.slip:s4\n"
    expect send("ann", "FIELDS 3\nFIELDS 65537\n") == "ERR unknown-version\nERR bad-arguments\n"
  })
}
