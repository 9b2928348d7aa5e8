// A rover's records, and its replies.
import server/scenarios { close, wait }
import ./helpers { ask, framed, receive, sample, send, with_dictionaries, with_rover }

with scenarios

test "each record is accepted or rejected by itself" {
  with_rover(() => {
    expect send("rover", framed(1, [0, 0])) == "OK 1\n"
    expect send("rover", framed(3, [0, 0])) == "ERR unknown-version\n"
    expect send("rover", framed(256, [0, 0])) == "ERR unknown-version\n"
    expect send("rover", framed(1, [0])) == "ERR too-short\n"
    expect send("rover", framed(1, [0, 0, 0])) == "ERR too-long\n"
    expect send("rover", [0, 0, 0, 1, 9]) == "ERR no-version\nERR no-version\n"
    expect send("rover", framed(1, List.filled(8190, u8(0)))) == "ERR too-long\n"
    expect send("rover", framed(1, List.filled(8191, u8(0)))) == "ERR too-large\n"
    expect send("rover", framed(2, [0, 0])) == "OK 2\n"
    expect send("ann", "STATUS\n") == "OK accepted=2 rejected=8\n"
  })
}

test "every record of a burst is answered and delivered, in order" {
  with_rover(() => {
    expect send("ann", "SUB raw lamp\n") == "OK\n"
    burst = List.filled_by(300, i => framed(2, [0, u8(i % 256)]) + framed(2, [0])).join([])
    expect send("rover", burst) == List.filled_by(300, i => "OK {i + 1}\nERR too-short\n").join("")
    lines = List.filled_by(300, i => "DATA {i + 1} v2 lamp={i % 256}\n").join("")
    expect send("ann", "STATUS\n") == "{lines}OK accepted=300 rejected=300\n"
  })
}

test "a record may arrive in pieces, and one that's cut off doesn't count" {
  with_rover(() => {
    frame = framed(1, [0, 0])
    for byte in frame[..5] { expect send("rover", [byte]) == "" }
    expect send("rover", frame[5..] + frame[..5]) == "OK 1\n"
    close("rover")
    expect send("ann", "STATUS\n") == "OK accepted=1 rejected=0\n"
  })
}

test "a rover may be quiet between records, but not partway through one" {
  with_rover(() => {
    wait(10m)
    expect send("rover", framed(1, [0, 0]) + [0]) == "OK 1\n"
    wait(61s)
    expect receive("rover") == "BYE timed-out\n"
  })
}

test "a version may have no fields" {
  with_dictionaries([("dicts/1.dict", sample), ("dicts/7.dict", "version 7")], () => {
    ask("ann", ["SUB raw battery", "FIELDS 7", "PLAN 7"])
    expect send("rover", framed(7, [])) == "OK 1\n"
    expect send("rover", framed(7, [0])) == "ERR too-long\n"
    expect send("ann", "READ raw battery\n") == "OK 1 v7\n"
  })
}
