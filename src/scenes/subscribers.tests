// What SUB and UNSUB do.
import server/scenarios { close, wait }
import ./helpers { framed, publish, receive, send, with_rover }

with scenarios

test "each subscriber gets just its own measurements, in the form that it asked for" {
  with_rover(() => {
    expect send("ann", "SUB raw wheel.slip mode\n") == "OK\n"
    expect send("bo", "SUB cal tilt\nSUB raw tilt\n") == "OK\nOK\n"
    expect send("cy", "SUB raw lamp\n") == "OK\n"
    publish(1, [0x1f, 0xe7, 0x7f])
    expect receive("ann") == "DATA 1 v1 mode=1 wheel[0].slip=7 wheel[1].slip=-1\n"
    expect receive("bo") == "DATA 1 v1 tilt=-25 tilt=-2.25:deg\n"
    expect receive("cy") == ""
  })
}

test "a field that's absent is left out, even if the last record had it" {
  with_rover(() => {
    expect send("ann", "SUB raw wheel.slip\n") == "OK\n"
    publish(1, [0x10, 0, 0x12])
    publish(1, [0x00, 0])
    expect receive("ann") == "DATA 1 v1 wheel[0].slip=1 wheel[1].slip=2\n"
  })
}

test "a name follows its field from one version to another" {
  with_rover(() => {
    expect send("ann", "SUB raw tilt\nSUB cal tilt\n") == "OK\nOK\n"
    for version in [u16(1), 2, 1] { publish(version, [0x03, 0xe8]) }
    expect receive("ann").lines() == [
      "DATA 1 v1 tilt=1000 tilt=90:deg",
      "DATA 2 v2 tilt=3 tilt=no-table",
      "DATA 3 v1 tilt=1000 tilt=90:deg",
    ]
  })
}

test "a value outside its table isn't given an amount" {
  with_rover(() => {
    expect send("ann", "SUB cal tilt\n") == "OK\n"
    for packed in [[u8(0x03), 0xe9], [0x08, 0], [0, 0]] { publish(1, packed) }
    expect receive("ann")
      == "DATA 1 v1 tilt=above-table\nDATA 2 v1 tilt=below-table\nDATA 3 v1 tilt=0:deg\n"
  })
}

test "nobody sees any part of a rejected record" {
  with_rover(() => {
    expect send("ann", "SUB raw mode\n") == "OK\n"
    expect send("rover", framed(1, [0x10, 0]) + framed(1, [0, 0, 0]) + framed(3, [0, 0]))
      == "ERR too-short\nERR too-long\nERR unknown-version\n"
    expect receive("ann") == ""
  })
}

test "a change of interests applies from its reply on" {
  with_rover(() => {
    expect send("ann", "SUB raw tilt\n") == "OK\n"
    publish(2, [1, 2])
    expect send("ann", "SUB raw lamp\n") == "DATA 1 v2 tilt=1\nOK\n"
    publish(2, [3, 4])
    expect send("ann", "UNSUB raw tilt\n") == "DATA 2 v2 tilt=3 lamp=4\nOK\n"
    publish(2, [5, 6])
    expect send("ann", "UNSUB raw lamp\n") == "DATA 3 v2 lamp=6\nOK\n"
    publish(2, [7, 8])
    expect receive("ann") == ""
  })
}

test "a command with one bad name changes nothing" {
  with_rover(() => {
    expect send("ann", "SUB raw tilt lump\n") == "ERR unknown-name lump\n"
    expect send("ann", "SUB cal tilt lamp\n") == "ERR no-table lamp\n"
    expect send("ann", "SUB raw\n\nSUB tilt lamp\n") == "ERR bad-arguments\nERR bad-arguments\n"
    expect send("ann", "SUB raw lamp\nUNSUB raw lamp lump\n") == "OK\nERR unknown-name lump\n"
    publish(2, [1, 2])
    expect receive("ann") == "DATA 1 v2 lamp=2\n"
  })
}

test "only a client with no subscriptions is dropped for being quiet" {
  with_rover(() => {
    expect send("ann", "SUB raw lamp\n") == "OK\n"
    expect send("bo", "SUB raw lamp\nUNSUB raw lamp\n") == "OK\nOK\n"
    wait(11m)
    publish(2, [1, 2])
    expect receive("ann") == "DATA 1 v2 lamp=2\n"
    expect receive("bo") == "BYE timed-out\n"
  })
}

test "subscriptions end when their client leaves, or starts to publish" {
  with_rover(() => {
    for name in ["ann", "bo"] { expect send(name, "SUB raw lamp\n") == "OK\n" }
    publish(2, [1, 2])
    close("ann")
    expect send("bo", concat(["PUBLISH\n", framed(2, [3, 4])])) == "DATA 1 v2 lamp=2\nOK\nOK 2\n"
    publish(2, [5, 6])
    expect receive("ann") + receive("bo") == ""
  })
}
