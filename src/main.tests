// These tests run the real main on a simulated network, disk and clock.
import tasks
import server/scenarios {
  checkpoint, close, reload_config, remove_file, send_sigterm, wait, write_bytes, write_bytes_until,
}
import ./scenes/helpers {
  ask, counted, drilling, driving, framed, in_millivolts, long_name, packed_fields, parked, publish,
  receive, receive_to_end, sample, send, send_without_reading, version_1, version_2,
  with_dictionaries, with_dictionary, with_long_lines, with_rover, with_sample, with_server, zeros,
}

with scenarios

const flags: List<Text> = ["--listen", "127.0.0.1:8090", "--dictionaries", "dicts"]

// Starts the server on a disk with these files, and runs the scenario.
pub fn with_files(files: [(Str, [u8])], scenario: fn()) {
  scenarios.run(main, settings: flags.map(flag => flag[..]), files: files, scenario)
}

// ## Starting and stopping

test "the folder's dictionaries are loaded" {
  with_server(() => { expect send("ann", "VERSIONS\n") == "OK 1 2\n" })
}

fn expect_no_start(files: [(Str, [u8])], message: Str) {
  scenarios.run(main, autostart: false, files: files, () => {
    outcome = scenarios.run_command(flags.join(" "))
    expect outcome.exit_code == 2
    expect outcome.stderr.contains(message)
  })
}

test "a mistake in a dictionary stops the server from starting" {
  expect_no_start([("dicts/a.dict", "version 1\n\nwhat")], "a.dict, line 3")
}

test "two different dictionaries of one version stop the server from starting" {
  expect_no_start(
    [("dicts/a.dict", "version 1\nfield a u8"), ("dicts/b.dict", "version 1\nfield a s8")],
    "in b.dict: version 1 already means something else",
  )
}

test "a folder with no dictionaries stops the server from starting" {
  expect_no_start([("dicts/a.txt", "version 1")], "no .dict files")
}

test "a dictionary that isn't UTF-8 is a mistake like any other" {
  latin_1 = concat(["version 1\ntable heat ", [0xb0], "C 0:0 1:1"])
  expect_no_start([("dicts/a.dict", latin_1)], "a.dict, line 2")
}

test "a folder that isn't there stops the server from starting" {
  expect_no_start([("other/a.dict", version_2)], "no such file or folder")
}

test "hidden files, and those with other endings, are ignored" {
  with_files([("dicts/a.dict", version_2), ("dicts/.#a.dict", "?"), ("dicts/a.dict~", "?")], () => {
    expect send("ann", "VERSIONS\n") == "OK 2\n"
  })
}

test "a blank line is ignored, and a line may end in CR LF" {
  with_server(() => { expect send("ann", "\n \t\r\nVERSIONS\r\n") == "OK 1 2\n" })
}

test "a line that isn't a command closes the connection" {
  with_server(() => {
    reply = write_bytes("ann", "HELLO\nVERSIONS\n", 1s)
    expect reply.bytes() == "BYE bad-command\n"
    expect reply.is_closed()
  })
}

test "a line that isn't text, or is too long, closes the connection" {
  with_server(() => {
    expect send("ann", concat(["SUB raw ", [0xff], "\n"])) == "BYE bad-command\n"
    expect send("bo", "{"STATUS".pad_end(8192)}\n") == "OK accepted=0 rejected=0\n"
    expect send("bo", "{"STATUS".pad_end(8193)}\n") == "BYE too-long\n"
  })
}

test "a shutdown waits for an idle client to close, but only for 4 s" {
  does_close = each(true, false)
  with_server(() => {
    expect send("ann", "VERSIONS\n") == "OK 1 2\n"
    since = checkpoint()
    _ = tasks.all(
      () => send_sigterm(),
      () => if does_close { expect receive("ann") == "BYE shutting-down\n" },
    )
    expect since.exit_codes() == [0]
    expect (checkpoint().at - since.at) / 1000 == if does_close { 0 } else { 4 }
    if not does_close { expect receive("ann") == "BYE shutting-down\n" }
  })
}

// ## Records

test "each record is accepted or rejected by itself" {
  with_rover(() => {
    expect send("rover", framed(1, [0, 0])) == "OK 1\n"
    expect send("rover", framed(3, [0, 0])) == "ERR unknown-version\n"
    expect send("rover", framed(256, [0, 0])) == "ERR unknown-version\n"
    expect send("rover", framed(1, [0])) == "ERR too-short\n"
    expect send("rover", framed(1, [0, 0, 0])) == "ERR too-long\n"
    expect send("rover", [0, 0, 0, 1, 9]) == "ERR no-version\nERR no-version\n"
    expect send("rover", framed(1, List.filled(8190, u8(0)))) == "ERR too-long\n"
    expect send("rover", framed(1, List.filled(8191, u8(0)))) == "ERR too-large\n"
    expect send("rover", framed(2, [0, 0])) == "OK 2\n"
    expect send("ann", "STATUS\n") == "OK accepted=2 rejected=8\n"
  })
}

test "every record of a burst is answered and delivered, in order" {
  with_rover(() => {
    expect send("ann", "SUB raw lamp\n") == "OK\n"
    burst = List.filled_by(300, i => framed(2, [0, u8(i % 256)]) + framed(2, [0])).join([])
    expect send("rover", burst) == List.filled_by(300, i => "OK {i + 1}\nERR too-short\n").join("")
    lines = List.filled_by(300, i => "DATA {i + 1} v2 lamp={i % 256}\n").join("")
    expect send("ann", "STATUS\n") == "{lines}OK accepted=300 rejected=300\n"
  })
}

test "a record may arrive in pieces, and one that's cut off doesn't count" {
  with_rover(() => {
    frame = framed(1, [0, 0])
    for byte in frame[..5] { expect send("rover", [byte]) == "" }
    expect send("rover", frame[5..] + frame[..5]) == "OK 1\n"
    close("rover")
    expect send("ann", "STATUS\n") == "OK accepted=1 rejected=0\n"
  })
}

test "a rover may be quiet between records, but not partway through one" {
  with_rover(() => {
    wait(10m)
    expect send("rover", framed(1, [0, 0]) + [0]) == "OK 1\n"
    wait(61s)
    expect receive("rover") == "BYE timed-out\n"
  })
}

// ## Subscribers

test "each subscriber gets just its own measurements, in the form that it asked for" {
  with_rover(() => {
    expect send("ann", "SUB raw wheel.slip mode\n") == "OK\n"
    expect send("bo", "SUB cal tilt\nSUB raw tilt\n") == "OK\nOK\n"
    expect send("cy", "SUB raw lamp\n") == "OK\n"
    publish(1, [0x1f, 0xe7, 0x7f])
    expect receive("ann") == "DATA 1 v1 mode=1 wheel[0].slip=7 wheel[1].slip=-1\n"
    expect receive("bo") == "DATA 1 v1 tilt=-25 tilt=-2.25:deg\n"
    expect receive("cy") == ""
  })
}

test "a field that's absent is left out, even if the last record had it" {
  with_rover(() => {
    expect send("ann", "SUB raw wheel.slip\n") == "OK\n"
    publish(1, [0x10, 0, 0x12])
    publish(1, [0x00, 0])
    expect receive("ann") == "DATA 1 v1 wheel[0].slip=1 wheel[1].slip=2\n"
  })
}

test "a name follows its field from one version to another" {
  with_rover(() => {
    expect send("ann", "SUB raw tilt\nSUB cal tilt\n") == "OK\nOK\n"
    for version in [u16(1), 2, 1] { publish(version, [0x03, 0xe8]) }
    expect receive("ann").lines() == [
      "DATA 1 v1 tilt=1000 tilt=90:deg",
      "DATA 2 v2 tilt=3 tilt=no-table",
      "DATA 3 v1 tilt=1000 tilt=90:deg",
    ]
  })
}

test "a value outside its table isn't given an amount" {
  with_rover(() => {
    expect send("ann", "SUB cal tilt\n") == "OK\n"
    for packed in [[u8(0x03), 0xe9], [0x08, 0], [0, 0]] { publish(1, packed) }
    expect receive("ann")
      == "DATA 1 v1 tilt=above-table\nDATA 2 v1 tilt=below-table\nDATA 3 v1 tilt=0:deg\n"
  })
}

test "nobody sees any part of a rejected record" {
  with_rover(() => {
    expect send("ann", "SUB raw mode\n") == "OK\n"
    expect send("rover", framed(1, [0x10, 0]) + framed(1, [0, 0, 0]) + framed(3, [0, 0]))
      == "ERR too-short\nERR too-long\nERR unknown-version\n"
    expect receive("ann") == ""
  })
}

test "a change of interests applies from its reply on" {
  with_rover(() => {
    expect send("ann", "SUB raw tilt\n") == "OK\n"
    publish(2, [1, 2])
    expect send("ann", "SUB raw lamp\n") == "DATA 1 v2 tilt=1\nOK\n"
    publish(2, [3, 4])
    expect send("ann", "UNSUB raw tilt\n") == "DATA 2 v2 tilt=3 lamp=4\nOK\n"
    publish(2, [5, 6])
    expect send("ann", "UNSUB raw lamp\n") == "DATA 3 v2 lamp=6\nOK\n"
    publish(2, [7, 8])
    expect receive("ann") == ""
  })
}

test "a command with one bad name changes nothing" {
  with_rover(() => {
    expect send("ann", "SUB raw tilt lump\n") == "ERR unknown-name lump\n"
    expect send("ann", "SUB cal tilt lamp\n") == "ERR no-table lamp\n"
    expect send("ann", "SUB raw\n\nSUB tilt lamp\n") == "ERR bad-arguments\nERR bad-arguments\n"
    expect send("ann", "SUB raw lamp\nUNSUB raw lamp lump\n") == "OK\nERR unknown-name lump\n"
    publish(2, [1, 2])
    expect receive("ann") == "DATA 1 v2 lamp=2\n"
  })
}

test "only a client with no subscriptions is dropped for being quiet" {
  with_rover(() => {
    expect send("ann", "SUB raw lamp\n") == "OK\n"
    expect send("bo", "SUB raw lamp\nUNSUB raw lamp\n") == "OK\nOK\n"
    wait(11m)
    publish(2, [1, 2])
    expect receive("ann") == "DATA 1 v2 lamp=2\n"
    expect receive("bo") == "BYE timed-out\n"
  })
}

test "subscriptions end when their client leaves, or starts to publish" {
  with_rover(() => {
    for name in ["ann", "bo"] { expect send(name, "SUB raw lamp\n") == "OK\n" }
    publish(2, [1, 2])
    close("ann")
    expect send("bo", concat(["PUBLISH\n", framed(2, [3, 4])])) == "DATA 1 v2 lamp=2\nOK\nOK 2\n"
    publish(2, [5, 6])
    expect receive("ann") + receive("bo") == ""
  })
}

// ## Watches

test "a watch reports the first value after its OK, and then each change" {
  with_sample(() => {
    ask("ann", ["WATCH raw mode"])
    for packed in [parked(0), parked(0), driving(0, 0)] { publish(1, packed) }
    ask("bo", ["WATCH raw mode"])
    publish(1, driving(0, 0))
    expect send("rover", framed(1, parked(0) + [0])) == "ERR too-long\n"
    for packed in [driving(0, 0), parked(0)] { publish(1, packed) }
    expect receive("ann") == "EVENT 1 v1 mode=0\nEVENT 3 v1 mode=1\nEVENT 6 v1 mode=0\n"
    expect receive("bo") == "EVENT 4 v1 mode=1\nEVENT 6 v1 mode=0\n"
  })
}

test "a watch with a step reports a slow drift" {
  with_sample(() => {
    ask("ann", ["WATCH cal battery by 1.5:V"])
    expect send("ann", "PLAN 1\n") == "OK mode battery taps\n"
    for battery in [1024, 960, 896, 1023, 1024] { publish(1, parked(battery)) }
    expect receive("ann")
      == "EVENT 1 v1 battery=12:V\nEVENT 3 v1 battery=10.5:V\nEVENT 5 v1 battery=12:V\n"
  })
}

test "a watch with limits reports each repeat's crossings" {
  with_sample(() => {
    ask("ann", ["WATCH cal wheel.current within -4:A 4:A"])
    for (left, right) in [(100, 800), (200, 801), (200, 900), (-900, 1001), (0, 1023), (0, 0)] {
      publish(1, driving(left, right))
    }

    expect receive("ann").lines() == [
      "EVENT 1 v1 ok:wheel[0].current=0.5:A ok:wheel[1].current=4:A",
      "EVENT 2 v1 high:wheel[1].current=4.005:A",
      "EVENT 4 v1 low:wheel[0].current=-4.5:A unknown:wheel[1].current=above-table",
      "EVENT 5 v1 ok:wheel[0].current=0:A",
      "EVENT 6 v1 ok:wheel[1].current=0:A",
    ]
  })
}

test "a record without a field or a repeat makes a watch forget nothing" {
  with_sample(() => {
    ask("ann", ["WATCH raw tap.force"])
    for packed in [drilling([5, -7]), parked(0), drilling([5]), drilling([6, -7, 0])] {
      publish(1, packed)
    }

    expect receive("ann")
      == "EVENT 1 v1 tap[0].force=5 tap[1].force=-7\nEVENT 4 v1 tap[0].force=6 tap[2].force=0\n"
  })
}

test "events follow a record's data, and the same watch again starts afresh" {
  with_sample(() => {
    ask("ann", ["SUB raw mode", "WATCH raw battery within 1000 2000", "WATCH cal battery"])
    for _ in 0..2 { publish(1, parked(1024)) }
    expect receive("ann")
      == "DATA 1 v1 mode=0\nEVENT 1 v1 ok:battery=1024 battery=12:V\nDATA 2 v1 mode=0\n"

    ask("ann", ["WATCH raw battery within 1000 2000", "UNSUB raw mode"])
    publish(1, parked(1024))
    expect receive("ann") == "EVENT 3 v1 ok:battery=1024\n"

    ask("ann", ["UNWATCH cal battery"])
    publish(1, parked(512))
    expect receive("ann") == "EVENT 4 v1 low:battery=512\n"
  })
}

test "an amount in another unit isn't measured against a limit or a step" {
  with_dictionaries([("dicts/1.dict", sample), ("dicts/2.dict", in_millivolts)], () => {
    ask("ann", ["WATCH cal battery within 10:V 30:V"])
    ask("bo", ["WATCH cal battery by 1:V"])
    publish(1, parked(1024))
    for battery in [u8(120), 121] { publish(2, [battery]) }
    publish(1, parked(1024))
    expect receive("ann").lines() == [
      "EVENT 1 v1 ok:battery=12:V",
      "EVENT 2 v2 unknown:battery=12000:mV",
      "EVENT 4 v1 ok:battery=12:V",
    ]
    expect receive("bo").lines() == [
      "EVENT 1 v1 battery=12:V",
      "EVENT 2 v2 battery=12000:mV",
      "EVENT 3 v2 battery=12100:mV",
      "EVENT 4 v1 battery=12:V",
    ]
  })
}

test "a watch that's refused reports nothing" {
  with_sample(() => {
    expect send("ann", "WATCH raw speed\n") == "ERR unknown-name speed\n"
    expect send("ann", "WATCH cal mode\n") == "ERR no-table mode\n"
    expect send("ann", "WATCH cal battery by 1:A\n") == "ERR wrong-unit battery\n"
    for rest in [
      "cal battery by 1",
      "raw battery by 0",
      "raw battery within 2 1",
      "raw mode battery",
    ] {
      expect send("ann", "WATCH {rest}\n") == "ERR bad-arguments\n"
    }

    ask("ann", ["UNWATCH raw mode"])
    publish(1, parked(0))
    expect receive("ann") == ""
  })
}

test "a subscriber with too many values is told so, and costs nobody else anything" {
  with_dictionary(counted("x"), () => {
    ask("ann", ["WATCH raw g.x"])
    ask("bo", ["WATCH raw n"])
    for i, n in [4096, 1, 4097] { expect send("rover", framed(1, zeros(n))) == "OK {i + 1}\n" }

    items = List.filled_by(4096, i => " g[{i}].x=0").join("")
    expect receive_to_end("ann") == "EVENT 1 v1{items}\nBYE too-many-values\n"
    expect receive("bo") == "EVENT 1 v1 n=4096\nEVENT 2 v1 n=1\nEVENT 3 v1 n=4097\n"
  })
}

test "a watch is refused for the first mistake that it has, and changes nothing" {
  with_server(() => {
    expect send("ann", "WATCH cal lump by 0:deg\n") == "ERR bad-arguments\n"
    expect send("ann", "WATCH cal lump by 1:A\n") == "ERR unknown-name lump\n"
    expect send("ann", "WATCH cal lamp by 1:A\n") == "ERR no-table lamp\n"
    expect send("ann", "WATCH cal tilt within 1:A 2:A\n") == "ERR wrong-unit tilt\n"
    expect send("ann", "UNWATCH raw lump\n") == "ERR unknown-name lump\n"
    expect send("ann", "UNWATCH cal lamp\n") == "ERR no-table lamp\n"
    expect send("ann", "PLAN 2\n") == "OK\n"
  })
}

test "a plan reads what's watched, whatever is subscribed to, and the other way round" {
  with_server(() => {
    expect send("ann", "WATCH cal tilt by 1:deg\nSUB raw lamp\nPLAN 2\n")
      == "OK\nOK\nOK tilt lamp\n"
    expect send("ann", "UNSUB cal tilt\nUNWATCH raw lamp\nUNWATCH raw tilt\nPLAN 2\n")
      == "OK\nOK\nOK\nOK tilt lamp\n"
    expect send("ann", "UNWATCH cal tilt\nPLAN 2\n") == "OK\nOK lamp\n"
  })
}

test "a client with a watch isn't dropped for being quiet" {
  with_server(() => {
    expect send("ann", "WATCH raw lamp\n") == "OK\n"
    expect send("bo", "WATCH raw lamp\nUNWATCH raw lamp\n") == "OK\nOK\n"
    wait(11m)
    expect receive("ann") == "" and receive("bo") == "BYE timed-out\n"
  })
}

test "watches end when their client leaves, or starts to publish" {
  with_server(() => {
    for name in ["ann", "bo"] { expect send(name, "WATCH raw lamp\n") == "OK\n" }
    close("ann")
    expect send("bo", concat(["PUBLISH\n", framed(2, [3, 4])])) == "OK\nOK 1\n"
    expect send("cy", "PLAN 2\n") == "OK\n"
  })
}

// ## Reading

test "a READ's arguments and names are checked before there has to be a record" {
  with_sample(() => {
    expect send("ann", "READ raw mode\n") == "ERR no-record\n"
    expect send("ann", "READ raw mode speed\n") == "ERR unknown-name speed\n"
    expect send("ann", "READ cal mode\n") == "ERR no-table mode\n"
    expect send("ann", "READ raw\n") == "ERR bad-arguments\n"
  })
}

test "a client that comes after a record can read it, and isn't subscribed by that" {
  with_sample(() => {
    packed = packed_fields([(1, 2), (1024, 12), (-250, 11), (100, 11)])
    publish(1, packed)
    expect send("ann", "READ cal wheel.current battery battery\n")
      == "OK 1 v1 battery=12:V wheel[0].current=-1.25:A wheel[1].current=0.5:A\n"
    expect send("ann", "READ raw battery\n") == "OK 1 v1 battery=1024\n"
    expect send("ann", "PLAN 1\nSTATUS\n") == "OK mode taps\nOK accepted=1 rejected=0\n"
    publish(1, packed)
    expect receive("ann") == ""
    wait(11m)
    expect receive("ann") == "BYE timed-out\n"
  })
}

test "a READ gives the latest record's values, and leaves out a name that has none" {
  with_sample(() => {
    for battery in [1024, 512] { publish(1, parked(battery)) }
    expect send("ann", "READ cal battery\n") == "OK 2 v1 battery=6:V\n"
    expect send("ann", "READ raw tap.force\n") == "OK 2 v1\n"
  })
}

test "a READ gives nothing of an earlier mode or repeat, or of a rejected record" {
  with_sample(() => {
    expect send("rover", framed(1, parked(7) + [0])) == "ERR too-long\n"
    expect send("ann", "READ raw battery\n") == "ERR no-record\n"
    for packed in [driving(1, 2), drilling([5, -7]), drilling([6])] { publish(1, packed) }
    expect send("rover", framed(1, parked(7) + [0]) + framed(9, parked(7)))
      == "ERR too-long\nERR unknown-version\n"
    expect send("ann", "READ raw wheel.current tap.force battery\n")
      == "OK 3 v1 battery=0 tap[0].force=6\n"
  })
}

test "a READ's reply follows its record's lines, and doesn't affect a watch" {
  with_sample(() => {
    publish(1, parked(1024))
    ask("ann", ["SUB raw battery", "WATCH raw mode"])
    expect send("ann", "READ raw mode battery\n") == "OK 1 v1 mode=0 battery=1024\n"
    expect send("rover", framed(1, parked(1024))) == "OK 2\n"
    expect send("ann", "READ raw mode\n")
      == "DATA 2 v1 battery=1024\nEVENT 2 v1 mode=0\nOK 2 v1 mode=0\n"
  })
}

test "a READ uses the latest record's own version, even if its rover has gone" {
  with_dictionaries([("dicts/1.dict", sample), ("dicts/2.dict", in_millivolts)], () => {
    publish(1, parked(1024))
    ask("lander", ["PUBLISH"])
    expect send("lander", framed(2, [120])) == "OK 2\n"
    close("lander")
    expect send("ann", "READ cal battery\n") == "OK 2 v2 battery=12000:mV\n"
    expect send("ann", "READ raw mode battery\n") == "OK 2 v2 battery=120\n"
  })
}

test "a reload keeps the latest record, which has no value for a name that's new" {
  with_rover(() => {
    publish(2, [1, 2])
    remove_file("dicts/a.dict")
    reload_config([("dicts/c.dict", "version 3\ntable t V 0:0 1:1\nfield lamp u1 t\nfield fan u1")])
    wait(1s)
    expect send("ann", "READ raw fan lamp\nREAD cal lamp\n")
      == "OK 1 v2 lamp=2\nOK 1 v2 lamp=no-table\n"
  })
}

test "a reply that would be too long is only an error" {
  name = "x".repeat(100)
  with_dictionary(counted(name), () => {
    publish(1, zeros(10_000))
    expect send("ann", "READ raw g.{name}\n") == "ERR data-too-long\n"
    expect send("ann", "READ raw n\n") == "OK 1 v1 n=10000\n"
  })
}

// ## A connection's names

// Subscribes to the fields from f1 to this one, in as many commands as it takes.
fn subscribe_up_to(connection: Str, form: Str, last: Int) {
  names = List.filled_by(last, i => "f{i + 1}")
  for some_names in names.chunks(1000) { ask(connection, ["SUB {form} {some_names.join(" ")}"]) }
}

test "a connection may have 8,192 subscriptions and watches in all" {
  fields = List.filled_by(4097, i => "field f{i + 1} u1 t\n").join("")
  with_dictionary("version 1\ntable t V 0:0 1:1\n{fields}", () => {
    subscribe_up_to("ann", "raw", 4096)
    subscribe_up_to("ann", "cal", 4095)
    ask("ann", ["WATCH raw f1", "SUB raw f1", "WATCH raw f1 by 1"])
    expect send("ann", "SUB cal f4096\n") == "ERR too-many-names\n"
    expect send("ann", "WATCH cal f1\n") == "ERR too-many-names\n"
    expect send("ann", "SUB raw f4097 speed\n") == "ERR unknown-name speed\n"
    expect send("ann", "WATCH cal f1 by 1:A\n") == "ERR wrong-unit f1\n"

    ask("ann", ["UNSUB raw f1"])
    expect send("ann", "SUB raw f1 f4097\n") == "ERR too-many-names\n"
    ask("ann", ["SUB cal f4096"])

    // A name that's given twice takes one place.
    ask("ann", ["UNWATCH raw f1", "SUB raw f4097 f2 f4097"])
    expect send("ann", "WATCH raw f1\n") == "ERR too-many-names\n"
  })
}

// Each has 4,096 letters, so together they have 256 KiB.
const long_names: List<Text> = List.filled_by(64, i => "x".repeat(i + 1).pad_end(4096, 'y'))

fn with_long_names(scenario: fn()) {
  fields = long_names.map(name => "field {name} u1\n").join("")
  with_dictionary("version 1\n{fields}field z u1", scenario)
}

test "a connection's names may have 256 KiB in all" {
  with_long_names(() => {
    for name in long_names { ask("ann", ["SUB raw {name}"]) }
    expect send("ann", "SUB raw z\n") == "ERR too-many-names\n"
    ask("bo", ["SUB raw z"])
  })
}

test "a name that's subscribed to and watched counts twice, and a refusal changes nothing" {
  with_long_names(() => {
    for name in long_names[..32] { ask("ann", ["SUB raw {name}", "WATCH raw {name}"]) }
    publish(1, List.filled(9, u8(0)))
    items = long_names[..32].map(name => " {name}=0").join("")
    expect receive("ann") == "DATA 1 v1{items}\nEVENT 1 v1{items}\n"

    expect send("ann", "{each("SUB", "WATCH")} raw z\n") == "ERR too-many-names\n"
    publish(1, List.filled(9, u8(0)))
    expect receive("ann") == "DATA 2 v1{items}\n"

    ask("ann", ["WATCH raw {long_names[0]} by 1", "UNWATCH raw {long_names[1]}", "SUB raw z"])
    expect send("ann", "WATCH raw {long_names[1]}\n") == "ERR too-many-names\n"
  })
}

// ## Several clients at once

test "a subscriber that stops reading is dropped with no gap, and holds up nobody else" {
  with_long_lines(() => {
    expect send("ann", "SUB raw n\n") == "OK\n"
    for n in 1..=30 {
      publish(1, List.filled(26, u8(n)))
      expect receive("ann") == "DATA {n} v1 n={n}\n"
    }

    reply = write_bytes_until("slow", [], 30s, _ => false)
    lines = reply.bytes().utf8_lossy().lines()
    expect reply.is_closed() and lines.last() == "BYE too-slow"
    expect lines.size == 23
    for i, line in lines[..22] { expect line.starts_with("DATA {i + 1} v1 g[0].") }
  })
}

test "a watcher that stops reading is dropped after both of a record's lines" {
  with_long_lines(() => {
    ask("slow", ["WATCH raw n"])
    for n in 1..=30 { publish(1, List.filled(26, u8(n))) }

    lines = write_bytes_until("slow", [], 30s, _ => false).bytes().utf8_lossy().lines()
    expect lines.size == 45 and lines.last() == "BYE too-slow"
    for n in 1..=22 {
      expect lines[2 * n - 2].starts_with("DATA {n} v1 g[0].")
      expect lines[2 * n - 1] == "EVENT {n} v1 n={n}"
    }
  })
}

test "a READ doesn't get a subscriber dropped, however far behind it is" {
  // Records 2 to 22 make a whole backlog, and one more is too many with or without a READ.
  last = each(21, 22, 23)
  with_long_lines(() => {
    publish(1, List.filled(26, u8(1)))
    values = receive("slow").strip_prefix("DATA ") else panic("it's subscribed")

    // The second command waits in the broker for as long as the first one's reply is being sent.
    begun = send_without_reading("slow", "READ raw g.{long_name}\nREAD raw n\n")
    wait(1s)
    for n in 2..=last { publish(1, List.filled(26, u8(n))) }

    reply = write_bytes_until("slow", [], 30s, _ => false)
    lines = (begun + reply.bytes().utf8_lossy()).lines()
    expect lines.size == min(last, 22) + 1 and "{lines[0]}\n" == "OK {values}"
    for i in 1..lines.size - 1 { expect lines[i].starts_with("DATA {i + 1} v1 g[0].") }
    expect lines.last() == if last <= 22 { "OK {last} v1 n={last}" } else { "BYE too-slow" }
    expect reply.is_closed() == (last > 22)
  })
}

test "a command from 4 MiB behind is answered after the earlier lines, and the next record follows" {
  (line, answer) = each(
    ("READ raw", "ERR bad-arguments"),
    ("SUB raw speed", "ERR unknown-name speed"),
    ("STATUS", "OK accepted=6 rejected=0"),
    ("UNSUB raw n", "OK"),
  )
  name = "x".repeat(100)
  with_dictionary(counted(name), () => {
    ask("ann", ["SUB raw g.{name}"])
    for _ in 0..6 { publish(1, zeros(9000)) }

    items = List.filled_by(9000, i => " g[{i}].{name}=0").join("")
    lines = List.filled_by(6, i => "DATA {i + 1} v1{items}\n").join("")
    expect send("ann", "{line}\n").strip_prefix(lines) == "{answer}\n"
    publish(1, zeros(1))
    expect receive("ann") == "DATA 7 v1 g[0].{name}=0\n"
  })
}

test "while two rovers publish and others start to watch, a watcher hears of every change" {
  with_rover(() => {
    ask("lander", ["PUBLISH"])
    ask("ann", ["WATCH raw lamp"])
    requests = [
      ("rover", framed(2, [0, 1]) + framed(2, [0, 1])),
      ("lander", framed(2, [0, 2])),
      ("bo", copy "WATCH raw lamp\nWATCH raw lamp\n".bytes),
    ]
    replies = simulate(only: [], () => tasks.map(requests, ((name, bytes)) => send(name, bytes)))

    // The lander's reply says which of the three records was its own.
    lamps = List.filled_by(3, i => if replies[1] == "OK {i + 1}\n" { 2 } else { 1 })
    expect lamps.has(2) and receive("ann") == changes_in(lamps, 0, 3)

    // Each of the other's watches began at some record, and knew nothing of the earlier ones.
    expect any first in 0..=3 {
      any second in first..=3 {
        replies[2] == "OK\n{changes_in(lamps, first, second)}OK\n{changes_in(lamps, second, 3)}"
      }
    }
  })
}

// What a watch reports of the lamps from `first` up to `end`.
fn changes_in(lamps: [Int], first: Int, end: Int) -> Text {
  var lines = ""
  for i in first..end {
    if i == first or lamps[i] != lamps[i - 1] { lines.add("EVENT {i + 1} v2 lamp={lamps[i]}\n") }
  }

  lines
}

test "while two rovers publish, each READ's reply follows just the lines up to its record" {
  with_rover(() => {
    ask("lander", ["PUBLISH"])
    publish(2, [0, 9])
    for name in ["ann", "bo"] { ask(name, ["SUB raw lamp"]) }
    reads = copy "READ raw lamp\n".repeat(2).bytes
    requests = [
      ("rover", framed(2, [0, 1]) + framed(2, [0, 1])),
      ("lander", framed(2, [0, 2])),
      ("ann", reads),
      ("bo", reads),
    ]
    replies = simulate(only: [], () => tasks.map(requests, ((name, bytes)) => send(name, bytes)))
    expect (replies[0] + replies[1]).lines().sorted() == ["OK 2", "OK 3", "OK 4"]

    // The lander's reply says which of the records was its own.
    stamped = List.filled_by(4, i => {
      lamp = if i == 0 { 9 } else if replies[1] == "OK {i + 1}\n" { 2 } else { 1 }
      "{i + 1} v2 lamp={lamp}"
    })

    for received in replies[2..] {
      var number = 1
      for line in received.lines() {
        if line.starts_with("DATA ") { number += 1 }
        expect line.cut(' ').1 == stamped[number - 1]
      }

      expect number == 4 and received.count("OK ") == 2
    }
  })
}

test "a subscriber whose line would be too long is told so, and costs nobody else anything" {
  name = "x".repeat(8000)
  with_dictionary("version 1\nfield n u8\ngroup g n\nfield {name} u8\nend", () => {
    ask("ann", ["SUB raw g.{name}"])
    ask("bo", ["SUB raw n"])
    for i, n in [u8(1), 200, 1] {
      expect send("rover", framed(1, List.filled(1 + Int(n), n))) == "OK {i + 1}\n"
    }

    expect receive_to_end("ann") == "DATA 1 v1 g[0].{name}=1\nBYE data-too-long\n"
    expect send("bo", "PLAN 1\n") == "DATA 1 v1 n=1\nDATA 2 v1 n=200\nDATA 3 v1 n=1\nOK n\n"
  })
}

test "while two rovers publish and others come and go, a subscriber gets every record in order" {
  with_rover(() => {
    expect send("lander", "PUBLISH\n") == "OK\n"
    expect send("ann", "SUB raw lamp\n") == "OK\n"
    requests = [
      ("rover", framed(2, [10, 1]) + framed(2, [20, 2])),
      ("lander", framed(2, [30, 3])),
      ("bo", copy "SUB raw tilt\nUNSUB raw tilt\nSUB raw lamp\nGO\n".bytes),
    ]
    replies = simulate(only: [], () => tasks.map(requests, ((name, bytes)) => send(name, bytes)))

    // Each rover's replies say which numbers its records were given.
    numbers = (replies[0] + replies[1]).lines().map(line => line.trim_prefix("OK "))
    expect numbers.sorted() == ["1", "2", "3"] and numbers[0] < numbers[1]
    lamps = List.filled_by(3, i => "DATA {numbers[i]} v2 lamp={i + 1}")
    expect receive("ann").lines() == lamps.sorted().map(line => line[..])

    // Between two of its replies, the other subscriber only gets what it then wanted.
    tilts = List.filled_by(3, i => "DATA {numbers[i]} v2 tilt={10 * (i + 1)}")
    [before, with_tilt, between, with_lamp] =
      replies[2].split_text("OK\n").list() else panic("three commands succeed")
    expect before == "" and between == ""
    expect with_tilt.lines().all(line => tilts.has(line))
    expect with_lamp.trim_suffix("BYE bad-command\n").lines().all(line => lamps.has(line))
  })
}

// ## Shutting down

const goodbye = "BYE shutting-down\n"

// Each line has 10 KB, so a few of them fill a connection that isn't being read.
const wide_name = "x".repeat(1250)
const wide = "version 1\ngroup g 8\nfield {wide_name} u1\nend"
const wide_record: List<u8> = framed(1, [0])

fn wide_lines(count: Int) -> Text {
  values = List.filled_by(8, i => " g[{i}].{wide_name}=0").join("")
  List.filled_by(count, i => "DATA {i + 1} v1{values}\n").join("")
}

// What a subscriber sent last, and how long after SIGTERM it begins to read.
data Habit { last_sent: LastSent, pause_in_tenths: Tenths }
type LastSent = nothing | half_a_command | command
type Tenths = Int where 0 <= it <= 55
type RecordCount = Int where 0 <= it <= 20
type PartSize = Int where 0 <= it < 5

// The rover sends `earlier` records before SIGTERM, `racing` ones along with it, and then part of
// one more.
fn check_shutdown(habits: [Habit], earlier: RecordCount, racing: RecordCount, part: PartSize) {
  with_dictionary(wide, () => {
    for i in 0..habits.size { ask("sub{i}", ["SUB raw g.{wide_name}"]) }
    for _ in 0..earlier { expect send("rover", wide_record).starts_with("OK ") }
    begun = List.filled_by(habits.size, i => match habits[i].last_sent {
      :nothing => ""
      :half_a_command => send_without_reading("sub{i}", "VERS")
      :command => send_without_reading("sub{i}", "VERSIONS\n")
    })

    wait(100ms)
    since = checkpoint()
    burst = List.filled(racing, wide_record).join([]) + wide_record[..part]
    (replies, exited_at, rests) = simulate(
      only: [],
      () => tasks.all(
        () => receive_to_end("rover", burst),
        () => {
          send_sigterm()
          checkpoint().at - since.at
        },
        () => tasks.map_index(habits.size, i => {
          _ = tasks.sleep(100ms * habits[i].pause_in_tenths)
          receive_to_end("sub{i}")
        }),
      ),
    )

    // The rover knows just which of its records were accepted.
    judged = replies.lines().size - 1
    expect replies == List.filled_by(judged, i => "OK {earlier + i + 1}\n").join("") + goodbye

    // The goodbye only ever follows all the lines, and whoever reads in time gets it.
    everything = wide_lines(earlier + judged) + goodbye
    for i, habit in habits {
      received = begun[i] + rests[i]
      expect everything.starts_with(received.replace("OK 1\n", ""))
      if habit.pause_in_tenths < 40 {
        expect received.ends_with(goodbye)
        expect received.contains("OK 1\n") == (habit.last_sent is :command)
      }
    }

    // The broker only waits for those who have yet to read.
    longest_pause = habits.map(habit => 100 * habit.pause_in_tenths).max() else 0
    expect since.exit_codes() == [0] and exited_at < min(longest_pause + 500, 5000)
  })
}

test "whatever clients are doing at a shutdown, a goodbye follows every accepted record" (
  habits: [Habit; 2],
  earlier: RecordCount,
  racing: RecordCount,
  part: PartSize,
) {
  check_shutdown(habits, earlier, racing, part)
}

test "at a shutdown, a subscriber that's behind has 4 s, even beside one that never reads" {
  last_sent = each(LastSent.all)
  habits = [Habit { last_sent, pause_in_tenths: 55 }, Habit { last_sent, pause_in_tenths: 39 }]
  check_shutdown(habits, earlier: 20, racing: 2, part: 0)
}

test "a shutdown doesn't wait for the rest of a command or a record" {
  habit = Habit { last_sent: :half_a_command, pause_in_tenths: 0 }
  check_shutdown([habit], earlier: 0, racing: 0, part: each(1, 2, 4))
}

test "at a shutdown, a watcher that's behind gets all its events before the goodbye" {
  with_dictionary(wide, () => {
    ask("ann", ["WATCH raw g.{wide_name}"])
    var expected = ""
    for n in 1..=20 {
      publish(1, [u8(255 * (n % 2))])
      items = List.filled_by(8, i => " g[{i}].{wide_name}={n % 2}").join("")
      expected.add("EVENT {n} v1{items}\n")
    }

    (_, received) = tasks.all(
      () => send_sigterm(),
      () => {
        _ = tasks.sleep(1s)
        receive_to_end("ann")
      },
    )
    expect received == expected + goodbye
  })
}

test "at a shutdown, READs that have been read in are answered, even behind a whole backlog" {
  with_long_lines(() => {
    publish(1, List.filled(26, u8(1)))
    expect receive("slow").starts_with("DATA 1 ")
    begun = send_without_reading("slow", "READ raw g.{long_name}\nREAD raw n\n")
    wait(1s)
    for n in 2..=22 { publish(1, List.filled(26, u8(n))) }

    (_, received) = tasks.all(
      () => send_sigterm(),
      () => {
        _ = tasks.sleep(1s)
        receive_to_end("slow")
      },
    )
    expect (begun + received).lines().size == 24
    expect received.ends_with("\nOK 22 v1 n=22\n{goodbye}")
  })
}

// ## Time limits

test "a client with no subscriptions may be quiet for just 10 minutes" {
  with_server(() => {
    expect send("ann", "VERSIONS\n") == "OK 1 2\n"
    wait(595s)
    expect receive("ann") == ""
    wait(10s)
    expect receive("ann") == "BYE timed-out\n"
  })
}

test "anyone may pause for just 60 s partway through a line or a record" {
  with_rover(() => {
    expect send("ann", "SUB raw lamp\nSUB raw") == "OK\n"
    expect send("rover", framed(2, [1, 2])[..5]) == ""
    wait(54s)
    expect receive("ann") + receive("rover") == ""
    wait(6s)
    expect receive("ann") == "BYE timed-out\n" and receive("rover") == "BYE timed-out\n"
  })
}

test "a subscriber may go just 60 s without reading, and its interests then end" {
  with_long_lines(() => {
    publish(1, List.filled(26, u8(0)))
    wait(55s)
    expect send("bo", "PLAN 1\n").starts_with("OK g.x")
    wait(10s)
    expect send("bo", "PLAN 1\n") == "OK\n"
    expect write_bytes_until("slow", [], 30s, _ => false).is_closed()
  })
}

// ## Plans

test "a version's plan reads the modes, and whatever its current subscribers want" {
  with_server(() => {
    expect send("cy", "PLAN 1\nPLAN 2\nPLAN 3\n") == "OK mode\nOK\nERR unknown-version\n"
    expect send("ann", "SUB raw wheel.slip tilt\n") == "OK\n"
    expect send("bo", "SUB cal tilt\n") == "OK\n"
    expect send("cy", "PLAN 1\nPLAN 2\n") == "OK mode tilt wheel.slip\nOK tilt\n"
    close("ann")
    wait(1s)
    expect send("cy", "PLAN 1\n") == "OK mode tilt\n"
    expect send("bo", "UNSUB cal tilt\nPLAN 1\n") == "OK\nOK mode\n"
  })
}

test "a version's fields can be listed" {
  with_server(() => {
    expect send("ann", "FIELDS 1\n") == "OK mode:u4 tilt:s12:deg wheel.slip:s4\n"
    expect send("ann", "FIELDS 3\nFIELDS 65537\n") == "ERR unknown-version\nERR bad-arguments\n"
  })
}

// ## Reloading

test "SIGHUP adds a version, which current subscriptions apply to" {
  with_rover(() => {
    expect send("ann", "SUB raw lamp\n") == "OK\n"
    expect send("rover", framed(3, [0x80])) == "ERR unknown-version\n"
    remove_file("dicts/a.dict")
    reload_config([
      ("dicts/b.dict", "# Only a comment has changed.\n{version_1}"),
      ("dicts/c.dict", "version 3\nfield lamp u1"),
    ])
    wait(1s)
    publish(3, [0x80])
    publish(2, [1, 2])
    expect receive("ann") == "DATA 1 v3 lamp=1\nDATA 2 v2 lamp=2\n"
  })
}

test "a watch follows a version that's loaded later, and a reload makes it forget nothing" {
  with_rover(() => {
    ask("ann", ["WATCH raw lamp"])
    publish(2, [0, 1])
    reload_config([("dicts/c.dict", "version 3\nfield lamp u1")])
    wait(1s)
    for packed in [u8(0x80), 0] { publish(3, [packed]) }
    expect receive("ann") == "EVENT 1 v2 lamp=1\nEVENT 3 v3 lamp=0\n"
  })
}

test "a reload that would change a version, or has a mistake, changes nothing" {
  with_rover(() => {
    expect send("ann", "SUB cal tilt\n") == "OK\n"
    since = checkpoint()
    bad = each(version_1.replace("1000:90", "1000:45"), "version 4\nfield")
    reload_config([("dicts/0.dict", "version 3"), ("dicts/b.dict", bad)])
    wait(1s)
    expect since.was_logged("in b.dict")
    publish(1, [0x03, 0xe8])
    expect send("ann", "VERSIONS\n") == "DATA 1 v1 tilt=90:deg\nOK 1 2\n"
  })
}
