// The limits on a connection's names, lines, values and silences.
import server/scenarios { wait, write_bytes_until }
import ./helpers {
  ask, counted, framed, publish, receive, receive_to_end, send, with_dictionary, with_long_lines,
  with_rover, with_server, zeros,
}

with scenarios

// ## Names

// Subscribes to the fields from f1 to this one, in as many commands as it takes.
fn subscribe_up_to(connection: Str, form: Str, last: Int) {
  names = List.filled_by(last, i => "f{i + 1}")
  for some_names in names.chunks(1000) { ask(connection, ["SUB {form} {some_names.join(" ")}"]) }
}

test "a connection may have 8,192 subscriptions and watches in all" {
  fields = List.filled_by(4097, i => "field f{i + 1} u1 t\n").join("")
  with_dictionary("version 1\ntable t V 0:0 1:1\n{fields}", () => {
    subscribe_up_to("ann", "raw", 4096)
    subscribe_up_to("ann", "cal", 4095)
    ask("ann", ["WATCH raw f1", "SUB raw f1", "WATCH raw f1 by 1"])
    expect send("ann", "SUB cal f4096\n") == "ERR too-many-names\n"
    expect send("ann", "WATCH cal f1\n") == "ERR too-many-names\n"
    expect send("ann", "SUB raw f4097 speed\n") == "ERR unknown-name speed\n"
    expect send("ann", "WATCH cal f1 by 1:A\n") == "ERR wrong-unit f1\n"

    ask("ann", ["UNSUB raw f1"])
    expect send("ann", "SUB raw f1 f4097\n") == "ERR too-many-names\n"
    ask("ann", ["SUB cal f4096"])

    // A name that's given twice takes one place.
    ask("ann", ["UNWATCH raw f1", "SUB raw f4097 f2 f4097"])
    expect send("ann", "WATCH raw f1\n") == "ERR too-many-names\n"
  })
}

// Each has 4,096 letters, so together they have 256 KiB.
const long_names: List<Text> = List.filled_by(64, i => "x".repeat(i + 1).pad_end(4096, 'y'))

fn with_long_names(scenario: fn()) {
  fields = long_names.map(name => "field {name} u1\n").join("")
  with_dictionary("version 1\n{fields}field z u1", scenario)
}

test "a connection's names may have 256 KiB in all" {
  with_long_names(() => {
    for name in long_names { ask("ann", ["SUB raw {name}"]) }
    expect send("ann", "SUB raw z\n") == "ERR too-many-names\n"
    ask("bo", ["SUB raw z"])
  })
}

test "a name that's subscribed to and watched counts twice, and a refusal changes nothing" {
  with_long_names(() => {
    for name in long_names[..32] { ask("ann", ["SUB raw {name}", "WATCH raw {name}"]) }
    publish(1, List.filled(9, u8(0)))
    items = long_names[..32].map(name => " {name}=0").join("")
    expect receive("ann") == "DATA 1 v1{items}\nEVENT 1 v1{items}\n"

    expect send("ann", "{each("SUB", "WATCH")} raw z\n") == "ERR too-many-names\n"
    publish(1, List.filled(9, u8(0)))
    expect receive("ann") == "DATA 2 v1{items}\n"

    ask("ann", ["WATCH raw {long_names[0]} by 1", "UNWATCH raw {long_names[1]}", "SUB raw z"])
    expect send("ann", "WATCH raw {long_names[1]}\n") == "ERR too-many-names\n"
  })
}

// ## Lines and values

test "a subscriber whose line would be too long is told so, and costs nobody else anything" {
  name = "x".repeat(8000)
  with_dictionary("version 1\nfield n u8\ngroup g n\nfield {name} u8\nend", () => {
    ask("ann", ["SUB raw g.{name}"])
    ask("bo", ["SUB raw n"])
    for i, n in [u8(1), 200, 1] {
      expect send("rover", framed(1, List.filled(1 + Int(n), n))) == "OK {i + 1}\n"
    }

    expect receive_to_end("ann") == "DATA 1 v1 g[0].{name}=1\nBYE data-too-long\n"
    expect send("bo", "PLAN 1\n") == "DATA 1 v1 n=1\nDATA 2 v1 n=200\nDATA 3 v1 n=1\nOK n\n"
  })
}

test "a reply that would be too long is only an error" {
  name = "x".repeat(100)
  with_dictionary(counted(name), () => {
    publish(1, zeros(10_000))
    expect send("ann", "READ raw g.{name}\n") == "ERR data-too-long\n"
    expect send("ann", "READ raw n\n") == "OK 1 v1 n=10000\n"
  })
}

test "a subscriber with too many values is told so, and costs nobody else anything" {
  with_dictionary(counted("x"), () => {
    ask("ann", ["WATCH raw g.x"])
    ask("bo", ["WATCH raw n"])
    for i, n in [4096, 1, 4097] { expect send("rover", framed(1, zeros(n))) == "OK {i + 1}\n" }

    items = List.filled_by(4096, i => " g[{i}].x=0").join("")
    expect receive_to_end("ann") == "EVENT 1 v1{items}\nBYE too-many-values\n"
    expect receive("bo") == "EVENT 1 v1 n=4096\nEVENT 2 v1 n=1\nEVENT 3 v1 n=4097\n"
  })
}

// ## Time

test "a client with no subscriptions may be quiet for just 10 minutes" {
  with_server(() => {
    expect send("ann", "VERSIONS\n") == "OK 1 2\n"
    wait(595s)
    expect receive("ann") == ""
    wait(10s)
    expect receive("ann") == "BYE timed-out\n"
  })
}

test "anyone may pause for just 60 s partway through a line or a record" {
  with_rover(() => {
    expect send("ann", "SUB raw lamp\nSUB raw") == "OK\n"
    expect send("rover", framed(2, [1, 2])[..5]) == ""
    wait(54s)
    expect receive("ann") + receive("rover") == ""
    wait(6s)
    expect receive("ann") == "BYE timed-out\n" and receive("rover") == "BYE timed-out\n"
  })
}

test "a subscriber may go just 60 s without reading, and its interests then end" {
  with_long_lines(() => {
    publish(1, List.filled(26, u8(0)))
    wait(55s)
    expect send("bo", "PLAN 1\n").starts_with("OK g.x")
    wait(10s)
    expect send("bo", "PLAN 1\n") == "OK\n"
    expect write_bytes_until("slow", [], 30s, _ => false).is_closed()
  })
}
