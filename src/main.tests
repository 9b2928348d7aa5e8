// These tests run the real main on a simulated network, disk and clock.
import server/scenarios { checkpoint, close, send_sigterm, wait, write_bytes }

with scenarios

const flags: List<Text> = ["--listen", "127.0.0.1:8090", "--dictionaries", "dicts"]

const version_1 = """
  version 1
  field mode u4
  field tilt s12
  """

const version_2 = """
  version 2
  field tilt s8
  field lamp u8
  """

fn with_server(scenario: fn()) {
  scenarios.run(
    main,
    settings: flags.map(flag => flag[..]),
    files: [("dicts/b.dict", version_1), ("dicts/a.dict", version_2), ("dicts/notes.txt", "?")],
    scenario,
  )
}

// Sends bytes on the named connection, which stays open, and returns what arrives within a second.
fn send(connection: Str, bytes: [u8]) -> Text {
  write_bytes(connection, bytes, 1s).bytes().utf8_lossy()
}

fn receive(connection: Str) -> Text { send(connection, "") }

// A record as it's sent, after its size.
fn framed(version: u16, packed: [u8]) -> List<u8> {
  concat([u16(2 + packed.size).be_bytes(), version.be_bytes(), packed])
}

// Starts the server, and connects a rover to it.
fn with_rover(scenario: fn()) {
  with_server(() => {
    expect send("rover", "PUBLISH\n") == "OK\n"
    scenario()
  })
}

// ## Starting and stopping

test "the folder's dictionaries are loaded" {
  with_server(() => { expect send("ann", "VERSIONS\n") == "OK 1 2\n" })
}

fn expect_no_start(files: [(Str, [u8])], message: Str) {
  scenarios.run(main, autostart: false, files: files, () => {
    outcome = scenarios.run_command(flags.join(" "))
    expect outcome.exit_code == 2
    expect outcome.stderr.contains(message)
  })
}

test "a mistake in a dictionary stops the server from starting" {
  expect_no_start([("dicts/a.dict", "version 1\n\nwhat")], "a.dict, line 3")
}

test "two different dictionaries of one version stop the server from starting" {
  expect_no_start(
    [("dicts/a.dict", "version 1\nfield a u8"), ("dicts/b.dict", "version 1\nfield a s8")],
    "in b.dict: another file has version 1",
  )
}

test "a folder with no dictionaries stops the server from starting" {
  expect_no_start([("dicts/a.txt", "version 1")], "no .dict files")
}

test "a line that isn't a command closes the connection" {
  with_server(() => {
    reply = write_bytes("ann", "HELLO\nVERSIONS\n", 1s)
    expect reply.bytes() == "BYE bad-command\n"
    expect reply.is_closed()
  })
}

test "a shutdown doesn't wait for an idle client" {
  with_server(() => {
    expect send("ann", "VERSIONS\n") == "OK 1 2\n"
    since = checkpoint()
    send_sigterm()
    expect since.exit_codes() == [0]
    expect checkpoint().at - since.at < 1000
    expect receive("ann") == "BYE shutting-down\n"
  })
}

// ## Records

test "each record is accepted or rejected by itself" {
  with_rover(() => {
    expect send("rover", framed(1, [0, 0])) == "OK 1\n"
    expect send("rover", framed(3, [0, 0])) == "ERR unknown-version\n"
    expect send("rover", framed(256, [0, 0])) == "ERR unknown-version\n"
    expect send("rover", framed(1, [0])) == "ERR too-short\n"
    expect send("rover", framed(1, [0, 0, 0])) == "ERR too-long\n"
    expect send("rover", [0, 0, 0, 1, 9]) == "ERR no-version\nERR no-version\n"
    expect send("rover", framed(1, List.filled(8190, u8(0)))) == "ERR too-long\n"
    expect send("rover", framed(1, List.filled(8191, u8(0)))) == "ERR too-large\n"
    expect send("rover", framed(2, [0, 0])) == "OK 2\n"
    expect send("ann", "STATUS\n") == "OK accepted=2 rejected=8\n"
  })
}

test "a record may arrive in pieces, and one that's cut off doesn't count" {
  with_rover(() => {
    frame = framed(1, [0, 0])
    for byte in frame[..5] { expect send("rover", [byte]) == "" }
    expect send("rover", frame[5..] + frame[..5]) == "OK 1\n"
    close("rover")
    expect send("ann", "STATUS\n") == "OK accepted=1 rejected=0\n"
  })
}

test "a rover may be quiet between records, but not partway through one" {
  with_rover(() => {
    wait(10m)
    expect send("rover", framed(1, [0, 0]) + [0]) == "OK 1\n"
    wait(61s)
    expect receive("rover") == "BYE timed-out\n"
  })
}
