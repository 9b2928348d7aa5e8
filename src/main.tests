// These tests run the real main on a simulated network, disk and clock.
import server/scenarios { checkpoint, send_sigterm, start, write_bytes }

with scenarios

const flags: List<Text> = ["--listen", "127.0.0.1:8090", "--dictionaries", "dicts"]

const version_1 = """
  version 1
  """

const version_2 = """
  version 2
  """

fn with_server(scenario: fn()) {
  scenarios.run(
    main,
    settings: flags.map(flag => flag[..]),
    files: [("dicts/b.dict", version_1), ("dicts/a.dict", version_2), ("dicts/notes.txt", "?")],
    scenario,
  )
}

// Sends bytes on the named connection, which stays open, and returns what arrives within a second.
fn send(connection: Str, bytes: [u8]) -> Text {
  write_bytes(connection, bytes, 1s).bytes().utf8_lossy()
}

fn receive(connection: Str) -> Text { send(connection, "") }

// ## Starting and stopping

test "the folder's dictionaries are loaded" {
  with_server(() => { expect send("ann", "VERSIONS\n") == "OK 1 2\n" })
}

fn expect_no_start(files: [(Str, [u8])], message: Str) {
  scenarios.run(main, autostart: false, files: files, () => {
    outcome = scenarios.run_command(flags.join(" "))
    expect outcome.exit_code == 2
    expect outcome.stderr.contains(message)
  })
}

test "a mistake in a dictionary stops the server from starting" {
  expect_no_start([("dicts/a.dict", "version 1\n\nwhat")], "a.dict, line 3")
}

test "two different dictionaries of one version stop the server from starting" {
  expect_no_start(
    [("dicts/a.dict", "version 1\nfield a u8"), ("dicts/b.dict", "version 1\nfield a s8")],
    "in b.dict: another file has version 1",
  )
}

test "a folder with no dictionaries stops the server from starting" {
  expect_no_start([("dicts/a.txt", "version 1")], "no .dict files")
}

test "a line that isn't a command closes the connection" {
  with_server(() => {
    reply = write_bytes("ann", "HELLO\nVERSIONS\n", 1s)
    expect reply.bytes() == "BYE bad-command\n"
    expect reply.is_closed()
  })
}

test "a shutdown doesn't wait for an idle client" {
  with_server(() => {
    expect send("ann", "VERSIONS\n") == "OK 1 2\n"
    since = checkpoint()
    send_sigterm()
    expect since.exit_codes() == [0]
    expect checkpoint().at - since.at < 1000
    expect receive("ann") == "BYE shutting-down\n"
  })
}
