// Starts the real main on a simulated network, disk and clock. The tests of all that it does after
// that are in scenes/.
import server/scenarios
import ./scenes/helpers { send, version_2, with_server }

with scenarios

const flags: List<Text> = ["--listen", "127.0.0.1:8090", "--dictionaries", "dicts"]

// Starts the server on a disk with these files, and runs the scenario.
pub fn with_files(files: [(Str, [u8])], scenario: fn()) {
  scenarios.run(main, settings: flags.map(flag => flag[..]), files: files, scenario)
}

test "the folder's dictionaries are loaded" {
  with_server(() => { expect send("ann", "VERSIONS\n") == "OK 1 2\n" })
}

fn expect_no_start(files: [(Str, [u8])], message: Str) {
  scenarios.run(main, autostart: false, files: files, () => {
    outcome = scenarios.run_command(flags.join(" "))
    expect outcome.exit_code == 2
    expect outcome.stderr.contains(message)
  })
}

test "a mistake in a dictionary stops the server from starting" {
  expect_no_start([("dicts/a.dict", "version 1\n\nwhat")], "a.dict, line 3")
}

test "two different dictionaries of one version stop the server from starting" {
  expect_no_start(
    [("dicts/a.dict", "version 1\nfield a u8"), ("dicts/b.dict", "version 1\nfield a s8")],
    "in b.dict: version 1 already means something else",
  )
}

test "a folder with no dictionaries stops the server from starting" {
  expect_no_start([("dicts/a.txt", "version 1")], "no .dict files")
}

test "a dictionary that isn't UTF-8 is a mistake like any other" {
  latin_1 = concat(["version 1\ntable heat ", [0xb0], "C 0:0 1:1"])
  expect_no_start([("dicts/a.dict", latin_1)], "a.dict, line 2")
}

test "a folder that isn't there stops the server from starting" {
  expect_no_start([("other/a.dict", version_2)], "no such file or folder")
}

test "hidden files, and those with other endings, are ignored" {
  with_files([("dicts/a.dict", version_2), ("dicts/.#a.dict", "?"), ("dicts/a.dict~", "?")], () => {
    expect send("ann", "VERSIONS\n") == "OK 2\n"
  })
}
