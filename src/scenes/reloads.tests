// What SIGHUP does.
import server/scenarios { checkpoint, reload_config, remove_file, wait }
import ./helpers { ask, framed, publish, receive, send, version_1, with_rover }

with scenarios

test "SIGHUP adds a version, which current subscriptions apply to" {
  with_rover(() => {
    expect send("ann", "SUB raw lamp\n") == "OK\n"
    expect send("rover", framed(3, [0x80])) == "ERR unknown-version\n"
    remove_file("dicts/a.dict")
    reload_config([
      ("dicts/b.dict", "# Only a comment has changed.\n{version_1}"),
      ("dicts/c.dict", "version 3\nfield lamp u1"),
    ])
    wait(1s)
    publish(3, [0x80])
    publish(2, [1, 2])
    expect receive("ann") == "DATA 1 v3 lamp=1\nDATA 2 v2 lamp=2\n"
  })
}

test "a watch follows a version that's loaded later, and a reload makes it forget nothing" {
  with_rover(() => {
    ask("ann", ["WATCH raw lamp"])
    publish(2, [0, 1])
    reload_config([("dicts/c.dict", "version 3\nfield lamp u1")])
    wait(1s)
    for packed in [u8(0x80), 0] { publish(3, [packed]) }
    expect receive("ann") == "EVENT 1 v2 lamp=1\nEVENT 3 v3 lamp=0\n"
  })
}

test "a reload that would change a version, or has a mistake, changes nothing" {
  with_rover(() => {
    expect send("ann", "SUB cal tilt\n") == "OK\n"
    since = checkpoint()
    bad = each(version_1.replace("1000:90", "1000:45"), "version 4\nfield")
    reload_config([("dicts/0.dict", "version 3"), ("dicts/b.dict", bad)])
    wait(1s)
    expect since.was_logged("in b.dict")
    publish(1, [0x03, 0xe8])
    expect send("ann", "VERSIONS\n") == "DATA 1 v1 tilt=90:deg\nOK 1 2\n"
  })
}
