// What READ does.
import server/scenarios { close, reload_config, remove_file, wait }
import ./helpers {
  ask, drilling, driving, framed, in_millivolts, packed_fields, parked, publish, receive, sample,
  send, with_dictionaries, with_rover, with_sample,
}

with scenarios

test "a READ's arguments and names are checked before there has to be a record" {
  with_sample(() => {
    expect send("ann", "READ raw mode\n") == "ERR no-record\n"
    expect send("ann", "READ raw mode speed\n") == "ERR unknown-name speed\n"
    expect send("ann", "READ cal mode\n") == "ERR no-table mode\n"
    expect send("ann", "READ raw\n") == "ERR bad-arguments\n"
  })
}

test "a client that comes after a record can read it, and isn't subscribed by that" {
  with_sample(() => {
    packed = packed_fields([(1, 2), (1024, 12), (-250, 11), (100, 11)])
    publish(1, packed)
    expect send("ann", "READ cal wheel.current battery battery\n")
      == "OK 1 v1 battery=12:V wheel[0].current=-1.25:A wheel[1].current=0.5:A\n"
    expect send("ann", "READ raw battery\n") == "OK 1 v1 battery=1024\n"
    expect send("ann", "PLAN 1\nSTATUS\n") == "OK mode taps\nOK accepted=1 rejected=0\n"
    publish(1, packed)
    expect receive("ann") == ""
    wait(11m)
    expect receive("ann") == "BYE timed-out\n"
  })
}

test "a READ gives the latest record's values, and leaves out a name that has none" {
  with_sample(() => {
    for battery in [1024, 512] { publish(1, parked(battery)) }
    expect send("ann", "READ cal battery\n") == "OK 2 v1 battery=6:V\n"
    expect send("ann", "READ raw tap.force\n") == "OK 2 v1\n"
  })
}

test "a READ gives nothing of an earlier mode or repeat, or of a rejected record" {
  with_sample(() => {
    expect send("rover", framed(1, parked(7) + [0])) == "ERR too-long\n"
    expect send("ann", "READ raw battery\n") == "ERR no-record\n"
    for packed in [driving(1, 2), drilling([5, -7]), drilling([6])] { publish(1, packed) }
    expect send("rover", framed(1, parked(7) + [0]) + framed(9, parked(7)))
      == "ERR too-long\nERR unknown-version\n"
    expect send("ann", "READ raw wheel.current tap.force battery\n")
      == "OK 3 v1 battery=0 tap[0].force=6\n"
  })
}

test "a READ's reply follows its record's lines, and doesn't affect a watch" {
  with_sample(() => {
    publish(1, parked(1024))
    ask("ann", ["SUB raw battery", "WATCH raw mode"])
    expect send("ann", "READ raw mode battery\n") == "OK 1 v1 mode=0 battery=1024\n"
    expect send("rover", framed(1, parked(1024))) == "OK 2\n"
    expect send("ann", "READ raw mode\n")
      == "DATA 2 v1 battery=1024\nEVENT 2 v1 mode=0\nOK 2 v1 mode=0\n"
  })
}

test "a READ uses the latest record's own version, even if its rover has gone" {
  with_dictionaries([("dicts/1.dict", sample), ("dicts/2.dict", in_millivolts)], () => {
    publish(1, parked(1024))
    ask("lander", ["PUBLISH"])
    expect send("lander", framed(2, [120])) == "OK 2\n"
    close("lander")
    expect send("ann", "READ cal battery\n") == "OK 2 v2 battery=12000:mV\n"
    expect send("ann", "READ raw mode battery\n") == "OK 2 v2 battery=120\n"
  })
}

test "a reload keeps the latest record, which has no value for a name that's new" {
  with_rover(() => {
    publish(2, [1, 2])
    remove_file("dicts/a.dict")
    reload_config([("dicts/c.dict", "version 3\ntable t V 0:0 1:1\nfield lamp u1 t\nfield fan u1")])
    wait(1s)
    expect send("ann", "READ raw fan lamp\nREAD cal lamp\n")
      == "OK 1 v2 lamp=2\nOK 1 v2 lamp=no-table\n"
  })
}
