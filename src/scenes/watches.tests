// What WATCH and UNWATCH do.
import server/scenarios { close, wait }
import ./helpers {
  ask, drilling, driving, framed, in_millivolts, parked, publish, receive, sample, send,
  with_dictionaries, with_sample, with_server,
}

with scenarios

test "a watch reports the first value after its OK, and then each change" {
  with_sample(() => {
    ask("ann", ["WATCH raw mode"])
    for packed in [parked(0), parked(0), driving(0, 0)] { publish(1, packed) }
    ask("bo", ["WATCH raw mode"])
    publish(1, driving(0, 0))
    expect send("rover", framed(1, parked(0) + [0])) == "ERR too-long\n"
    for packed in [driving(0, 0), parked(0)] { publish(1, packed) }
    expect receive("ann") == "EVENT 1 v1 mode=0\nEVENT 3 v1 mode=1\nEVENT 6 v1 mode=0\n"
    expect receive("bo") == "EVENT 4 v1 mode=1\nEVENT 6 v1 mode=0\n"
  })
}

test "a watch with a step reports a slow drift" {
  with_sample(() => {
    ask("ann", ["WATCH cal battery by 1.5:V"])
    expect send("ann", "PLAN 1\n") == "OK mode battery taps\n"
    for battery in [1024, 960, 896, 1023, 1024] { publish(1, parked(battery)) }
    expect receive("ann")
      == "EVENT 1 v1 battery=12:V\nEVENT 3 v1 battery=10.5:V\nEVENT 5 v1 battery=12:V\n"
  })
}

test "a watch with limits reports each repeat's crossings" {
  with_sample(() => {
    ask("ann", ["WATCH cal wheel.current within -4:A 4:A"])
    for (left, right) in [(100, 800), (200, 801), (200, 900), (-900, 1001), (0, 1023), (0, 0)] {
      publish(1, driving(left, right))
    }

    expect receive("ann").lines() == [
      "EVENT 1 v1 ok:wheel[0].current=0.5:A ok:wheel[1].current=4:A",
      "EVENT 2 v1 high:wheel[1].current=4.005:A",
      "EVENT 4 v1 low:wheel[0].current=-4.5:A unknown:wheel[1].current=above-table",
      "EVENT 5 v1 ok:wheel[0].current=0:A",
      "EVENT 6 v1 ok:wheel[1].current=0:A",
    ]
  })
}

test "a record without a field or a repeat makes a watch forget nothing" {
  with_sample(() => {
    ask("ann", ["WATCH raw tap.force"])
    for packed in [drilling([5, -7]), parked(0), drilling([5]), drilling([6, -7, 0])] {
      publish(1, packed)
    }

    expect receive("ann")
      == "EVENT 1 v1 tap[0].force=5 tap[1].force=-7\nEVENT 4 v1 tap[0].force=6 tap[2].force=0\n"
  })
}

test "events follow a record's data, and the same watch again starts afresh" {
  with_sample(() => {
    ask("ann", ["SUB raw mode", "WATCH raw battery within 1000 2000", "WATCH cal battery"])
    for _ in 0..2 { publish(1, parked(1024)) }
    expect receive("ann")
      == "DATA 1 v1 mode=0\nEVENT 1 v1 ok:battery=1024 battery=12:V\nDATA 2 v1 mode=0\n"

    ask("ann", ["WATCH raw battery within 1000 2000", "UNSUB raw mode"])
    publish(1, parked(1024))
    expect receive("ann") == "EVENT 3 v1 ok:battery=1024\n"

    ask("ann", ["UNWATCH cal battery"])
    publish(1, parked(512))
    expect receive("ann") == "EVENT 4 v1 low:battery=512\n"
  })
}

test "an amount in another unit isn't measured against a limit or a step" {
  with_dictionaries([("dicts/1.dict", sample), ("dicts/2.dict", in_millivolts)], () => {
    ask("ann", ["WATCH cal battery within 10:V 30:V"])
    ask("bo", ["WATCH cal battery by 1:V"])
    publish(1, parked(1024))
    for battery in [u8(120), 121] { publish(2, [battery]) }
    publish(1, parked(1024))
    expect receive("ann").lines() == [
      "EVENT 1 v1 ok:battery=12:V",
      "EVENT 2 v2 unknown:battery=12000:mV",
      "EVENT 4 v1 ok:battery=12:V",
    ]
    expect receive("bo").lines() == [
      "EVENT 1 v1 battery=12:V",
      "EVENT 2 v2 battery=12000:mV",
      "EVENT 3 v2 battery=12100:mV",
      "EVENT 4 v1 battery=12:V",
    ]
  })
}

test "a watch that's refused reports nothing" {
  with_sample(() => {
    expect send("ann", "WATCH raw speed\n") == "ERR unknown-name speed\n"
    expect send("ann", "WATCH cal mode\n") == "ERR no-table mode\n"
    expect send("ann", "WATCH cal battery by 1:A\n") == "ERR wrong-unit battery\n"
    for rest in [
      "cal battery by 1",
      "raw battery by 0",
      "raw battery within 2 1",
      "raw mode battery",
    ] {
      expect send("ann", "WATCH {rest}\n") == "ERR bad-arguments\n"
    }

    ask("ann", ["UNWATCH raw mode"])
    publish(1, parked(0))
    expect receive("ann") == ""
  })
}

test "a watch is refused for the first mistake that it has, and changes nothing" {
  with_server(() => {
    expect send("ann", "WATCH cal lump by 0:deg\n") == "ERR bad-arguments\n"
    expect send("ann", "WATCH cal lump by 1:A\n") == "ERR unknown-name lump\n"
    expect send("ann", "WATCH cal lamp by 1:A\n") == "ERR no-table lamp\n"
    expect send("ann", "WATCH cal tilt within 1:A 2:A\n") == "ERR wrong-unit tilt\n"
    expect send("ann", "UNWATCH raw lump\n") == "ERR unknown-name lump\n"
    expect send("ann", "UNWATCH cal lamp\n") == "ERR no-table lamp\n"
    expect send("ann", "PLAN 2\n") == "OK\n"
  })
}

test "a plan reads what's watched, whatever is subscribed to, and the other way round" {
  with_server(() => {
    expect send("ann", "WATCH cal tilt by 1:deg\nSUB raw lamp\nPLAN 2\n")
      == "OK\nOK\nOK tilt lamp\n"
    expect send("ann", "UNSUB cal tilt\nUNWATCH raw lamp\nUNWATCH raw tilt\nPLAN 2\n")
      == "OK\nOK\nOK\nOK tilt lamp\n"
    expect send("ann", "UNWATCH cal tilt\nPLAN 2\n") == "OK\nOK lamp\n"
  })
}

test "a client with a watch isn't dropped for being quiet" {
  with_server(() => {
    expect send("ann", "WATCH raw lamp\n") == "OK\n"
    expect send("bo", "WATCH raw lamp\nUNWATCH raw lamp\n") == "OK\nOK\n"
    wait(11m)
    expect receive("ann") == "" and receive("bo") == "BYE timed-out\n"
  })
}

test "watches end when their client leaves, or starts to publish" {
  with_server(() => {
    for name in ["ann", "bo"] { expect send(name, "WATCH raw lamp\n") == "OK\n" }
    close("ann")
    expect send("bo", concat(["PUBLISH\n", framed(2, [3, 4])])) == "OK\nOK 1\n"
    expect send("cy", "PLAN 2\n") == "OK\n"
  })
}
