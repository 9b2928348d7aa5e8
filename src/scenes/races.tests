// Several clients act at once, in every order.
import tasks
import server/scenarios
import ./helpers { ask, framed, publish, receive, send, with_rover }

with scenarios

test "while two rovers publish and others start to watch, a watcher hears of every change" {
  with_rover(() => {
    ask("lander", ["PUBLISH"])
    ask("ann", ["WATCH raw lamp"])
    requests = [
      ("rover", framed(2, [0, 1]) + framed(2, [0, 1])),
      ("lander", framed(2, [0, 2])),
      ("bo", copy "WATCH raw lamp\nWATCH raw lamp\n".bytes),
    ]
    replies = simulate(only: [], () => tasks.map(requests, ((name, bytes)) => send(name, bytes)))

    // The lander's reply says which of the three records was its own.
    lamps = List.filled_by(3, i => if replies[1] == "OK {i + 1}\n" { 2 } else { 1 })
    expect lamps.has(2) and receive("ann") == changes_in(lamps, 0, 3)

    // Each of the other's watches began at some record, and knew nothing of the earlier ones.
    expect any first in 0..=3 {
      any second in first..=3 {
        replies[2] == "OK\n{changes_in(lamps, first, second)}OK\n{changes_in(lamps, second, 3)}"
      }
    }
  })
}

// What a watch reports of the lamps from `first` up to `end`.
fn changes_in(lamps: [Int], first: Int, end: Int) -> Text {
  var lines = ""
  for i in first..end {
    if i == first or lamps[i] != lamps[i - 1] { lines.add("EVENT {i + 1} v2 lamp={lamps[i]}\n") }
  }

  lines
}

test "while two rovers publish, each READ's reply follows just the lines up to its record" {
  with_rover(() => {
    ask("lander", ["PUBLISH"])
    publish(2, [0, 9])
    for name in ["ann", "bo"] { ask(name, ["SUB raw lamp"]) }
    reads = copy "READ raw lamp\n".repeat(2).bytes
    requests = [
      ("rover", framed(2, [0, 1]) + framed(2, [0, 1])),
      ("lander", framed(2, [0, 2])),
      ("ann", reads),
      ("bo", reads),
    ]
    replies = simulate(only: [], () => tasks.map(requests, ((name, bytes)) => send(name, bytes)))
    expect (replies[0] + replies[1]).lines().sorted() == ["OK 2", "OK 3", "OK 4"]

    // The lander's reply says which of the records was its own.
    stamped = List.filled_by(4, i => {
      lamp = if i == 0 { 9 } else if replies[1] == "OK {i + 1}\n" { 2 } else { 1 }
      "{i + 1} v2 lamp={lamp}"
    })

    for received in replies[2..] {
      var number = 1
      for line in received.lines() {
        if line.starts_with("DATA ") { number += 1 }
        expect line.cut(' ').1 == stamped[number - 1]
      }

      expect number == 4 and received.count("OK ") == 2
    }
  })
}

test "while two rovers publish and others come and go, a subscriber gets every record in order" {
  with_rover(() => {
    expect send("lander", "PUBLISH\n") == "OK\n"
    expect send("ann", "SUB raw lamp\n") == "OK\n"
    requests = [
      ("rover", framed(2, [10, 1]) + framed(2, [20, 2])),
      ("lander", framed(2, [30, 3])),
      ("bo", copy "SUB raw tilt\nUNSUB raw tilt\nSUB raw lamp\nGO\n".bytes),
    ]
    replies = simulate(only: [], () => tasks.map(requests, ((name, bytes)) => send(name, bytes)))

    // Each rover's replies say which numbers its records were given.
    numbers = (replies[0] + replies[1]).lines().map(line => line.trim_prefix("OK "))
    expect numbers.sorted() == ["1", "2", "3"] and numbers[0] < numbers[1]
    lamps = List.filled_by(3, i => "DATA {numbers[i]} v2 lamp={i + 1}")
    expect receive("ann").lines() == lamps.sorted().map(line => line[..])

    // Between two of its replies, the other subscriber only gets what it then wanted.
    tilts = List.filled_by(3, i => "DATA {numbers[i]} v2 tilt={10 * (i + 1)}")
    [before, with_tilt, between, with_lamp] =
      replies[2].split_text("OK\n").list() else panic("three commands succeed")
    expect before == "" and between == ""
    expect with_tilt.lines().all(line => tilts.has(line))
    expect with_lamp.trim_suffix("BYE bad-command\n").lines().all(line => lamps.has(line))
  })
}
