// Subscribers that fall behind.
import server/scenarios { wait, write_bytes_until }
import ./helpers {
  ask, counted, long_name, publish, receive, send, send_without_reading, with_dictionary,
  with_long_lines, zeros,
}

with scenarios

test "a subscriber that stops reading is dropped with no gap, and holds up nobody else" {
  with_long_lines(() => {
    expect send("ann", "SUB raw n\n") == "OK\n"
    for n in 1..=30 {
      publish(1, List.filled(26, u8(n)))
      expect receive("ann") == "DATA {n} v1 n={n}\n"
    }

    reply = write_bytes_until("slow", [], 30s, _ => false)
    lines = reply.bytes().utf8_lossy().lines()
    expect reply.is_closed() and lines.last() == "BYE too-slow"
    expect lines.size == 23
    for i, line in lines[..22] { expect line.starts_with("DATA {i + 1} v1 g[0].") }
  })
}

test "a watcher that stops reading is dropped after both of a record's lines" {
  with_long_lines(() => {
    ask("slow", ["WATCH raw n"])
    for n in 1..=30 { publish(1, List.filled(26, u8(n))) }

    lines = write_bytes_until("slow", [], 30s, _ => false).bytes().utf8_lossy().lines()
    expect lines.size == 45 and lines.last() == "BYE too-slow"
    for n in 1..=22 {
      expect lines[2 * n - 2].starts_with("DATA {n} v1 g[0].")
      expect lines[2 * n - 1] == "EVENT {n} v1 n={n}"
    }
  })
}

test "a READ doesn't get a subscriber dropped, however far behind it is" {
  // Records 2 to 22 make a whole backlog, and one more is too many with or without a READ.
  last = each(21, 22, 23)
  with_long_lines(() => {
    publish(1, List.filled(26, u8(1)))
    values = receive("slow").strip_prefix("DATA ") else panic("it's subscribed")

    // The second command waits in the broker for as long as the first one's reply is being sent.
    begun = send_without_reading("slow", "READ raw g.{long_name}\nREAD raw n\n")
    wait(1s)
    for n in 2..=last { publish(1, List.filled(26, u8(n))) }

    reply = write_bytes_until("slow", [], 30s, _ => false)
    lines = (begun + reply.bytes().utf8_lossy()).lines()
    expect lines.size == min(last, 22) + 1 and "{lines[0]}\n" == "OK {values}"
    for i in 1..lines.size - 1 { expect lines[i].starts_with("DATA {i + 1} v1 g[0].") }
    expect lines.last() == if last <= 22 { "OK {last} v1 n={last}" } else { "BYE too-slow" }
    expect reply.is_closed() == (last > 22)
  })
}

test "a command from 4 MiB behind is answered after the earlier lines, and the next record follows" {
  name = "x".repeat(100)
  (line, answer) = each(
    ("READ raw", "ERR bad-arguments"),
    ("SUB raw speed", "ERR unknown-name speed"),
    ("STATUS", "OK accepted=6 rejected=0"),
    ("UNSUB raw n", "OK"),
    ("FIELDS 1\nPLAN 1\nSTATUS", "OK n:u16 g.{name}:u1\nOK n g.{name}\nOK accepted=6 rejected=0"),
  )
  with_dictionary(counted(name), () => {
    ask("ann", ["SUB raw g.{name}"])
    for _ in 0..6 { publish(1, zeros(9000)) }

    items = List.filled_by(9000, i => " g[{i}].{name}=0").join("")
    lines = List.filled_by(6, i => "DATA {i + 1} v1{items}\n").join("")
    expect send("ann", "{line}\n").strip_prefix(lines) == "{answer}\n"
    publish(1, zeros(1))
    expect receive("ann") == "DATA 7 v1 g[0].{name}=0\n"
  })
}
