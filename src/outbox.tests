import ./dictionary
import ./listing

test "a client that's too far behind gets all that was queued, and then only a goodbye" {
  var outbox = Outbox()
  long = "x".repeat(max_backlog - 1)
  for line in [long[..], "a", "b", "c"] { outbox.add(line) }
  outbox.end(:publishing)
  expect outbox.take_output() == Output { text: "{long}aBYE too-slow\n", ending: :too_slow }
}

test "a client that keeps up can be sent any amount" {
  var outbox = Outbox()
  long = "x".repeat(max_backlog + 1)
  for _ in 0..3 {
    outbox.add(long)
    expect outbox.take_output() == Output { text: long, ending: none }
  }
}

type LineSize = Int where 0 <= it <= 2500

test "lines of any sizes come out whole and in order" (sizes: List<LineSize>) {
  var outbox = Outbox(), added = ""
  for i, size in sizes {
    line = "{i}{"x".repeat(size)}\n"
    outbox.add(line)
    added.add(line)
    expect outbox.has_output() and outbox.backlog() == added.size
  }

  expect outbox.take_output() == Output { text: added, ending: none }
  expect not outbox.has_output()
}

// Sizes are in units of 10 KB, so that a few lines make more than is handed out at a time.
type Action = add(Bulk) | reply(Bulk) | take_some
type Bulk = Int where 0 <= it <= 104

test "lines and replies come out in order, a MiB at a time, and only lines are a backlog" (
  actions: [Action; 12],
) {
  var outbox = Outbox(), waiting = Deque<(Text, Bool)>()
  for i, action in actions {
    match action {
      :add(bulk) => if not outbox.is_full() {
        line = "{i}{"x".repeat(10_000 * bulk)}\n"
        outbox.add(line)
        waiting.push_back((line, false))
      }
      :reply(bulk) => if outbox.has_room_for_reply() {
        line = "{i}{"x".repeat(10_000 * bulk)}\n"
        outbox.add_reply(line)
        waiting.push_back((line, true))
      }
      :take_some => {
        text = outbox.take_output().text
        expect text.size <= (1 << 20) + 1024 and text.is_empty() == waiting.is_empty()
        expect text
          == List.filled_by(text.count("\n"), _ => waiting.pop_front()?.0 else "?").join("")
      }
    }

    backlog = waiting.map(((line, is_reply)) => if is_reply { 0 } else { line.size }).sum()
    expect outbox.backlog() == backlog and outbox.has_output() == not waiting.is_empty()
    expect outbox.has_room_for_reply() == (backlog < 4 << 20 and not waiting.any(each => each.1))
  }
}

test "a listing comes whole, after the earlier lines and before the goodbye" {
  (earlier, later) = (each(0, 1, 3), each(0, 1))
  (line, name) = ("{"x".repeat(each(10, 600_000))}\n", "y".repeat(200_000))
  var outbox = Outbox(), sent = ""
  for _ in 0..earlier { outbox.add(line) }
  outbox.add_listing(listing.of_all(dictionary.parse("version 1\nfield {name} u1").fields))
  while not sent.contains("OK") { sent.add(outbox.take_output().text) }

  for _ in 0..later { outbox.add(line) }
  expect not outbox.has_room_for_reply()
  outbox.end(:timed_out)
  loop {
    output = outbox.take_output()
    sent.add(output.text)
    if output.ending is not none { break }
  }

  expect sent == "{line.repeat(earlier)}OK {name}:u1\n{line.repeat(later)}BYE timed-out\n"
}
