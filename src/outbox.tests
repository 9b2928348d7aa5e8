test "a client that's too far behind gets all that was queued, and then only a goodbye" {
  var outbox = Outbox()
  long = "x".repeat(max_backlog - 1)
  for line in [long[..], "a", "b", "c"] { outbox.add(line) }
  outbox.end(:publishing)
  expect outbox.take_output() == Output { text: "{long}aBYE too-slow\n", ending: :too_slow }
}

test "a client that keeps up can be sent any amount" {
  var outbox = Outbox()
  long = "x".repeat(max_backlog + 1)
  for _ in 0..3 {
    outbox.add(long)
    expect outbox.take_output() == Output { text: long, ending: none }
  }
}

type LineSize = Int where 0 <= it <= 2500

test "lines of any sizes come out whole and in order" (sizes: List<LineSize>) {
  var outbox = Outbox(), added = ""
  for i, size in sizes {
    line = "{i}{"x".repeat(size)}\n"
    outbox.add(line)
    added.add(line)
    expect outbox.has_output() and outbox.backlog == added.size
  }

  expect outbox.take_output() == Output { text: added, ending: none }
  expect not outbox.has_output()
}
