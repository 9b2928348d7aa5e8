test "a client that's too far behind gets all that was queued, and then only a goodbye" {
  var outbox = Outbox()
  long = "x".repeat(max_backlog - 1)
  for line in [long[..], "a", "b", "c"] { outbox.add(line) }
  outbox.end(:publishing)
  expect outbox.take_output() == Output { text: "{long}aBYE too-slow\n", ending: :too_slow }
}

test "a client that keeps up can be sent any amount" {
  var outbox = Outbox()
  long = "x".repeat(max_backlog + 1)
  for _ in 0..3 {
    outbox.add(long)
    expect outbox.take_output() == Output { text: long, ending: none }
  }
}
