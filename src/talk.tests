import shared_state { Tx }
import server/scenarios { send_sigterm, wait, write_bytes, write_bytes_until }
import ./catalog { catalog_of }

with scenarios

// Accepts a record after 10 s, and wakes nobody, then or at SIGTERM. That's how it is for a task
// that the listener cancels before it has had its turn, which main's tests can't bring about.
fn serve_without_waking() -> u8 {
  dictionaries = catalog_of(["version 1\nfield lamp u8"]) catch _ { panic("it's sound") }
  with Shared = broker.new(dictionaries) {
    _ = listener.serve(
      "127.0.0.1",
      8090,
      options,
      _ => {},
      connection => handle_connection(edit connection),
      send_goodbye,
      background: () => {
        _ = tasks.sleep(10s)
        _ = shared_state.change(Shared, (state, _) => {
          var never_committed = Tx.for_test()
          state.publish(edit never_committed, [0, 1, 7])
        })
      },
    )
  }

  0
}

test "a subscriber whose task is canceled at a shutdown still gets its lines" {
  scenarios.run(serve_without_waking, () => {
    expect write_bytes("ann", "SUB raw lamp\n", 1s).bytes() == "OK\n"
    wait(20s)
    send_sigterm()
    reply = write_bytes_until("ann", [], 1s, _ => false)
    expect reply.bytes() == "DATA 1 v1 lamp=7\nBYE shutting-down\n"
    expect reply.is_closed()
  })
}
