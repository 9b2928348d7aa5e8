// What SIGTERM does.
import tasks
import server/scenarios { checkpoint, send_sigterm, wait }
import ./helpers {
  ask, framed, long_name, publish, receive, receive_to_end, send, send_without_reading,
  with_dictionary, with_long_lines, with_server,
}

with scenarios

test "a shutdown waits for an idle client to close, but only for 4 s" {
  does_close = each(true, false)
  with_server(() => {
    expect send("ann", "VERSIONS\n") == "OK 1 2\n"
    since = checkpoint()
    _ = tasks.all(
      () => send_sigterm(),
      () => if does_close { expect receive("ann") == "BYE shutting-down\n" },
    )
    expect since.exit_codes() == [0]
    expect (checkpoint().at - since.at) / 1000 == if does_close { 0 } else { 4 }
    if not does_close { expect receive("ann") == "BYE shutting-down\n" }
  })
}

const goodbye = "BYE shutting-down\n"

// Each line has 10 KB, so a few of them fill a connection that isn't being read.
const wide_name = "x".repeat(1250)
const wide = "version 1\ngroup g 8\nfield {wide_name} u1\nend"
const wide_record: List<u8> = framed(1, [0])

fn wide_lines(count: Int) -> Text {
  values = List.filled_by(8, i => " g[{i}].{wide_name}=0").join("")
  List.filled_by(count, i => "DATA {i + 1} v1{values}\n").join("")
}

// What a subscriber sent last, and how long after SIGTERM it begins to read.
data Habit { last_sent: LastSent, pause_in_tenths: Tenths }
type LastSent = nothing | half_a_command | command
type Tenths = Int where 0 <= it <= 55
type RecordCount = Int where 0 <= it <= 20
type PartSize = Int where 0 <= it < 5

// The rover sends `earlier` records before SIGTERM, `racing` ones along with it, and then part of
// one more.
fn check_shutdown(habits: [Habit], earlier: RecordCount, racing: RecordCount, part: PartSize) {
  with_dictionary(wide, () => {
    for i in 0..habits.size { ask("sub{i}", ["SUB raw g.{wide_name}"]) }
    for _ in 0..earlier { expect send("rover", wide_record).starts_with("OK ") }
    begun = List.filled_by(habits.size, i => match habits[i].last_sent {
      :nothing => ""
      :half_a_command => send_without_reading("sub{i}", "VERS")
      :command => send_without_reading("sub{i}", "VERSIONS\n")
    })

    wait(100ms)
    since = checkpoint()
    burst = List.filled(racing, wide_record).join([]) + wide_record[..part]
    (replies, exited_at, rests) = simulate(
      only: [],
      () => tasks.all(
        () => receive_to_end("rover", burst),
        () => {
          send_sigterm()
          checkpoint().at - since.at
        },
        () => tasks.map_index(habits.size, i => {
          _ = tasks.sleep(100ms * habits[i].pause_in_tenths)
          receive_to_end("sub{i}")
        }),
      ),
    )

    // The rover knows just which of its records were accepted.
    judged = replies.lines().size - 1
    expect replies == List.filled_by(judged, i => "OK {earlier + i + 1}\n").join("") + goodbye

    // The goodbye only ever follows all the lines, and whoever reads in time gets it.
    everything = wide_lines(earlier + judged) + goodbye
    for i, habit in habits {
      received = begun[i] + rests[i]
      expect everything.starts_with(received.replace("OK 1\n", ""))
      if habit.pause_in_tenths < 40 {
        expect received.ends_with(goodbye)
        expect received.contains("OK 1\n") == (habit.last_sent is :command)
      }
    }

    // The broker only waits for those who have yet to read.
    longest_pause = habits.map(habit => 100 * habit.pause_in_tenths).max() else 0
    expect since.exit_codes() == [0] and exited_at < min(longest_pause + 500, 5000)
  })
}

test "whatever clients are doing at a shutdown, a goodbye follows every accepted record" (
  habits: [Habit; 2],
  earlier: RecordCount,
  racing: RecordCount,
  part: PartSize,
) {
  check_shutdown(habits, earlier, racing, part)
}

test "at a shutdown, a subscriber that's behind has 4 s, even beside one that never reads" {
  last_sent = each(LastSent.all)
  habits = [Habit { last_sent, pause_in_tenths: 55 }, Habit { last_sent, pause_in_tenths: 39 }]
  check_shutdown(habits, earlier: 20, racing: 2, part: 0)
}

test "a shutdown doesn't wait for the rest of a command or a record" {
  habit = Habit { last_sent: :half_a_command, pause_in_tenths: 0 }
  check_shutdown([habit], earlier: 0, racing: 0, part: each(1, 2, 4))
}

test "at a shutdown, a watcher that's behind gets all its events before the goodbye" {
  with_dictionary(wide, () => {
    ask("ann", ["WATCH raw g.{wide_name}"])
    var expected = ""
    for n in 1..=20 {
      publish(1, [u8(255 * (n % 2))])
      items = List.filled_by(8, i => " g[{i}].{wide_name}={n % 2}").join("")
      expected.add("EVENT {n} v1{items}\n")
    }

    (_, received) = tasks.all(
      () => send_sigterm(),
      () => {
        _ = tasks.sleep(1s)
        receive_to_end("ann")
      },
    )
    expect received == expected + goodbye
  })
}

test "at a shutdown, READs that have been read in are answered, even behind a whole backlog" {
  with_long_lines(() => {
    publish(1, List.filled(26, u8(1)))
    expect receive("slow").starts_with("DATA 1 ")
    begun = send_without_reading("slow", "READ raw g.{long_name}\nREAD raw n\n")
    wait(1s)
    for n in 2..=22 { publish(1, List.filled(26, u8(n))) }

    (_, received) = tasks.all(
      () => send_sigterm(),
      () => {
        _ = tasks.sleep(1s)
        receive_to_end("slow")
      },
    )
    expect (begun + received).lines().size == 24
    expect received.ends_with("\nOK 22 v1 n=22\n{goodbye}")
  })
}
