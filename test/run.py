#!/usr/bin/env python3
"""Runs the built broker on real sockets, with its largest records and many subscribers."""
import os
import signal
import time

from harness import MAX_BITS, SAMPLE, Broker, driving, framed, pack, parked

COUNTED = "version 2\nfield n u16\ngroup g n\nfield bit s1\nend\n"
WIDE = "version 3\n" + "".join(f"field f{i} u13\n" for i in range(200))
SLOW = "version 4\nfield m u8\ngroup g 32\nspare 1\n" + "when m 1\nspare 1\nend\n" * 2000 + "end\n"

MOST_REPEATS = MAX_BITS - 16  # The count takes the other bits.
SLOW_RECORD = framed(4, pack((0, 8 + 32)))  # It's short, but has 64,000 modes to test.


def repeats(count, bit):
    return framed(2, pack((count, 16), (-bit, count)))


def wide_record(n):
    return framed(3, pack(*((n + i, 13) for i in range(200))))


def the_sample_dictionary(broker, rover):
    ann = broker.connect("SUB cal battery wheel.current")
    [number] = broker.publish(rover, [driving(1024, -250, 1023)])
    items = b"battery=12:V wheel[0].current=-1.25:A wheel[1].current=above-table"
    assert ann.read() == b"DATA %d v1 %s\n" % (number, items)


def the_largest_record_with_the_most_values(broker, rover):
    ann, bo = broker.connect("SUB raw g.bit"), broker.connect("SUB raw g.bit")
    [number] = broker.publish(rover, [repeats(MOST_REPEATS, 1)])
    rover.send(framed(2, bytes(65_533)))  # This is the most that two bytes can give as a size.
    assert rover.read() == b"ERR too-large\n"

    items = " ".join(f"g[{i}].bit=-1" for i in range(MOST_REPEATS))
    assert ann.read() == bo.read() == f"DATA {number} v2 {items}\n".encode()


def reading_the_largest_record(broker, rover):
    [number] = broker.publish(rover, [repeats(MOST_REPEATS, 1)])
    items = " ".join(f"g[{i}].bit=-1" for i in range(MOST_REPEATS))
    longest_command = "READ raw" + " g.bit" * 1364
    assert len(longest_command) == 8192
    assert broker.connect().ask(longest_command) == f"OK {number} v2 {items}\n".encode()


def race(broker, *bursts):
    """Has each (client, request) pair send 200 requests, and returns the numbers in its replies.

    Each burst fits in one read, and takes many milliseconds. The broker is paused until they have
    all arrived, so that the order of its work doesn't depend on this script's timing.
    """
    broker.process.send_signal(signal.SIGSTOP)
    os.waitpid(broker.process.pid, os.WUNTRACED)
    for client, request in bursts:
        client.send(request * 200)

    broker.process.send_signal(signal.SIGCONT)
    numbers = [[int(client.read().split()[1]) for _ in range(200)] for client, _ in bursts]
    broker.accepted_count = max(map(max, numbers))
    return numbers


def a_burst_of_reads_leaves_the_rover_its_turn(broker, rover):
    broker.publish(rover, [SLOW_RECORD])
    ann = broker.connect()
    assert ann.ask("STATUS").startswith(b"OK")
    read, accepted = race(broker, (ann, b"READ raw m\n"), (rover, SLOW_RECORD))
    assert read == sorted(read) and any(accepted[0] <= number < accepted[-1] for number in read)


def two_bursts_take_turns(broker, rover):
    first, second = race(broker, (rover, SLOW_RECORD), (broker.connect("PUBLISH"), SLOW_RECORD))
    assert first[0] < second[-1] and second[0] < first[-1]


def many_subscribers(broker, rover):
    clients = [broker.connect(f"SUB raw f{i}") for i in range(100)]
    numbers = broker.publish(rover, [wide_record(n) for n in range(2000)])
    for i, client in enumerate(clients):
        for n in range(2000):
            assert client.read() == b"DATA %d v3 f%d=%d\n" % (numbers[n], i, n + i)


def many_watchers(broker, rover):
    clients = [broker.connect(f"WATCH raw f{i} by 100") for i in range(100)]
    numbers = broker.publish(rover, [wide_record(n) for n in range(2000)])
    for i, client in enumerate(clients):
        for n in range(0, 2000, 100):
            assert client.read() == b"EVENT %d v3 f%d=%d\n" % (numbers[n], i, n + i)


def a_watcher_that_remembers_all_that_it_may(broker, rover):
    # This takes about a second. Copying all the values at each change would take far longer.
    ann = broker.connect("WATCH raw g.bit")
    broker.publish(rover, [repeats(4096, 0)])
    assert len(ann.read().split()) == 3 + 4096
    changes = [repeats(1, 1), repeats(1, 0)] * 1000
    deadline = time.monotonic() + 10
    for _ in range(100):
        for n, number in enumerate(broker.publish(rover, changes)):
            assert ann.read() == b"EVENT %d v2 g[0].bit=%d\n" % (number, n % 2 - 1)
        assert time.monotonic() < deadline

    broker.publish(rover, [repeats(MOST_REPEATS, 0)])
    assert ann.read() == b"BYE too-many-values\n"


def a_subscriber_that_never_reads(broker, rover):
    slow = broker.connect("SUB raw " + " ".join(f"f{i}" for i in range(200)))
    ann = broker.connect("SUB raw f0")
    numbers = broker.publish(rover, [wide_record(7)] * 20_000)
    for number in numbers:
        assert ann.read() == b"DATA %d v3 f0=7\n" % number

    *lines, last = slow.lines
    assert last == b"BYE too-slow\n"
    assert [int(line.split()[1]) for line in lines] == list(numbers[: len(lines)])


def a_long_backlog_of_short_lines(broker, _):
    # This takes a few seconds. If each record copied the backlog, it would take many minutes.
    slow, first = broker.connect("SUB raw battery"), broker.accepted_count + 1
    deadline = time.monotonic() + 40
    for _ in range(1000):
        rover = broker.connect("PUBLISH")
        broker.publish(rover, [parked(7)] * 1000)
        rover.close()
        assert time.monotonic() < deadline

    *lines, last = slow.lines
    assert lines and last == b"BYE too-slow\n"
    assert lines == [b"DATA %d v1 battery=7\n" % (first + n) for n in range(len(lines))]


def a_second_broker_on_the_same_port(broker, _):
    with Broker([SAMPLE], port=broker.port()) as second:
        second.expect_no_start(1, "already in use")


def a_reload(broker, _):
    broker.add(["version 5\nfield late u8\n"])
    assert broker.reload() == "reload: done"
    assert broker.connect().ask("VERSIONS") == b"OK 1 2 3 4 5\n"


with Broker([SAMPLE, COUNTED, WIDE, SLOW], port=os.environ["PORT"]) as broker:
    assert broker.port() == int(os.environ["PORT"])
    for check in [
        the_sample_dictionary,
        the_largest_record_with_the_most_values,
        reading_the_largest_record,
        a_burst_of_reads_leaves_the_rover_its_turn,
        two_bursts_take_turns,
        many_subscribers,
        many_watchers,
        a_watcher_that_remembers_all_that_it_may,
        a_subscriber_that_never_reads,
        a_long_backlog_of_short_lines,
        a_second_broker_on_the_same_port,
        a_reload,
    ]:
        start = time.monotonic()
        check(broker, broker.connect("PUBLISH"))
        broker.clients.close()
        print(f"{check.__name__}: {time.monotonic() - start:.2f} s")

    broker.terminate()
    broker.expect_exit()
