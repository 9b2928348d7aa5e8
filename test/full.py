#!/usr/bin/env python3
"""Runs the built broker with little memory, and with all the clients that it has room for."""
import contextlib
import time

from harness import MAX_BACKLOG, MAX_BITS, MAX_LINE, SMALL_BUFFER, Broker, framed, memory_for

LAST_READING = "field last_reading u1\n"

# This many repeats of g.aaaaa, and then last_reading, make a line of exactly MAX_LINE bytes for as
# long as the record's number has one digit.
LONGEST_COUNT = 62_333


def group_of(value_count, name):
    return f"version 1\ngroup g {value_count}\nfield {name} u1\nend\n"


def zeros(value_count):
    return framed(1, bytes((value_count + 7) // 8))


def items_of(value_count, name):
    return "".join(f" g[{i}].{name}=0" for i in range(value_count)).encode()


@contextlib.contextmanager
def full_broker(value_count, name="a", other_fields="", places=16):
    """Yields a broker, its rover, and subscribers to this many values in all the other places."""
    with Broker([group_of(value_count, name) + other_fields], memory_for(places)) as broker:
        rover, command = broker.connect("PUBLISH"), f"SUB raw g.{name}"
        subscribers = [broker.connect(command, buffer=SMALL_BUFFER) for _ in range(places - 1)]
        assert broker.connect().ask(command) == b"BYE full\n"
        yield broker, rover, subscribers


def subscribers_that_stop_reading_short_lines_leave_the_rover_alone():
    with full_broker(1) as (broker, rover, subscribers):
        # This is 12 MB of lines: more than what's being sent, a backlog and the sockets hold.
        broker.publish(rover, [zeros(1)] * 500_000)
        assert subscribers[0].lines.read().endswith(b" v1 g[0].a=0\nBYE too-slow\n")


def every_place_has_room_for_its_largest_backlog(value_count):
    items = items_of(value_count, "a")
    line_size = len(b"DATA 100000 v1%s\n" % items)
    count = (MAX_BACKLOG + (1 << 20)) // line_size + 1  # The extra is for what the sockets hold.
    with full_broker(value_count) as (broker, rover, subscribers):
        # Each subscriber reads until its first backlog is being sent, and then it fills up again.
        broker.publish(rover, [zeros(value_count)] * (count * 2 // 3 - 1))
        begun = [subscriber.lines.read(1 << 20) for subscriber in subscribers]
        broker.publish(rover, [zeros(value_count)] * (2 * count))

        *lines, last = (begun[0] + subscribers[0].lines.read()).splitlines()
        assert last == b"BYE too-slow"
        assert lines == [b"DATA %d v1%s" % (n + 1, items) for n in range(len(lines))]


def a_line_may_have_just_one_mib():
    with Broker([group_of(LONGEST_COUNT, "aaaaa") + LAST_READING], "256M") as broker:
        rover = broker.connect("PUBLISH")
        wide = broker.connect("SUB raw g.aaaaa last_reading", buffer=SMALL_BUFFER)
        narrow = broker.connect("SUB raw last_reading")
        items = items_of(LONGEST_COUNT, "aaaaa")
        for number in range(1, 11):
            broker.publish(rover, [zeros(LONGEST_COUNT + 1)])
            assert narrow.read() == b"DATA %d v1 last_reading=0\n" % number
            if number < 10:
                line = wide.read()
                assert line == b"DATA %d v1%s last_reading=0\n" % (number, items)
                assert len(line) == MAX_LINE

        assert list(wide.lines) == [b"BYE data-too-long\n"]


def subscribers_that_stop_reading_the_longest_lines_leave_the_rover_alone():
    with full_broker(LONGEST_COUNT, "aaaaa", LAST_READING) as (broker, rover, _):
        broker.publish(rover, [zeros(LONGEST_COUNT + 1)] * 30)


def refill_the_backlog(broker, rover, subscribers, value_count):
    """Returns what the first subscriber has read, and all the lines that it's owed."""
    record, items = zeros(value_count), items_of(value_count, "aaaaa")
    line_size = len(b"DATA 10 v1%s\n" % items)
    count = MAX_BACKLOG // line_size + 1  # The last of these lines takes a backlog past its limit.

    # A whole backlog builds up behind the first line. Once its first line is being sent, it has
    # room for just one more.
    broker.publish(rover, [record])
    broker.publish(rover, [record] * count)
    begun = [subscriber.lines.read(line_size + 1) for subscriber in subscribers]
    broker.publish(rover, [record] * (count + 2))
    return begun[0], [b"DATA %d v1%s" % (n + 1, items) for n in range(count + 2)]


def every_place_has_room_for_a_refilled_backlog_of_long_lines(value_count, places):
    with full_broker(value_count, "aaaaa", places=places) as (broker, rover, subscribers):
        begun, owed = refill_the_backlog(broker, rover, subscribers, value_count)
        assert (begun + subscribers[0].lines.read()).splitlines() == owed + [b"BYE too-slow"]


def a_rover_may_pause_partway_through_a_record_while_memory_is_short():
    with full_broker(LONGEST_COUNT, "aaaaa", places=4) as (broker, rover, subscribers):
        refill_the_backlog(broker, rover, subscribers, LONGEST_COUNT)
        rover.send(b"\x00\x02\x00")
        time.sleep(3)
        rover.send(b"\x09")
        assert rover.read() == b"ERR unknown-version\n"


def lines_that_are_too_long_leave_the_rover_alone(name_size):
    with full_broker(MAX_BITS, "n" * name_size) as (broker, rover, subscribers):
        broker.publish(rover, [zeros(MAX_BITS)] * 8)
        for subscriber in subscribers:
            assert subscriber.lines.read() == b"BYE data-too-long\n"


if __name__ == "__main__":
    a_line_may_have_just_one_mib()
    subscribers_that_stop_reading_the_longest_lines_leave_the_rover_alone()
    lines_that_are_too_long_leave_the_rover_alone(50)
    lines_that_are_too_long_leave_the_rover_alone(4000)
    subscribers_that_stop_reading_short_lines_leave_the_rover_alone()
    for value_count in [1, 3, 10, 60, 100, 400, 5000, MAX_BITS]:
        every_place_has_room_for_its_largest_backlog(value_count)

    # The more places there are, the less each gains from the one that the rover hardly uses.
    for places in [2, 16, 64]:
        for value_count in [40_000, 50_000, LONGEST_COUNT]:
            every_place_has_room_for_a_refilled_backlog_of_long_lines(value_count, places)

    # The listener doesn't find memory short in every run.
    for _ in range(3):
        a_rover_may_pause_partway_through_a_record_while_memory_is_short()
