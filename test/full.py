#!/usr/bin/env python3
"""Runs the built broker with little memory, and with all the clients that it has room for."""
import contextlib
import os
import pathlib
import socket
import struct
import subprocess
import time

PORT = int(os.environ["PORT"])
COMMAND = [os.environ["PROGRAM"], "--listen", f"127.0.0.1:{PORT}", "--dictionaries", "dicts"]
MAX_BACKLOG = 4 << 20
LAST_READING = "field last_reading u1\n"


def connect(stack, command):
    """Returns the connection, and the reply to its first command."""
    client = stack.enter_context(socket.socket())
    client.setsockopt(socket.SOL_SOCKET, socket.SO_RCVBUF, 32 << 10)
    client.settimeout(30)
    client.connect(("127.0.0.1", PORT))
    stream = stack.enter_context(client.makefile("rwb"))
    stream.write(f"{command}\n".encode())
    stream.flush()
    return stream, stream.readline()


@contextlib.contextmanager
def broker_with_rover(dictionary, places=16):
    """Yields a rover, and the stack that other clients are to be connected on."""
    pathlib.Path("dicts/1.dict").write_text(f"version 1\n{dictionary}")
    limited = {**os.environ, "STET_MEMORY": f"{16 * places}M"}
    with contextlib.ExitStack() as stack:
        server = stack.enter_context(subprocess.Popen(COMMAND, stdout=subprocess.PIPE, env=limited))
        stack.callback(server.kill)
        assert server.stdout.readline().startswith(b"listening on")

        rover, reply = connect(stack, "PUBLISH")
        assert reply == b"OK\n"
        yield rover, stack


def group_of(value_count, name):
    return f"group g {value_count}\nfield {name} u1\nend\n"


@contextlib.contextmanager
def full_broker(value_count, name="a", other_fields="", places=16):
    """Yields a rover, and subscribers in all the other places. They want this many values."""
    with broker_with_rover(group_of(value_count, name) + other_fields, places) as (rover, stack):
        subscribers, replies = zip(*(connect(stack, f"SUB raw g.{name}") for _ in range(places)))
        assert replies == (b"OK\n",) * (places - 1) + (b"BYE full\n",)
        yield rover, subscribers[:-1]


def publish(rover, value_count, numbers):
    """Sends a record of zeros for each number, and expects it to be accepted as that number."""
    packed = bytes((value_count + 7) // 8)
    frame = struct.pack(">HH", 2 + len(packed), 1) + packed
    for start in range(0, len(numbers), 1000):
        batch = numbers[start : start + 1000]
        rover.write(frame * len(batch))
        rover.flush()
        for number in batch:
            assert rover.readline() == b"OK %d\n" % number


def subscribers_that_stop_reading_short_lines_leave_the_rover_alone():
    with full_broker(1) as (rover, subscribers):
        # This is 12 MB of lines: more than what's being sent, a backlog and the sockets hold.
        publish(rover, 1, range(1, 500_000))
        assert subscribers[0].read().endswith(b" v1 g[0].a=0\nBYE too-slow\n")


def every_place_has_room_for_its_largest_backlog(value_count):
    values = "".join(f" g[{i}].a=0" for i in range(value_count)).encode()
    line_size = len(b"DATA 100000 v1%s\n" % values)
    count = (MAX_BACKLOG + (1 << 20)) // line_size + 1  # The extra is for what the sockets hold.
    nearly_full = count * 2 // 3
    with full_broker(value_count) as (rover, subscribers):
        # Each subscriber reads until its first backlog is being sent, and then it fills up again.
        publish(rover, value_count, range(1, nearly_full))
        begun = [subscriber.read(1 << 20) for subscriber in subscribers]
        publish(rover, value_count, range(nearly_full, nearly_full + 2 * count))

        *lines, last = (begun[0] + subscribers[0].read()).splitlines()
        assert last == b"BYE too-slow"
        assert lines == [b"DATA %d v1%s" % (n + 1, values) for n in range(len(lines))]


def a_line_may_have_just_one_mib():
    with broker_with_rover(group_of(62_333, "aaaaa") + LAST_READING) as (rover, stack):
        wide, _ = connect(stack, "SUB raw g.aaaaa last_reading")
        narrow, _ = connect(stack, "SUB raw last_reading")
        values = "".join(f" g[{i}].aaaaa=0" for i in range(62_333)).encode()
        for number in range(1, 11):
            publish(rover, 62_334, [number])
            assert narrow.readline() == b"DATA %d v1 last_reading=0\n" % number
            if number < 10:
                line = wide.readline()
                assert line == b"DATA %d v1%s last_reading=0\n" % (number, values)
                assert len(line) == 1_048_576

        assert wide.readline() == b"BYE data-too-long\n" and wide.read() == b""


def subscribers_that_stop_reading_the_longest_lines_leave_the_rover_alone():
    with full_broker(62_333, "aaaaa", LAST_READING) as (rover, _):
        publish(rover, 62_334, range(1, 31))


def refill_the_backlog(rover, subscribers, value_count):
    """Returns what the first subscriber has read, and all the lines that it's owed."""
    values = "".join(f" g[{i}].aaaaa=0" for i in range(value_count)).encode()
    line_size = len(b"DATA 10 v1%s\n" % values)
    count = MAX_BACKLOG // line_size + 1  # The last of these lines takes a backlog past its limit.

    # A whole backlog builds up behind the first line. Once its first line is being sent, it has
    # room for just one more.
    publish(rover, value_count, [1])
    publish(rover, value_count, range(2, count + 2))
    begun = [subscriber.read(line_size + 1) for subscriber in subscribers]
    publish(rover, value_count, range(count + 2, 2 * count + 4))
    return begun[0], [b"DATA %d v1%s" % (n + 1, values) for n in range(count + 2)]


def every_place_has_room_for_a_refilled_backlog_of_long_lines(value_count, places):
    with full_broker(value_count, "aaaaa", places=places) as (rover, subscribers):
        begun, owed = refill_the_backlog(rover, subscribers, value_count)
        assert (begun + subscribers[0].read()).splitlines() == owed + [b"BYE too-slow"]


def a_rover_may_pause_partway_through_a_record_while_memory_is_short():
    with full_broker(62_333, "aaaaa", places=4) as (rover, subscribers):
        refill_the_backlog(rover, subscribers, 62_333)
        rover.write(b"\x00\x02\x00")
        rover.flush()
        time.sleep(3)
        rover.write(b"\x09")
        rover.flush()
        assert rover.readline() == b"ERR unknown-version\n"


def lines_that_are_too_long_leave_the_rover_alone(name_size):
    with full_broker(65_520, "n" * name_size) as (rover, subscribers):
        publish(rover, 65_520, range(1, 9))
        for subscriber in subscribers:
            assert subscriber.read() == b"BYE data-too-long\n"


if __name__ == "__main__":
    os.mkdir("dicts")
    a_line_may_have_just_one_mib()
    subscribers_that_stop_reading_the_longest_lines_leave_the_rover_alone()
    lines_that_are_too_long_leave_the_rover_alone(50)
    lines_that_are_too_long_leave_the_rover_alone(4000)
    subscribers_that_stop_reading_short_lines_leave_the_rover_alone()
    for value_count in [1, 3, 10, 60, 100, 400, 5000, 65_520]:
        every_place_has_room_for_its_largest_backlog(value_count)

    # The more places there are, the less each gains from the one that the rover hardly uses.
    for places in [2, 16, 64]:
        for value_count in [40_000, 50_000, 62_333]:
            every_place_has_room_for_a_refilled_backlog_of_long_lines(value_count, places)

    # The listener doesn't find memory short in every run.
    for _ in range(3):
        a_rover_may_pause_partway_through_a_record_while_memory_is_short()
