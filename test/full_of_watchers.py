#!/usr/bin/env python3
"""Runs the built broker with little memory, and with all the stalled watchers that fit."""
import contextlib
import os
import struct

from full import broker_with_rover, connect

# 4,096 of the watched field's items make a line of 1 MB, and so do 4,256 of the other's.
UNIT, WATCHED, SUBSCRIBED = "u" * 64, "a" * 22, "b" * 80
GROUPS = "g." * 32


def nested(count, field):
    """A field inside 32 groups, of which the innermost has this many repeats."""
    return "group g 1\n" * 31 + f"group g {count}\nfield {field}\n" + "end\n" * 32


DICTIONARY = (
    f"table t {UNIT} 0:0 1:1\nfield n u16\nfield m u16\n"
    + nested("n", f"{WATCHED} u1 t")
    + nested("m", f"{SUBSCRIBED} u1")
)


def publish(rover, number, watched_count=4096, subscribed_count=0):
    """Sends a record whose values all differ from the last one's."""
    counts = struct.pack(">HH", watched_count, subscribed_count)
    packed = counts + bytes([255 * (number % 2)]) * ((watched_count + subscribed_count) // 8)
    rover.write(struct.pack(">HH", 2 + len(packed), 1) + packed)
    rover.flush()
    assert rover.readline() == b"OK %d\n" % number


def event(number):
    items = (f" {'g[0].' * 31}g[{i}].{WATCHED}={number % 2}:{UNIT}" for i in range(4096))
    return f"EVENT {number} v1{''.join(items)}\n".encode()


@contextlib.contextmanager
def stalled_watchers(places, other_fields="", other_commands=(), free_places=0):
    """Yields the rover after 7 records, and a function that reads the rest of a watcher's lines.

    Each watcher remembers as much as it may, and has a whole backlog. No outbox has ended yet.
    """
    with broker_with_rover(DICTIONARY + other_fields, places) as (rover, stack):
        commands = f"WATCH cal {GROUPS}{WATCHED}\nSUB raw {GROUPS}{SUBSCRIBED}"
        count = places - 1 - free_places
        watchers, replies = zip(*(connect(stack, commands) for _ in range(count)))
        assert set(replies) == {b"OK\n"} == {watcher.readline() for watcher in watchers}
        for watcher in watchers:
            watcher.write("".join(f"{command}\n" for command in other_commands).encode())
            watcher.flush()
            assert all(watcher.readline() == b"OK\n" for _ in other_commands)

        # Five lines build up behind the first. Once one is being sent, another takes its place.
        for number in range(1, 7):
            publish(rover, number)
        first_size = len(event(1))
        begun = [watcher.read(first_size + 1) for watcher in watchers]
        publish(rover, 7)

        owed = b"".join(event(number) for number in range(1, 8))
        yield rover, lambda: (begun[0] + watchers[0].read()).removeprefix(owed)


def records_that_change_every_value_leave_the_rover_alone(places):
    with stalled_watchers(places) as (rover, read_rest):
        for number in [8, 9]:
            publish(rover, number)
        assert read_rest() == b"BYE too-slow\n"


def the_largest_record_leaves_the_rover_alone(places):
    with stalled_watchers(places) as (rover, read_rest):
        for number in [8, 9]:
            publish(rover, number, 65_488 - 4256, 4256)
        assert read_rest() == b"BYE too-many-values\n"


if __name__ == "__main__":
    os.mkdir("dicts")
    for places in [2, 16, 64]:
        records_that_change_every_value_leave_the_rover_alone(places)

    # README.md says that this needs 256 MiB, which is 16 places.
    for places in [16, 64]:
        the_largest_record_leaves_the_rover_alone(places)
