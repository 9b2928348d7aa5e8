#!/usr/bin/env python3
"""Runs the built broker with little memory, and with a stalled watcher in every place."""
import os
import struct

from full import broker_with_rover, connect


def nested(count, field):
    """A field inside 32 groups, of which the innermost has this many repeats."""
    return "group g 1\n" * 31 + f"group g {count}\nfield {field}\n" + "end\n" * 32


def watchers_with_two_backlogs_leave_the_rover_alone(places, other_count=0):
    # Each watcher remembers as much as it may, and every record changes it all. A line is 1 MB.
    unit, name = "u" * 64, "a" * 22
    dictionary = f"table t {unit} 0:0 1:1\n" + nested(4096, f"{name} u1 t")
    if other_count:
        dictionary += nested(other_count, "other u1")

    def flip(number):
        packed = bytes([255 * (number % 2)]) * ((4096 + other_count) // 8)
        rover.write(struct.pack(">HH", 2 + len(packed), 1) + packed)
        rover.flush()
        assert rover.readline() == b"OK %d\n" % number

    def line(number):
        items = (f" {'g[0].' * 31}g[{i}].{name}={number % 2}:{unit}" for i in range(4096))
        return f"EVENT {number} v1{''.join(items)}\n".encode()

    with broker_with_rover(dictionary, places) as (rover, stack):
        command = f"WATCH cal {'g.' * 32}{name}"
        watcher_count = places - 2 if other_count else places - 1
        watchers, replies = zip(*(connect(stack, command) for _ in range(watcher_count)))
        assert set(replies) == {b"OK\n"}

        # Five lines build up behind the first. Once they're being sent, so do another five.
        for number in range(1, 7):
            flip(number)
        begun = [watcher.read(len(line(1)) + 1) for watcher in watchers]
        for number in range(7, 11):
            flip(number)

        # While memory is shortest, the last place has the rest of the record read too.
        if other_count:
            greedy, _ = connect(stack, f"WATCH raw {'g.' * 32}other")
        for number in range(11, 14):
            flip(number)

        owed = b"".join(line(number) for number in range(1, 12))
        assert begun[0] + watchers[0].read() == owed + b"BYE too-slow\n"
        if other_count:
            assert greedy.read() == b"BYE too-many-values\n"


os.mkdir("dicts")
for places in [2, 16, 64]:
    watchers_with_two_backlogs_leave_the_rover_alone(places)

# This is the largest dictionary, in the smallest broker that README.md allows for it.
watchers_with_two_backlogs_leave_the_rover_alone(16, other_count=65_520 - 4096)
