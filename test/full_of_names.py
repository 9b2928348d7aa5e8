#!/usr/bin/env python3
"""Runs the built broker full of stalled watchers, each of which has all the names that it may."""
import os

from full_of_watchers import publish, stalled_watchers

# With a watcher's two other names, these make 8,192, of nearly 256 KiB. No record has them.
NAMES = [f"f{i}".ljust(31, "x") for i in range(8190)]
FIELDS = "when n 65535\n" + "".join(f"field {name} u1 t\n" for name in NAMES) + "end\n"


def the_most_subscriptions_leave_room_for_the_largest_record(places):
    commands = ["SUB raw " + " ".join(NAMES[i : i + 200]) for i in range(0, len(NAMES), 200)]
    with stalled_watchers(places, FIELDS, commands) as (rover, read_rest):
        for number in [8, 9]:
            publish(rover, number, 65_488 - 4256, 4256)
        assert read_rest() == b"BYE too-many-values\n"


if __name__ == "__main__":
    os.mkdir("dicts")
    the_most_subscriptions_leave_room_for_the_largest_record(16)
