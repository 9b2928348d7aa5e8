#!/usr/bin/env python3
"""Runs the built broker with little memory, and has its clients read the most that they may."""
import contextlib
import os

import full
from full_of_watchers import GROUPS, SUBSCRIBED, WATCHED, publish, stalled_watchers


def subscribers_that_stall_on_the_longest_replies_leave_the_rover_alone(places):
    values = "".join(f" g[{i}].aaaaa=0" for i in range(62_333)).encode()
    with full.full_broker(62_333, "aaaaa", places=places) as (rover, subscribers):
        full.publish(rover, 62_333, [1])
        for subscriber in subscribers:
            assert subscriber.readline() == b"DATA 1 v1%s\n" % values
            subscriber.write(b"READ raw g.aaaaa\n" * 100)
            subscriber.flush()
            assert subscriber.read(3) == b"OK "

        # A backlog builds up behind a reply. Once it's being sent, it fills up again.
        full.publish(rover, 62_333, range(2, 7))
        for subscriber in subscribers:
            while not subscriber.readline().startswith(b"DATA 2 "):
                pass
        full.publish(rover, 62_333, range(7, 20))

        *lines, last = subscribers[0].read().splitlines()
        assert last == b"BYE too-slow"
        number = 2
        for line in lines:
            number += line.startswith(b"DATA ")
            assert line.split(b" ", 1)[1] == b"%d v1%s" % (number, values)


def the_largest_record_can_be_read_beside_stalled_watchers(places):
    with stalled_watchers(places, free_places=1) as (rover, _), contextlib.ExitStack() as stack:
        publish(rover, 8, 65_488 - 4256, 4256)
        reader, reply = full.connect(stack, f"READ cal {GROUPS}{WATCHED}")
        assert reply == b"ERR data-too-long\n"

        reader.write(f"READ raw {GROUPS}{SUBSCRIBED}\n".encode())
        reader.flush()
        items = "".join(f" {'g[0].' * 31}g[{i}].{SUBSCRIBED}=0" for i in range(4256))
        assert reader.readline() == f"OK 8 v1{items}\n".encode()
        publish(rover, 9, 65_488 - 4256, 4256)


os.mkdir("dicts")
for places in [2, 16]:
    subscribers_that_stall_on_the_longest_replies_leave_the_rover_alone(places)
the_largest_record_can_be_read_beside_stalled_watchers(16)
