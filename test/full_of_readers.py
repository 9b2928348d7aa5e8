#!/usr/bin/env python3
"""Runs the built broker with little memory, and has its clients read the most that they may."""
import heavy
from full import LONGEST_COUNT, full_broker, items_of, zeros


def subscribers_that_stall_on_the_longest_replies_leave_the_rover_alone(places):
    record, items = zeros(LONGEST_COUNT), items_of(LONGEST_COUNT, "aaaaa")
    with full_broker(LONGEST_COUNT, "aaaaa", places=places) as (broker, rover, subscribers):
        broker.publish(rover, [record])
        for subscriber in subscribers:
            assert subscriber.read() == b"DATA 1 v1%s\n" % items
            subscriber.send(b"READ raw g.aaaaa\n" * 100)
            assert subscriber.lines.read(3) == b"OK "

        # A backlog builds up behind a reply. Once it's being sent, it fills up again.
        broker.publish(rover, [record] * 5)
        for subscriber in subscribers:
            while not subscriber.read().startswith(b"DATA 2 "):
                pass
        broker.publish(rover, [record] * 13)

        *lines, last = subscribers[0].lines.read().splitlines()
        assert last == b"BYE too-slow"
        number = 2
        for line in lines:
            number += line.startswith(b"DATA ")
            assert line.split(b" ", 1)[1] == b"%d v1%s" % (number, items)


def the_largest_record_can_be_read_beside_stalled_watchers(places):
    with heavy.stalled_watchers(places, free_places=1) as (broker, rover, _):
        broker.publish(rover, [heavy.largest_record(8)])
        reader = broker.connect()
        assert reader.ask(f"READ cal {heavy.WATCHED}") == b"ERR data-too-long\n"

        labels = (heavy.label(heavy.SUBSCRIBED_FIELD, i) for i in range(heavy.SUBSCRIBED_COUNT))
        items = "".join(f" {label}=0" for label in labels)
        assert reader.ask(f"READ raw {heavy.SUBSCRIBED}") == f"OK 8 v0{items}\n".encode()
        broker.publish(rover, [heavy.largest_record(9)])


for places in [2, 16]:
    subscribers_that_stall_on_the_longest_replies_leave_the_rover_alone(places)
the_largest_record_can_be_read_beside_stalled_watchers(16)
