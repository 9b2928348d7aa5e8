#!/usr/bin/env python3
"""Runs the built broker with little memory, and with all the stalled watchers that fit."""
from heavy import largest_record, record, stalled_watchers


def records_that_change_every_value_leave_the_rover_alone(places):
    with stalled_watchers(places) as (broker, rover, read_rest):
        for number in [8, 9]:
            broker.publish(rover, [record(number)])
        assert read_rest() == b"BYE too-slow\n"


def the_largest_record_leaves_the_rover_alone(places, add_spare_names=None):
    with stalled_watchers(places, add_spare_names) as (broker, rover, read_rest):
        for number in [8, 9]:
            broker.publish(rover, [largest_record(number)])
        assert read_rest() == b"BYE too-many-values\n"


if __name__ == "__main__":
    for places in [2, 16, 64]:
        records_that_change_every_value_leave_the_rover_alone(places)

    # README.md says that this needs 256 MiB, which is 16 places.
    for places in [16, 64]:
        the_largest_record_leaves_the_rover_alone(places)
