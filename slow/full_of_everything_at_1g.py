#!/usr/bin/env python3
"""Gives the built broker a record that takes over 10 s, and tries the worst clients at 1G.

This takes a few minutes. Run it with PROGRAM as the built broker's full path.
"""
import pathlib
import sys

sys.dont_write_bytecode = True
sys.path.append(str(pathlib.Path(__file__).resolve().parent.parent / "test"))
from full_of_everything import FILLINGS, many, the_rover_is_served
from harness import Broker, channels, framed


def the_rover_is_served_however_long_a_record_takes():
    """Over a thousand watchers can take as long, but need a far larger machine."""
    modes = "when m 1\nend\n" * 100_000
    with Broker([f"version 1\nfield m u8\ngroup g 64000\nspare 1\n{modes}end"], "1G") as broker:
        rover = broker.connect("PUBLISH")
        rover.socket.settimeout(600)
        broker.publish(rover, [framed(1, bytes(8001))])


the_rover_is_served_however_long_a_record_takes()
for filling in FILLINGS:
    the_rover_is_served(filling, places=64)
the_rover_is_served("nested fields", names_are_watched=True)
FILLINGS["tiny versions"] = many(lambda version: channels(version, 1))
the_rover_is_served("tiny versions")
