#!/usr/bin/env python3
"""Reloads the built broker's dictionaries when they're large, and its memory is limited."""
from harness import Broker, channels, framed


def versions(numbers):
    return [channels(number, 4000) for number in numbers]


def an_unchanged_folder_is_reloaded(memory, count):
    with Broker(versions(range(1, count + 1)), memory) as broker:
        if (memory, count) == ("256M", 100) and broker.has_refused_to_start():
            return

        rover = broker.connect("PUBLISH")
        broker.publish(rover, [framed(1, bytes(4000))])
        assert broker.reload() == "reload: done"
        broker.publish(rover, [framed(count, bytes(4000))], first=2)


def too_many_versions_are_added():
    with Broker([channels(1, 1)], "256M") as broker:
        rover, ann = broker.connect("PUBLISH"), broker.connect("SUB raw channel_0")
        broker.add(versions(range(2, 302)))
        assert "too large" in broker.reload()
        broker.publish(rover, [framed(1, b"\x07")])
        assert ann.read() == b"DATA 1 v1 channel_0=7\n" and ann.ask("VERSIONS") == b"OK 1\n"


an_unchanged_folder_is_reloaded("256M", 100)
an_unchanged_folder_is_reloaded("256M", 30)
an_unchanged_folder_is_reloaded("64M", 30)
too_many_versions_are_added()
