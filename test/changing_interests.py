#!/usr/bin/env python3
"""Has clients start and end watches and subscriptions while a rover sends at a steady rate."""
import contextlib
import threading
import time

from harness import Broker, channels, framed


@contextlib.contextmanager
def steady_rover(broker, frames, rate):
    """Sends the frames in turn, and expects none of them to wait over a second for its reply."""
    rover, sent_at, stopped = broker.connect("PUBLISH"), [], threading.Event()
    broker.publish(rover, frames)

    def send():
        start = time.monotonic()
        while not stopped.wait(start + len(sent_at) / rate - time.monotonic()):
            sent_at.append(time.monotonic())
            rover.send(frames[len(sent_at) % len(frames)])
        rover.send(b"\x00\x00")

    def longest_wait():
        waits = []
        while (reply := rover.read()) != b"ERR no-version\n":
            assert reply == b"OK %d\n" % (len(frames) + len(waits) + 1)
            waits.append(time.monotonic() - sent_at[len(waits)])
        return max(waits)

    broker.threads.submit(send)
    waited = broker.threads.submit(longest_wait)
    try:
        yield
    finally:
        stopped.set()
    print(f"the rover waited up to {waited.result():.3f} s")
    assert waited.result() < 1


def send_one_by_one(client, verb, count, seconds):
    start = time.monotonic()
    for i in range(count):
        client.send(f"{verb} raw channel_{i}\n".encode())
        while (line := client.read()) != b"OK\n":
            assert line.startswith((b"DATA ", b"EVENT "))
        assert time.monotonic() - start < seconds, f"only {i} of {count} were done"
    print(f"{count} of {verb}: {time.monotonic() - start:.2f} s")


def a_client_sets_up_beside_a_hundred_watchers():
    with Broker([channels(1, 8000)], memory="2G") as broker:
        for first in range(0, 5000, 50):
            broker.connect(*(f"WATCH raw channel_{i}" for i in range(first, first + 50)))

        with steady_rover(broker, [framed(1, bytes(8000))], rate=100):
            ann = broker.connect()
            for verb in ["WATCH", "UNWATCH", "SUB"]:
                send_one_by_one(ann, verb, 4000, seconds=10)


def a_hundred_watchers_set_up_at_once():
    with Broker([channels(1, 8000)], memory="2G") as broker:
        watchers = [broker.connect() for _ in range(100)]
        with steady_rover(broker, [framed(1, bytes(8000))], rate=100):
            for i, watcher in enumerate(watchers):
                names = [f"channel_{50 * i + j}" for j in range(50)]
                lines = [f"{verb} raw {name}\n" for verb in ["WATCH", "UNWATCH"] for name in names]
                watcher.send("".join(lines * 10).encode())

            for watcher in watchers:
                for _ in range(1000):
                    while (line := watcher.read()) != b"OK\n":
                        assert line.startswith(b"EVENT ")


def idle_channels(version, count, prefix="channel_"):
    """The channels are only in mode 1, so a record of mode 0 is quick to give out."""
    _, fields = channels(version, count, prefix).split("\n", 1)
    return f"version {version}\nfield mode u8\nwhen mode 1\n{fields}end\n"


def the_rover_is_on_time_whatever_its_plans_cost(versions, fields, clients, prefix, rate):
    dictionaries = [idle_channels(version, fields) for version in range(versions)]
    with Broker(dictionaries + [idle_channels(9999, 4000, "other_")], memory="4G") as broker:
        for _ in range(clients):
            broker.connect().subscribe([f"{prefix}{i}" for i in range(4000)])

        with steady_rover(broker, [framed(version, b"\0") for version in range(versions)], rate):
            deadline = time.monotonic() + 3
            while time.monotonic() < deadline:
                verbs = ["SUB", "WATCH", "UNSUB", "UNWATCH", "SUB"]
                broker.connect(*(f"{verb} raw channel_0" for verb in verbs)).close()


a_client_sets_up_beside_a_hundred_watchers()
a_hundred_watchers_set_up_at_once()
for shape in [
    (1, 4000, 200, "channel_", 500),  # Many clients want every field.
    (1, 4000, 200, "other_", 500),  # They want another version's.
    (1, 65_000, 1, "channel_", 2000),  # The version is very large.
    (10, 4000, 30, "channel_", 1000),  # The rover goes through several versions.
    (1000, 1, 100, "other_", 2000),  # It goes through very many.
]:
    the_rover_is_on_time_whatever_its_plans_cost(*shape)
