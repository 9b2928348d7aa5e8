#!/usr/bin/env python3
"""Has clients start and end watches and subscriptions while a rover sends at a steady rate."""
import contextlib
import threading
import time

from harness import Broker, channels, framed


@contextlib.contextmanager
def steady_rover(broker, frames, rate):
    """Sends the frames in turn, and expects none of them to wait over a second for its reply."""
    rover, sent_at, stopped = broker.connect("PUBLISH"), [], threading.Event()
    broker.publish(rover, frames)

    def send():
        start = time.monotonic()
        while not stopped.wait(start + len(sent_at) / rate - time.monotonic()):
            sent_at.append(time.monotonic())
            rover.send(frames[len(sent_at) % len(frames)])
        rover.send(b"\x00\x00")

    def longest_wait():
        waits = []
        while (reply := rover.read()) != b"ERR no-version\n":
            assert reply == b"OK %d\n" % (len(frames) + len(waits) + 1)
            waits.append(time.monotonic() - sent_at[len(waits)])
        return max(waits)

    broker.threads.submit(send)
    waited = broker.threads.submit(longest_wait)
    try:
        yield
    finally:
        stopped.set()
    print(f"the rover waited up to {waited.result():.3f} s")
    assert waited.result() < 1


def send_one_by_one(client, verb, count, seconds):
    start = time.monotonic()
    for i in range(count):
        client.send(f"{verb} raw channel_{i}\n".encode())
        while (line := client.read()) != b"OK\n":
            assert line.startswith((b"DATA ", b"EVENT "))
        assert time.monotonic() - start < seconds, f"only {i} of {count} were done"
    print(f"{count} of {verb}: {time.monotonic() - start:.2f} s")


def a_client_sets_up_beside_a_hundred_watchers():
    with Broker([channels(1, 8000)], memory="2G") as broker:
        for first in range(0, 5000, 50):
            broker.connect(*(f"WATCH raw channel_{i}" for i in range(first, first + 50)))

        with steady_rover(broker, [framed(1, bytes(8000))], rate=100):
            ann = broker.connect()
            for verb in ["WATCH", "UNWATCH", "SUB"]:
                send_one_by_one(ann, verb, 4000, seconds=10)


a_client_sets_up_beside_a_hundred_watchers()
