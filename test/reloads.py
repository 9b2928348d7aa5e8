#!/usr/bin/env python3
"""Reloads the built broker's dictionaries when they're large, and its memory is limited."""
import shutil
import threading

from harness import Broker, channels, counted, counted_record, framed, versions


def versions_up_to(last):
    return b"OK%s\n" % b"".join(b" %d" % number for number in range(1, last + 1))


def an_unchanged_folder_is_reloaded(memory, count):
    with Broker(versions(range(1, count + 1)), memory) as broker:
        rover = broker.connect("PUBLISH")
        broker.publish(rover, [framed(1, bytes(4000))])
        assert broker.reload() == "reload: done"
        broker.publish(rover, [framed(count, bytes(4000))])


def too_many_versions_are_added():
    with Broker([channels(1, 1)], "256M") as broker:
        rover, ann = broker.connect("PUBLISH"), broker.connect("SUB raw channel_0")
        broker.add(versions(range(2, 302)))
        assert "too large" in broker.reload()
        broker.publish(rover, [framed(1, b"\x07")])
        assert ann.read() == b"DATA 1 v1 channel_0=7\n" and ann.ask("VERSIONS") == b"OK 1\n"


def a_copy_counts_nothing_and_a_removed_file_still_counts():
    with Broker(versions(range(1, 35)), "256M") as broker:
        rover, ann = broker.connect("PUBLISH"), broker.connect()
        broker.add(versions([35]))
        shutil.copy(broker.folder / "1.dict", broker.folder / "copy.dict")
        assert broker.reload() == "reload: done"
        assert ann.ask("VERSIONS") == versions_up_to(35)

        (broker.folder / "2.dict").unlink()
        broker.add(versions([36]))
        assert "too large" in broker.reload()
        assert ann.ask("VERSIONS") == versions_up_to(35)
        broker.publish(rover, [framed(2, bytes(4000))])


def a_small_broker_that_is_over_its_sixth_adds_nothing():
    with Broker(versions(range(1, 31)), "64M") as broker:
        rover, ann = broker.connect("PUBLISH"), broker.connect()
        broker.add(["version 31"])
        assert "too large" in broker.reload()
        assert ann.ask("VERSIONS") == versions_up_to(30)
        broker.publish(rover, [framed(30, bytes(4000))])


# Each way for a file to take much memory, as it's read or once it's loaded.
FILES = {
    "fields": lambda n: channels(2, n // 25),
    "blank lines": lambda n: "version 2" + "\n" * n,
    "a comment": lambda n: "version 2 #" + "x" * n,
    "a long name": lambda n: f"version 2\nfield {'x' * n} u1",
    "a long prefix": lambda n: f"version 2\ngroup {'g' * (n // 100)} 1\n"
    + "".join(f"field f{i} u1\n" for i in range(1000))
    + "end",
    "modes": lambda n: "version 2\nfield m u1\n" + "when m 1\nend\n" * (n // 13),
    "a mode's values": lambda n: "version 2\nfield m u1\nwhen m" + " 1" * (n // 2) + "\nend",
    "a table": lambda n: "version 2\ntable t V" + "".join(f" {i}:1" for i in range(n // 10)),
}


def no_reload_ends_a_connection(memory, places, text):
    """The rover sends large records throughout, and the other places have stalled subscribers."""
    with Broker([counted(5)], memory) as broker:
        rover, ann = broker.connect("PUBLISH"), broker.connect("WATCH raw n")
        for _ in range(places - 2):
            broker.connect("SUB raw g.xxxxx")
        broker.publish(rover, [counted_record(60_000)] * 5)
        assert ann.read() == b"EVENT 1 v1 n=60000\n"

        has_reloaded = threading.Event()

        def keep_sending():
            while not has_reloaded.is_set():
                broker.publish(rover, [counted_record(60_000)])
            broker.publish(rover, [counted_record(60_000)])

        broker.add([text])
        sending = broker.threads.submit(keep_sending)
        try:
            outcome = broker.reload()
        finally:
            has_reloaded.set()
        sending.result()

        assert outcome == "reload: done" or "too large" in outcome or "no room" in outcome
        assert ann.ask("VERSIONS") == (b"OK 1 2\n" if outcome == "reload: done" else b"OK 1\n")


an_unchanged_folder_is_reloaded("1G", 100)
an_unchanged_folder_is_reloaded("256M", 30)
an_unchanged_folder_is_reloaded("64M", 30)
too_many_versions_are_added()
a_copy_counts_nothing_and_a_removed_file_still_counts()
a_small_broker_that_is_over_its_sixth_adds_nothing()
for name, make in FILES.items():
    for size in [100_000, 1_000_000, 3_000_000, 10_000_000, 40_000_000]:
        text = make(size)
        for memory, places in [("64M", 4), ("256M", 16)]:
            print(f"{name}, {size} bytes, at {memory}")
            no_reload_ends_a_connection(memory, places, text)
