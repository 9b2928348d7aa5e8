#!/usr/bin/env python3
"""Gives the built broker all the dictionaries that README.md's rule allows, and then fills every
place with a client that holds as much memory as it may."""
import itertools

import heavy
from harness import MAX_BITS, Broker, channels, framed, memory_for
from heavy import SPARE_NAMES

BASE = heavy.DICTIONARY + heavy.SPARE_FIELDS
READ = f"READ cal {heavy.WATCHED}"


def counted_size(text):
    """README.md's rule, for a file with no comments."""
    size, prefixes = 1000 + 100 * len(text.split()), [""]
    for keyword, *rest in map(str.split, text.splitlines()):
        if keyword in ("field", "group"):
            size += len(prefixes[-1] + rest[0])
        if keyword in ("group", "when"):
            prefixes.append(prefixes[-1] + (f"{rest[0]}." if keyword == "group" else ""))
        if keyword == "end":
            prefixes.pop()
    return size


def repeated(make_lines, start=""):
    """Returns a function that fills a given room with one dictionary."""

    def fill(room):
        begun = counted_size(f"version 1\n{start}")
        each = counted_size(f"version 1\n{start}{make_lines(999_999)}") - begun
        ends = "end\n" * start.count("group")
        count = (room - begun - 100 * start.count("group")) // each
        return [f"version 1\n{start}" + "".join(map(make_lines, range(count))) + ends]

    return fill


def many(make):
    return lambda room: [make(1 + i) for i in range(min(room // counted_size(make(1)), 65_535))]


def same_names(version):
    return f"version {version}\n" + "".join(f"field {name} u1\n" for name in SPARE_NAMES[:4097])


FILLINGS = {
    "versions with the subscribed names": many(same_names),
    "versions of 4,000 channels": many(lambda version: channels(version, 4000)),
    "small versions": many(lambda version: channels(version, 30)),
    "fields": repeated(lambda i: f"field c{i} u1\n"),
    "nested fields": repeated(lambda i: f"field c{i} u1\n", "group gggggggggg 1\n" * 32),
    "long names": repeated(lambda i: f"field c{i}{'x' * 1_100_000} u1\n"),
    "modes": repeated(lambda i: f"field c{i} u1\nwhen c{i} 1\nspare 1\nend\n"),
    "nested modes": repeated(lambda _: "when m 1\n" * 32 + "end\n" * 32, "field m u1\n"),
}


def the_rover_is_served(filling, commands=(READ,), refills=1, places=16, names_are_watched=False):
    print(f"{filling}, with {refills} more lines")
    room = (places << 24) // 6
    others = FILLINGS[filling](room - counted_size(BASE))
    with Broker([BASE, *others], memory_for(places)) as broker:
        rover = broker.connect("PUBLISH")
        clients = [broker.connect(*heavy.INTERESTS) for _ in range(places - 1)]
        for i, client in enumerate(clients):
            if names_are_watched:
                heavy.watch_spare_names(client)
            elif filling == "fields":
                # Between them, the clients want nearly every field.
                count = len(SPARE_NAMES)
                client.subscribe([f"c{count * i + j}" for j in range(count)])
            else:
                # As far as they can, the clients give each field a different audience.
                for form, bit in [("raw", 0), ("cal", 1)]:
                    names = [n for j, n in enumerate(SPARE_NAMES) if j >> i % 13 & 1 == bit]
                    client.subscribe(names, form)

        # Each client stalls on a line, with a whole backlog behind it. It reads just enough for its
        # command to be carried out, so the reply waits too, and its backlog then fills up again.
        broker.publish(rover, [heavy.record(1, 0, heavy.SUBSCRIBED_COUNT)])
        for number in range(2, 7):
            broker.publish(rover, [heavy.record(number)])
        for client, command in zip(clients, itertools.cycle(commands)):
            client.send(f"{command}\n".encode())
            assert len(client.read()) > 1_040_000 and len(client.read()) > 1_040_000
            assert client.lines.read(6) == b"EVENT "

        # One line leaves room for the largest record's, and a second makes the backlog full.
        for number in range(7, 7 + refills):
            broker.publish(rover, [heavy.record(number)])
            outcome = broker.reload()
            assert outcome == "reload: done" or "no room" in outcome

        # Even a record that's rejected has its version's plan built.
        frames = [framed(version + 1, bytes(MAX_BITS // 8)) for version in range(len(others))]
        broker.threads.submit(rover.send, b"".join(frames))
        for _ in frames:
            assert rover.read() in (b"ERR too-short\n", b"ERR too-long\n")

        for number in [7 + refills, 8 + refills]:
            broker.publish(rover, [heavy.largest_record(number)])

        assert clients[0].lines.read().endswith((b"BYE too-slow\n", b"BYE too-many-values\n"))


def the_rule_is_exact():
    room, start = (256 << 20) // 6, "version 1\nfield x"
    for excess in [0, 1]:
        name = "x" * (room + excess - counted_size(f"{start} u1"))
        with Broker([f"{start}{name} u1"], "256M") as broker:
            if excess:
                broker.expect_no_start(2, "too large")
            else:
                broker.publish(broker.connect("PUBLISH"), [framed(1, b"\0")])


if __name__ == "__main__":
    for filling in FILLINGS:
        the_rover_is_served(filling)
        the_rover_is_served(filling, [READ, "FIELDS 1", "PLAN 1"], refills=2)
    the_rule_is_exact()
