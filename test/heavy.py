"""A dictionary, records and clients that make the broker hold as much memory as they can."""
import contextlib
import struct

from harness import MAX_BITS, SMALL_BUFFER, Broker, framed, memory_for

# Each field is inside as many groups as there may be, and the unit is as long as it may be.
UNIT, GROUPS = "u" * 64, "g." * 32
WATCHED_FIELD, SUBSCRIBED_FIELD = "a" * 25, "b" * 88
WATCHED, SUBSCRIBED = GROUPS + WATCHED_FIELD, GROUPS + SUBSCRIBED_FIELD
INTERESTS = [f"WATCH cal {WATCHED}", f"SUB raw {SUBSCRIBED}"]

# This many of either field's items make a line of nearly 1 MiB. The first is also as many values as
# a connection may remember.
WATCHED_COUNT, SUBSCRIBED_COUNT = 4096, 4128


def nested(count, field):
    """A field inside 32 groups, of which the innermost has this many repeats."""
    return "group g 1\n" * 31 + f"group g {count}\nfield {field}\n" + "end\n" * 32


DICTIONARY = (
    f"version 0\ntable t {UNIT} 0:0 1:1\nfield n u16\nfield m u16\n"
    + nested("n", f"{WATCHED_FIELD} u1 t")
    + nested("m", f"{SUBSCRIBED_FIELD} u1")
)

# With the two above, these make as many names as a connection may have, of nearly 256 KiB. Their
# fields can follow the dictionary's, and no record has them.
SPARE_NAMES = [f"f{i}".ljust(31, "x") for i in range(8192 - 2)]
SPARE_FIELDS = "when n 65535\n" + "".join(f"field {name} u1 t\n" for name in SPARE_NAMES) + "end\n"


def watch_spare_names(client):
    for name in SPARE_NAMES:
        assert client.ask(f"WATCH cal {name} within 0:{UNIT} 1:{UNIT}") == b"OK\n"


def record(number, watched_count=WATCHED_COUNT, subscribed_count=0):
    """Its values all differ from those of the record with the number before."""
    values = bytes([255 * (number % 2)]) * ((watched_count + subscribed_count) // 8)
    return framed(0, struct.pack(">HH", watched_count, subscribed_count) + values)


def largest_record(number):
    """The watched field has all the bits that the two counts and the subscribed field leave."""
    return record(number, MAX_BITS - 2 * 16 - SUBSCRIBED_COUNT, SUBSCRIBED_COUNT)


def label(field, repeat):
    return f"{'g[0].' * 31}g[{repeat}].{field}"


def event(number):
    items = (f" {label(WATCHED_FIELD, i)}={number % 2}:{UNIT}" for i in range(WATCHED_COUNT))
    return f"EVENT {number} v0{''.join(items)}\n".encode()


@contextlib.contextmanager
def stalled_watchers(places, add_spare_names=None, free_places=0):
    """Yields a broker and its rover after 7 records, and a function that reads a watcher's rest.

    Each watcher remembers as much as it may, and has a whole backlog. No outbox has ended yet.
    """
    dictionary = DICTIONARY + (SPARE_FIELDS if add_spare_names else "")
    with Broker([dictionary], memory_for(places)) as broker:
        rover, count = broker.connect("PUBLISH"), places - 1 - free_places
        watchers = [broker.connect(*INTERESTS, buffer=SMALL_BUFFER) for _ in range(count)]
        if add_spare_names:
            for watcher in watchers:
                add_spare_names(watcher)

        # Five lines build up behind the first. Once one is being sent, another takes its place.
        for number in range(1, 7):
            broker.publish(rover, [record(number)])
        first_size = len(event(1))
        begun = [watcher.lines.read(first_size + 1) for watcher in watchers]
        broker.publish(rover, [record(7)])

        owed = b"".join(event(number) for number in range(1, 8))
        yield broker, rover, lambda: (begun[0] + watchers[0].lines.read()).removeprefix(owed)
