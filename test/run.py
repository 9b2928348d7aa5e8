#!/usr/bin/env python3
"""Runs the built broker on real sockets, with its largest records and many subscribers."""
import os
import pathlib
import shutil
import signal
import socket
import struct
import subprocess
import threading
import time

PORT = int(os.environ["PORT"])
SAMPLES = pathlib.Path(__file__).resolve().parent.parent / "dictionaries"


class Client:
    """A connection whose first command has succeeded."""

    def __init__(self, command):
        self.socket = socket.create_connection(("127.0.0.1", PORT), timeout=30)
        self.lines = self.socket.makefile("r", encoding="utf-8")
        assert self.ask(command).startswith("OK")

    def read(self):
        return self.lines.readline().rstrip("\n")

    def ask(self, command):
        self.socket.sendall(f"{command}\n".encode())
        return self.read()

    def __del__(self):
        self.lines.close()
        self.socket.close()


def framed(version, *fields):
    """Packs (value, width) pairs into a record, after its size."""
    bits = "".join(format(value % (1 << width), f"0{width}b") for value, width in fields)
    bits += "0" * (-len(bits) % 8)
    packed = int(bits, 2).to_bytes(len(bits) // 8, "big")
    return struct.pack(">HH", 2 + len(packed), version) + packed


def publish(frames):
    rover = Client("PUBLISH")
    sender = threading.Thread(target=rover.socket.sendall, args=(b"".join(frames),))
    sender.start()
    replies = [rover.read() for _ in frames]
    sender.join()
    return replies


def values_of(line):
    return line.split(" ", 2)[2]


def the_sample_dictionary():
    ann = Client("SUB cal battery wheel.current")
    publish([framed(1, (1, 2), (1024, 12), (-250, 11), (1023, 11))])
    assert values_of(ann.read()) == (
        "v1 battery=12:V wheel[0].current=-1.25:A wheel[1].current=above-table"
    )


def the_largest_record_with_the_most_values():
    ann, bo = Client("SUB raw g.bit"), Client("SUB raw g.bit")
    count = 8188 * 8
    replies = publish([framed(2, (count, 16), (-1, count)), framed(2, (0, 65533 * 8))])
    assert replies[0].startswith("OK ") and replies[1] == "ERR too-large"
    expected = "v2 " + " ".join(f"g[{i}].bit=-1" for i in range(count))
    assert values_of(ann.read()) == expected and values_of(bo.read()) == expected


def reading_the_largest_record():
    count = 8188 * 8
    [reply] = publish([framed(2, (count, 16), (-1, count))])
    ann = Client("STATUS")
    items = " ".join(f"g[{i}].bit=-1" for i in range(count))
    longest_command = "READ raw" + " g.bit" * 1364
    assert len(longest_command) == 8192
    assert ann.ask(longest_command) == f"{reply} v2 {items}"


def a_burst_of_reads_leaves_the_rover_its_turn():
    # As in two_bursts_take_turns, the broker is paused until both bursts have arrived.
    publish([framed(4, (0, 8 + 32))])
    ann, rover = Client("STATUS"), Client("PUBLISH")
    server.send_signal(signal.SIGSTOP)
    os.waitpid(server.pid, os.WUNTRACED)
    ann.socket.sendall(b"READ raw m\n" * 200)
    rover.socket.sendall(framed(4, (0, 8 + 32)) * 200)

    server.send_signal(signal.SIGCONT)
    read, accepted = ([int(each.read().split()[1]) for _ in range(200)] for each in [ann, rover])
    assert read == sorted(read) and any(accepted[0] <= number < accepted[-1] for number in read)


def wide_record(n):
    return framed(3, *((n + i, 13) for i in range(200)))


def many_subscribers():
    clients = [Client(f"SUB raw f{i}") for i in range(100)]
    publish([wide_record(n) for n in range(2000)])
    for i, client in enumerate(clients):
        for n in range(2000):
            assert values_of(client.read()) == f"v3 f{i}={n + i}"


def many_watchers():
    clients = [Client(f"WATCH raw f{i} by 100") for i in range(100)]
    publish([wide_record(n) for n in range(2000)])
    for i, client in enumerate(clients):
        for n in range(0, 2000, 100):
            assert values_of(client.read()) == f"v3 f{i}={n + i}"


def a_watcher_that_remembers_all_that_it_may():
    # This takes about a second. Copying all the values at each change would take far longer.
    ann = Client("WATCH raw g.bit")
    publish([framed(2, (4096, 16), (0, 4096))])
    assert len(ann.read().split()) == 3 + 4096
    changes = [framed(2, (1, 16), (1, 1)), framed(2, (1, 16), (0, 1))] * 1000
    deadline = time.monotonic() + 10
    for _ in range(100):
        publish(changes)
        for n in range(2000):
            assert values_of(ann.read()) == f"v2 g[0].bit={n % 2 - 1}"
        assert time.monotonic() < deadline

    count = 8188 * 8
    assert publish([framed(2, (count, 16), (0, count))])[0].startswith("OK ")
    assert ann.read() == "BYE too-many-values"


def a_subscriber_that_never_reads():
    slow = Client("SUB raw " + " ".join(f"f{i}" for i in range(200)))
    ann = Client("SUB raw f0")
    replies = publish([wide_record(7)] * 20_000)
    first = int(replies[0].split()[1])
    for n in range(20_000):
        assert ann.read() == f"DATA {first + n} v3 f0=7"

    *lines, last = slow.lines.read().splitlines()
    assert last == "BYE too-slow"
    assert [int(line.split()[1]) for line in lines] == list(range(first, first + len(lines)))


def a_long_backlog_of_short_lines():
    # This takes a few seconds. If each record copied the backlog, it would take many minutes.
    slow = Client("SUB raw battery")
    deadline = time.monotonic() + 40
    for _ in range(1000):
        publish([framed(1, (0, 2), (7, 12))] * 1000)
        assert time.monotonic() < deadline

    *lines, last = slow.lines.read().splitlines()
    first = int(lines[0].split()[1])
    assert last == "BYE too-slow"
    assert lines == [f"DATA {first + n} v1 battery=7" for n in range(len(lines))]


def two_bursts_take_turns():
    # Each burst fits in one read, and takes many milliseconds. The broker is paused until both
    # have arrived, so that the order of its work doesn't depend on this script's timing.
    rovers = [Client("PUBLISH"), Client("PUBLISH")]
    server.send_signal(signal.SIGSTOP)
    os.waitpid(server.pid, os.WUNTRACED)
    for rover in rovers:
        rover.socket.sendall(framed(4, (0, 8 + 32)) * 200)

    server.send_signal(signal.SIGCONT)
    first, second = ([int(rover.read().split()[1]) for _ in range(200)] for rover in rovers)
    assert first[0] < second[-1] and second[0] < first[-1]


def a_second_broker_on_the_same_port():
    second = subprocess.run(server.args, capture_output=True, timeout=20)
    assert second.returncode == 1 and second.stdout == b""
    assert b"already in use" in second.stderr


def a_reload():
    pathlib.Path("dicts/5.dict").write_text("version 5\nfield late u8\n")
    server.send_signal(signal.SIGHUP)
    ann = Client("STATUS")
    deadline = time.monotonic() + 20
    while ann.ask("VERSIONS") != "OK 1 2 3 4 5":
        assert time.monotonic() < deadline
        time.sleep(0.05)


shutil.copytree(SAMPLES, "dicts")
pathlib.Path("dicts/2.dict").write_text("version 2\nfield n u16\ngroup g n\nfield bit s1\nend\n")
pathlib.Path("dicts/3.dict").write_text(
    "version 3\n" + "".join(f"field f{i} u13\n" for i in range(200))
)
pathlib.Path("dicts/4.dict").write_text(
    "version 4\nfield m u8\ngroup g 32\nspare 1\n" + "when m 1\nspare 1\nend\n" * 2000 + "end\n"
)
server = subprocess.Popen(
    [os.environ["PROGRAM"], "--listen", f"127.0.0.1:{PORT}", "--dictionaries", "dicts"],
    stdout=subprocess.PIPE,
)
try:
    assert server.stdout.readline().startswith(b"listening on")
    for check in [
        the_sample_dictionary,
        the_largest_record_with_the_most_values,
        reading_the_largest_record,
        a_burst_of_reads_leaves_the_rover_its_turn,
        many_subscribers,
        many_watchers,
        a_watcher_that_remembers_all_that_it_may,
        a_subscriber_that_never_reads,
        a_long_backlog_of_short_lines,
        two_bursts_take_turns,
        a_second_broker_on_the_same_port,
        a_reload,
    ]:
        start = time.monotonic()
        check()
        print(f"{check.__name__}: {time.monotonic() - start:.2f} s")

    server.terminate()
    assert server.wait(10) == 0
finally:
    server.kill()
